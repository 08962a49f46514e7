import random
import ./sketches { sketch }
import ./villa { uniform }

const plain = "0 0 0 0 0 0 0 0"
const wall = "0 0 9 0 0 0 0 0"

// Each spike's square, line and position, and the amount to remove.
fn spikes_in(lines: [Text]) -> List<(Int, Int, Int, Value)> {
  survey = sketch(lines)
  found = find(survey, Noise.measure(survey))
  found.map(spike => (spike.square, spike.line, spike.position, spike.amount)).sorted()
}

test "tames both sides of a spike, and its fringe" {
  expect spikes_in([plain, "0 0 0 0 -70 0 0 0", "0 0 0 3 200 150 0 0", plain, plain])
    == [(0, 1, 4, -70), (0, 2, 3, 3), (0, 2, 4, 200), (0, 2, 5, 150)]
}

test "iron on a wall doesn't leave a hole in it" {
  expect spikes_in([wall, wall, wall, "0 0 209 0 0 0 0 0", wall, wall, wall]) == [(0, 3, 2, 200)]
}

test "a thin wall isn't a spike, whichever way it runs" {
  expect spikes_in([plain, plain, "0 0 90 90 90 90 0 0", plain, plain]).is_empty()
  expect spikes_in([plain, wall, wall, wall, plain]).is_empty()
  expect spikes_in([wall, "0 0 0 9 0 0 0 0", "0 0 0 0 9 0 0 0", plain]).is_empty()
}

test "a wall across a narrow strip isn't a spike" { expect spikes_in([wall, wall]).is_empty() }

test "a wall that's out of step isn't a row of spikes" {
  late = "0 0 0 0 0 9 0 0"
  expect spikes_in([wall, late, wall, late, wall, late]).is_empty()
}

test "a pillar that's no stronger than the walls isn't a spike" {
  expect spikes_in([wall, wall, "0 0 9 0 0 0 11 0", wall, wall]).is_empty()
}

test "finds a spike that lies across two squares, and one beside unsurveyed ground" {
  quiet = "0 0 0 0 | 0 0 0 0"
  expect spikes_in([quiet, "0 0 0 90 | 80 0 0 0", quiet, quiet, ". . 0 0 | 0 0 . -60"])
    == [(0, 1, 3, 90), (1, 1, 0, 80), (1, 4, 3, -60)]
}

test "a few spikes don't pass for a wall by lying in a row" {
  iron = "0 0 9 0 0 0 90 0"
  expect spikes_in([wall, wall, iron, iron, iron, wall, wall, wall])
    == [(0, 2, 6, 90), (0, 3, 6, 90), (0, 4, 6, 90)]
}

test "a spike doesn't pass for a wall because of other iron a few meters away" {
  ground = "0 ".repeat(12)
  lines: List<Text> = [
    ground,
    ground,
    "0 0 0 0 200 0 0 0 0 0 0 0",
    "0 0 0 0 0 0 0 150 0 0 0 0",
    "0 0 0 0 0 0 0 0 150 0 0 0",
  ]
  expect spikes_in(lines + List.filled(6, ground) + ["9 ".repeat(12)])
    == [(0, 2, 4, 200), (0, 3, 7, 150), (0, 4, 8, 150)]
}

test "iron in a field with no walls is tamed, even if three pieces happen to lie close" {
  iron = [(1, 2), (2, 5), (3, 3), (8, 12), (12, 3), (14, 16), (17, 9), (5, 18)]
  lines = List.filled_by(20, y => {
    List.filled_by(20, x => if iron.has((y, x)) { "200" } else { "0" }).join(" ")
  })

  expect spikes_in(lines) == iron.sorted().map(((y, x)) => (0, y, x, Value(200)))
}

test "iron beside a short wall doesn't take the wall with it" {
  var lines = List.filled(10, Text(plain))
  lines[4] = "0 0 0 200 0 0 0 0"
  lines[5] = "0 9 9 9 9 9 0 0"
  expect spikes_in(lines).filter(spike => spike.3 != 0) == [(0, 4, 3, 200)]
}

test "a wide piece of iron is tamed right through, though its middle is level" {
  wall_only = "0 9 " + "0 ".repeat(14)
  var lines = List.filled(20, wall_only)
  for y in 8..12 { lines[y] = "0 9 0 0 0 0 0 0 200 200 200 200 0 0 0 0" }
  expect spikes_in(lines).count(spike => spike.3 == 200) == 16
}

test "iron is tamed where only every second line was walked" {
  blank = ". ".repeat(8)
  expect spikes_in([plain, blank, "0 0 0 200 0 0 0 0", blank, plain]) == [(0, 2, 3, 200)]
}

type Building = nothing | faint_room | room | short_wall

fn Building.height_at(self, x: Int, y: Int) -> F64 {
  is_on_room = max((x - 20).abs(), (y - 20).abs()) == 8
  match self {
    :faint_room if is_on_room => 4.0
    :room if is_on_room => 15.0
    :short_wall if y == 20 and 18 <= x < 23 => 25.0
    else => 0.0
  }
}

// The noise is 1.5, and 1 reading in 100 has iron. A few pieces can line up and pass for a wall.
test "the iron is tamed and the walls are kept, however few or faint the walls are" {
  building = each(Building.all)
  width = each(40, 80)
  var rng = random.new(each(1..=10)), iron = Set<(Int, Int)>()
  lines = List.filled_by(40, y => {
    values = List.filled_by(width, x => {
      height = building.height_at(x, y)
      if height == 0.0 and rng.chance(0.01) { iron.add((x, y)) }
      height
        + 1.5 * rng.normal()
        + if iron.has((x, y)) { uniform(edit rng, 100.0, 300.0) } else { 0.0 }
    })

    values.map(value => value.to_fixed(1)).join(" ")
  })

  tamed = spikes_in(lines).map(((_, y, x, _)) => (x, y))
  expect 4 * iron.count(spot => not tamed.has(spot)) <= iron.size

  // A reading beside a piece of iron may be taken for its fringe.
  for (x, y) in tamed {
    expect iron.any(((iron_x, iron_y)) => (x - iron_x).abs() <= 2 and (y - iron_y).abs() <= 2)
  }
}

type Length = Int where 3 <= it <= 9
type Near = Int where 8 <= it <= 20

// The wall is 9 high, and the site's other wall, along the top, is too.
test "iron never changes a wall that's more than a reading away from it" (
  length: Length,
  is_room: Bool,
  iron_x: Near,
  iron_y: Near,
) {
  (width, depth) = if is_room { (length, length) } else { each((length, 1), (1, length)) }
  lines = List.filled_by(24, y => {
    values = List.filled_by(24, x => {
      (across, down) = (x - 10, y - 10)
      is_within = 0 <= across < width and 0 <= down < depth
      is_inside = 0 < across < width - 1 and 0 < down < depth - 1
      height = if y == 0 or (is_within and not is_inside) { 9 } else { 0 }
      height + if (x, y) == (iron_x, iron_y) { 200 } else { 0 }
    })

    values.map(value => "{value}").join(" ")
  })

  found = spikes_in(lines)
  expect found.any(((_, y, x, amount)) => (x, y) == (iron_x, iron_y) and amount > 190)
  for (_, y, x, amount) in found {
    expect amount == 0 or ((x - iron_x).abs() <= 1 and (y - iron_y).abs() <= 1)
  }
}

type Stride = Int where 1 <= it <= 4
type Slant = Int where -1 <= it <= 1

test "just the iron is tamed, whichever lines around it were left out" (
  is_walked: [Bool; 17],
  stride: Stride,
  slant: Slant,
) {
  lines = List.filled_by(17, y => {
    if not is_walked[y] and (y - 8) % stride != 0 { return ". ".repeat(40) }
    values = List.filled_by(40, x => {
      if (x, y) == (32, 8) { "200" } else if x == 10 + slant * (y - 8) { "9" } else { "0" }
    })

    values.join(" ")
  })

  expect spikes_in(lines) == [(0, 8, 32, 200)]
}
