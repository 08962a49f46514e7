// These tests break a strong wall, on a site whose only other feature is a faint ditch. So the wall
// is as strong as iron would be, and only its length can save it.
import ./cleaning { clean }
import ./sketches { Spacing, plan_of, site }
import ./survey { Survey }

// The ground reads 50, and the ditch runs around it from cell `first` to cell `last`.
fn enclosure(x: Int, y: Int, first: Int, last: Int) -> Int {
  if min(x, y) >= first and max(x, y) <= last and (min(x, y) == first or max(x, y) == last) {
    47
  } else {
    50
  }
}

fn wall_with_middle(middle: Int?) -> Survey {
  site(2, 2, :coarse, (x, y) => {
    if (x, y) == (10, 11) {
      middle
    } else if x == 10 and 5 <= y < 18 {
      70
    } else {
      enclosure(x, y, 2, 37)
    }
  })
}

test "a wall across 13 lines is kept if its middle is blank" {
  expect clean(wall_with_middle(none)) == wall_with_middle(none)
}

test "just the iron is tamed in the middle of a wall across 13 lines" {
  expect plan_of(clean(wall_with_middle(400))) == plan_of(wall_with_middle(70))
}

test "a wall with a doorway every 8 meters is kept, and so are the doorways" {
  survey = site(3, 3, :coarse, (x, y) => {
    if x == 30 and 10 <= y < 50 and y % 8 != 0 { 70 } else { enclosure(x, y, 3, 55) }
  })

  expect clean(survey) == survey
}

// How far a wall goes in three steps.
table Heading    | east: Int | south: Int {
  down_the_lines | 0         | 3
  along_a_line   | 3         | 0
  diagonal       | 3         | 3
  steep          | -1        | 3
  shallow        | 3         | -1
}

type Break = blank | iron | doorway
type Length = Int where 9 <= it <= 18
type Step = Int where 1 <= it <= 16

// A wall that's built of blocks a meter square, one at each step, across the middle of the site.
data BrokenWall {
  spacing: Spacing,
  heading: Heading,
  length: Length,
  is_ditch: Bool,
  first: (Step, Break),
  second: (Step, Break),
}

// The step whose block covers this square meter.
fn BrokenWall.step_at(self, east: Int, south: Int) -> Int? {
  List.filled_by(@length, step => step - @length / 2).find_where(step => {
    (east - 20, south - 20)
      == ((step * @heading.east).floor_div(3), (step * @heading.south).floor_div(3))
  })
}

// A break has wall on both sides of it. Two side by side would be over a meter wide, and two large
// pieces of iron within a few meters can pass for a wall themselves.
fn BrokenWall.break_at(self, step: Int) -> Break? {
  if step == @length - 1 { return none }
  if step == @first.0 { return @first.1 }
  least_apart = if @first.1 is :iron and @second.1 is :iron { 5 } else { 2 }
  if step == @second.0 and (step - @first.0).abs() >= least_apart { @second.1 } else { none }
}

fn BrokenWall.survey(self) -> Survey {
  site(2, 2, @spacing, (x, y) => {
    (east, south) = (20 * x / @spacing.readings, 20 * y / @spacing.lines)
    step = @step_at(east, south) else return enclosure(east, south, 2, 37)
    match @break_at(step) {
      none => if @is_ditch { 30 } else { 70 }
      some(:blank) => none
      some(:iron) => 400
      some(:doorway) => 50
    }
  })
}

fn check_only_iron_is_tamed(wall: BrokenWall) {
  for reading in clean(wall.survey()).readings() {
    if reading.original == 400 {
      expect 30 <= reading.cleaned <= 70
    } else {
      expect reading.cleaned == reading.original
    }
  }
}

test "just the iron is tamed, wherever a long wall runs and however it's broken" (
  wall: BrokenWall,
) {
  set_time_limit(120s)
  check_only_iron_is_tamed(wall)
}

test "a wall that steps a meter aside between two readings is still followed" {
  check_only_iron_is_tamed(BrokenWall {
    spacing: :close,
    heading: :shallow,
    length: 10,
    is_ditch: false,
    first: (1, :doorway),
    second: (7, :iron),
  })
}

test "a row of iron posts two meters apart isn't a wall with doorways, even along a hedge" {
  (is_along, has_hedge) = (each(false, true), each(false, true))
  survey = site(2, 2, :coarse, (x, y) => {
    (ahead, aside) = if is_along { (x, y) } else { (y, x) }
    if has_hedge and aside > 10 { return none }
    if aside == 10 and ahead % 2 == 0 and 6 <= ahead < 34 { 400 } else { 50 }
  })

  expect clean(survey).readings().all(reading => reading.cleaned == 50)
}

test "iron that's as strong as a long wall is tamed, if it's more than a doorway beyond its end" {
  survey = site(2, 2, :coarse, (x, y) => {
    if x == 10 and (5 <= y < 18 or y == 20) { 70 } else { enclosure(x, y, 2, 37) }
  })

  expect plan_of(clean(survey)) == plan_of(wall_with_middle(70))
}
