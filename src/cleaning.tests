import ./grid { Grid, Spot }
import ./plan_errors { Compared, Errors, Truth, mean, mean_error, root_mean_square }
import ./practice
import ./sketches { plan_of, sketch }
import ./survey_file

test "levels the stripes, and keeps the wall" {
  survey = clean(sketch(["52 52 72 52", "48 48 68 .", "50 50 70 50"]))
  expect plan_of(survey) == ["50 50 70 50", "50 50 70 .", "50 50 70 50"]
}

test "matches striped squares to each other" {
  survey = clean(sketch(["1 1 9 1 | 11 11 11 11", "3 3 11 3 | 13 13 13 13"]))
  expect plan_of(survey) == ["7 7 15 7 | 7 7 7 7", "7 7 15 7 | 7 7 7 7"]
}

test "tames a spike in a striped square" {
  survey = clean(sketch(["1 1 1 1 1", "5 5 305 5 5", "1 1 1 1 1"]))
  expect plan_of(survey) == ["1 1 1 1 1", "1 1 1 1 1", "1 1 1 1 1"]
  expect survey.squares[0].lines[1].at(2).map(reading => (reading.stripe, reading.spike))
    == (4, 300)
}

test "puts a striped line back in step, and leaves a gap where it was" {
  wall = "0 0 9 0 0 0 0 0"
  survey = clean(sketch([wall, wall, "3 3 3 3 12 3 3 3", wall, wall]))
  expect plan_of(survey) == [wall, wall, "0 0 9 0 0 0 . .", wall, wall]
}

test "a step that's skipped changes nothing, and the others still work" (skipped: Step) {
  wall = "0 0 9 0 0 0 0 0 | 5 5 5 5 5 5 5 5"
  late = "0 0 0 0 9 0 0 0 | 5 5 5 5 5 5 5 5"
  striped = "1 1 10 1 1 1 1 1 | 5 5 5 5 99 5 5 5"
  survey = clean(sketch([wall, wall, late, wall, striped, wall]), Options { skipped: [skipped] })

  readings = survey.readings()
  expect readings.all(reading => reading.stripe == 0) == (skipped is :stripes)
  expect readings.all(reading => reading.mismatch == 0) == (skipped is :squares)
  expect readings.all(reading => reading.spike == 0) == (skipped is :spikes)
  expect survey.squares[0].lines.all(line => line.shift == 0) == (skipped is :stagger)
}

// Compares each reading that's drawn with what a perfect survey has in its cell.
fn compare(plan: Survey, perfect: Survey) -> List<Compared> {
  grid = Grid(perfect)
  errors = Errors(plan, :as_drawn, (x, y) => {
    cell = grid.locate(Spot { x, y }) else panic("they have the same squares")
    line = perfect.squares[cell.square].lines[cell.line]
    Truth { wall: F64(line.at(cell.position)?.original else panic("they have the same blanks")) }
  })

  errors.readings()
}

// The instrument's own noise is 0.6, and walls are about 6 high.
test "recovers a practice site's walls" {
  set_time_limit(120s)
  site = practice.invent(each(1..=4))
  before = compare(site.survey, site.truth)
  after = compare(clean(site.survey), site.truth)
  expect root_mean_square(before.map(reading => reading.error)) > 5.0
  expect root_mean_square(after.map(reading => reading.error)) < 0.85
  expect after.count(reading => reading.error.abs() > 3.0) < after.size / 200
  expect mean_error(after.filter(reading => reading.wall > 4.0)).abs() < 0.5
}

// The search is cautious, and misses a small shift that only one wall shows. Some sites have just a
// handful of lines to mend, so this counts over several.
test "on practice sites, mends most lines that cross walls, and seldom shifts a good one" {
  set_time_limit(120s)
  var crossing_walls = 0, mended = 0
  for seed in 1..=4 {
    site = practice.invent(seed)
    var disturbed = 0
    for square_index, square in clean(site.survey).squares {
      for index, line in square.lines {
        needed = site.shifts[square_index][index]
        truth = site.truth.squares[square_index].lines[index]
        if needed == 0 {
          if line.shift != 0 { disturbed += 1 }
        } else if truth.readings.count(reading => reading is some(own) and own.original > 5) >= 4 {
          crossing_walls += 1
          if (line.shift - needed).abs() <= 1 { mended += 1 }
        }
      }
    }

    expect disturbed <= 4
  }

  expect crossing_walls >= 50 and mended * 4 >= crossing_walls * 3
}

test "keeps a slanting wall across striped squares that don't match" {
  // The wall is on lines 5, 4 and 3. Return lines read 4 high, and the middle square 10.
  walls = ["0001111111", "1111111111", "1111111000"]
  drawn = List.filled_by(8, line => List.filled_by(3, square => {
    List.filled_by(10, at => if line == 4 - square and walls[square][at] == '1' { 20 } else { 0 })
  }))

  entered = List.filled_by(8, line => {
    parts = List.filled_by(3, square => {
      drawn[line][square].map(wall => "{50 + wall + line % 2 * 4 + square % 2 * 10}").join(" ")
    })

    parts.join(" | ")
  })

  cleaned = clean(sketch(entered))
  expect plan_of(cleaned) == drawn.map(line => {
    line.map(part => part.map(wall => "{52 + wall}").join(" ")).join(" | ")
  })

  expect cleaned.readings().all(reading => reading.stripe.abs() == 2)
  expect cleaned.squares.map(square => square.readings()[0].mismatch) == [0, 10, 0]
}

const slanting_villa: [u8] = embed "samples/slant.txt"

// The wall that reaches C3's edge lies between lines 5 and 6, and stops there. Its fringe is about
// as high as the stripe on line 6 of C2.
test "leaves no false wall on any line of plain ground beside the corridor" {
  cleaned = clean(survey_file.parse(slanting_villa))
  (square, first, end) =
    each((0, 0, 20), (1, 0, 20), (2, 0, 20), (6, 6, 20), (7, 0, 20), (8, 7, 20))
  levels = cleaned.squares[square].lines[first..end].map(line => {
    mean(line.values().filter_map(value => value))
  })

  expect levels.all(level => (level - mean(levels)).abs() < 1.0)
}

// Its walls are 15 high. Those of the corridor cross the middle row of squares on lines 10 to 12,
// and 13 to 15.
test "keeps both walls of a corridor that's three degrees off the lines" {
  cleaned = clean(survey_file.parse(slanting_villa))
  values = cleaned.readings().map(reading => F64(reading.cleaned)).sorted_by(value => value)
  ground = values[values.size / 2]
  first = each(9, 12)
  heights = List.filled_by(36, step => {
    x = 12 + step
    lines = cleaned.squares[3 + x / 20].lines[first..first + 3]
    (lines.filter_map(line => line.values()[x % 20]).max() else panic("it was surveyed")) - ground
  })

  // Where a wall lies between two lines, each of them has about half of it.
  expect heights.all(height => height > 4.0)
  expect heights.chunks(12).all(stretch => mean(stretch) > 8.0)
}
