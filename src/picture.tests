import ./corrections
import ./corrections_file
import ./painted { painted_cells }
import ./reading { Reading, Value }
import ./sketches { sketch }
import ./survey { Line }
import ./survey_file

const small_survey = "side 2\nlines 2\nreadings 3\nlayout\n. A\nsquare A\n0 0 8\n8 . 4"

test "shades high readings dark, and leaves unsurveyed ground unpainted" {
  svg = draw(survey_file.parse(small_survey), :plan)
  expect painted_cells(svg) == Map.of_pairs([
    ((0, 0), "#fafafa"),
    ((1, 0), "#fafafa"),
    ((2, 0), "#101010"),
    ((0, 1), "#858585"),
    ((2, 1), "#101010"),
  ])
  expect svg.contains("translate(480 0) scale(160 240)")
}

type Shift = Int where -3 <= it <= 3
type WholeCellView = View where it is not :smooth

test "paints just the surveyed cells, each with the reading that was moved there" (
  lines: [([u8?; 3], Shift); 2],
  view: WholeCellView,
) {
  var survey = survey_file.parse(small_survey)
  survey.squares[0].lines = lines.map(((values, shift)) => {
    Line { readings: values.map(value => value.map(number => Reading(Value(number)))), shift }
  })

  scale = Scale.fit(survey, view.layer)
  colors = painted_cells(draw(survey, view))
  for y, (values, shift) in lines {
    for x, value in values {
      if value is none {
        expect not colors.has((x, y))
      } else if values.get(x - shift) is some(some(moved)) {
        :shaded(shade) = scale.cell(Line { readings: [Reading(Value(moved))] }, 0)
          else panic("a reading has a shade")
        expect colors.get((x, y)) == view.layer.color(shade).hex()
      } else {
        expect colors.get((x, y)) == gap_color.hex()
      }
    }
  }
}

test "a title can't break the picture" {
  svg = draw(survey_file.parse("title Smith & <Sons>\u{1}\n{small_survey}"), :plan)
  expect svg.contains("Smith &amp; &lt;Sons&gt;") and not svg.contains("\u{1}")
}

test "north is to the right if the first line was walked northward" {
  expect draw(survey_file.parse("bearing 0\n{small_survey}"), :plan).contains("rotate(90)")
}

expect [19.0, 20.0, 99.0].map(limit => round_length(limit)) == [10.0, 20.0, 50.0]

test "the picture of what was removed marks a shifted line, and names its square" {
  var survey = survey_file.parse(small_survey)
  expect not draw(survey, :removed).contains("shift")

  survey.squares[0].lines[0].shift = -1
  svg = draw(survey, :removed)
  expect svg.contains(`<path class="shift" transform="translate(320 120) scale(-14)"`)
  expect svg.contains(">A</text>") and svg.contains("gap left by a shifted line")
  expect not draw(survey, :plan).contains(`class="shift"`)
}

test "the picture of what was removed is red where readings were lowered, and blue where raised" {
  var survey = survey_file.parse(small_survey)
  survey.squares[0].lines[0].remove(:stripe, 3)
  survey.squares[0].lines[1].remove(:stripe, -3)
  colors = painted_cells(draw(survey, :removed))
  expect colors.get((0, 0)) == "#cd7883" and colors.get((0, 1)) == "#7a95c7"
}

expect key_label(-0.04, 1) == "0" and key_label(-0.26, 1) == "-0.3"

test "only the raw and removed pictures name and edge the squares, and number their margins" {
  view = each(View.all)
  svg = draw(survey_file.parse(small_survey), view)
  part = each(
    ">A</text>",
    `<rect width="480" height="480" fill="none"`,
    `<text x="560" y="-5" text-anchor="middle">1</text>`,
    `<text x="880" y="-5" text-anchor="middle">3</text>`,
    `<text x="-5" y="363.67" text-anchor="end">2</text>`,
  )

  expect svg.contains(part) == (view is :raw | :removed)
}

// Reads the border back from a picture of the small survey, whose cells are 160 by 240 pixels.
// Returns the middle of each cell's side that it runs along, in half cells.
fn border_sides(svg: Str) -> List<(Int, Int)> {
  path = svg.lines().first_where(line => line.starts_with(`<path class="by-hand"`)) else return []
  numbers = path.split('"').list()[3].split_in(ascii_set("ML ")).filter_map(word => word.to_int())
  var sides = List<(Int, Int)>()
  for stretch in numbers.chunks(4) {
    [left, top, right, bottom] = stretch else panic("a stretch has two ends")
    for x in left / 160..right / 160 { sides.push((2 * x + 1, top / 120)) }
    for y in top / 240..bottom / 240 { sides.push((left / 80, 2 * y + 1)) }
  }

  sides.sorted()
}

type Entry = blank | guessed | corrected

test "the border goes around just the readings that were corrected by hand, where they're drawn" (
  lines: [([Entry; 3], Shift); 2],
) {
  var survey = survey_file.parse(small_survey), sides = List<(Int, Int)>()
  for y, (entries, shift) in lines {
    edit line = survey.squares[0].lines[y]
    line.shift = shift
    for x, entry in entries {
      var reading = Reading(1)
      if entry is :corrected { reading.correct(:keep) }
      line.readings[x] = if entry is :blank { none } else { reading }
      if entry is not :blank and entries.get(x - shift) == :corrected {
        for (dx, dy) in [(1, 0), (0, 1), (2, 1), (1, 2)] { sides.push((2 * x + dx, 2 * y + dy)) }
      }
    }
  }

  unshared = sides.filter(side => sides.count(other => other == side) == 1)
  expect border_sides(draw(survey, :removed)) == unshared.sorted()
  expect border_sides(draw(survey, :plan)).is_empty()
}

test "the plan's caption and the border's key appear only if a reading is by hand" {
  (hand, is_shown): (Text, Bool) = each(
    ("keep A 1 1", true),
    ("shift A 1 0", true),
    ("", false),
    ("keep A 2 2", false),
    ("shift A 1 1", false),
  )
  var survey = survey_file.parse(small_survey)
  written = corrections_file.parse(hand, survey)
  corrections.apply(edit survey, written)
  expect draw(survey, :plan).contains(">Cleaned plan, corrected by hand</text>") == is_shown
  expect draw(survey, :removed).contains(">corrected by hand</text>") == is_shown
  expect border_sides(draw(survey, :removed)).is_empty() != is_shown
}

test "the border leaves half of a narrow blank showing" {
  line = "{"1 ".repeat(240)}.{" 1".repeat(239)}"  // so each cell is 2 pixels wide
  var survey = survey_file.parse("side 2\nlines 1\nreadings 480\nlayout\nA\nsquare A\n{line}")
  survey.squares[0].lines[0].hand_shift = 0
  expect draw(survey, :removed).contains("stroke=\"{hand_color}\" stroke-width=\"1\"")
}

test "the smooth plan shades each quarter, and leaves unsurveyed ground unpainted" {
  svg = draw(sketch(["0 64", "32 ."]), :smooth)
  shades: List<List<shading.Shade>> = [[0, 16, 48, 64], [8, 19, 47, 64], [24, 27], [32, 32]]
  var expected = Map<(Int, Int), Text>()
  for y, row in shades {
    for x, shade in row { expected[(x, y)] = Layer.cleaned.color(shade).hex() }
  }

  expect painted_cells(svg) == expected and svg.contains("scale(240 240)")
}

// A picture's size, caption, key and so on.
fn without_cells(svg: Str) -> Text {
  svg.lines()
    .filter(line => not line.contains("<path fill=") and not line.contains(`class="square"`))
    .join("\n")
}

test "the smooth plan differs from the plan only in its cells and the end of its caption" {
  (hand_shift, caption): (Int?, Str) =
    each((none, "Cleaned plan"), (0, "Cleaned plan, corrected by hand"))
  var survey = survey_file.parse(small_survey)
  survey.squares[0].lines[0].hand_shift = hand_shift
  svg = draw(survey, :smooth)
  expect svg.contains(">{caption}, smoothed</text>")
  expect without_cells(svg).replace(", smoothed", "") == without_cells(draw(survey, :plan))
}

test "the smooth plan's key shows green only if some is left" {
  (line, green_quarters) = each((0, 3), (1, 0))
  var survey = sketch(List.filled(3, Text("1 2 3 4 5 6")))
  survey.squares[0].lines[line].shift = 2
  svg = draw(survey, :smooth)
  expect painted_cells(svg).count((_, color) => color == gap_color.hex()) == green_quarters
  expect svg.contains("gap left by a shifted line") == (green_quarters > 0)
}

test "a reading beyond the end of the scale is smoothed at its own value" {
  colors = painted_cells(draw(sketch(["128 0 {"0 64 ".repeat(200)}"]), :smooth))
  expect colors.get((1, 0)) == "#101010" and colors.get((2, 0)) == "#858585"
}
