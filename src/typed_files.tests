// These tests type out a known survey the way that a club might, with no help from the program's
// own writer. Then they read it back, with and without a slip.
import random { Rng }
import ./input_file { Mistake }
import ./reading { Reading, Value }
import ./survey { Line, Shape, Square, Survey }
import ./survey_file { parse }

fn invent(edit rng: Rng) -> Survey {
  shape = Shape { side: 7.5, lines: rng.between(1, 5), readings: rng.between(1, 5) }
  (columns, rows) = (rng.between(1, 3), rng.between(1, 3))
  surveyed = rng.below(columns * rows)
  var squares = List<Square>()
  for place in 0..columns * rows {
    if place != surveyed and rng.chance(0.3) { continue }
    lines = List.filled_by(shape.lines, _ => Line {
      readings: List.filled_by(shape.readings, _ => invent_reading(edit rng)),
    })

    squares.push(Square {
      name: "{9 - place}",
      column: place % columns,
      row: place / columns,
      lines,
    })
  }

  // A survey that's all blank is refused.
  squares[0].lines[0].readings[0] = Reading(-1_000_000)
  Survey { title: "Long Acre, west", unit: "nT / m", bearing: 12.5, shape, columns, rows, squares }
}

fn invent_reading(edit rng: Rng) -> Reading? {
  if rng.chance(0.2) { return none }
  Reading(Value.units(rng.between(-1_000_000, 1_000_000) * 10.pow(rng.below(7))))
}

type Kind = setting | layout | names | heading | readings | remark

data Typed { kind: Kind, text: Text }

fn type_out(edit rng: Rng, survey: Survey) -> List<Typed> {
  var settings: List<Text> = [
    "title Long Acre, west",
    "unit  nT / m",
    "bearing\t12.5",
    "side 7.50",
    "lines {survey.shape.lines}",
    "readings {survey.shape.readings}",
  ]
  rng.shuffle(edit settings)
  var typed = settings.map(text => Typed { kind: :setting, text })
  typed.push(Typed { kind: :layout, text: "layout" })
  for row in 0..survey.rows {
    names = List.filled_by(survey.columns, column => {
      Text(survey.squares.first_where(own => (own.column, own.row) == (column, row))?.name else ".")
    })

    typed.push(Typed { kind: :names, text: separated(edit rng, names) })
  }

  var squares = copy survey.squares
  rng.shuffle(edit squares)
  for square in squares {
    typed.push(Typed { kind: :heading, text: "square {square.name}" })
    var is_going_right = true
    for line in square.lines {
      walked = if is_going_right { copy line.readings } else { line.readings.reversed() }
      words = walked.map(slot => slot?.original.text().without_trailing_zeros() else ".")
      typed.push(Typed { kind: :readings, text: separated(edit rng, words) })
      is_going_right = not is_going_right
    }
  }

  for _ in 0..rng.below(8) {
    text = pick(edit rng, ["", " \t", "# square 9", "  # 1 2 3", "#layout"])
    typed.insert(rng.below(typed.size + 1), Typed { kind: :remark, text })
  }

  typed
}

fn pick(edit rng: Rng, choices: [Text]) -> Text { choices[rng.below(choices.size)] }

const spaces: List<Text> = [" ", "   ", "\t", " \t\t"]
const commas: List<Text> = [",", ", ", " ,", "\t, \t"]
const endings: List<Text> = ["", " ", "\t", ",", " ,,", ", ,"]

fn separated(edit rng: Rng, words: [Text]) -> Text {
  choices = if rng.chance(0.5) { commas } else { spaces }
  gaps = List.filled_by(words.size - 1, _ => pick(edit rng, choices))
  with_gaps(words, gaps + [pick(edit rng, endings)])
}

// Each word is followed by its gap.
fn with_gaps(words: [Text], gaps: [Text]) -> Text {
  List.filled_by(words.size, at => words[at] + gaps[at]).join("")
}

fn file_of(edit rng: Rng, typed: [Typed]) -> Text {
  ending = pick(edit rng, ["\n", "\r\n"])
  start = pick(edit rng, ["", "\u{feff}"])
  start + typed.map(line => line.text).join(ending) + pick(edit rng, ["", ending])
}

test "a file is read exactly, however it's spaced and ordered" (seed: Int) {
  var rng = random.new(seed)
  survey = invent(edit rng)
  typed = type_out(edit rng, survey)
  expect parse(file_of(edit rng, typed)) == survey
}

// Each of these is wrong in itself, whatever the other lines say.
fn spoiled(line: Typed) -> List<Text> {
  text = line.text
  end = text.find_in(ascii_set(" \t,")) else text.size
  (first, rest) = (text[..end], text[end..])
  joined = first + rest.trim_start()
  match line.kind {
    :setting if first is "title" | "unit" => ["x{text}", Text(first), joined]
    :setting => ["x{text}", Text(first), "{text}x", "{text} 1", "{first} -1", joined]
    :names => ["A!{rest}", "-{text}"]
    :heading => ["{text}x", "{text} 9", Text(first), joined]
    :readings => {
      words: List<Text> = [
        "4o", "..", "1.2.3", "5-", "1000001", "-1000000.000001", "0.1234567", "inf",
      ]
      words.map(word => word + rest) + ["{text} 5", ". {text}", ",{rest}", "{text} # wet"]
    }
    :layout => ["x{text}", "{text}x", "{text} 9", text.upper_ascii()]
    :remark => []
  }
}

test "a slip in any line is reported with that line's number" (seed: Int) {
  var rng = random.new(seed)
  typed = type_out(edit rng, invent(edit rng))
  for index, line in typed {
    if line.kind is :remark { continue }
    var slipped = copy typed
    slipped[index].text = pick(edit rng, spoiled(line))
    expect reported_line(file_of(edit rng, slipped)) == index + 1
  }
}

fn reported_line(file: Str) -> Int? {
  _ = parse(file) catch mistake { return mistake.line_number }
  none
}

test "a line of readings that's missed or repeated is reported at its square's heading" (
  seed: Int,
) {
  var rng = random.new(seed)
  typed = type_out(edit rng, invent(edit rng))
  var heading_number = 0
  for index, line in typed {
    if line.kind is :heading { heading_number = index + 1 }
    if line.kind is not :readings { continue }
    missed = typed[..index] + typed[index + 1..]
    repeated = typed[..index + 1] + typed[index..]
    expect reported_line(file_of(edit rng, missed)) == heading_number
    expect reported_line(file_of(edit rng, repeated)) == heading_number
  }
}

test "a heading that's missed is never guessed at" (seed: Int) {
  var rng = random.new(seed)
  typed = type_out(edit rng, invent(edit rng))
  for index, line in typed {
    if line.kind is :heading | :layout {
      expect parse(file_of(edit rng, typed[..index] + typed[index + 1..])) fails Mistake { .. }
    }
  }
}

test "if the word layout is missed, that's reported where the layout starts" (seed: Int) {
  var rng = random.new(seed)
  typed = type_out(edit rng, invent(edit rng)).filter(line => line.kind is not :layout)
  first = typed.find_where(line => line.kind is :names) else panic("there's a layout")
  expect reported_line(file_of(edit rng, typed)) == first + 1
}

// Types each row of the layout and each line of readings again, one at a time, and expects that
// line to be refused with this advice. `retype` gets the line's entries, and may leave it out.
fn expect_refused(seed: Int, advice: Str, retype: fn(edit Rng, [Text]) -> Text?) {
  var rng = random.new(seed)
  typed = type_out(edit rng, invent(edit rng))
  for index, line in typed {
    if line.kind is not (:names | :readings) { continue }
    words = line.text.replace(",", " ").words().map(word => Text(word))
    var slipped = copy typed
    slipped[index].text = retype(edit rng, words) else continue
    _ = parse(file_of(edit rng, slipped)) catch mistake {
      expect mistake.line_number == index + 1 and mistake.message.contains(advice)
      continue
    }

    panic("the line was accepted")
  }
}

test "an empty cell before any entry is refused at its own line" (seed: Int) {
  expect_refused(seed, "write . there", (edit rng, words) => {
    // It's either an extra cell, or takes an entry's place.
    var cells = copy words
    at = rng.below(words.size)
    if at + 1 < words.size and rng.chance(0.5) { cells[at] = "" } else { cells.insert(at, "") }
    with_gaps(cells, cells.map(_ => pick(edit rng, commas)))
  })
}

test "a comma between any two entries, and none between two others, is refused" (seed: Int) {
  expect_refused(seed, "all in the same way", (edit rng, words) => {
    if words.size < 3 { return none }
    var gaps = List.filled_by(words.size - 3, _ => pick(edit rng, commas + spaces))
    gaps.extend([pick(edit rng, commas), pick(edit rng, spaces)])
    rng.shuffle(edit gaps)
    with_gaps(words, gaps + [pick(edit rng, endings)])
  })
}
