// What a survey file means, in the terms that the reader's claims use. These spell out the limits
// and the zigzag for themselves, so that a slip in the reader isn't repeated here.
part of survey_file

// A line of the file without the spaces around it, or none if it's empty, a comment or not UTF-8.
spec fn significant_text(line: [u8]) -> [u8]? {
  text = (try line.utf8()).trim_prefix("\u{feff}").trim()
  if text.size == 0 or text[0] == '#' { none } else { text }
}

// Whether these are all of the lines that say something, in order, and numbered from 1.
spec fn are_rows_of(rows: [Row], lines: [[u8]]) -> Bool {
  (every row in rows {
    1 <= row.number <= lines.size and significant_text(lines[row.number - 1]) == row.text.bytes
  })
    and (every at in 1..rows.size { rows[at - 1].number < rows[at].number })
    and every index, line in lines {
      significant_text(line) is none or any row in rows { row.number == index + 1 }
    }
}

spec fn is_at_a_row(mistake: Mistake, rows: [Row]) -> Bool {
  any row in rows { row.number == mistake.line_number }
}

// Whether the rows after "layout" are this survey's layout and then its squares, and nothing else.
spec fn is_read_from(survey: Survey, rows: [Row]) -> Bool {
  layout_at = rows.find_where(row => row.text == "layout") else return false
  rest = rows[layout_at + 1..]
  0 <= survey.rows <= rest.size
    and is_laid_out_as(survey, rest[..survey.rows])
    and are_entered_as(survey.squares, rest[survey.rows..])
}

// Each name in the layout is one square, which lies where its name does.
spec fn is_laid_out_as(survey: Survey, layout: [Row]) -> Bool {
  squares = survey.squares
  (every row in layout {
    has_clear_commas(row) and words_of(row).size == survey.columns
  })
    and (every square in squares { is_named_at(square.name, layout, square.column, square.row) })
    and (every at in 0..squares.size {
      every earlier in 0..at { squares[earlier].name != squares[at].name }
    })
    and every y, row in layout {
      every x, name in words_of(row) {
        name == "." or any square in squares { square.column == x and square.row == y }
      }
    }
}

spec fn is_named_at(name: Str, layout: [Row], x: Int, y: Int) -> Bool {
  0 <= y < layout.size and words_of(layout[y]).get(x) == name
}

// Whether there's exactly one square for each of these places.
spec fn are_placed_by(squares: [Square], places: Map<Text, Place>) -> Bool {
  (every square in squares {
    places.get(square.name) is some(place)
      and place.column == square.column
      and place.row == square.row
  })
    and (every name, _ in places {
      any square in squares { square.name == name }
    })
    and every at in 0..squares.size {
      every earlier in 0..at { squares[earlier].name != squares[at].name }
    }
}

// No square is made up, and no row is left out of the squares.
spec fn are_entered_as(squares: [Square], rows: [Row]) -> Bool {
  (every square in squares {
    any at in 0..rows.size { is_entered_at(square.name, square.lines, rows, at) }
  })
    and every index in 0..rows.size {
      any square in squares {
        any at in 0..=index {
          index <= at + square.lines.size and is_entered_at(square.name, square.lines, rows, at)
        }
      }
    }
}

// Whether the row at `at` is this square's heading, and the rows after it are its lines.
spec fn is_entered_at(name: Str, lines: [Line], rows: [Row], at: Int) -> Bool {
  0 <= at
    and at + lines.size < rows.size
    and words_of(rows[at]) is ["square", heading]
    and heading == name
    and every index, line in lines { is_walked_as(line, index, rows[at + 1 + index]) }
}

// Whether the square whose heading is at `at` has been read.
spec fn is_kept(entered: Map<Text, List<Line>>, rows: [Row], at: Int) -> Bool {
  0 <= at < rows.size
    and words_of(rows[at]) is [_, name]
    and entered.get(name) is some(lines)
    and is_entered_at(name, lines, rows, at)
}

// Whether a square's line has the row's readings, from left to right. The second line, the fourth
// and so on were walked from right to left.
spec fn is_walked_as(line: Line, index: Int, row: Row) -> Bool {
  words = words_of(row)
  has_clear_commas(row)
    and line.shift == 0
    and line.readings.size == words.size
    and every step in 0..words.size {
      position = if index % 2 == 0 { step } else { words.size - 1 - step }
      is_written_as(line.readings[position], words[step])
    }
}

// Whether this is exactly the reading or the blank that was written, with nothing removed.
spec fn is_written_as(slot: Reading?, word: Str) -> Bool {
  reading = slot else return word == "."
  word != "." and Value.read(word) == reading.original and is_untouched(reading)
}

spec fn is_full_line(row: Row, shape: Shape) -> Bool {
  has_clear_commas(row)
    and words_of(row).size == shape.readings
    and every word in words_of(row) { is_entry(word) }
}

// Whether each entry that follows a comma is in the place that the commas give it, because its own
// cell and all of those before it hold one entry each.
spec fn has_clear_commas(row: Row) -> Bool {
  sizes = cell_sizes(row)
  every cell in 1..sizes.size {
    sizes[cell] == 0 or every at in 0..=cell { sizes[at] == 1 }
  }
}

// Whether a word stands for a reading or a blank.
spec fn is_entry(word: Str) -> Bool {
  word == "." or (Value.read(word) is some(value) and -1_000_000 <= value <= 1_000_000)
}
