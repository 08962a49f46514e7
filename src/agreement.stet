// The rule that decides whether a line may stay shifted.
import ./reading { Reading }
import ./survey { Line, Square, same_square_entries }

// Whether this line differs less from the lines on either side than it would if it weren't shifted.
pub spec fn shift_helps(lines: [Line], index: Int) -> Bool {
  line = lines[index]
  above = if index > 0 { improvement_over(line, lines[index - 1]) } else { 0 }
  below = if index + 1 < lines.size { improvement_over(line, lines[index + 1]) } else { 0 }
  above + below > 0
}

spec fn improvement_over(line: Line, neighbor: Line) -> Int {
  range_list(0, line.readings.size).sum(position => improvement_at(line, neighbor, position))
}

// Only ground that has a reading both with and without the shift counts.
spec fn improvement_at(line: Line, neighbor: Line, position: Int) -> Int {
  shifted = line.at(position) else return 0
  unshifted = line.readings[position] else return 0
  beside = neighbor.at(position) else return 0
  (unshifted.cleaned.units - beside.cleaned.units).abs()
    - (shifted.cleaned.units - beside.cleaned.units).abs()
}

pub spec fn every_shift_helps(square: Square) -> Bool {
  every index in 0..square.lines.size {
    square.lines[index].shift == 0 or shift_helps(square.lines, index)
  }
}

// Putting one line back can spoil its neighbor's shift, so this goes on until nothing changes.
pub fn undo_unhelpful_shifts(edit square: Square) {
  claim every_shift_helps(square)
  claim same_square_entries(square, old square)

  // A shift is kept or undone, and the readings aren't touched.
  claim every index, line in square.lines {
    line.readings == (old square).lines[index].readings
      and (line.shift == 0 or line.shift == (old square).lines[index].shift)
  }

  // If all of the shifts help, they're all kept.
  claim if every_shift_helps(old square) { square == old square }

  while next_to_undo(square.lines) is some(index) { square.lines[index].shift = 0 }
}

// The program's shifts are put back before the user's, and otherwise the top one first.
spec fn goes_before(lines: [Line], one: Int, other: Int) -> Bool {
  is_guessed = lines[one].hand_shift is none
  if is_guessed == (lines[other].hand_shift is none) { one < other } else { is_guessed }
}

fn next_to_undo(lines: [Line]) -> Int? {
  claim if result is some(index) {
    0 <= index < lines.size and lines[index].shift != 0 and not shift_helps(lines, index)
  } else {
    every index in 0..lines.size { lines[index].shift == 0 or shift_helps(lines, index) }
  }

  // Every shift that's due to be put back before this one helps.
  claim if result is some(index) {
    every other in 0..lines.size {
      if goes_before(lines, other, index) { lines[other].shift == 0 or shift_helps(lines, other) }
    }
  }

  first_unhelpful_shift(lines, by_hand: false) else first_unhelpful_shift(lines, by_hand: true)
}

fn first_unhelpful_shift(lines: [Line], by_hand: Bool) -> Int? {
  for index, line in lines {
    if line.shift == 0 or (line.hand_shift is not none) != by_hand { continue }
    var total: i128 = 0
    if index > 0 { total += improvement(line, lines[index - 1]) }
    if index + 1 < lines.size { total += improvement(line, lines[index + 1]) }
    if total <= 0 { return index }
  }

  none
}

fn improvement(line: Line, neighbor: Line) -> i128 {
  claim result == improvement_over(line, neighbor)

  var total: i128 = 0
  for position, slot in line.readings {
    if (slot, line.at(position), neighbor.at(position))
        is (some(before), some(after), some(beside)) {
      total += distance(before, beside) - distance(after, beside)
    }
  }

  total
}

fn distance(a: Reading, b: Reading) -> Int { (a.cleaned - b.cleaned).abs().units }
