// Compares corrections with a slow model, which asks of each reading what the file says about it.
import sim
import ./cleaning
import ./corrections
import ./corrections_file
import ./input_file { Mistake }
import ./reading { Value }
import ./sketches { sketch }
import ./survey { Square }

const line_count = 5
const place_count = 9

type Kind = stripe | mismatch | shift | keep | iron

// A line of the file, and what it covers. Lines and places count from 1 throughout the model.
data Written { text: Text, kind: Kind, lines: List<Int>, places: List<Int>, amount: Int }

fn numbers(first: Int, last: Int) -> List<Int> {
  List.filled_by(last - first + 1, at => first + at)
}

fn any_range(count: Int) -> (Text, List<Int>) {
  first = 1 + Sim.below(count)
  last = first + Sim.below(count - first + 1)
  (if first == last { "{first}" } else { "{first}-{last}" }, numbers(first, last))
}

fn any_correction(kind: Kind) -> Written {
  (line_word, lines): (Text, List<Int>) = match kind {
    :mismatch => ("", numbers(1, line_count))
    :stripe | :shift if Sim.below(4) == 0 => ("even", [2, 4])
    else => any_range(line_count)
  }

  amount = Sim.below(7) - 3
  (last_word, places): (Text, List<Int>) = if kind is :keep | :iron {
    any_range(place_count)
  } else {
    ("{amount}", numbers(1, place_count))
  }

  Written { text: "{kind.name} S2 {line_word} {last_word}", kind, lines, places, amount }
}

// A striped line with a wall near its middle, and now and then a blank or some iron.
fn any_line() -> Text {
  (stripe, wall) = (Sim.below(5), 3 + Sim.below(3))
  words = List.filled_by(place_count, place => match Sim.below(20) {
    18 => Text(".")
    19 => "400"
    else => "{stripe + Sim.below(2) + if place == wall { 20 } else { 0 }}"
  })

  words.join(" ")
}

data Model { guessed: Square, file: List<Written> }
data Amounts { stripe: Value, mismatch: Value, cleaned: Value }

fn Model.latest(self, kinds: [Kind], line: Int, place: Int) -> Written? {
  @file.last_where(own => kinds.has(own.kind) and own.lines.has(line) and own.places.has(place))
}

fn Model.amounts(self, line: Int, place: Int) -> Amounts? {
  reading = try try (try @guessed.lines.get(line - 1)).readings.get(place - 1)
  stripe = @latest([:stripe], line, place).map(own => Value(own.amount)) else reading.stripe
  mismatch = @latest([:mismatch], line, place).map(own => Value(own.amount)) else reading.mismatch
  untamed = reading.original - stripe - mismatch
  cleaned = match @latest([:keep, :iron], line, place) {
    none => untamed - reading.spike
    some(area) if area.kind is :keep => untamed
    some(area) => @ground_around(area) else panic("it would have been a mistake")
  }

  Amounts { stripe, mismatch, cleaned }
}

fn Model.ground_around(self, area: Written) -> Value? {
  var values = List<Value>()
  for line in 1..=line_count {
    for place in 1..=place_count {
      if max(distance(line, area.lines), distance(place, area.places)) == 1
          and @latest([:keep, :iron], line, place)?.kind != Kind.iron
          and @amounts(line, place) is some(around) {
        values.push(around.cleaned)
      }
    }
  }

  values.filter(value => 2 * values.count(other => other <= value) >= values.size).min()
}

fn distance(number: Int, others: [Int]) -> Int {
  others.map(other => (other - number).abs()).min() else panic("a range isn't empty")
}

fn Model.drawn(self, line: Int, place: Int, shift: Int) -> Value? {
  _ = try @amounts(line, place)
  @amounts(line, place - shift)?.cleaned
}

fn Model.gain(self, shifts: Map<Int, Int>, line: Int, shift: Int) -> Value {
  var gain: Value = 0
  for other, other_shift in shifts {
    if (other - line).abs() != 1 { continue }
    for place in 1..=place_count {
      beside = @drawn(other, place, other_shift) else continue
      before = @drawn(line, place, 0) else continue
      after = @drawn(line, place, shift) else continue
      gain += (before - beside).abs() - (after - beside).abs()
    }
  }

  gain
}

fn Model.shifts(self) -> List<Int> {
  var shifts = Map.of(numbers(1, line_count), line => {
    (line, @latest([:shift], line, 1)?.amount else @guessed.lines[line - 1].shift)
  })

  loop {
    var unhelpful = List<(Bool, Int)>()
    for line, shift in shifts {
      is_ours = @latest([:shift], line, 1) is not none
      if shift != 0 and @gain(shifts, line, shift) <= 0 { unhelpful.push((is_ours, line)) }
    }

    (_, first) = unhelpful.min() else return shifts.values()
    shifts[first] = 0
  }
}

test "any corrections give what the model does, and leave the next square alone" (
  kinds: [Kind?; 8],
) {
  guessed = cleaning.clean(sketch(List.filled_by(line_count, _ => "{any_line()} | {any_line()}")))
  file = kinds.filter_map(kind => kind).map(kind => any_correction(kind))
  model = Model { guessed: guessed.squares[1], file }
  written = corrections_file.parse(file.map(own => own.text).join("\n"), guessed)

  var survey = copy guessed
  if file.find_where(own => own.kind is :iron and model.ground_around(own) is none) is some(at) {
    corrections.apply(edit survey, written) catch Mistake(mistake) {
      expect mistake.line_number == at + 1
      return
    }

    panic("the iron was accepted")
  }

  corrections.apply(edit survey, written)
  expect survey.squares[0] == guessed.squares[0]
  expect survey.squares[1].lines.map(line => line.shift) == model.shifts()
  for index, line in survey.squares[1].lines {
    asked = model.latest([:shift], index + 1, 1)?.amount
    expect line.was_put_back() == (asked is some(shift) and shift != 0 and line.shift == 0)
    for at, slot in line.readings {
      expect slot.map(own => Amounts {
        stripe: own.stripe,
        mismatch: own.mismatch,
        cleaned: own.cleaned,
      }) == model.amounts(index + 1, at + 1)

      reading = slot else continue
      is_covered = model.latest([:stripe, :mismatch, :keep, :iron], index + 1, at + 1) is not none
      expect line.is_by_hand(reading) == (is_covered or asked == line.shift)
    }
  }
}
