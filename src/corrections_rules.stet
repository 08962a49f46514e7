// What a list of corrections asks for, in the terms that the claims on applying them use.
part of corrections

spec fn is_among(index: Int, span: Span) -> Bool {
  span.first <= index <= span.last and if span.only_even { (index + 1) % 2 == 0 }
}

spec fn cause_of(change: Change) -> Cause {
  match change {
    :stripe(_) => :stripe
    :mismatch(_) => :mismatch
    :keep | :iron => :spike
  }
}

// What a correction sets for this cause at one place in its square, if anything.
spec fn change_at(correction: Correction, line: Int, place: Int, cause: Cause) -> Change? {
  :set(change) = correction.action else return none
  is_covered = is_among(line, correction.lines) and is_among(place, correction.places)
  if is_covered and cause_of(change) == cause { change } else { none }
}

spec fn shift_at(correction: Correction, line: Int) -> Int? {
  :shift(cells) = correction.action else return none
  if is_among(line, correction.lines) { cells } else { none }
}

spec fn last_change(
  written: [Correction],
  square: Int,
  line: Int,
  place: Int,
  cause: Cause,
) -> Change? {
  claim if result is some(change) {
    cause_of(change) == cause
  } else {
    every own in written {
      own.square != square or change_at(own, line, place, cause) is none
    }
  }

  last = written.last() else return none
  if last.square == square and change_at(last, line, place, cause) is some(change) { return change }
  last_change(written[..written.size - 1], square, line, place, cause)
}

spec fn last_shift(written: [Correction], square: Int, line: Int) -> Int? {
  last = written.last() else return none
  if last.square == square and shift_at(last, line) is some(cells) { return cells }
  last_shift(written[..written.size - 1], square, line)
}

spec fn is_unchanged(after: Reading?, before: Reading?, cause: Cause) -> Bool {
  after?.amount(cause) == before?.amount(cause)
    and if cause is :spike { after?.is_marked_iron == before?.is_marked_iron }
}

// Whether a reading has the amount that was asked for, or else the one that it had before. This
// doesn't say what the spike is for iron.
spec fn obeys(after: Reading?, before: Reading?, cause: Cause, asked: Change?) -> Bool {
  reading = after else return true
  change = asked else return is_unchanged(after, before, cause)
  match change {
    :stripe(amount) => reading.stripe == amount
    :mismatch(amount) => reading.mismatch == amount
    :keep => reading.spike == 0 and not reading.is_marked_iron
    :iron => reading.is_marked_iron
  }
}

spec fn amounts_obey(after: Survey, before: Survey, written: [Correction]) -> Bool {
  same_entries(after, before) and every at, square in after.squares {
    every index, line in square.lines {
      every place, slot in line.readings {
        every cause: Cause {
          guessed = before.squares[at].lines[index].readings[place]
          obeys(slot, guessed, cause, last_change(written, at, index, place, cause))
        }
      }
    }
  }
}

// Whether each line that's still shifted has the last shift that was asked for, or else its old
// one.
spec fn shifts_obey(after: Survey, before: Survey, written: [Correction]) -> Bool {
  same_entries(after, before) and every at, square in after.squares {
    every index, line in square.lines {
      guessed = before.squares[at].lines[index].shift
      line.shift == 0 or line.shift == (last_shift(written, at, index) else guessed)
    }
  }
}

// Whether this is iron, and nothing but its spike has changed.
spec fn is_tamed_from(after: Reading?, before: Reading?) -> Bool {
  (some(new), some(earlier)) = (after, before) else return false
  earlier.is_marked_iron
    and new.is_marked_iron
    and new.stripe == earlier.stripe
    and new.mismatch == earlier.mismatch
}

spec fn only_iron_differs(after: Survey, before: Survey, written: [Correction]) -> Bool {
  same_entries(after, before) and every at, square in after.squares {
    every index, line in square.lines {
      earlier = before.squares[at].lines[index]
      line.shift == earlier.shift and every place, slot in line.readings {
        slot == earlier.readings[place]
          or (last_change(written, at, index, place, :spike) is not none
            and is_tamed_from(slot, earlier.readings[place]))
      }
    }
  }
}

spec fn only_shifts_are_undone(after: Survey, before: Survey) -> Bool {
  same_entries(after, before) and every at, square in after.squares {
    every index, line in square.lines {
      earlier = before.squares[at].lines[index]
      line.readings == earlier.readings and (line.shift == 0 or line.shift == earlier.shift)
    }
  }
}
