// One reading, and the account of what has been taken out of it. Only this module can change one.

// An exact number, in the survey's own unit.
pub type Value = Decimal(6)

// Why an amount was removed.
pub type Cause = stripe | mismatch | spike

// What a correction by hand sets in a reading.
pub type Change = stripe(Value) | mismatch(Value) | keep | iron

pub type Reading {
  pub readonly original: Value,
  pub readonly cleaned: Value,
  pub readonly stripe: Value = 0,
  pub readonly mismatch: Value = 0,
  pub readonly spike: Value = 0,

  // Only a correction by hand sets these.
  pub readonly is_corrected: Bool = false,
  pub readonly is_marked_iron: Bool = false,
}
  claim @cleaned + @stripe + @mismatch + @spike == @original

pub Reading is Equal

pub spec fn is_untouched(reading: Reading) -> Bool {
  reading.stripe == 0 and reading.mismatch == 0 and reading.spike == 0
}

pub fn Reading.new(original: Value) -> Reading {
  claim result.original == original and result.cleaned == original and is_untouched(result)

  Reading { original, cleaned: original }
}

pub fn Reading.removed(self) -> Value {
  claim @cleaned + result == @original

  @stripe + @mismatch + @spike
}

pub spec fn Reading.amount(self, cause: Cause) -> Value {
  match cause {
    :stripe => @stripe
    :mismatch => @mismatch
    :spike => @spike
  }
}

pub fn Reading.remove(edit self, cause: Cause, amount: Value) {
  claim @original == old @original and @cleaned == old @cleaned - amount
  claim @amount(cause) == (old self).amount(cause) + amount
  claim every other: Cause { other == cause or @amount(other) == (old self).amount(other) }

  @cleaned -= amount
  match cause {
    :stripe => @stripe += amount
    :mismatch => @mismatch += amount
    :spike => @spike += amount
  }
}

// Iron is only marked here, since its spike depends on the readings around it.
pub fn Reading.correct(edit self, change: Change) {
  @is_corrected = true
  match change {
    :stripe(amount) => @remove(:stripe, amount - @stripe)
    :mismatch(amount) => @remove(:mismatch, amount - @mismatch)
    :keep => {
      @remove(:spike, -@spike)
      @is_marked_iron = false
    }
    :iron => @is_marked_iron = true
  }
}

test "keeps each cause's amount, to the last decimal" {
  var reading = Reading(0.3)
  reading.remove(:stripe, 0.1)
  reading.remove(:mismatch, -48_000)
  reading.remove(:spike, 0.000_001)
  expect reading.stripe == 0.1 and reading.mismatch == -48_000 and reading.spike == 0.000_001
  expect reading.cleaned == 48_000.199_999 and reading.removed() == -47_999.899_999
}
