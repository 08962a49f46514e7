// Helpers for the tests that compare a plan with what was buried.
import ./grid { Grid }
import ./stats
import ./survey { Survey }

// What lies under a cell.
pub data Truth { wall: F64, geology: F64 = 0.0 }

// Where a reading is compared with the truth: where it was entered, or where a shift has put it.
pub type Placing = as_entered | as_drawn

// The wall under a reading, and how far its cleaned value is above the true one.
pub data Compared { wall: F64, error: F64 }

// There's a list for each line of each square, without the blanks.
pub data Errors { squares: List<List<List<Compared>>> }

// `truth_at` is given a cell's x and y, which count from 0 at the plan's top left.
pub fn Errors.new(plan: Survey, placing: Placing, truth_at: fn(Int, Int) -> Truth) -> Errors {
  grid = Grid(plan)
  squares = plan.squares.map(square => List.filled_by(square.lines.size, index => {
    (start, line) = (grid.corner(square).moved(0, index), square.lines[index])
    var compared = List<Compared>()
    for position, entered in line.readings {
      reading = (if placing is :as_drawn { line.at(position) } else { entered }) else continue
      Truth { wall, geology } = truth_at(start.x + position, start.y)
      compared.push(Compared { wall, error: F64(reading.cleaned) - (wall + geology) })
    }

    compared
  }))

  // The instrument's zero is arbitrary, so the whole plan may be higher or lower than the truth.
  var errors = Errors { squares }
  errors.lower(median(errors.readings().map(reading => reading.error)))
  errors
}

pub fn Errors.lower(edit self, amount: F64) {
  for edit square in @squares {
    for edit line in square {
      for edit reading in line { reading.error -= amount }
    }
  }
}

pub fn Errors.lines(self) -> List<List<Compared>> { @squares.flat_map(square => square) }

pub fn Errors.readings(self) -> List<Compared> { @lines().flat_map(line => line) }

// The usual error in each square.
pub fn Errors.levels(self) -> List<F64> {
  @squares.map(square => median(square.flat_map(line => line.map(reading => reading.error))))
}

pub fn Errors.worst(self) -> F64 {
  @readings().map(reading => reading.error.abs()).max() else panic("it was surveyed")
}

// These three suit the buried villa, whose walls are 15 high in the middle and fade to each side.
pub fn Compared.is_on_wall(self) -> Bool { @wall.abs() >= 10.0 }

pub fn Compared.has_lost_wall(self) -> Bool { @is_on_wall() and @error / @wall < -0.5 }

pub fn is_mostly_ground(line: [Compared]) -> Bool {
  10 * line.count(reading => reading.wall.abs() > 3.0) < 3 * line.size
}

pub fn mean_error(readings: [Compared]) -> F64 { mean(readings.map(reading => reading.error)) }

pub fn mean(values: [F64]) -> F64 { values.sum() / F64(values.size) }

pub fn root_mean_square(values: [F64]) -> F64 { mean(values.map(value => value * value)).sqrt() }

pub fn median(values: [F64]) -> F64 { stats.median(values) else panic("it was surveyed") }
