// The whole site's values while it's searched for iron, before any line has been shifted.
import ./grid { Address, Grid, Spot }
import ./survey { Survey }

// Lines haven't been put in step yet, so a wall may carry on this many cells to one side.
pub const stagger_allowance = 4

pub type Ground { pub readonly grid: Grid, squares: List<List<List<F64?>>> }

pub fn Ground.new(survey: Survey) -> Ground {
  Ground {
    grid: Grid(survey),
    squares: survey.squares.map(square => square.lines.map(line => line.values())),
  }
}

// Returns none if the spot wasn't surveyed, or its reading has been set aside.
pub fn Ground.at(self, spot: Spot) -> F64? {
  Address { square, line, position } = try @grid.locate(spot)
  @squares[square][line][position]
}

pub fn Ground.set_aside(edit self, spot: Spot) {
  cell = @grid.locate(spot) else panic("only a reading is set aside")
  @squares[cell.square][cell.line][cell.position] = none
}

// A reading that stands out from the ground around it. Its height is below zero if it reads low.
pub data Bump { spot: Spot, background: F64, height: F64 }

// How much of the bump's height another value has: 0 at its background, and 1 at its top.
pub fn Bump.share(self, value: F64) -> F64 { (value - @background) / @height }
