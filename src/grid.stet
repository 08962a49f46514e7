// Treats a survey's squares as one grid of cells, so that a cell can be found across their edges.
import ./survey { Count, Square, Survey }

// A cell of the whole site, counted from the plan's top left corner.
pub data Spot { x: Int, y: Int }

pub fn Spot.moved(self, dx: Int, dy: Int) -> Spot { Spot { x: @x + dx, y: @y + dy } }

// Where a survey keeps a cell. These are indexes.
pub data Address { square: Int, line: Int, position: Int }

pub type Grid {
  places: Map<(Int, Int), Int>,
  width: Count,  // of a square, in cells
  height: Count,
}

pub fn Grid.new(survey: Survey) -> Grid {
  Grid { places: survey.places(), width: survey.shape.readings, height: survey.shape.lines }
}

// A square's top left cell.
pub fn Grid.corner(self, square: Square) -> Spot {
  Spot { x: square.column * @width, y: square.row * @height }
}

// Returns none if the layout has no square there.
pub fn Grid.locate(self, spot: Spot) -> Address? {
  if spot.x < 0 or spot.y < 0 { return none }
  square = try @places.get((spot.x / @width, spot.y / @height))
  Address { square, line: spot.y % @height, position: spot.x % @width }
}
