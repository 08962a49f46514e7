// A villa for the tests of accuracy to look for.
import random { Rng }
import ./villa { uniform }

// A range of rooms and its corridor, on a site of 60 by 60 meters that has this many lines and
// readings in all. Its walls are 15 high and a meter wide, so one that lies between two lines is
// shared by them.
pub fn bury_villa(edit rng: Rng, degrees: F64, lines: Size, readings: Size) -> List<List<F64>> {
  left = uniform(edit rng, -26.0, -14.0)
  right = uniform(edit rng, 14.0, 26.0)
  back = uniform(edit rng, -12.0, -6.0)
  middle = back + uniform(edit rng, 6.0, 9.0)
  front = middle + uniform(edit rng, 2.5, 4.0)
  var walls = [back, middle, front].map(y => (left, y, right, y))
  walls.extend([(left, back, left, front), (right, back, right, front)])
  var x = left + uniform(edit rng, 5.0, 9.0)
  while x < right - 3.0 {
    walls.push((x, back, x, middle))
    x += uniform(edit rng, 5.0, 9.0)
  }

  (sin, cos) = (degrees.to_radians().sin(), degrees.to_radians().cos())
  List.filled_by(lines, line => List.filled_by(readings, position => {
    (east, south) = (from_middle(position, readings), from_middle(line, lines))
    (u, v) = (east * cos + south * sin, south * cos - east * sin)
    distances = walls.map(((x1, y1, x2, y2)) => (u - u.clamp(x1, x2)).hypot(v - v.clamp(y1, y2)))
    15.0 * max(1.0 - (distances.min() else panic("there are walls")), 0.0)
  }))
}

// How many meters a cell is from the middle of the site.
pub fn from_middle(cell: Int, cells: Int) -> F64 { (F64(cell) + 0.5) * (60.0 / F64(cells)) - 30.0 }
