// These tests stop a wall at both ends of a line, and see whether the plan joins them up.
import ./cleaning { clean }
import ./reading { Value }
import ./sketches { plan_of, sketch }

// Three squares of ground that reads 50. From the third line down, a wall runs up to each side of
// the middle square. `heights` has the left wall's, the middle lines' and the right wall's.
fn between_walls(heights: [Value; 3], lines: Size = 6, thickness: Int = 1) -> Survey {
  sketch(List.filled_by(lines, y => {
    squares = List.filled_by(3, square => {
      readings = List.filled_by(10, at => {
        is_raised = 2 <= y < 2 + thickness and 3 <= 10 * square + at < 27
        if is_raised { (50 + heights[square]).text() } else { "50" }
      })

      readings.join(" ")
    })

    squares.join(" | ")
  }))
}

test "a line that's a little high between two walls is leveled" {
  expect plan_of(clean(between_walls([20, 2, 20]))) == plan_of(between_walls([20, 0, 20]))
}

test "a line that's a little low between two ditches is leveled" {
  expect plan_of(clean(between_walls([-20, -4, -20]))) == plan_of(between_walls([-20, 0, -20]))
}

test "a line that stands out by exactly a quarter is raised to the walls' height" {
  expect plan_of(clean(between_walls([20, 5, 20]))) == plan_of(between_walls([20, 20, 20]))
}
