// These tests break a strong wall, on a site whose only other feature is a faint ditch. So the wall
// is as strong as iron would be, and only its length can save it.
import ./cleaning { clean }
import ./sketches { plan_of, site }
import ./survey { Survey }

// The ground reads 50, and the ditch runs around it from cell `first` to cell `last`.
fn enclosure(x: Int, y: Int, first: Int, last: Int) -> Int {
  if min(x, y) >= first and max(x, y) <= last and (min(x, y) == first or max(x, y) == last) {
    47
  } else {
    50
  }
}

fn wall_with_middle(middle: Int?) -> Survey {
  site(2, 2, :coarse, (x, y) => {
    if (x, y) == (10, 11) {
      middle
    } else if x == 10 and 5 <= y < 18 {
      70
    } else {
      enclosure(x, y, 2, 37)
    }
  })
}

test "a wall across 13 lines is kept if its middle is blank" {
  expect clean(wall_with_middle(none)) == wall_with_middle(none)
}

test "just the iron is tamed in the middle of a wall across 13 lines" {
  expect plan_of(clean(wall_with_middle(400))) == plan_of(wall_with_middle(70))
}

test "a wall with a doorway every 8 meters is kept, and so are the doorways" {
  survey = site(3, 3, :coarse, (x, y) => {
    if x == 30 and 10 <= y < 50 and y % 8 != 0 { 70 } else { enclosure(x, y, 3, 55) }
  })

  expect clean(survey) == survey
}
