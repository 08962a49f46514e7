// Traces the border around some of a grid's cells.

// A straight stretch of border, from one corner of a cell to another.
pub data Stretch { from: (Int, Int), to: (Int, Int) }

// The grid is given as its rows. Chosen cells that lie side by side share one border.
pub fn around(chosen: [List<Bool>]) -> List<Stretch> {
  (width, height) = (chosen[0].size, chosen.size)
  var stretches = List<Stretch>()
  for y in 0..=height {
    for (start, end) in runs(width, x => is_chosen(chosen, x, y - 1) != is_chosen(chosen, x, y)) {
      stretches.push(Stretch { from: (start, y), to: (end, y) })
    }
  }

  for x in 0..=width {
    for (start, end) in runs(height, y => is_chosen(chosen, x - 1, y) != is_chosen(chosen, x, y)) {
      stretches.push(Stretch { from: (x, start), to: (x, end) })
    }
  }

  stretches
}

fn is_chosen(chosen: [List<Bool>], x: Int, y: Int) -> Bool { chosen.get(y)?.get(x) == true }

// The start and end of each run of indexes that pass the test.
fn runs(size: Size, passes: fn(Int) -> Bool) -> List<(Int, Int)> {
  results = List.filled_by(size, index => passes(index))
  var found = List<(Int, Int)>(), start = 0
  for run in results.chunks_by(passed => passed) {
    if run[0] { found.push((start, start + run.size)) }
    start += run.size
  }

  found
}
