// Judges whether shifting some lines would make their walls any straighter. It looks at three lines
// at a time, so each wall may have a slant of its own, as they do at a corner.

// In standard deviations. Noise seldom makes an edge this strong.
const clear_edge = 4.0

// Where walls are faint, a cell or two can run straight by chance.
const telling_cells = 3

// One line's edge strengths, and two shifts for it that are to be compared.
pub data Move { edges: [F64], from: Int, to: Int }

// How many cells have an edge that runs straight, before some lines move and after.
pub type Comparison { before: Int, after: Int }

pub fn Comparison.is_needless(self) -> Bool { @before > 0 and @before >= @after }

pub fn Comparison.is_clearly_worse(self) -> Bool { @before >= @after + telling_cells }

// The lines have to be evenly spaced. A slant is how many cells a wall moves from one to the next.
pub fn compare(moves: [Move], max_slant: Int) -> Comparison {
  var before = 0, after = 0
  for end in 3..=moves.size {
    [above, middle, below] = moves[end - 3..end] else panic("that's three lines")
    lines = Triple { above: above.edges, middle: middle.edges, below: below.edges, max_slant }
    before += lines.straight_edges(above.from - 2 * middle.from + below.from)
    after += lines.straight_edges(above.to - 2 * middle.to + below.to)
  }

  Comparison { before, after }
}

data Triple { above: [F64], middle: [F64], below: [F64], max_slant: Int }

// How many of the middle line's cells have an edge that runs straight on through the other two,
// once the lower one has been moved by `bend`.
fn Triple.straight_edges(self, bend: Int) -> Int {
  var count = 0
  for position, edge in @middle {
    if edge.abs() >= clear_edge and @runs_straight(position, edge.sign(), bend) { count += 1 }
  }

  count
}

fn Triple.runs_straight(self, position: Int, sign: F64, bend: Int) -> Bool {
  for slant in -@max_slant..=@max_slant {
    if not has_edge(@above, position - slant, sign) { continue }

    // A slant is seldom a whole number of cells, so even a straight wall can be one out.
    expected = position + slant - bend
    if [0, -1, 1].any(error => has_edge(@below, expected + error, sign)) { return true }
  }

  false
}

fn has_edge(line: [F64], position: Int, sign: F64) -> Bool {
  line.get(position) is some(edge) and sign * edge >= clear_edge
}
