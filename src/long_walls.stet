// Finds the walls that hide in a line's level. A wall along a whole line looks just like a stripe,
// until it's seen to carry on into the next square, on the same line or on one beside it.
import ./grid { Address, Grid, Spot }
import ./noise { Noise }
import ./outline { Outline, Side }
import ./survey { Survey }

// In standard deviations: the faintest wall that's looked for, and one that's looked for however
// much the stripes vary.
const least_height = 2.0
const strong_height = 5.0

// In standard deviations: how far out a wall's height is, going by the few readings at an edge.
const usual_edge_error = 1.3
const worst_edge_error = 3.0

// A line has to stand out by this much of a wall's height, for the wall to run right through it.
const least_share_shown = 0.25

// A wall that goes on between two lines leaves about half of its height on each. So one line beyond
// the edge has to show nearly that much of the excess, or several faint ones could add up to it.
const least_share_beyond = 0.4

// The highest wall beyond the edge has to be under this many times the line's own. Otherwise the
// line only matches that wall's fringe, or the little of it that the other lines leave over.
const most_contrast_beyond = 3.0

// How many lines on each side may be taking up the same walls, besides the rest of a band.
const usual_reach = 4

// Returns how much of each line's level in each square is a wall, or a ditch if it's below zero.
pub fn find(survey: Survey, outlines: [List<Outline>], noise: Noise) -> List<List<F64>> {
  walls = outlines.map(lines => List<F64?>.filled(lines.size, none))
  var search = Search { survey, grid: Grid(survey), outlines, walls, noise }

  // A wall that's found in one square can show that the next one has it too, in either direction.
  rightward = List
    .filled_by(outlines.size, square => square)
    .sorted_by(square => survey.squares[square].column)
  for square in rightward + rightward.reversed() {
    for line in search.suspects(square) { search.walls[square][line] = search.wall(square, line) }
  }

  search.walls.map(lines => lines.map(wall => wall else 0.0))
}

type Search {
  survey: read Survey,
  grid: Grid,
  outlines: [List<Outline>],
  walls: List<List<F64?>>,  // the ones that have been found so far
  noise: Noise,
}

// The lines that may yet hide a wall. A wall can only be taken up once, so the best fits come
// first.
fn Search.suspects(self, square: Int) -> List<Int> {
  var misfits = List<(Int, F64)>()
  for line, outline in @outlines[square] {
    if @walls[square][line] is none and stands_out(outline, @noise) {
      misfits.push((line, Side.all.sum(side => @edge(square, line, side).misfit())))
    }
  }

  misfits.sorted_by(((_, misfit)) => misfit).map(((line, _)) => line)
}

// A line that's only faintly high is an ordinary stripe, unless the other stripes are much smaller.
fn stands_out(outline: Outline, noise: Noise) -> Bool {
  least =
    (3.0 * outline.spread).clamp(least_height * noise.deviation, strong_height * noise.deviation)
  outline.excess.abs() > least
}

// The height of the wall along this line, or none if no wall carries on from it.
fn Search.wall(self, square: Int, line: Int) -> F64? {
  outline = @outlines[square][line]
  edges = Side.all.map(side => @edge(square, line, side))
  height = try height_by_edges(outline, edges, @noise)
  if has_own_stripe(outline, edges, height, @noise) {
    outline.excess.sign() * height
  } else {
    outline.excess
  }
}

// How high a wall, or how deep a ditch, carries on from the line's ends. If they differ, this is
// the height between them that's nearest to the line's excess.
fn height_by_edges(outline: Outline, edges: [Edge], noise: Noise) -> F64? {
  excess = outline.excess.abs()

  // The more the stripes vary, the likelier it is that one matches something faint by chance.
  least = least_height * noise.deviation + outline.spread / 2.0
  matches = edges.filter_map(edge => edge.matching_wall(least))
  seen = if matches.is_empty() {
    try through_wall(edges, excess, 2.0 * least, noise)
  } else {
    matches
  }

  excess.clamp(try seen.min(), try seen.max())
}

// Whether the rest of a line's excess is its own stripe, under a wall of this height. The edges
// only give a rough height, so where the stripes are steady a small difference is put down to that.
fn has_own_stripe(outline: Outline, edges: [Edge], height: F64, noise: Noise) -> Bool {
  not has_steady_stripes(outline, noise) or is_beyond_edge_error(outline, edges, height, noise)
}

// Whether the others that go a line's way give its stripe more closely than an edge could.
fn has_steady_stripes(outline: Outline, noise: Noise) -> Bool {
  not outline.is_alone and outline.spread <= usual_edge_error * noise.deviation
}

// Whether a wall's height and its line's excess differ by more than the edges could be out. They
// can be further out if the wall tapers, but not in the part that the line's own drop confirms.
fn is_beyond_edge_error(outline: Outline, edges: [Edge], height: F64, noise: Noise) -> Bool {
  (excess, error) = (outline.excess.abs(), worst_edge_error * noise.deviation)
  taper = edges.map(edge => edge.shown.abs()).max() else panic("a line has two ends")
  confirmed = min(height, outline.evident.abs())
  (height - excess).abs() > error + taper or confirmed - excess > error
}

// A wall that's about the same at both ends of a line goes right through it, if the line shows
// enough of the fainter end. Returns its height by each end.
fn through_wall(edges: [Edge], excess: F64, least: F64, noise: Noise) -> List<F64>? {
  is_clear = edges.all(edge => edge.spare() > least and edge.spare() - edge.shown > least)
  if not (is_clear and is_same_wall(edges[0], edges[1])) { return none }

  // Decimals aren't exact as floats, and a line that's right on the limit has to count.
  rounding = F64(noise.resolution) / 100.0
  fainter = try edges.map(edge => edge.spare_height()).min()
  if excess + rounding < least_share_shown * fainter { return none }

  edges.map(edge => edge.spare_height() - edge.shown)
}

// Each line of a thick wall leaves a little more to spare at its higher end, so for the last of
// them it's enough that the ends are about as high and as thick.
fn is_same_wall(left: Edge, right: Edge) -> Bool {
  is_about(left.spare() - left.shown, right.spare() - right.shown)
    or (is_about(left.spare_height() - left.shown, right.spare_height() - right.shown)
      and is_about(left.arriving().sum(), right.arriving().sum()))
}

fn is_about(height: F64, expected: F64) -> Bool { 0.5 < height / expected <= 1.5 }

fn Search.edge(self, square: Int, line: Int, side: Side) -> Edge {
  outline = @outlines[square][line]
  sign = outline.excess.sign()
  for_band = outline.is_in_band()

  // A cell on the line, and one on the same line of the next square.
  here = @grid.corner(@survey.squares[square]).moved(0, line)
  there = here.moved(side.step * @survey.shape.readings, 0)

  // Blanks can hide the ground on just some of a band's lines, so it may be wider beyond the edge.
  var widest = @band_width(here)
  for dy in -1..=1 { widest = max(widest, @band_width(there.moved(0, dy))) }
  reach = usual_reach + widest
  var edge = Edge {
    excess: max(outline.excess.abs(), outline.evident.abs()),
    shown: sign * outline.end(side, for_band),
    middle: reach,
    own: [],
    possible: [],
    beyond: [],
  }

  // The line beside a square's first or last is in another row of squares.
  for dy in -reach..=reach {
    (near, far) = (here.moved(0, dy), there.moved(0, dy))
    own = max(sign * @end(near, side, for_band), 0.0)
    edge.own.push(own)
    edge.possible.push(max(sign * @unleveled_end(near, side, for_band), own))
    edge.beyond.push(max(sign * @end(far, side.opposite(), for_band), 0.0))
  }

  edge
}

// How many lines are in the band that this spot's line is part of, or 0 if there's none.
fn Search.band_width(self, spot: Spot) -> Int {
  Address { square, line, .. } = @grid.locate(spot) else return 0
  outline = @outlines[square][line]
  if outline.is_in_band() { outline.width } else { 0 }
}

// The height of the wall that's known to be at the end of this spot's line.
fn Search.end(self, spot: Spot, side: Side, for_band: Bool) -> F64 {
  Address { square, line, .. } = @grid.locate(spot) else return 0.0
  outline = @outlines[square][line]
  outline.end(side, for_band) + (@walls[square][line] else outline.evident)
}

// The same, if all of the line's excess turned out to be a wall.
fn Search.unleveled_end(self, spot: Spot, side: Side, for_band: Bool) -> F64 {
  Address { square, line, .. } = @grid.locate(spot) else return 0.0
  outline = @outlines[square][line]
  outline.end(side, for_band) + outline.excess
}

// Where one end of a line meets the next square. If the line is low, everything is turned over, so
// that ditches stand up and walls are left out.
data Edge {
  excess: F64,  // how far the line is above the others, or above its own ground if that's lower
  shown: F64,  // how far the line's end is above its level
  middle: Int,  // the line's own index in these lists
  own: List<F64>,  // the heights of the walls on this side
  possible: List<F64>,  // the most that those could turn out to be
  beyond: List<F64>,  // the heights of the walls on the other side
}

// The walls that are close enough to carry on from the line.
fn Edge.arriving(self) -> [F64] { @beyond[@middle - 1..@middle + 2] }

fn Edge.highest(self) -> F64 { @arriving().max() else panic("three lines arrive") }

// From 0 if a wall beyond is just what the line would be, to 1. The same line fits best.
fn Edge.misfit(self) -> F64 {
  gaps = @arriving().map(height => (height - @shown - @excess).abs() / @excess)
  min(min(gaps[1], min(gaps[0], gaps[2]) + 0.25), 1.0)
}

// The height of a wall along the line that would carry on here, if that's about the line's excess.
fn Edge.matching_wall(self, least: F64) -> F64? {
  highest = @highest()
  if highest <= max(least, least_share_beyond * @excess) or @is_outweighed(highest) { return none }

  // The wall stays on its line, moves to one beside it, or is shared between them.
  spare = @spare()
  arriving = @arriving()
  ends = [arriving[1], min(arriving[0], spare), min(arriving[2], spare), spare]
  var heights = ends.map(end => end - @shown)

  // A wall that crosses the line's end raises the other lines but not this one, which seems to dip.
  if @shown < 0.0 { heights.extend(ends) }

  height = try heights.min_by(height => (height - @excess).abs())
  is_high_enough = height > max(least, highest / most_contrast_beyond)
  if is_high_enough and is_about(height, @excess) { height } else { none }
}

// How much of the walls beyond is left for the line, when the lines around it have had their share.
fn Edge.spare(self) -> F64 { @left_by(@own) }

// How high that is. A wall that's several lines thick has more to spare, but is no higher for it.
fn Edge.spare_height(self) -> F64 { min(@spare(), @highest()) }

// A strong wall spills onto the line beside it. That fringe may be just the height of a stripe, but
// it can't carry on unless some line has room for the rest of the wall.
fn Edge.is_outweighed(self, highest: F64) -> Bool {
  room = @excess + max(@shown, 0.0)
  highest > 1.5 * room and @left_by(@possible) > 2.0 * room
}

fn Edge.left_by(self, heights: [F64]) -> F64 {
  @carried_over(heights, F64.infinity()) - @carried_over(heights, 0.0)
}

// How much of the walls beyond could carry on into lines of these heights, if the middle one had
// this height instead.
fn Edge.carried_over(self, heights: [F64], height: F64) -> F64 {
  var unclaimed = copy @beyond, total = 0.0
  for index, own in heights {
    var wanted = if index == @middle { height } else { own }
    for edit available in unclaimed[max(index - 1, 0)..min(index + 2, unclaimed.size)] {
      share = min(wanted, available)
      wanted -= share
      available -= share
      total += share
    }
  }

  total
}
