// A helper for the tests that look at a picture's cells.

// Reads a picture of a single square back, and returns the color of each cell that it paints.
pub fn painted_cells(svg: Str) -> Map<(Int, Int), Text> {
  var colors = Map<(Int, Int), Text>()
  for path in svg.lines().filter(line => line.starts_with("<path fill=")) {
    [_, color, _, patch, _] = path.split('"').list() else panic("a path has a fill and a d")
    for run in patch.split('z').filter(run => not run.is_empty()) {
      [x, y, width, 1, left] = run.split_in(ascii_set("M hvH")).filter_map(word => word.to_int())
        else panic("a run is one cell high")
      expect left == x
      for column in x..x + width {
        expect not colors.has((column, y))
        colors[(column, y)] = color
      }
    }
  }

  colors
}
