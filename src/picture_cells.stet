// Paints the cells of a picture's squares.
part of picture

fn draw_squares(survey: Survey, grain: Grain, side: F64, scale: Scale) -> List<Html> {
  (shape, layer) = (survey.shape, scale.layer)
  match grain {
    :whole => survey.squares.map(square => {
      draw_square(square, shape, side, layer, (x, y) => scale.cell(square.lines[y], x))
    })
    :smoothed => {
      plan = smoothing.Plan(survey)
      quartered = Shape { ..shape, lines: 2 * shape.lines, readings: 2 * shape.readings }
      survey.squares.map(square => {
        draw_square(square, quartered, side, layer, (x, y) => plan.quarter(square, x, y, scale))
      })
    }
  }
}

// Draws one path for each color, in which a cell is one unit wide and high. Unsurveyed cells aren't
// drawn at all, so the barley behind them shows.
fn draw_square(
  square: Square,
  shape: Shape,
  side: F64,
  layer: Layer,
  cell_at: fn(Size, Size) -> Cell,
) -> Html {
  var patches = Map<Cell, Text>()
  for y in 0..shape.lines {
    cells = List.filled_by(shape.readings, x => cell_at(x, y))
    var x = 0
    for run in cells.chunks_by(cell => cell) {
      patches.get_or_insert(run[0], "").add("M{x} {y}h{run.size}v1H{x}z")
      x += run.size
    }
  }

  var paths = List<Html>()
  for cell, patch in patches {
    color = match cell {
      :unsurveyed => continue
      :gap => gap_color
      :shaded(shade) => layer.color(shade)
    }

    paths.push("<path fill=\"{color.hex()}\" d=\"{patch}\"/>\n")
  }

  corner = "{side * F64(square.column)} {side * F64(square.row)}"
  cell_size = "{side / F64(shape.readings)} {side / F64(shape.lines)}"
  """
    <g class="square" transform="translate({corner}) scale({cell_size})" shape-rendering="crispEdges">
    <title>{square.name}</title>
    {paths}</g>
    """
}
