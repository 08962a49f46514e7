// Draws the marks over a picture's cells, which show what was done and help to write corrections.
part of picture

const hand_color = "#007a33"

// No square's edge may hide a border, nor a border a name.
fn draw_marks(survey: Survey, side: F64) -> List<Html> {
  edge: Html = """
    <rect width="{pixels(side)}" height="{pixels(side)}" fill="none" stroke="#333" stroke-width="0.5"/>
    """

  edges = survey.squares.map(square => over_square(square, side, edge))
  marks = survey.squares.map(
    square => over_square(square, side, square_marks(square, survey.shape, side))
  )
  edges + marks + [margin_numbers(survey, side)]
}

fn over_square(square: Square, side: F64, drawing: Html) -> Html {
  """
    <g transform="translate({pixels(side * F64(square.column))} {pixels(side * F64(square.row))})">
    {drawing}
    </g>
    """
}

// A border around what was corrected by hand, an arrow on each shifted line, and the square's name.
fn square_marks(square: Square, shape: Shape, side: F64) -> Html {
  var arrows = List<Html>()
  for index, line in square.lines {
    if line.shift != 0 { arrows.push(shift_arrow(line, index, shape, side)) }
  }

  size = min(16.0, side / 5.0)
  """
    {hand_border(square, shape, side)}{arrows}
    <text x="{pixels(side / 2.0)}" y="{pixels(size * 1.2)}" font-size="{pixels(size)}"
      text-anchor="middle" stroke="#fff" stroke-width="3" paint-order="stroke">{square.name}</text>
    """
}

// Goes around the readings where they're drawn, so it leaves out gaps and unsurveyed ground.
fn hand_border(square: Square, shape: Shape, side: F64) -> Html {
  if not square.has_readings_by_hand() { return "" }
  by_hand = square.lines.map(line => List.filled_by(shape.readings, position => {
    line.at(position) is some(reading) and line.is_by_hand(reading)
  }))

  (width, height) = (side / F64(shape.readings), side / F64(shape.lines))
  var path = ""
  for stretch in borders.around(by_hand) {
    for (command, (x, y)) in [("M", stretch.from), ("L", stretch.to)] {
      path.add("{command}{pixels(width * F64(x))} {pixels(height * F64(y))}")
    }
  }

  // Any thicker, and it could hide a single blank among the readings.
  thickness = pixels(min(min(width, height) / 2.0, 3.0))
  """
    <path class="by-hand" d="{path}"
      fill="none" stroke="{hand_color}" stroke-width="{thickness}" stroke-linecap="square"/>
    """
}

// Numbers places along the top and lines down the left, as a correction counts them.
fn margin_numbers(survey: Survey, side: F64) -> Html {
  var labels = List<Html>(), ticks = ""
  for mark in margins.places(survey, side) {
    x = pixels(mark.at)
    ticks.add("M{x} 0v-3")
    labels.push("<text x=\"{x}\" y=\"-5\" text-anchor=\"middle\">{mark.number}</text>\n")
  }

  for mark in margins.lines(survey, side) {
    baseline = pixels(mark.at + margins.font_size / 3.0)
    ticks.add("M0 {pixels(mark.at)}h-3")
    labels.push("<text x=\"-5\" y=\"{baseline}\" text-anchor=\"end\">{mark.number}</text>\n")
  }

  """
    <g class="margins" font-size="{pixels(margins.font_size)}">
    <path stroke="#333" d="{ticks}"/>
    {labels}</g>
    """
}

// Points the way that the line moved, from the end of its readings that left a gap.
fn shift_arrow(line: Line, index: Int, shape: Shape, side: F64) -> Html {
  values = line.values()
  first = values.find_where(value => value is not none) else return ""
  last = values.find_last_where(value => value is not none) else return ""
  gap_edge = if line.shift > 0 { first } else { last + 1 }
  x = side * F64(gap_edge) / F64(shape.readings)
  y = side * (F64(index) + 0.5) / F64(shape.lines)
  arrowhead(x, y, F64(line.shift.sign()) * (side / F64(shape.lines)).clamp(3.0, 14.0))
}

// Points to the left if its size is negative.
fn arrowhead(x: F64, y: F64, size: F64) -> Html {
  """
    <path class="shift" transform="translate({pixels(x)} {pixels(y)}) scale({pixels(size)})"
      d="M0 -0.5L1.3 0L0 0.5z"/>
    """
}
