// Draws a survey as an SVG picture, with a title, a key, a scale bar and a north arrow.
import markup
import ./borders
import ./margins
import ./shading { Cell, Layer, Scale, barley, darkest, gap_color }
import ./smoothing
import ./survey { Line, Shape, Square, Survey }

// These are in pixels.
const page_width = 1040.0
const margin = 40.0
const header_height = 96.0
const footer_height = 104.0
const longest_side = page_width - 2.0 * margin

const hand_color = "#007a33"

// Whether each cell is drawn whole, or in quarters that blend with the cells around them.
pub table Grain | caption_ending: Str {
  whole         | ""
  smoothed      | ", smoothed"
}

// This table is all that tells one view from another. One that's marked shows the squares' edges,
// names and numbers, and any shifts and corrections. The others mention corrections in the caption.
pub table View | layer: Layer | grain: Grain | is_marked: Bool | caption: Str {
  plan         | :cleaned     | :whole       | false           | "Cleaned plan"
  smooth       | :cleaned     | :smoothed    | false           | "Cleaned plan"
  removed      | :removed     | :whole       | true            | "Everything that was removed"
  raw          | :cleaned     | :whole       | true            | "Raw readings, as they were entered"
  truth        | :cleaned     | :whole       | false           | "What really lies under the field"
}

pub fn draw(survey: Survey, view: View) -> Text {
  is_by_hand = survey.squares.any(square => square.has_readings_by_hand())
  var caption = Text(view.caption)
  if is_by_hand and not view.is_marked { caption.add(", corrected by hand") }
  caption.add(view.grain.caption_ending)

  scale = Scale.fit(survey, view.layer)
  side = longest_side / F64(max(survey.columns, survey.rows))
  width = side * F64(survey.columns)
  height = side * F64(survey.rows)
  page_height = pixels(header_height + height + footer_height)
  squares = draw_squares(survey, view.grain, side, scale)
  marks = if view.is_marked { draw_marks(survey, side) } else { [] }
  page: Html = """
    <svg xmlns="http://www.w3.org/2000/svg" width="{pixels(page_width)}" height="{page_height}"
      viewBox="0 0 {pixels(page_width)} {page_height}" font-family="Georgia, serif" font-size="14">
    <title>{survey.title}: {caption}</title>
    <pattern id="barley" width="8" height="8" patternUnits="userSpaceOnUse">
      <rect width="8" height="8" fill="{barley.hex()}"/>
      <path d="M-1 1l2-2M0 8l8-8M7 9l2-2" stroke="#c9a94e"/>
    </pattern>
    <rect width="100%" height="100%" fill="#fffdf7"/>
    <text x="{pixels(margin)}" y="50" font-size="28">{survey.title}</text>
    <text x="{pixels(margin)}" y="76" font-size="16" fill="#555">{caption}</text>
    <g transform="translate({pixels(page_width - margin - 20.0)} 50)">{north_arrow(survey.bearing)}</g>
    <g transform="translate({pixels((page_width - width) / 2.0)} {pixels(header_height)})">
    <rect width="{pixels(width)}" height="{pixels(height)}" fill="url(#barley)"/>
    {squares}
    <rect width="{pixels(width)}" height="{pixels(height)}" fill="none" stroke="#333"/>{marks}
    </g>
    <g transform="translate({pixels(margin)} {pixels(header_height + height + 24.0)})">
    {shade_key(scale, survey.unit)}
    <g transform="translate(340 0)">{symbol_key(survey, view, is_by_hand)}</g>
    <g transform="translate({pixels(longest_side)} 0)">{scale_bar(side / survey.shape.side)}</g>
    </g>
    </svg>
    """

  page.xml() + "\n"
}

fn pixels(length: F64) -> Text { length.to_fixed(2).without_trailing_zeros() }

fn draw_squares(survey: Survey, grain: Grain, side: F64, scale: Scale) -> List<Html> {
  (shape, layer) = (survey.shape, scale.layer)
  match grain {
    :whole => survey.squares.map(square => {
      draw_square(square, shape, side, layer, (x, y) => scale.cell(square.lines[y], x))
    })
    :smoothed => {
      plan = smoothing.Plan(survey)
      quartered = Shape { ..shape, lines: 2 * shape.lines, readings: 2 * shape.readings }
      survey.squares.map(square => {
        draw_square(square, quartered, side, layer, (x, y) => plan.quarter(square, x, y, scale))
      })
    }
  }
}

// Draws one path for each color, in which a cell is one unit wide and high. Unsurveyed cells aren't
// drawn at all, so the barley behind them shows.
fn draw_square(
  square: Square,
  shape: Shape,
  side: F64,
  layer: Layer,
  cell_at: fn(Size, Size) -> Cell,
) -> Html {
  var patches = Map<Cell, Text>()
  for y in 0..shape.lines {
    cells = List.filled_by(shape.readings, x => cell_at(x, y))
    var x = 0
    for run in cells.chunks_by(cell => cell) {
      patches.get_or_insert(run[0], "").add("M{x} {y}h{run.size}v1H{x}z")
      x += run.size
    }
  }

  var paths = List<Html>()
  for cell, patch in patches {
    color = match cell {
      :unsurveyed => continue
      :gap => gap_color
      :shaded(shade) => layer.color(shade)
    }

    paths.push("<path fill=\"{color.hex()}\" d=\"{patch}\"/>\n")
  }

  corner = "{side * F64(square.column)} {side * F64(square.row)}"
  cell_size = "{side / F64(shape.readings)} {side / F64(shape.lines)}"
  """
    <g class="square" transform="translate({corner}) scale({cell_size})" shape-rendering="crispEdges">
    <title>{square.name}</title>
    {paths}</g>
    """
}

// What's drawn over the readings. No square's edge may hide a border, nor a border a name.
fn draw_marks(survey: Survey, side: F64) -> List<Html> {
  edge: Html = """
    <rect width="{pixels(side)}" height="{pixels(side)}" fill="none" stroke="#333" stroke-width="0.5"/>
    """

  edges = survey.squares.map(square => over_square(square, side, edge))
  marks = survey.squares.map(
    square => over_square(square, side, square_marks(square, survey.shape, side))
  )
  edges + marks + [margin_numbers(survey, side)]
}

fn over_square(square: Square, side: F64, drawing: Html) -> Html {
  """
    <g transform="translate({pixels(side * F64(square.column))} {pixels(side * F64(square.row))})">
    {drawing}
    </g>
    """
}

// A border around what was corrected by hand, an arrow on each shifted line, and the square's name.
fn square_marks(square: Square, shape: Shape, side: F64) -> Html {
  var arrows = List<Html>()
  for index, line in square.lines {
    if line.shift != 0 { arrows.push(shift_arrow(line, index, shape, side)) }
  }

  size = min(16.0, side / 5.0)
  """
    {hand_border(square, shape, side)}{arrows}
    <text x="{pixels(side / 2.0)}" y="{pixels(size * 1.2)}" font-size="{pixels(size)}"
      text-anchor="middle" stroke="#fff" stroke-width="3" paint-order="stroke">{square.name}</text>
    """
}

// Goes around the readings where they're drawn, so it leaves out gaps and unsurveyed ground.
fn hand_border(square: Square, shape: Shape, side: F64) -> Html {
  if not square.has_readings_by_hand() { return "" }
  by_hand = square.lines.map(line => List.filled_by(shape.readings, position => {
    line.at(position) is some(reading) and line.is_by_hand(reading)
  }))

  (width, height) = (side / F64(shape.readings), side / F64(shape.lines))
  var path = ""
  for stretch in borders.around(by_hand) {
    for (command, (x, y)) in [("M", stretch.from), ("L", stretch.to)] {
      path.add("{command}{pixels(width * F64(x))} {pixels(height * F64(y))}")
    }
  }

  // Any thicker, and it could hide a single blank among the readings.
  thickness = pixels(min(min(width, height) / 2.0, 3.0))
  """
    <path class="by-hand" d="{path}"
      fill="none" stroke="{hand_color}" stroke-width="{thickness}" stroke-linecap="square"/>
    """
}

// Numbers places along the top and lines down the left, as a correction counts them.
fn margin_numbers(survey: Survey, side: F64) -> Html {
  var labels = List<Html>(), ticks = ""
  for mark in margins.places(survey, side) {
    x = pixels(mark.at)
    ticks.add("M{x} 0v-3")
    labels.push("<text x=\"{x}\" y=\"-5\" text-anchor=\"middle\">{mark.number}</text>\n")
  }

  for mark in margins.lines(survey, side) {
    baseline = pixels(mark.at + margins.font_size / 3.0)
    ticks.add("M0 {pixels(mark.at)}h-3")
    labels.push("<text x=\"-5\" y=\"{baseline}\" text-anchor=\"end\">{mark.number}</text>\n")
  }

  """
    <g class="margins" font-size="{pixels(margins.font_size)}">
    <path stroke="#333" d="{ticks}"/>
    {labels}</g>
    """
}

// Points the way that the line moved, from the end of its readings that left a gap.
fn shift_arrow(line: Line, index: Int, shape: Shape, side: F64) -> Html {
  values = line.values()
  first = values.find_where(value => value is not none) else return ""
  last = values.find_last_where(value => value is not none) else return ""
  gap_edge = if line.shift > 0 { first } else { last + 1 }
  x = side * F64(gap_edge) / F64(shape.readings)
  y = side * (F64(index) + 0.5) / F64(shape.lines)
  arrowhead(x, y, F64(line.shift.sign()) * (side / F64(shape.lines)).clamp(3.0, 14.0))
}

// Points to the left if its size is negative.
fn arrowhead(x: F64, y: F64, size: F64) -> Html {
  """
    <path class="shift" transform="translate({pixels(x)} {pixels(y)}) scale({pixels(size)})"
      d="M0 -0.5L1.3 0L0 0.5z"/>
    """
}

// The first line runs to the right, so north is at the top when its bearing is 90.
fn north_arrow(bearing: F64) -> Html {
  """
    <g transform="rotate({pixels(90.0 - bearing)})">
      <path d="M0 -16L8 20L0 13L-8 20z" fill="#333"/>
      <text y="-21" text-anchor="middle">N</text>
    </g>
    """
}

fn shade_key(scale: Scale, unit: Str) -> Html {
  var swatches = List<Html>()
  for shade in 0..=darkest {
    color = scale.layer.color(shade).hex()
    swatches.push("<rect x=\"{shade * 4}\" width=\"4\" height=\"14\" fill=\"{color}\"/>")
  }

  // Gives enough decimals to tell the ends of the scale apart.
  decimals = (2.0 - (scale.high - scale.low).log10().floor()).to_int_clamped(0, 6)
  labels: List<Html> = List.filled_by(5, quarter => {
    shade = quarter * darkest / 4
    label = key_label(scale.value(shade), decimals)
    "<text x=\"{shade * 4 + 2}\" y=\"34\" text-anchor=\"middle\" font-size=\"12\">{label}</text>"
  })

  width = (darkest + 1) * 4
  """
    <g shape-rendering="crispEdges">{swatches}</g>
    <rect width="{width}" height="14" fill="none" stroke="#333"/>
    {labels}
    <text x="{width / 2}" y="54" text-anchor="middle">{unit}</text>
    """
}

fn key_label(value: F64, decimals: Size) -> Text {
  text = value.to_fixed(decimals)
  if text.to_float() == 0.0 { "0" } else { text }
}

fn symbol_key(survey: Survey, view: View, is_by_hand: Bool) -> List<Html> {
  var entries: List<Html> = [swatch(0, "url(#barley)", "not surveyed")]
  if shows_gaps(survey, view.grain) {
    entries.push(swatch(22, gap_color.hex(), "gap left by a shifted line"))
    if view.is_marked {
      entries.push(
        "{arrowhead(5.0, 51.0, 10.0)}<text x=\"30\" y=\"56\">the way that it was shifted</text>"
      )
    }
  }

  if view.is_marked and is_by_hand {
    entries.push("""
      <rect x="170" width="22" height="14" fill="none" stroke="{hand_color}" stroke-width="2"/>
      <text x="200" y="12">corrected by hand</text>
      """)
  }

  entries
}

fn shows_gaps(survey: Survey, grain: Grain) -> Bool {
  match grain {
    :whole => survey.squares.any(square => square.lines.any(line => line.shift != 0))
    :smoothed => not smoothing.count_gaps(survey).are_all_closed()
  }
}

fn swatch(y: Int, fill: Str, label: Str) -> Html {
  """
    <rect y="{y}" width="22" height="14" fill="{fill}" stroke="#333"/>
    <text x="30" y="{y + 12}">{label}</text>
    """
}

// Extends to the left of the origin.
fn scale_bar(pixels_per_meter: F64) -> Html {
  meters = round_length(240.0 / pixels_per_meter)
  length = meters * pixels_per_meter
  """
    <rect x="{pixels(-length)}" y="4" width="{pixels(length)}" height="8" fill="#fff" stroke="#333"/>
    <rect x="{pixels(-length)}" y="4" width="{pixels(length / 2.0)}" height="8" fill="#333"/>
    <text x="{pixels(-length)}" y="34" text-anchor="middle">0</text>
    <text y="34" text-anchor="middle">{meters.to_fixed(3).without_trailing_zeros()} m</text>
    """
}

// The longest length up to the limit that's 1, 2 or 5 times a power of ten.
fn round_length(limit: F64) -> F64 {
  power = F64(10).pow(limit.log10().floor())
  power * if limit >= 5.0 * power { 5.0 } else if limit >= 2.0 * power { 2.0 } else { 1.0 }
}
