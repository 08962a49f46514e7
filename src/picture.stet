// Draws a survey as an SVG picture. This file says what each view shows, and lays out the page.
part picture_cells, picture_keys, picture_marks

import markup
import ./borders
import ./margins
import ./shading { Cell, Layer, Scale, barley, darkest, gap_color }
import ./smoothing
import ./survey { Line, Shape, Square, Survey }

// These are in pixels.
const page_width = 1040.0
const margin = 40.0
const header_height = 96.0
const footer_height = 104.0
const longest_side = page_width - 2.0 * margin

// Whether each cell is drawn whole, or in quarters that blend with the cells around them.
pub table Grain | caption_ending: Str {
  whole         | ""
  smoothed      | ", smoothed"
}

// This table is all that tells one view from another. One that's marked shows the squares' edges,
// names and numbers, and any shifts and corrections. The others mention corrections in the caption.
pub table View | layer: Layer | grain: Grain | is_marked: Bool | caption: Str {
  plan         | :cleaned     | :whole       | false           | "Cleaned plan"
  smooth       | :cleaned     | :smoothed    | false           | "Cleaned plan"
  removed      | :removed     | :whole       | true            | "Everything that was removed"
  raw          | :cleaned     | :whole       | true            | "Raw readings, as they were entered"
  truth        | :cleaned     | :whole       | false           | "What really lies under the field"
}

pub fn draw(survey: Survey, view: View) -> Text {
  is_by_hand = survey.squares.any(square => square.has_readings_by_hand())
  var caption = Text(view.caption)
  if is_by_hand and not view.is_marked { caption.add(", corrected by hand") }
  caption.add(view.grain.caption_ending)

  scale = Scale.fit(survey, view.layer)
  side = longest_side / F64(max(survey.columns, survey.rows))
  width = side * F64(survey.columns)
  height = side * F64(survey.rows)
  page_height = pixels(header_height + height + footer_height)
  squares = draw_squares(survey, view.grain, side, scale)
  marks = if view.is_marked { draw_marks(survey, side) } else { [] }
  page: Html = """
    <svg xmlns="http://www.w3.org/2000/svg" width="{pixels(page_width)}" height="{page_height}"
      viewBox="0 0 {pixels(page_width)} {page_height}" font-family="Georgia, serif" font-size="14">
    <title>{survey.title}: {caption}</title>
    <pattern id="barley" width="8" height="8" patternUnits="userSpaceOnUse">
      <rect width="8" height="8" fill="{barley.hex()}"/>
      <path d="M-1 1l2-2M0 8l8-8M7 9l2-2" stroke="#c9a94e"/>
    </pattern>
    <rect width="100%" height="100%" fill="#fffdf7"/>
    <text x="{pixels(margin)}" y="50" font-size="28">{survey.title}</text>
    <text x="{pixels(margin)}" y="76" font-size="16" fill="#555">{caption}</text>
    <g transform="translate({pixels(page_width - margin - 20.0)} 50)">{north_arrow(survey.bearing)}</g>
    <g transform="translate({pixels((page_width - width) / 2.0)} {pixels(header_height)})">
    <rect width="{pixels(width)}" height="{pixels(height)}" fill="url(#barley)"/>
    {squares}
    <rect width="{pixels(width)}" height="{pixels(height)}" fill="none" stroke="#333"/>{marks}
    </g>
    <g transform="translate({pixels(margin)} {pixels(header_height + height + 24.0)})">
    {shade_key(scale, survey.unit)}
    <g transform="translate(340 0)">{symbol_key(survey, view, is_by_hand)}</g>
    <g transform="translate({pixels(longest_side)} 0)">{scale_bar(side / survey.shape.side)}</g>
    </g>
    </svg>
    """

  page.xml() + "\n"
}

fn pixels(length: F64) -> Text { length.to_fixed(2).without_trailing_zeros() }
