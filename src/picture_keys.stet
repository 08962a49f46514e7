// Draws what explains a picture: the north arrow, the keys to shades and symbols, and the scale
// bar.
part of picture

// The first line runs to the right, so north is at the top when its bearing is 90.
fn north_arrow(bearing: F64) -> Html {
  """
    <g transform="rotate({pixels(90.0 - bearing)})">
      <path d="M0 -16L8 20L0 13L-8 20z" fill="#333"/>
      <text y="-21" text-anchor="middle">N</text>
    </g>
    """
}

fn shade_key(scale: Scale, unit: Str) -> Html {
  var swatches = List<Html>()
  for shade in 0..=darkest {
    color = scale.layer.color(shade).hex()
    swatches.push("<rect x=\"{shade * 4}\" width=\"4\" height=\"14\" fill=\"{color}\"/>")
  }

  // Gives enough decimals to tell the ends of the scale apart.
  decimals = (2.0 - (scale.high - scale.low).log10().floor()).to_int_clamped(0, 6)
  labels: List<Html> = List.filled_by(5, quarter => {
    shade = quarter * darkest / 4
    label = key_label(scale.value(shade), decimals)
    "<text x=\"{shade * 4 + 2}\" y=\"34\" text-anchor=\"middle\" font-size=\"12\">{label}</text>"
  })

  width = (darkest + 1) * 4
  """
    <g shape-rendering="crispEdges">{swatches}</g>
    <rect width="{width}" height="14" fill="none" stroke="#333"/>
    {labels}
    <text x="{width / 2}" y="54" text-anchor="middle">{unit}</text>
    """
}

fn key_label(value: F64, decimals: Size) -> Text {
  text = value.to_fixed(decimals)
  if text.to_float() == 0.0 { "0" } else { text }
}

fn symbol_key(survey: Survey, view: View, is_by_hand: Bool) -> List<Html> {
  var entries: List<Html> = [swatch(0, "url(#barley)", "not surveyed")]
  if shows_gaps(survey, view.grain) {
    entries.push(swatch(22, gap_color.hex(), "gap left by a shifted line"))
    if view.is_marked {
      entries.push(
        "{arrowhead(5.0, 51.0, 10.0)}<text x=\"30\" y=\"56\">the way that it was shifted</text>"
      )
    }
  }

  if view.is_marked and is_by_hand {
    entries.push("""
      <rect x="170" width="22" height="14" fill="none" stroke="{hand_color}" stroke-width="2"/>
      <text x="200" y="12">corrected by hand</text>
      """)
  }

  entries
}

fn shows_gaps(survey: Survey, grain: Grain) -> Bool {
  match grain {
    :whole => survey.squares.any(square => square.lines.any(line => line.shift != 0))
    :smoothed => not smoothing.count_gaps(survey).are_all_closed()
  }
}

fn swatch(y: Int, fill: Str, label: Str) -> Html {
  """
    <rect y="{y}" width="22" height="14" fill="{fill}" stroke="#333"/>
    <text x="30" y="{y + 12}">{label}</text>
    """
}

// Extends to the left of the origin.
fn scale_bar(pixels_per_meter: F64) -> Html {
  meters = round_length(240.0 / pixels_per_meter)
  length = meters * pixels_per_meter
  """
    <rect x="{pixels(-length)}" y="4" width="{pixels(length)}" height="8" fill="#fff" stroke="#333"/>
    <rect x="{pixels(-length)}" y="4" width="{pixels(length / 2.0)}" height="8" fill="#333"/>
    <text x="{pixels(-length)}" y="34" text-anchor="middle">0</text>
    <text y="34" text-anchor="middle">{meters.to_fixed(3).without_trailing_zeros()} m</text>
    """
}

// The longest length up to the limit that's 1, 2 or 5 times a power of ten.
fn round_length(limit: F64) -> F64 {
  power = F64(10).pow(limit.log10().floor())
  power * if limit >= 5.0 * power { 5.0 } else if limit >= 2.0 * power { 2.0 } else { 1.0 }
}
