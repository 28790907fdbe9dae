// Writes drawings as SVG, in which one unit is one millimeter.
import markup
import ./dots { Vector }
import ./drawing { Drawing, Gauge, Stretch }
import ./nib { Ring }

pub const ink_color = "#2b2118"
pub const faint_color = "#b9ad9c"

// Teachers mark their measures in red.
const measure_color = "#c0392b"

pub fn number(value: F64) -> Text { value.round_to(3).to_fixed(3).without_trailing_zeros() }

pub fn pair(point: Vector) -> Text { "{number(point.x)},{number(point.y)}" }

fn closed_path(rings: [Ring]) -> Text {
  rings.map(ring => "M{ring.map(point => pair(point)).join(" ")}Z").join("")
}

fn open_path(stretches: [Stretch]) -> Text {
  stretches.map(each => "M{pair(each.from)} {pair(each.to)}").join("")
}

pub fn model(drawing: Drawing) -> Html {
  "{outline(drawing.ink, ink_color, "#efe6d5")}{drawing.gauges.map(each => gauge(each))}"
}

pub fn tracing(drawing: Drawing) -> Html { outline(drawing.ink, faint_color, "#fff") }

// The fill is painted over the edges. That hides every edge inside the ink, where its polygons
// overlap or its strokes join, and leaves one outline around the whole.
fn outline(ink: [Ring], edge: Str, fill: Str) -> Html {
  """
    <path class="ink" d="{closed_path(ink)}" fill="{fill}" stroke="{edge}" stroke-width="0.4" paint-order="stroke"/>

    """
}

fn gauge(gauge: Gauge) -> Html {
  var marks = gauge.whole.map(ring => dot(ring))
  if gauge.part is some(part) {
    marks.push("""
      <path class="part-dot" d="{closed_path([part])}" fill="#fff" stroke-width="0.2"/>

      """)
  }

  """
    <g class="measure" fill="{measure_color}" stroke="{measure_color}" stroke-width="0">
    <path d="{open_path(gauge.witnesses)}" stroke-width="0.1" stroke-dasharray="0.6 0.6"/>
    {marks}</g>

    """
}

fn dot(ring: Ring) -> Html { "<path class=\"dot\" d=\"{closed_path([ring])}\"/>\n" }
