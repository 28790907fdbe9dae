// Writes drawings as SVG, in which one unit is one millimeter.
import markup
import ./dots { Vector }
import ./drawing { Drawing, Gauge, Guide, PrintedCount, ThinLine, badge_radius, count_size }
import ./nib { Ring }

pub const ink_color = "#2b2118"
pub const faint_color = "#b9ad9c"

// Teachers draw their measures in red.
const measure_color = "#c0392b"
const guide_color = "#1f5f8b"

pub fn number(value: F64) -> Text { value.round_to(3).to_fixed(3).without_trailing_zeros() }

pub fn pair(point: Vector) -> Text { "{number(point.x)},{number(point.y)}" }

fn closed_path(rings: [Ring]) -> Text {
  rings.map(ring => "M{ring.map(point => pair(point)).join(" ")}Z").join("")
}

fn open_path(lines: [ThinLine]) -> Text {
  lines.map(each => "M{pair(each.from)} {pair(each.to)}").join("")
}

pub fn model(drawing: Drawing) -> Html {
  Html.join(
    [outline(drawing.ink, ink_color, "#efe6d5")]
      + drawing.gauges.map(each => gauge(each))
      + drawing.counts.filter_map(each => each.tie).map(each => tie(each))
      + drawing.counts.map(each => count(each))
      + drawing.guides.map(each => guide(each))
  )
}

pub fn tracing(drawing: Drawing) -> Html { outline(drawing.ink, faint_color, "#fff") }

// The fill is painted over the edges. That hides every edge inside the ink, where its polygons
// overlap or its strokes join, and leaves one outline around the whole.
fn outline(ink: [Ring], edge: Str, fill: Str) -> Html {
  """
    <path class="ink" d="{closed_path(ink)}" fill="{fill}" stroke="{edge}" stroke-width="0.4" paint-order="stroke"/>

    """
}

// A piece of a dot isn't filled, even with white, since another measure's dot may lie under it.
fn gauge(gauge: Gauge) -> Html {
  var shapes = gauge.whole.map(ring => dot(ring))
  if gauge.piece is some(piece) {
    shapes.push("""
      <path class="part-dot" d="{closed_path([piece])}" fill="none" stroke-width="0.2"/>

      """)
  }

  """
    <g class="measure" fill="{measure_color}" stroke="{measure_color}" stroke-width="0">
    <path d="{open_path(gauge.witnesses)}" stroke-width="0.1" stroke-dasharray="0.6 0.6"/>
    {shapes}</g>

    """
}

fn dot(ring: Ring) -> Html { "<path class=\"dot\" d=\"{closed_path([ring])}\"/>\n" }

// It's dark, and painted over the dots, since it may have to cross other measures'.
fn tie(line: ThinLine) -> Html {
  "<path class=\"tie\" d=\"{open_path([line])}\" stroke=\"{ink_color}\" stroke-width=\"0.15\"/>\n"
}

fn count(count: PrintedCount) -> Html {
  centered(count.text, count.center, count_size, measure_color)
}

// A thin line ties the numbered badge to the point where the pen lands.
fn guide(guide: Guide) -> Html {
  (start, badge) = (guide.path[0][0], guide.badge)
  curves = guide.path.map(each => "C{pair(each[1])} {pair(each[2])} {pair(each[3])}").join("")
  digits = "{guide.number}"
  size = min(2.5, 4.6 / F64(digits.size))
  """
    <g class="guide" fill="{guide_color}">
    <path class="route" d="M{pair(start)}{curves}" fill="none" stroke="{guide_color}" stroke-width="0.15" stroke-dasharray="0.8 0.5"/>
    <path d="{closed_path([guide.arrowhead])}"/>
    <path d="M{pair(start)} {pair(badge)}" stroke="{guide_color}" stroke-width="0.1"/>
    <circle cx="{number(start.x)}" cy="{number(start.y)}" r="0.3"/>
    <circle cx="{number(badge.x)}" cy="{number(badge.y)}" r="{number(badge_radius)}"/>
    {centered(digits, badge, size, "#fff")}</g>

    """
}

// A digit is about 0.72 of its font's size high.
fn centered(digits: Str, center: Vector, size: F64, color: Str) -> Html {
  """
    <text x="{number(center.x)}" y="{number(center.y + 0.36 * size)}" font-size="{number(size)}" font-family="sans-serif" text-anchor="middle" fill="{color}">{digits}</text>

    """
}
