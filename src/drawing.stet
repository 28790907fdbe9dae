// A figure as one pen draws it: in millimeters from the figure's origin, with y running down.
import vectors { vec2 }
import ./chain { Chain }
import ./clearing { Clearing }
import ./curve { Knots }
import ./dots { Vector }
import ./figure { Figure }
import ./layout { Entry, Extent }
import ./measure { Dots, Measure, spans }
import ./nib { Ring }
import ./pen { Pen }

pub data Drawing {
  ink: List<Ring>,
  gauges: List<Gauge>,
  guides: List<Guide>,
  counts: List<PrintedCount>,
}

// Shows how to write one stroke: the path of the nib's middle as Bézier curves, an arrowhead at its
// end, and its place in the order.
pub data Guide { path: List<[Vector; 4]>, arrowhead: Ring, number: Int, badge: Vector }

// How many dots a gauge has, in digits. A stray's tie runs from its edge to the middle of its dot.
pub data PrintedCount { text: Text, center: Vector, tie: ThinLine? = none }

// A measure's dots, and the thin lines from their two ends to the points that are measured.
pub data Gauge { whole: List<Ring>, piece: Ring?, chain: Chain, witnesses: [ThinLine; 2] }

pub data ThinLine { from: Vector, to: Vector }

// Room for the thickness of the lines.
const margin = 0.5

// Stroke numbers and counts have to be legible, so they're the same size for every pen.
pub const badge_radius = 1.8
pub const count_size = 3.0

// How far a number or a count usually stands from what it belongs to.
pub const clearance = 1.0

// Whether `drawn` is `ring`, point for point, at the pen's size.
spec fn is_scaled(drawn: [Vector], ring: [Vector], pen: Pen) -> Bool {
  drawn.size == ring.size and every i in 0..ring.size { identical(drawn[i], pen.on_paper(ring[i])) }
}

// Whether a gauge has just these dots and this piece of one, at the pen's size.
spec fn has_dots(gauge: Gauge, dots: Dots, pen: Pen) -> Bool {
  gauge.whole.size == dots.whole.size
    and every i in 0..dots.whole.size { is_scaled(gauge.whole[i], dots.whole[i], pen) }
    and match dots.piece {
      some(piece) => gauge.piece is some(drawn) and is_scaled(drawn, piece, pen)
      none => gauge.piece is none
    }
}

// Whether a route runs from each of a stroke's points to the next, at the pen's size.
spec fn passes_through(path: [[Vector; 4]], knots: [curve.Knot], pen: Pen) -> Bool {
  path.size == knots.size - 1 and every i in 0..path.size {
    identical(path[i][0], pen.on_paper(knots[i].at.vector()))
      and identical(path[i][3], pen.on_paper(knots[i + 1].at.vector()))
  }
}

pub fn draw(figure: Figure, pen: Pen) -> Drawing {
  spec in_order = figure.body + figure.marks

  // Every stroke is numbered once, from 1, and no mark comes before a stroke of the body. Each
  // one's route passes through all of its points.
  claim result.guides.size == in_order.size
  claim every i, guide in result.guides {
    guide.number == i + 1 and passes_through(guide.path, in_order[i], pen)
  }

  // Every stroke gets all of its ink, and there's no other ink.
  claim every knots in in_order {
    every ring in nib.ink(nib.sweep(knots)) {
      any drawn in result.ink { is_scaled(drawn, ring, pen) }
    }
  }

  claim every drawn in result.ink {
    any knots in in_order {
      any ring in nib.ink(nib.sweep(knots)) { is_scaled(drawn, ring, pen) }
    }
  }

  // Every measure gets its dots and its count. A length of n dots gets exactly n.
  claim result.gauges.size == figure.measures.size and result.counts.size == figure.measures.size
  claim every i, measure in figure.measures { result.counts[i].text == measure.count().text() }
  claim every i, measure in figure.measures {
    every n: Int {
      if spans(measure, n) {
        result.gauges[i].whole.size == n and result.gauges[i].piece is none
      }
    }
  }

  // The dots are scaled as the ink is.
  claim every i, measure in figure.measures { has_dots(result.gauges[i], measure.dots(), pen) }

  strokes = figure.strokes()
  swept = strokes.flat_map(knots => nib.ink(nib.sweep(knots)))
  ink = swept.map(ring => scaled(ring, pen))
  prove every ring in swept {
    any drawn in ink { is_scaled(drawn, ring, pen) }
  }

  gauges = figure.measures.map(each => gauge(each, pen))

  var clearing = clearing_around(ink, gauges), guides = List<Guide>(), counts = List<PrintedCount>()
  for i, knots in strokes { guides.push(guide_for(knots, i + 1, pen, edit clearing)) }
  for measure in figure.measures { counts.push(place_count(measure, pen, edit clearing)) }
  Drawing { ink, gauges, guides, counts }
}

fn clearing_around(ink: [Ring], gauges: [Gauge]) -> Clearing {
  var clearing = Clearing()
  for ring in ink + gauges.flat_map(each => each.rings()) { clearing.avoid(ring) }

  // A wide pen's dot has room for a count, which would be red on red.
  for each in gauges {
    for dot in each.whole { clearing.avoid_inside(dot, dot[0].mix(dot[2], 0.5)) }
  }

  clearing
}

// The room that's left, now that the numbers and the counts have their places.
pub fn Drawing.clearing(self) -> Clearing {
  var clearing = clearing_around(@ink, @gauges)
  for guide in @guides { clearing.occupy(guide.badge, badge_half()) }
  for count in @counts { clearing.occupy(count.center, count_half(count.text)) }
  clearing
}

// The badge goes behind the stroke's start, if there's room.
fn guide_for(knots: Knots, number: Int, pen: Pen, edit clearing: Clearing) -> Guide {
  segments = curve.through(knots)
  path = segments.map(segment => {
    [a, b, c, d] = segment.controls()
    [pen.on_paper(a), pen.on_paper(b), pen.on_paper(c), pen.on_paper(d)]
  })

  behind = pen.on_paper(segments[0].leaving).scale(-1.0)
  distance = F64(pen.width) / 2.0 + badge_radius + clearance
  badge = clearing.place(path[0][0], behind, distance, badge_half())
  Guide { path, arrowhead: arrowhead(segments[segments.size - 1], pen), number, badge }
}

fn badge_half() -> Vector { vec2(badge_radius, badge_radius) }

// It's small enough to fit inside a single dot.
fn arrowhead(last: curve.Segment, pen: Pen) -> Ring {
  tip = pen.on_paper(last.to.vector())
  shaft = pen.on_paper(last.arriving).normalize_or_zero().scale(min(0.5 * F64(pen.width), 2.0))
  barb = shaft.perpendicular().scale(0.35)
  [tip, tip - shaft + barb, tip - shaft - barb]
}

// The count goes beside the middle of its dots, on the side away from what they measure.
fn place_count(measure: Measure, pen: Pen, edit clearing: Clearing) -> PrintedCount {
  (text, track) = (measure.count().text(), measure.track())
  middle = pen.on_paper(track.start.mix(track.end, 0.5))
  across = pen.on_paper(track.along).perpendicular()
  outward = middle - pen.on_paper(measure.from.vector())
  toward = if across.dot(outward) < 0.0 { across.scale(-1.0) } else { across }
  half = count_half(text)
  to_its_side = toward.normalize_or_zero().abs().dot(half)
  PrintedCount {
    text,
    center: clearing.place(middle, toward, pen.dot_size() / 2.0 + to_its_side + clearance, half),
  }
}

// Half of a count's width and height.
pub fn count_half(text: Str) -> Vector { vec2(0.33 * F64(text.size), 0.45).scale(count_size) }

fn scaled(points: [Vector], pen: Pen) -> List<Vector> { points.map(point => pen.on_paper(point)) }

fn gauge(measure: Measure, pen: Pen) -> Gauge {
  // Whatever the pen, a length of n dots gets exactly n dots.
  claim every n: Int {
    if spans(measure, n) { result.whole.size == n and result.piece is none }
  }

  (dots, track, count) = (measure.dots(), measure.track(), measure.count())
  Gauge {
    whole: dots.whole.map(ring => scaled(ring, pen)),
    piece: dots.piece.map(ring => scaled(ring, pen)),
    chain: Chain {
      start: pen.on_paper(track.start),
      step: pen.on_paper(track.along),
      length: F64(count.whole) + F64(count.hundredths) / 100.0,
    },
    witnesses: [
      ThinLine { from: pen.on_paper(track.start), to: pen.on_paper(measure.from.vector()) },
      ThinLine { from: pen.on_paper(track.end), to: pen.on_paper(measure.to.vector()) },
    ],
  }
}

// The whole dots, and then any piece.
pub fn Gauge.dots(self) -> List<Ring> {
  if @piece is some(piece) { @whole + [piece] } else { @whole }
}

fn Gauge.rings(self) -> List<Ring> { @dots() + @witnesses.map(line => [line.from, line.to]) }

pub fn Drawing.extents(self) -> Entry {
  notes = @gauges.flat_map(each => each.rings())
    + @guides.map(guide => guide.arrowhead + corners(guide.badge, badge_half()))
    + @counts.map(count => corners(count.center, count_half(count.text)))
  Entry {
    model: extent_of((@ink + notes).flat_map(ring => ring)),
    tracing: extent_of(@ink.flat_map(ring => ring)),
  }
}

// The room that a count takes.
pub fn extent_around(center: Vector, half: Vector) -> Extent { extent_of(corners(center, half)) }

fn corners(center: Vector, half: Vector) -> Ring { [center - half, center + half] }

// The baseline always counts, so that it runs through the figure's line.
pub fn extent_of(points: [Vector]) -> Extent {
  require points.size > 0

  var low = points[0], high = points[0]
  for point in points { (low, high) = (low.min(point), high.max(point)) }
  Extent {
    left: room_for(-low.x),
    right: room_for(high.x),
    above: room_for(max(-low.y, 0.0)),
    below: room_for(max(high.y, 0.0)),
  }
}

fn room_for(distance: F64) -> Int {
  (distance + margin).ceil().to_int() else panic("a drawing is finite")
}
