// A figure is what a call of a stroke or of a figure comes to: strokes in the order that they're
// written, with their measures and named points. It's all in dots, so it suits any pen.
import ./curve { Knot, Knots }
import ./dots { Exact, Number, Point }
import ./edges { Reach }
import ./measure { Measure }

pub data Figure {
  body: List<Knots> = [],
  marks: List<Knots> = [],  // Dots and vowel signs.
  measures: List<Measure> = [],
  anchors: Map<Text, Point> = Map(),

  // Sweeping the nib is slow, so the body's reach is only found when a gap needs it, and is then
  // kept up to date. Otherwise each gap in a line would sweep all the letters before it.
  known_reach: Reach? = none,
}

pub type NoSuchAnchor {}

// How far the body's ink reaches.
pub fn Figure.reach(self) -> Reach { @known_reach else edges.reach_of(@body) }

pub fn Figure.width(self) -> Exact { @reach().edges().width() }

// All the strokes, in the order that they're numbered.
pub fn Figure.strokes(self) -> List<Knots> { @body + @marks }

// Whether `after` lies from `target` exactly as `before` lay from `anchor`.
spec fn follows(before: Point, after: Point, anchor: Point, target: Point) -> Bool {
  after.x.units - target.x.units == before.x.units - anchor.x.units
    and after.y.units - target.y.units == before.y.units - anchor.y.units
}

spec fn stroke_follows(before: [Knot], after: [Knot], anchor: Point, target: Point) -> Bool {
  after.size == before.size and every i in 0..before.size {
    follows(before[i].at, after[i].at, anchor, target)
      and after[i] == Knot { ..before[i], at: after[i].at }
  }
}

spec fn strokes_follow(before: [Knots], after: [Knots], anchor: Point, target: Point) -> Bool {
  after.size == before.size
    and every i in 0..before.size { stroke_follows(before[i], after[i], anchor, target) }
}

spec fn measure_follows(before: Measure, after: Measure, anchor: Point, target: Point) -> Bool {
  follows(before.from, after.from, anchor, target)
    and follows(before.to, after.to, anchor, target)
    and after.axis == before.axis
    and after.shift == before.shift
}

spec fn all_follow(before: Figure, after: Figure, anchor: Point, target: Point) -> Bool {
  strokes_follow(before.body, after.body, anchor, target)
    and strokes_follow(before.marks, after.marks, anchor, target)
    and after.measures.size == before.measures.size
    and every i in 0..before.measures.size {
      measure_follows(before.measures[i], after.measures[i], anchor, target)
    }
    and every name, point in before.anchors {
      after.anchors.get(name) is some(moved) and follows(point, moved, anchor, target)
    }
}

const origin = Point { x: 0, y: 0 }

// Whether `point` is still within ±10000 dots after a move from `anchor` to `target`.
spec fn can_follow(point: Point, anchor: Point, target: Point) -> Bool {
  (point.x.units + target.x.units - anchor.x.units).abs() <= 1_000_000_000
    and (point.y.units + target.y.units - anchor.y.units).abs() <= 1_000_000_000
}

// The origin counts too, since the move itself has to be a Point.
spec fn can_move(figure: Figure, anchor: Point, target: Point) -> Bool {
  can_follow(origin, anchor, target)
    and every knots in figure.body {
      every knot in knots { can_follow(knot.at, anchor, target) }
    }
    and every knots in figure.marks {
      every knot in knots { can_follow(knot.at, anchor, target) }
    }
    and every each in figure.measures {
      can_follow(each.from, anchor, target) and can_follow(each.to, anchor, target)
    }
    and every _, point in figure.anchors { can_follow(point, anchor, target) }
}

// Returns the figure, moved so that the anchor with this name is at `target`.
pub fn Figure.joined(self, name: Str, target: Point) -> Figure {
  // A join is only refused for a missing anchor, or a point out of range.
  claim if @anchors.get(name) is some(anchor) and can_move(self, anchor, target) { succeeds }

  // The anchor lands exactly on its target.
  claim if succeeds { result.anchors.get(name) == target }

  // The strokes and measures go with it, in the same order and with nothing else changed. So a
  // stroke that passed through the anchor now passes through the target. The other anchors, which
  // later strokes may be joined to, go with it too.
  claim if succeeds {
    @anchors.get(name) is some(anchor) and all_follow(self, result, anchor, target)
  }

  anchor = @anchors.get(name) else fail NoSuchAnchor {}
  @moved(target.minus(anchor))
}

// Returns the figure, moved so that its right edge is `gap` dots left of its neighbor's left edge.
pub fn Figure.spaced(self, neighbor: Reach, gap: Number) -> Figure {
  spec across_units = neighbor.edges().left.units - gap.units - @reach().edges().right.units

  // A gap is only refused for a point out of range.
  claim every shift: Point {
    if shift.x.units == across_units and shift.y == 0 and can_move(self, origin, shift) { succeeds }
  }

  // The gap between the two inks is the one that was asked for, within a hundredth of a dot.
  claim if succeeds {
    (neighbor.left.units - result.reach().right.units - gap.units).abs() <= 1000
  }

  // Everything moves sideways by the same amount, which is set by the edges. Nothing else changes.
  claim if succeeds {
    any shift: Point {
      shift.x.units == across_units and shift.y == 0 and all_follow(self, result, origin, shift)
    }
  }

  reach = @reach()
  across = dots.in_range(neighbor.edges().left - gap - reach.edges().right)
  Figure { ..@moved(Point { x: across, y: 0 }), known_reach: reach.moved(across) }
}

fn Figure.moved(self, offset: Point) -> Figure {
  var anchors = copy @anchors
  for _, edit point in anchors { point = point.plus(offset) }
  Figure {
    body: @body.map(knots => moved_stroke(knots, offset)),
    marks: @marks.map(knots => moved_stroke(knots, offset)),
    measures: @measures.map(each => {
      Measure { ..each, from: each.from.plus(offset), to: each.to.plus(offset) }
    }),
    anchors,
    known_reach: @known_reach.map(reach => reach.moved(offset.x)),
  }
}

fn moved_stroke(knots: Knots, offset: Point) -> Knots {
  knots.map(knot => Knot { ..knot, at: knot.at.plus(offset) })
}

// Adds a part's strokes and measures. Its anchors stay its own.
pub fn Figure.add(edit self, part: Figure, is_mark: Bool) {
  // The part's strokes come after the earlier ones of their kind, and none is lost or repeated. Its
  // marks stay marks, and a part that's drawn as a mark keeps the order that it has by itself.
  claim if is_mark {
    @body == old @body and @marks == old @marks + part.body + part.marks
  } else {
    @body == old @body + part.body and @marks == old @marks + part.marks
  }

  // So do its measures, and no named point changes.
  claim @measures == old @measures + part.measures
  claim identical(@anchors, old @anchors)

  if is_mark {
    @marks.extend(part.body)
  } else {
    @known_reach = @known_reach_with(part)
    @body.extend(part.body)
  }

  @marks.extend(part.marks)
  @measures.extend(part.measures)
}

// The reach of both bodies, if either's is known, so that no stroke is swept twice.
fn Figure.known_reach_with(self, part: Figure) -> Reach? {
  if @body.is_empty() { return part.known_reach }
  if @known_reach is none and part.known_reach is none { return none }
  @reach().union(part.reach())
}

// Returns the body's reach, and keeps it for the next gap. It's none if there's no body yet.
pub fn Figure.reach_so_far(edit self) -> Reach? {
  if not @body.is_empty() { @known_reach = @reach() }
  @known_reach
}
