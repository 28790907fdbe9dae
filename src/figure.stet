// A figure is what a call of a stroke or of a figure comes to: strokes in the order that they're
// written, with their measures and named points. It's all in dots, so it suits any pen.
import ./curve { Knot, Knots }
import ./dots { Point }
import ./measure { Measure }

pub data Figure {
  body: List<Knots> = [],
  marks: List<Knots> = [],  // Dots and vowel signs.
  measures: List<Measure> = [],
  anchors: Map<Text, Point> = Map(),
}

pub type NoSuchAnchor {}

// All the strokes, in the order that they're numbered.
pub fn Figure.strokes(self) -> List<Knots> {
  // Every stroke comes once, and no mark comes before a stroke of the body.
  claim result == @body + @marks

  @body + @marks
}

// Whether `after` lies from `target` exactly as `before` lay from `anchor`.
spec fn follows(before: Point, after: Point, anchor: Point, target: Point) -> Bool {
  after.x.units - target.x.units == before.x.units - anchor.x.units
    and after.y.units - target.y.units == before.y.units - anchor.y.units
}

spec fn stroke_follows(before: [Knot], after: [Knot], anchor: Point, target: Point) -> Bool {
  after.size == before.size and every i in 0..before.size {
    follows(before[i].at, after[i].at, anchor, target)
      and after[i] == Knot { ..before[i], at: after[i].at }
  }
}

spec fn strokes_follow(before: [Knots], after: [Knots], anchor: Point, target: Point) -> Bool {
  after.size == before.size
    and every i in 0..before.size { stroke_follows(before[i], after[i], anchor, target) }
}

spec fn measure_follows(before: Measure, after: Measure, anchor: Point, target: Point) -> Bool {
  follows(before.from, after.from, anchor, target)
    and follows(before.to, after.to, anchor, target)
    and after.axis == before.axis
    and after.shift == before.shift
}

// Whether `point` is still within ±10000 dots after a move from `anchor` to `target`.
spec fn can_follow(point: Point, anchor: Point, target: Point) -> Bool {
  (point.x.units + target.x.units - anchor.x.units).abs() <= 1_000_000_000
    and (point.y.units + target.y.units - anchor.y.units).abs() <= 1_000_000_000
}

// The origin counts too, since the move itself has to be a Point.
spec fn can_move(figure: Figure, anchor: Point, target: Point) -> Bool {
  can_follow(Point { x: 0, y: 0 }, anchor, target)
    and every knots in figure.body {
      every knot in knots { can_follow(knot.at, anchor, target) }
    }
    and every knots in figure.marks {
      every knot in knots { can_follow(knot.at, anchor, target) }
    }
    and every each in figure.measures {
      can_follow(each.from, anchor, target) and can_follow(each.to, anchor, target)
    }
    and every _, point in figure.anchors { can_follow(point, anchor, target) }
}

// Returns the figure, moved so that the anchor with this name is at `target`.
pub fn Figure.joined(self, name: Str, target: Point) -> Figure {
  // A join is only refused for a missing anchor, or a point out of range.
  claim if @anchors.get(name) is some(anchor) and can_move(self, anchor, target) { succeeds }

  // The anchor lands exactly on its target.
  claim if succeeds { result.anchors.get(name) == target }

  // The strokes and measures go with it, in the same order and with nothing else changed. So a
  // stroke that passed through the anchor now passes through the target.
  claim if succeeds {
    @anchors.get(name) is some(anchor)
      and strokes_follow(@body, result.body, anchor, target)
      and strokes_follow(@marks, result.marks, anchor, target)
      and result.measures.size == @measures.size
      and every i in 0..@measures.size {
        measure_follows(@measures[i], result.measures[i], anchor, target)
      }
  }

  // So do the other anchors, which later strokes may be joined to.
  claim if succeeds and @anchors.get(name) is some(anchor) {
    every other, point in @anchors {
      result.anchors.get(other) is some(moved) and follows(point, moved, anchor, target)
    }
  }

  anchor = @anchors.get(name) else fail NoSuchAnchor {}
  offset = target.minus(anchor)
  var anchors = copy @anchors
  for _, edit point in anchors { point = point.plus(offset) }
  Figure {
    body: @body.map(knots => moved_stroke(knots, offset)),
    marks: @marks.map(knots => moved_stroke(knots, offset)),
    measures: @measures.map(each => {
      Measure { ..each, from: each.from.plus(offset), to: each.to.plus(offset) }
    }),
    anchors,
  }
}

fn moved_stroke(knots: Knots, offset: Point) -> Knots {
  knots.map(knot => Knot { ..knot, at: knot.at.plus(offset) })
}

// Adds a part's strokes and measures. Its anchors stay its own.
pub fn Figure.add(edit self, part: Figure, is_mark: Bool) {
  // The part's strokes come after the earlier ones of their kind, and none is lost or repeated. Its
  // marks stay marks, and a part that's drawn as a mark keeps the order that it has by itself.
  claim if is_mark {
    @body == old @body and @marks == old @marks + part.body + part.marks
  } else {
    @body == old @body + part.body and @marks == old @marks + part.marks
  }

  // So do its measures, and no named point changes.
  claim @measures == old @measures + part.measures
  claim identical(@anchors, old @anchors)

  if is_mark { @marks.extend(part.body) } else { @body.extend(part.body) }
  @marks.extend(part.marks)
  @measures.extend(part.measures)
}
