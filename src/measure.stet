// Counts a length out in measuring dots, which lie tip to tip.
import vectors { vec2 }
import ./dots { Number, Point, Vector, units_per_dot }
import ./nib { Ring }

// A height is counted straight up or down, a width straight across, and a length from point to
// point.
pub type Axis = height | width | length

// The dots start at `from`, moved aside by `shift`: to the right for a height, up for a width, and
// to the left of the way from `from` to `to` for a length.
pub data Measure { axis: Axis, from: Point, to: Point, shift: Number = 0 }

// A length to the nearest hundredth of a dot, which is finer than anyone can draw. So three thirds
// of five dots are five dots, though a third isn't an exact Number.
pub data Count { whole: Size, hundredths: Hundredths }

pub type Hundredths = Int where 0 <= it <= 99

// Whether the measure spans exactly n dots. For a length, that's by Pythagoras.
pub spec fn spans(measure: Measure, n: Int) -> Bool {
  across = measure.to.x.units - measure.from.x.units
  up = measure.to.y.units - measure.from.y.units
  match measure.axis {
    :height => up.abs() == n * 100_000
    :width => across.abs() == n * 100_000
    :length => n >= 0 and across * across + up * up == (n * 100_000) * (n * 100_000)
  }
}

// Whether the measure spans at least `low` units, and less than `high`.
spec fn is_between(measure: Measure, low: Int, high: Int) -> Bool {
  across = measure.to.x.units - measure.from.x.units
  up = measure.to.y.units - measure.from.y.units
  match measure.axis {
    :height => low <= up.abs() < high
    :width => low <= across.abs() < high
    :length => (low < 0 or low * low <= across * across + up * up)
      and across * across + up * up < high * high
  }
}

pub fn Measure.count(self) -> Count {
  // No count is off by more than half a hundredth, so four and a half dots never pass for five.
  claim {
    counted = result.whole * 100_000 + result.hundredths * 1000
    is_between(self, counted - 500, counted + 500)
  }

  claim every n: Int {
    if spans(self, n) { result.whole == n and result.hundredths == 0 }
  }

  across = @to.x.units - @from.x.units
  up = @to.y.units - @from.y.units
  units = match @axis {
    :height => up.abs()
    :width => across.abs()
    :length => (across * across + up * up).isqrt()
  }

  hundredths = (units * 100 + units_per_dot / 2) / units_per_dot
  Count { whole: hundredths / 100, hundredths: hundredths % 100 }
}

pub fn Count.text(self) -> Text {
  "{@whole}.{@hundredths.zero_pad(2)}".without_trailing_zeros()
}

// The line that the dots lie on. `along` is one dot long.
pub data Track { start: Vector, end: Vector, along: Vector }

pub fn Measure.track(self) -> Track {
  (from, to) = (@from.vector(), @to.vector())
  (span, aside) = match @axis {
    :height => (vec2(0.0, to.y - from.y), vec2(1.0, 0.0))
    :width => (vec2(to.x - from.x, 0.0), vec2(0.0, 1.0))
    :length => (to - from, (to - from).normalize_or_zero().perpendicular())
  }

  start = from + aside.scale(F64(@shift))
  Track { start, end: start + span, along: span.normalize_or_zero() }
}

// What's left over after the whole dots is shown by a piece: that much of one more.
pub data Dots { whole: List<Ring>, piece: Ring? }

pub fn Measure.dots(self) -> Dots {
  // A length of n dots is shown with exactly n dots, and no piece of another.
  claim every n: Int {
    if spans(self, n) { result.whole.size == n and result.piece is none }
  }

  // Any length gets the dots of its count, and a piece just if something is left over.
  claim result.whole.size == @count().whole
  claim (result.piece is none) == (@count().hundredths == 0)

  count = @count()
  track = @track()
  share = F64(count.hundredths) / 100.0
  Dots {
    whole: List.filled_by(count.whole, i => track.dot(i, 1.0)),
    piece: if count.hundredths > 0 { track.dot(count.whole, share) } else { none },
  }
}

// The dot at a place on the track, cut off after `share` of its length.
fn Track.dot(self, place: Int, share: F64) -> Ring {
  tip = @start + @along.scale(F64(place))
  if share == 1.0 {
    return [tip, @beside(tip, 0.5, -0.5), tip + @along, @beside(tip, 0.5, 0.5)]
  }

  if share <= 0.5 {
    return [tip, @beside(tip, share, -share), @beside(tip, share, share)]
  }

  [
    tip,
    @beside(tip, 0.5, -0.5),
    @beside(tip, share, share - 1.0),
    @beside(tip, share, 1.0 - share),
    @beside(tip, 0.5, 0.5),
  ]
}

fn Track.beside(self, tip: Vector, ahead: F64, left: F64) -> Vector {
  tip + @along.scale(ahead) + @along.perpendicular().scale(left)
}
