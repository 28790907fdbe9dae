// How far a point is from a measure's dots, in a time that doesn't depend on how many there are.
import ./dots { Vector }
import ./nib { Ring }

// The dots lie tip to tip from `start`, and each is one `step` long. `length` counts any piece.
pub data Chain { start: Vector, step: Vector, length: F64 }

pub fn Chain.moved(self, offset: Vector) -> Chain { Chain { ..self, start: @start + offset } }

// How many dots along the chain a point is.
fn Chain.ahead(self, point: Vector) -> F64 { (point - @start).dot(@step) / @step.length_squared() }

// It's none if there are no dots. A piece's middle is halfway along the piece.
pub fn Chain.nearest_middle(self, point: Vector) -> Vector? {
  if @length == 0.0 { return none }
  ahead = @ahead(point)
  last = (@length.ceil() - 1.0 + @length) / 2.0
  beside = min(max(ahead.floor(), 0.0) + 0.5, last)
  @start + @step.scale(if (ahead - beside).abs() <= (ahead - last).abs() { beside } else { last })
}

// The distance to the nearest dot's middle.
pub fn Chain.distance_to(self, point: Vector) -> F64 {
  middle = @nearest_middle(point) else return F64.infinity()
  (middle - point).length()
}

// `rings` are the chain's dots, in order. The nearest is the one beside the point, or next to that.
pub fn Chain.distance_to_outline(self, rings: [Ring], point: Vector) -> F64 {
  beside = @ahead(point).to_int_clamped(0, rings.size - 1)
  var least = F64.infinity()
  for ring in rings[max(beside - 1, 0)..].first_items(3) {
    for i, from in ring {
      edge = ring[(i + 1) % ring.size] - from
      share = ((point - from).dot(edge) / edge.length_squared()).clamp(0.0, 1.0)
      least = min(least, (from + edge.scale(share) - point).length())
    }
  }

  least
}
