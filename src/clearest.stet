// Finds the place where a stray count most clearly belongs to its own dots. All is in millimeters.
import ./chain { Chain }
import ./dots { Vector }
import ./drawing { Gauge, clearance }

// How much nearer its own dots have to be, for that to hold once the sheet's numbers are rounded.
pub const least_lead = 0.003

// How far a moved count's middle can be from the outline of its dots.
const max_distance = 10.0

// The places that are tried are this far apart.
const spacing = 0.5

// Returns the free place with the best score, and the first of those. `own` is the gauge's position
// in `chains`, and `half` is half of the count's width and height.
pub fn clearest_place(
  gauge: Gauge,
  own: Size,
  chains: [Chain],
  half: Vector,
  is_free: fn(Vector) -> Bool,
) -> Vector? {
  (chain, rings) = (gauge.chain, gauge.dots())
  var best = Best { usual_distance: chain.step.length() / 2.0 + half.y + clearance }
  var rivals = Rivals(chains, own)
  for_each_place(chain, place => {
    own_distance = chain.distance_to(place)
    to_beat = best.distance_to_beat(own_distance)
    if rivals.are_surely_within(to_beat, place) { return }
    if not is_free(place) or chain.distance_to_outline(rings, place) > max_distance { return }

    other_distance = rivals.distance_to(place)
    if other_distance > to_beat { best.replace(place, own_distance, other_distance) }
  })

  best.place
}

// Goes through a grid that lies along the chain, and covers all that's near enough to its outline.
fn for_each_place(chain: Chain, visit: fn(Vector)) {
  (along, dot_size) = (chain.step.normalize_or_zero().scale(spacing), chain.step.length())
  aside = places_within(dot_size / 2.0 + max_distance)
  for i in -places_within(max_distance)..=places_within(chain.length * dot_size + max_distance) {
    for j in -aside..=aside {
      visit(chain.start + along.scale(F64(i)) + along.perpendicular().scale(F64(j)))
    }
  }
}

fn places_within(distance: F64) -> Int {
  (distance / spacing).to_int() else panic("a drawing is finite")
}

// The best place so far. Its score is how many times as far away other dots are as the count's own.
// Nothing is gained by standing closer to those than a count usually does.
data Best { usual_distance: F64, place: Vector? = none, score: F64 = 0.0 }

// Other dots have to be farther than this from a place, for it to score better and not be a stray.
fn Best.distance_to_beat(self, own_distance: F64) -> F64 {
  max(own_distance + least_lead, @score * max(own_distance, @usual_distance))
}

fn Best.replace(edit self, place: Vector, own_distance: F64, other_distance: F64) {
  (@place, @score) = (place, other_distance / max(own_distance, @usual_distance))
}

// Every chain but the count's own. Asking them all is slow, so this keeps the last to be nearest.
data Rivals { chains: [Chain], own: Size, nearest: Size }

// It starts with the nearest to the count's own dots. In a crowd, that often rules out every place.
fn Rivals.new(chains: [Chain], own: Size) -> Rivals {
  Rivals { chains, own, nearest: nearest_other(chains[own].start, own, chains) }
}

// A shortcut, which changes no answer: the chain that was nearest to one place rules out most of
// the places around it.
fn Rivals.are_surely_within(self, distance: F64, place: Vector) -> Bool {
  @chains[@nearest].distance_to(place) <= distance
}

// The distance to the nearest of their dots.
fn Rivals.distance_to(edit self, place: Vector) -> F64 {
  @nearest = nearest_other(place, @own, @chains)
  @chains[@nearest].distance_to(place)
}

fn nearest_other(point: Vector, own: Size, chains: [Chain]) -> Size {
  var nearest: Size? = none, least = F64.infinity()
  for i, chain in chains {
    distance = chain.distance_to(point)
    if i != own and distance < least { (nearest, least) = (i, distance) }
  }

  nearest else panic("a stray has other dots near it")
}
