// Finds a clear place on the paper for each stroke number and count, near what it stands for.
import math { tau }
import ./dots { Vector, direction }

// In millimeters.
const cell_size = 0.5

type Cell = (Int, Int)

pub type Clearing {
  taken: Set<Cell> = Set(),          // The cells of a grid that something has been drawn in.
  searched: Map<Cell, F64> = Map(),  // How far out the last search from a cell went.
}

pub fn Clearing.new() -> Clearing { Clearing {} }

fn cell_of(point: Vector) -> Cell { (index_of(point.x), index_of(point.y)) }

fn index_of(position: F64) -> Int {
  (position / cell_size).floor().to_int() else panic("a drawing is finite")
}

// Keeps boxes off a polygon's edges.
pub fn Clearing.avoid(edit self, ring: [Vector]) {
  for i, from in ring {
    to = ring[(i + 1) % ring.size]
    steps = index_of((to - from).length()) + 1
    for step in 0..steps { @taken.add(cell_of(from.mix(to, F64(step) / F64(steps)))) }
  }
}

// Keeps boxes off the inside of a convex polygon, by smaller and smaller copies of its edges that
// are too close for a box to fit between.
pub fn Clearing.avoid_inside(edit self, ring: [Vector], center: Vector) {
  radius = ring.map(corner => (corner - center).length()).max() else return
  layers = index_of(radius) / 3 + 1  // They're at most three cells apart.
  for layer in 1..layers {
    @avoid(ring.map(corner => center.mix(corner, F64(layer) / F64(layers))))
  }
}

// Returns the center of a free box that extends `half` each way, and takes that box. It's at least
// `distance` from `near`, as close as it can be, and then as nearly `toward` as it can be.
pub fn Clearing.place(
  edit self,
  near: Vector,
  toward: Vector,
  distance: F64,
  half: Vector,
) -> Vector {
  preferred = toward.y.atan2(toward.x)
  var radius = max(distance, @searched.get(cell_of(near)) else 0.0)
  loop {
    // The tries are about a millimeter apart, and alternate to either side.
    tries = index_of(radius * tau / 2.0) + 1
    for i in 0..tries {
      turns = F64(if i % 2 == 0 { i / 2 } else { -(i + 1) / 2 }) / F64(tries)
      center = near + direction(preferred + turns * tau).scale(radius)
      if @is_free(center, half) {
        @occupy(center, half)
        return center
      }
    }

    radius += 1.0
    @searched[cell_of(near)] = radius
  }
}

// Whether nothing is drawn in the box that extends `half` each way from `center`.
pub fn Clearing.is_free(self, center: Vector, half: Vector) -> Bool {
  ((left, top), (right, bottom)) = (cell_of(center - half), cell_of(center + half))
  for x in left..=right {
    for y in top..=bottom {
      if @taken.has((x, y)) { return false }
    }
  }

  true
}

pub fn Clearing.occupy(edit self, center: Vector, half: Vector) {
  @taken.extend(cells_in(center, half))
}

// The box holds nothing else, since it was free when it was taken.
pub fn Clearing.release(edit self, center: Vector, half: Vector) {
  for cell in cells_in(center, half) { _ = @taken.swap_remove(cell) }
}

fn cells_in(center: Vector, half: Vector) -> List<Cell> {
  ((left, top), (right, bottom)) = (cell_of(center - half), cell_of(center + half))
  var cells = List<Cell>()
  for x in left..=right {
    for y in top..=bottom { cells.push((x, y)) }
  }

  cells
}
