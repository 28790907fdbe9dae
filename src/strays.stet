// A count is a stray unless it's nearer to its own dots than to any other measure's. A stray is
// moved if there's a free place for it, and is otherwise tied to its dots. All is in millimeters.
import ./chain { Chain }
import ./clearest { clearest_place, least_lead }
import ./dots { Vector }
import ./drawing { Drawing, PrintedCount, ThinLine, extent_around, count_half }
import ./layout { Area, Extent, Place }

// A count of 0 has no dots to stray from.
fn is_stray(middle: Vector, own: Size, chains: [Chain]) -> Bool {
  dot = chains[own].nearest_middle(middle) else return false
  limit = (dot - middle).length() + least_lead
  any i, other in chains { i != own and other.distance_to(middle) <= limit }
}

// `neighbors` are the dots of the other models on the page, from this one's origin.
fn chains_of(drawing: Drawing, neighbors: [Chain]) -> List<Chain> {
  drawing.gauges.map(gauge => gauge.chain) + neighbors
}

// Where a moved count has to stay: in the box that its model already has, or else wherever the
// model would still fit a page by itself.
pub type Limit = own_box | page(area: Area, start: Place?)

fn Limit.allows(self, before: Extent, after: Extent) -> Bool {
  match self {
    :own_box => after == before
    :page(area, start) => after == before or area.lack_alone(after, start) is none
  }
}

// Moves each stray that has a free place within the limit.
pub fn move(edit drawing: Drawing, neighbors: [Chain], limit: Limit) {
  // Nothing changes but where the counts stand.
  claim identical(drawing, Drawing { ..old drawing, counts: drawing.counts })
  claim drawing.counts.size == (old drawing.counts).size and every i, count in old drawing.counts {
    identical(drawing.counts[i], PrintedCount { ..count, center: drawing.counts[i].center })
  }

  chains = chains_of(drawing, neighbors)
  var strays = List<Size>()
  for i, count in drawing.counts {
    if is_stray(count.center, i, chains) { strays.push(i) }
  }

  if strays.is_empty() { return }

  // A count that moves may leave a place for one that had none.
  var clearing = drawing.clearing(), extent = drawing.extents().model
  loop {
    var unmoved = List<Size>()
    for i in strays {
      edit count = drawing.counts[i]
      half = count_half(count.text)
      clearing.release(count.center, half)
      clearest = clearest_place(drawing.gauges[i], i, chains, half, place => {
        clearing.is_free(place, half)
          and limit.allows(extent, extent.union(extent_around(place, half)))
      })

      match clearest {
        some(place) => count.center = place
        none => unmoved.push(i)
      }

      clearing.occupy(count.center, half)
      extent = extent.union(extent_around(count.center, half))
    }

    if unmoved.size == strays.size { return }
    strays = unmoved
  }
}

// Ties each stray to the middle of its nearest dot.
pub fn tie(edit drawing: Drawing, neighbors: [Chain]) {
  require drawing.counts.size == drawing.gauges.size

  // Nothing changes but the ties.
  claim identical(drawing, Drawing { ..old drawing, counts: drawing.counts })
  claim drawing.counts.size == (old drawing.counts).size and every i, count in old drawing.counts {
    identical(drawing.counts[i], PrintedCount { ..count, tie: drawing.counts[i].tie })
  }

  // A count of dots has a line to one of them, unless all other dots are farther away.
  claim every i, count in drawing.counts {
    if drawing.gauges[i].chain.nearest_middle(count.center) is some(dot) {
      (count.tie is some(line) and identical(line.to, dot))
        or every j, other in chains_of(drawing, neighbors) {
          j == i
            or not other.distance_to(count.center) <= (dot - count.center).length() + least_lead
        }
    }
  }

  chains = chains_of(drawing, neighbors)
  for i, edit count in drawing.counts {
    invariant every done in 0..i {
      if chains[done].nearest_middle(drawing.counts[done].center) is some(dot) {
        (drawing.counts[done].tie is some(line) and identical(line.to, dot))
          or not is_stray(drawing.counts[done].center, done, chains)
      }
    }

    if is_stray(count.center, i, chains) { count.tie = line_to_dots(count, chains[i]) }
  }
}

fn line_to_dots(count: PrintedCount, chain: Chain) -> ThinLine {
  to = chain.nearest_middle(count.center) else panic("a stray has dots")
  halves = (to - count.center).over(count_half(count.text)).max_abs_component()
  ThinLine { from: count.center.mix(to, 1.0 / max(halves, 1.0)), to }
}
