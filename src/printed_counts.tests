// Whose dots a count seems to belong to, on a printed sheet.
import vectors { vec2 }
import ./dots { Vector }
import ./pages
import ./sheet
import ./viewer { Element, images_in }

fn print(source: Str) -> List<Element> {
  images_in(pages.as_svg(sheet.read(source)))[0].all("page")
}

// A measure as a student sees it.
data Seen { text: Text, middle: Vector, rings: List<List<Vector>> }

fn seen_in(model: Element) -> List<Seen> {
  counts = model.children.filter(child => child.tag == "text")
  List.filled_by(counts.size, i => Seen {
    text: counts[i].text,
    middle: counts[i].origin + vec2(counts[i].number("x"), counts[i].number("y") - 1.08),
    rings: model.all("measure")[i].children.flat_map(mark => mark.rings()),
  })
}

// It's halfway from the first tip to the other tip, or to the cut that ends a piece.
fn middle_of(ring: [Vector]) -> Vector {
  ring[0].mix(ring[ring.size / 2].mix(ring[(ring.size + 1) / 2], 0.5), 0.5)
}

fn Seen.distance_from(self, point: Vector) -> F64 {
  @rings.map(ring => (middle_of(ring) - point).length()).min() else F64.infinity()
}

// How much nearer a point is to one measure's dots than to any other's.
fn lead(measures: [Seen], own: Size, point: Vector) -> F64 {
  others = (measures[..own] + measures[own + 1..]).map(other => other.distance_from(point))
  (others.min() else F64.infinity()) - measures[own].distance_from(point)
}

const two_columns = `
  stroke s {
    (0, 7); m: (0, 2); (0, 0)
    measure height from start to m shift 1
    measure height from start to end shift 2
  }
  row s
  `

test "the counts of two columns side by side are each nearest their own, with no line" {
  model = print(two_columns)[0].only("model")
  seen = seen_in(model)
  expect seen.map(each => (each.text, each.rings.size)) == [("5", 5), ("7", 7)]
  expect lead(seen, 0, seen[0].middle) > 1.0 and lead(seen, 1, seen[1].middle) > 1.0
  expect model.all("tie").is_empty()
}
