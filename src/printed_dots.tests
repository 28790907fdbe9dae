// The measuring dots on a printed sheet, compared with README.md's rules for them.
import vectors { vec2 }
import ./dots { Vector }
import ./printer { model_of, print }
import ./samples { Halves, Ruler }
import ./viewer { Element, are_at, edges, is_at, is_filled }

// In tenths of a millimeter.
type Tenths = Int where 1 <= it <= 80

// A stroke that has these measures, and is joined at `joint`.
data Lesson { rulers: [Ruler; 3], joint: (Halves, Halves), pen: Tenths }

fn in_dots(point: (Halves, Halves)) -> Vector { vec2(F64(point.0), F64(point.1)).scale(0.5) }

fn Lesson.source(self) -> Text {
  lines = @rulers.map(ruler => ruler.line())
  """
    pen {@pen / 10}.{@pen % 10} mm; paper A3
    stroke s \{ (0, 0); (0, 1); {lines.join("; ")} }
    figure f \{ draw s at {@joint} / 2; draw s bare }
    row f
    """
}

// Where one of the stroke's points belongs on the page.
fn Lesson.place(self, model: Element, point: Vector) -> Vector {
  joined = point + in_dots(@joint)
  model.origin + vec2(joined.x, -joined.y).scale(F64(@pen) * 0.141421356)
}

// The row of dots that a measure should get.
data Chain { start: Vector, step: Vector, hundredths: Int }

fn chain_for(ruler: Ruler) -> Chain {
  (from, shift) = (in_dots(ruler.from), F64(ruler.shift) / 2.0)
  var span = in_dots(ruler.to) - from
  if ruler.axis is :height { span.x = 0.0 }
  if ruler.axis is :width { span.y = 0.0 }
  step = span.normalize_or_zero()
  aside = match ruler.axis {
    :height => vec2(shift, 0.0)
    :width => vec2(0.0, shift)
    :length => vec2(-step.y * shift, step.x * shift)
  }

  hundredths = (span.length() * 100.0).round().to_int() else panic("a length is finite")
  Chain { start: from + aside, step, hundredths }
}

// The corners of a square that stands on its tip at `place` dots along, cut off after `share`.
fn Chain.corners(self, place: Int, share: F64) -> List<Vector> {
  [0.0, min(share, 0.5), share].flat_map(ahead => {
    middle = @start + @step.scale(F64(place) + ahead)
    across = vec2(@step.y, -@step.x).scale(min(ahead, 1.0 - ahead))
    [middle + across, middle - across]
  })
}

// Whether the element is one convex polygon, with just these corners.
fn has_corners(element: Element, corners: [Vector]) -> Bool {
  [ring] = element.rings() else return false
  turns = edges([ring]).flat_map(((a, b)) => ring.map(point => (b - a).cross(point - a)))
  (turns.all(turn => turn >= 0.0) or turns.all(turn => turn <= 0.0))
    and ring.all(point => corners.any(corner => is_at(point, corner)))
    and corners.all(corner => ring.any(point => is_at(point, corner)))
}

test "five dots of a 2 mm pen stand on one another, and reach 14.142 mm" {
  model = model_of(`pen 2 mm; stroke s { (0, 5); (0, 0); measure height from end to start }; row s`)
  tips = [0.0, 2.828, 5.657, 8.485, 11.314, 14.142]
  expect model.all("dot").size == 5
  for i, dot in model.all("dot") {
    waist = (tips[i] + tips[i + 1]) / 2.0
    corners = [(0.0, tips[i]), (1.414, waist), (0.0, tips[i + 1]), (-1.414, waist)]
    expect has_corners(dot, corners.map(((x, up)) => model.origin + vec2(x, -up)))
  }
}

test "every measure's dots lie tip to tip along it, at the pen's size" (lesson: Lesson) {
  model = model_of(lesson.source())
  expect model.all("measure").size == 3
  expect print(lesson.source()).sum(page => page.all("dot").size)
    == lesson.rulers.sum(ruler => chain_for(ruler).hundredths / 100)
  for i, gauge in model.all("measure") {
    chain = chain_for(lesson.rulers[i])
    (whole, rest) = (chain.hundredths / 100, chain.hundredths % 100)
    expect (gauge.all("dot").size, gauge.all("part-dot").size) == (whole, min(rest, 1))
    for place, dot in gauge.all("dot") + gauge.all("part-dot") {
      corners = chain.corners(place, if place < whole { 1.0 } else { F64(rest) / 100.0 })
      expect has_corners(dot, corners.map(corner => lesson.place(model, corner)))
    }
  }
}

test "every measure has its count, and thin lines to the two points that it measures" (
  lesson: Lesson,
) {
  model = model_of(lesson.source())
  counts = model.counts()
  expect counts.size == 3
  for i, ruler in lesson.rulers {
    chain = chain_for(ruler)
    expect counts[i].text == "{F64(chain.hundredths) / 100.0}"

    (from, to) = (in_dots(ruler.from), in_dots(ruler.to))
    end = chain.start + chain.step.scale((to - from).dot(chain.step))
    [first, last] = model.all("measure")[i].children[0].trails else panic("two thin lines")
    expect are_at(first.points, [chain.start, from].map(point => lesson.place(model, point)))
    expect are_at(last.points, [end, to].map(point => lesson.place(model, point)))
  }
}

test "a count is printed beside the middle of its dots" {
  model = model_of(`stroke s { (0, 4); (0, 0); measure height from end to start shift 2 }; row s`)
  [count] = model.counts() else panic("one count")

  // The dots' right tips are 10.607 mm out, and their middle is 8.485 mm up.
  expect (count.get("x"), count.get("y"), count.get("text-anchor"))
    == ("12.597", "-7.405", "middle")
}

// Counts and dots are both red, so a count on a dot can't be seen.
fn expect_counts_off_the_dots(model: Element) {
  for count in model.counts() {
    middle = count.bounds().middle()
    expect not model.all("dot").any(dot => is_filled(edges(dot.rings()), middle))
  }
}

test "no count is hidden on a dot" (lesson: Lesson) {
  expect_counts_off_the_dots(model_of(lesson.source()))
}

test "a count isn't put inside a wide pen's dot, though it would fit there" {
  expect_counts_off_the_dots(model_of("""
    pen {each(6, 10, 25)} mm; paper A3
    stroke s \{
      (0, 3); (0, 0)
      measure height from end to start shift 1
      measure width from (1, 1.5) to (3, 1.5)
    }
    row s
    """))
}

// The color that a model has at a point, apart from its guides and its lines.
fn color_at(model: Element, point: Vector) -> Text {
  shapes = [model.only("ink")] + model.all("measure").flat_map(gauge => gauge.children)
  top = shapes.last_where(
    shape => shape.get("fill") != "none" and is_filled(edges(shape.rings()), point)
  )
  top?.get("fill") else "none"
}

test "every whole dot shows all over, whatever else is measured" (lesson: Lesson) {
  model = model_of(lesson.source())
  for ring in model.all("dot").flat_map(dot => dot.rings()) {
    for corner in ring {
      expect color_at(model, corner.mix(ring[0].mix(ring[2], 0.5), 0.3)) == "#c0392b"
    }
  }
}

test "five dots are still five when a shorter measure lies along them" {
  model = model_of(`
    stroke s {
      (0, 5); waist: (0, 2.9); (0, 0)
      measure height from end to start shift 2
      measure height from end to waist shift 2
    }
    row s
    `)

  for up in [0.5, 1.5, 2.5, 3.5, 4.5] {
    expect color_at(model, model.origin + vec2(2.0, -up).scale(4.24264)) == "#c0392b"
  }
}
