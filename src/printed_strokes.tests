// The strokes on a printed sheet, compared with the source that asked for them.
import vectors { vec2 }
import ./curve { Knot, Knots }
import ./dots { Point, Vector }
import ./nib
import ./printer { model_of, print }
import ./samples { Sketch, Step, written }
import ./viewer { Element, are_at, distance_to_line, edges, is_at, is_filled }

type Place = Int where 0 <= it <= 3

// A stroke whose point `anchor` is joined to the point `target` of the stroke before it.
data Part { sketches: [Sketch; 4], anchor: Place, target: Place }

// The pen is fine enough for the widest loops to fit the paper.
data Letter { parts: List<Part>, pen: Step } where 1 <= parts.size <= 3

// The ends are off the grid, so that there are always two points.
fn Part.knots(self) -> Knots {
  var knots = @sketches.map(sketch => sketch.knot())
  (knots[0].at.x, knots[3].at.x) = (-5, 5)
  knots.dedup_by(knot => knot.at)
  knots
}

// A letter's page, and its strokes as they should lie once they're joined.
data Printed { page: Element, model: Element, strokes: List<Knots>, pen: F64 }

fn Letter.printed(self) -> Printed {
  pen = 1.0 + F64(@pen) / 10.0
  var definitions = "", body = "", strokes = List<Knots>()
  for i, part in @parts {
    var knots = part.knots()
    definitions += written("s{i}", knots)
    body += "\npart{i}: draw s{i}"
    if i > 0 {
      (anchor, target) = (part.anchor % knots.size, part.target % strokes[i - 1].size)
      body += " with p{anchor} at part{i - 1}.p{target}"
      (from, to) = (knots[anchor].at, strokes[i - 1][target].at)
      knots = knots.map(knot => {
        Knot { ..knot, at: Point { x: knot.at.x - from.x + to.x, y: knot.at.y - from.y + to.y } }
      })
    }

    strokes.push(knots)
  }

  source = "{definitions}figure f \{{body} }; pen {pen.to_fixed(1)} mm; paper A3 landscape; row f"
  [page] = print(source) else panic("one page")
  Printed { model: page.only("model"), page, strokes, pen }
}

// Where a point in dots belongs, in a model or a tracing.
fn Printed.place(self, figure: Element, point: Vector) -> Vector {
  figure.origin + vec2(point.x, -point.y).scale(@pen * 1.41421356)
}

// One millimeter at this angle, counterclockwise as the student sees it.
fn toward(degrees: F64) -> Vector {
  vec2(degrees.to_radians().cos(), -degrees.to_radians().sin())
}

fn is_along(offset: Vector, unit: Vector) -> Bool {
  offset.dot(unit) > 0.0 and offset.cross(unit).abs() < 0.002
}

test "each dashed route passes through its points, at their headings" (letter: Letter) {
  printed = letter.printed()
  routes = printed.model.all("route")
  expect routes.size == printed.strokes.size
  for s, knots in printed.strokes {
    [route] = routes[s].trails else panic("a route has no gap")
    expect are_at(route.points, knots.map(knot => printed.place(printed.model, knot.at.vector())))
    for i, knot in knots {
      heading = toward(F64(knot.heading else continue))
      is_last = i == knots.size - 1
      if not is_last {
        expect is_along(route.handles[i][0] - route.points[i], heading)
      }

      if is_last or (i > 0 and not knot.is_corner) {
        expect is_along(route.points[i] - route.handles[i - 1][1], heading)
      }
    }
  }
}

test "each dashed route stays on the model's ink" (letter: Letter) {
  model = letter.printed().model
  outline = edges(model.only("ink").rings())
  for route in model.all("route").flat_map(each => each.trails) {
    for curve in 0..route.handles.size {
      for t in [0.1, 0.4, 0.8] {
        point = route.point_at(curve, t)
        expect is_filled(outline, point)
          or outline.any(((a, b)) => distance_to_line(point, a, b) < 0.01)
      }
    }
  }
}

test "the outline meets both tips of the nib, as it's held at each point" (letter: Letter) {
  printed = letter.printed()
  corners = printed.model.only("ink").rings().flat_map(ring => ring)
  for knot in printed.strokes.flat_map(knots => knots) {
    center = printed.place(printed.model, knot.at.vector())
    half = toward(F64(knot.nib)).scale(printed.pen * F64(knot.touch) / 2.0)
    expect corners.any(corner => is_at(corner, center - half))
    expect corners.any(corner => is_at(corner, center + half))
  }
}

// nib.tests shows that these polygons cover what the nib swept, and no more.
test "the model and its tracings have all the ink of every stroke" (letter: Letter) {
  printed = letter.printed()
  swept = printed.strokes.flat_map(knots => nib.ink(nib.sweep(knots)))
  tracings = printed.page.all("tracing")
  expect tracings.size > 0
  for figure in [printed.model] + tracings {
    rings = figure.only("ink").rings()
    expect rings.size == swept.size
    for i, ring in rings {
      expect are_at(ring, swept[i].map(point => printed.place(figure, point)))
    }
  }
}

test "each stroke's number is tied to its start, and its arrow points along its end" (
  letter: Letter,
) {
  printed = letter.printed()
  guides = printed.model.all("guide")
  expect guides.size == printed.strokes.size
  for i, guide in guides {
    [route, arrow, tie, landing, badge, number] = guide.children else panic("a guide's parts")
    start = printed.place(printed.model, printed.strokes[i][0].at.vector())
    expect number.text == "{i + 1}"
    expect number.number("x") == badge.number("cx")
    expect 0.0 < number.number("y") - badge.number("cy") < badge.number("r")
    expect is_at(landing.center(), start) and are_at(tie.trails[0].points, [start, badge.center()])

    trail = route.trails[0]
    [[tip, left, right]] = arrow.rings() else panic("an arrowhead is a triangle")
    arrival = (trail.end() - trail.handles[trail.handles.size - 1][1]).normalize_or_zero()
    expect is_at(tip, trail.end()) and (left - right).length() > 0.1
    expect (tip - left.mix(right, 0.5)).normalize_or_zero().dot(arrival) > 0.999
  }
}

test "numbers of one, two and three digits are in order, and fit their badges" {
  draws = List.filled_by(120, i => "draw s at ({i % 12 * 3}, {i / 12 * 3})").join("; ")
  source = "stroke s \{ (0, 0); (0, -1) }; figure f \{ {draws} }; row f"
  guides = model_of(source).all("guide")
  expect guides.size == 120
  for i, guide in guides {
    number = guide.only("text")
    expect number.text == "{i + 1}" and guide.all("circle")[1].bounds().holds(number.bounds())
  }
}
