// Joins and measures on a printed sheet, where the teacher has used the names `start` and `end`.
import vectors { vec2 }
import ./printer { model_of }
import ./viewer { are_at }

// Checks the points of each stroke, in dots, and the count of the one measure.
fn expect_model(source: Str, strokes: List<List<(F64, F64)>>, dots: Int) {
  model = model_of("pen 10 mm; paper A5; {source}")
  routes = model.all("route").flat_map(route => route.trails)
  expect routes.size == strokes.size
  for i, points in strokes {
    expected = points.map(((x, y)) => model.origin + vec2(x, -y).scale(14.1421356))
    expect are_at(routes[i].points, expected)
  }

  expect model.all("dot").size == dots
  expect model.counts().map(count => count.text) == ["{dots}"]
}

test "a stroke is joined to the point that a `let` names `end`" {
  source = `
    stroke s { let end = (0, 3); (0, 0); end; (0, 5) }
    stroke t { (0, 0); (-2, 0) }
    figure f { a: draw s; draw t at a.end; measure height from a.start to a.end shift 1 }
    row f
    `
  expect_model(source, [[(0.0, 0.0), (0.0, 3.0), (0.0, 5.0)], [(0.0, 3.0), (-2.0, 3.0)]], 3)
}

test "a stroke is joined by the point that a parameter names `start`" {
  source = `
    stroke s(start) { (0, 0); start; (0, 5) }
    figure f { a: draw s((0, 2)) at (0, 0); measure height from a.start to a.end shift 3 }
    row f
    `
  expect_model(source, [[(0.0, -2.0), (0.0, 0.0), (0.0, 3.0)]], 3)
}

test "a number named `end`, or a `start` at the top level, leaves the anchors to the pen" {
  source = `
    let start = (1, 1)
    stroke s(end = 4) { (0, 0); (0, end) }
    stroke t { (0, 0); (-2, 0) }
    figure f { a: draw s; draw t at a.end; measure height from a.start to a.end shift 1 }
    row f
    `
  expect_model(source, [[(0.0, 0.0), (0.0, 4.0)], [(0.0, 4.0), (-2.0, 4.0)]], 4)
}
