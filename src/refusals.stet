// Refuses a model that doesn't fit the paper, and tells the teacher how much room it needs.
import ./dots
import ./drawing
import ./edges { Reach }
import ./figure { Figure }
import ./frame { Frame }
import ./layout { Extent, Lack }
import ./mistakes { Mistake }
import ./pen { Pen }
import ./sheet { Model }

pub fn does_not_fit(model: Model, lack: Lack, frame: Frame) -> Mistake {
  var setting = "a {dots.show(frame.pen.width)} mm pen"
  if frame.indent is some(indent) { setting += " and an indent of {dots.show(indent)} mm" }
  area = frame.area
  need: Text = match lack {
    :room(width, height) =>
      "at least {width} by {height} mm, but the paper has room for {area.width} by {area.height}"
    :overhang(excess) => "{excess} mm more on its right than the paper has"
  }

  Mistake { at: model.name.at, message: "with {setting}, '{model.name.text}' needs {need}" }
}

// A vast figure can take half a minute to sweep. So before it's drawn, it's refused if its stated
// points alone are too large.
pub fn refuse_if_far_too_large(model: Model, frame: Frame) {
  (figure, area) = (model.figure, frame.area)
  extent = extent_of_points(figure, frame.pen)
  if extent.width() <= area.width + area.overhang and extent.height() <= area.height { return }

  // An indent goes by the ink's edge, and here the points stand in for that too. But if only what's
  // right of the edge is at fault, the body is small enough to sweep, and the true edge is used.
  var lack = area.lack_alone(extent, frame.start_for_reach(least_reach(figure)))
  if lack is some(:overhang(_)) { lack = area.lack_alone(extent, frame.start_of(figure)) }
  fail does_not_fit(model, lack else panic("it's too large for any start"), frame)
}

// The figure's drawing needs at least this room.
fn extent_of_points(figure: Figure, pen: Pen) -> Extent {
  var points = figure.strokes().flat_map(knots => knots.map(knot => knot.at.vector()))
  for each in figure.measures {
    points.extend([each.from.vector(), each.to.vector(), each.track().start, each.track().end])
  }

  drawing.extent_of(points.map(point => pen.on_paper(point)))
}

// The body's ink reaches at least this far.
fn least_reach(figure: Figure) -> Reach {
  xs = figure.body.flat_map(knots => knots.map(knot => knot.at.x))
  Reach {
    left: xs.min() else panic("there's a point"),
    right: xs.max() else panic("there's a point"),
  }
}
