// Runs a call of a stroke or a figure, and returns what it draws.
import ./curve { Knot, Knots, Touch }
import ./dots { Number, Point }
import ./expression { Expression, Scope, Value }
import ./figure { Figure }
import ./measure { Measure }
import ./mistakes { Mistake }
import ./syntax { Argument, Call, Definition, DrawLine, Join, KnotLine, MeasureLine, Parameter }
import ./tokens { Name }

// A few lines can double a figure again and again, so these stop it before memory runs out.
const max_strokes = 999
const max_nesting = 100

// What a source file defines.
pub data Library {
  definitions: Map<Text, Definition> = Map(),
  constants: Map<Text, Value> = Map(),
  nib: Number = 70,  // The angle of a stroke that doesn't state its own.
}

pub fn Library.define(edit self, take definition: Definition) {
  name = definition.name
  if @definitions.has(name.text) { fail expression.already_defined(name) }
  @definitions[name.text] = definition
}

pub fn Library.draw(self, call: Call) -> Figure { @run(call, Scope { sheet: @constants }, []) }

// Fails for a mistake in the call itself, such as a wrong label, but doesn't run what it calls.
pub fn Library.check(self, call: Call) {
  _ = arguments_of(call, @definition(call.name), Scope { sheet: @constants })
}

fn Library.definition(self, name: Name) -> read Definition {
  @definitions.get(name.text)
    else fail Mistake { at: name.at, message: "no stroke or figure is named '{name.text}'" }
}

// `callers` names the figures that are being drawn, outermost first.
fn Library.run(self, call: Call, caller: Scope, callers: [Text]) -> Figure {
  Name { at, text: name } = call.name
  definition = @definition(call.name)
  if callers.has(name) {
    fail Mistake { at, message: "'{name}' is drawn inside itself" }
  }

  if callers.size == max_nesting {
    fail Mistake { at, message: "figures can be nested at most {max_nesting} deep" }
  }

  arguments = arguments_of(call, definition, caller)
  @run_body(definition, arguments, callers + [name]) catch mistake {
    fail mistake.caused_by(at, "in '{name}', called")
  }
}

fn Library.run_body(
  self,
  definition: Definition,
  arguments: Map<Text, Value>,
  callers: [Text],
) -> Figure {
  var scope = @bind(definition, arguments), figure = Figure {}, knots = List<Knot>()
  for statement in definition.statements {
    match statement {
      :constant(constant) => scope.define(constant.name, scope.value(constant.value))
      :anchor(name, point) => name_point(edit figure, edit scope, name, scope.point(point))
      :knot(line) => {
        knot = @knot(line, knots.last(), scope)
        if line.label is some(label) { name_point(edit figure, edit scope, label, knot.at) }
        knots.push(knot)
      }
      :draw(line) => {
        part = @part(line, edit figure, scope, callers)
        figure.add(part, line.is_mark)
        if figure.body.size + figure.marks.size > max_strokes {
          fail lacks(definition, "at most {max_strokes} strokes")
        }

        if line.label is some(label) { scope.define(label, :part(part.anchors)) }
      }
    }
  }

  match definition.kind {
    :stroke => figure.body.push(Knots.of(knots) else fail lacks(definition, "at least two points"))
    :figure => if figure.body.is_empty() {
      if figure.marks.is_empty() { fail lacks(definition, "something to draw") }
      fail lacks(definition, "a stroke that isn't a mark")
    }
  }

  name_ends(edit figure, edit scope)
  for line in definition.measures { figure.measures.push(measure_of(line, scope)) }
  figure
}

// Returns what a line draws, in its place in the figure `so_far`.
fn Library.part(
  self,
  line: DrawLine,
  edit so_far: Figure,
  scope: Scope,
  callers: [Text],
) -> Figure {
  var part = @run(line.call, scope, callers)
  if line.is_bare { part.measures.clear() }
  match line.placement {
    none => part
    some(:join(join)) => joined(part, join, scope)
    some(:gap(gap)) => {
      neighbor = so_far.reach_so_far() else fail Mistake {
        at: gap.at,
        message: "a gap needs a stroke before it that isn't a mark",
      }

      part.spaced(neighbor, scope.number(gap)) catch dots.ArithmeticError(error) {
        fail expression.arithmetic_mistake(error, gap.at)
      }
    }
  }
}

fn joined(part: Figure, join: Join, scope: Scope) -> Figure {
  target = scope.point(join.target)
  part.joined(join.anchor.text, target) catch failure {
    fail match failure {
      figure.NoSuchAnchor(_) => expression.no_such_anchor(join.anchor, part.anchors)
      dots.ArithmeticError(error) => expression.arithmetic_mistake(error, join.target.at)
    }
  }
}

fn lacks(definition: Definition, what: Str) -> Mistake {
  Mistake { at: definition.name.at, message: "'{definition.name.text}' needs {what}" }
}

// Returns the values that a call gives, by name. It has to give each one that has no default.
fn arguments_of(call: Call, definition: Definition, caller: Scope) -> Map<Text, Value> {
  var given = Map<Text, Value>()
  for position, argument in call.arguments {
    name = parameter_for(definition, argument, position)
    if given.has(name.text) { fail syntax.given_twice(name) }
    given[name.text] = caller.value(argument.value)
  }

  for Parameter { name, default } in definition.parameters {
    if default is none and not given.has(name.text) {
      fail Mistake { at: call.name.at, message: "'{call.name.text}' needs its '{name.text}'" }
    }
  }

  given
}

// Returns the scope that a definition starts with. A default can use the parameters before it.
fn Library.bind(self, definition: Definition, arguments: Map<Text, Value>) -> Scope {
  var scope = Scope { sheet: @constants }
  for Parameter { name, default } in definition.parameters {
    value = arguments.get(name.text) else scope.value(default else panic("the call was checked"))
    scope.define(name, value)
  }

  scope
}

// The name that's returned is placed at the argument, for messages.
fn parameter_for(definition: Definition, argument: Argument, position: Size) -> Name {
  (called, at) = (definition.name.text, argument.value.at)
  if argument.label is some(label) {
    if definition.parameters.any(each => each.name.text == label.text) { return label }
    fail Mistake { at: label.at, message: "'{called}' has no parameter '{label.text}'" }
  }

  parameter = definition.parameters.get(position) else fail Mistake {
    at,
    message: "'{called}' takes {definition.parameters.size.with_noun("value", "values")}",
  }

  Name { at, text: parameter.name.text }
}

// The nib keeps its angle and its touch until a point states others.
fn Library.knot(self, line: KnotLine, previous: Knot?, scope: Scope) -> Knot {
  at = scope.point(line.at)
  if previous?.at == at {
    fail Mistake { at: line.at.at, message: "this point is the same as the one before it" }
  }

  var knot = Knot { ..(previous else Knot { at, nib: @nib }), at, heading: none }
  knot.is_corner = line.is_corner
  if line.heading is some(heading) { knot.heading = angle(heading, scope) }
  if line.nib is some(nib) { knot.nib = angle(nib, scope) }
  if line.touch is some(touch) {
    knot.touch = Touch.of(scope.number(touch))
      else fail Mistake { at: touch.at, message: "a touch is from 0 to 1" }
  }

  knot
}

pub fn angle(written: Expression, scope: Scope) -> Number {
  degrees = scope.number(written)
  if -360 <= degrees <= 360 { return degrees }
  fail Mistake { at: written.at, message: "an angle is from -360 to 360" }
}

fn name_point(edit figure: Figure, edit scope: Scope, name: Name, point: Point) {
  scope.define(name, :point(point))
  figure.anchors[name.text] = point
}

// The anchors `start` and `end` are where the pen first lands and last lifts in the body, unless
// the block has given those names to other points.
fn name_ends(edit figure: Figure, edit scope: Scope) {
  // Whatever draws the block finds each end where the block's own measures do.
  claim every name in ["start", "end"] {
    scope.own.has(name)
      and if scope.own.get(name) is some(:point(point)) { figure.anchors.get(name) == point }
  }

  // A name that the teacher gave keeps its value.
  claim every name, value in old scope.own { identical(scope.own.get(name), some(value)) }

  last_stroke = figure.body[figure.body.size - 1]
  ends = [("start", figure.body[0][0].at), ("end", last_stroke[last_stroke.size - 1].at)]
  for (name, by_pen) in ends {
    value = scope.own.get_or_insert(name, :point(by_pen))
    figure.anchors[name] = if value is :point(point) { point } else { by_pen }
  }
}

fn measure_of(line: MeasureLine, scope: Scope) -> Measure {
  var measure = Measure { axis: line.axis, from: scope.point(line.from), to: scope.point(line.to) }
  if line.shift is some(shift) { measure.shift = scope.number(shift) }
  measure
}
