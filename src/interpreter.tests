import ./blame { mistake_in }
import ./edges
import ./samples { Step, knot }

// The source is definitions, and then one call.
fn run(source: Str) -> Figure {
  var input = tokens.read(source), library = Library {}
  while syntax.Kind.all.first_where(kind => input.eat_word(kind.name)) is some(kind) {
    library.define(syntax.parse_definition(edit input, kind))
    while input.eat_line_end() {}
  }

  library.draw(syntax.parse_call(edit input))
}

const bar = `
  stroke bar(length, rise = length / 10) {
    measure width from start to end shift 1
    (0, 0)
    tip: (-length, rise)
  };
  `

test "parameters lengthen a stroke, and its measures" {
  figure = run(bar + each("bar(5)", "bar(length: 5)", "bar(rise: 0.5, length: 5)", "bar(5, 0.5)"))
  expect figure.strokes() == [[knot(0, 0), knot(-5, 0.5)]]
  expect figure.measures.map(each => each.count().text()) == ["5"]
  expect figure.anchors.keys() == ["tip", "start", "end"]
  expect figure.anchors.get("tip") == figure.anchors.get("end")
}

test "the nib's angle and touch carry on, and a heading or a corner doesn't" {
  figure = run(`stroke s { (0, 0); (1, 0) nib 30 touch 0.5 heading up corner; (2, 0) }; s`)
  expect figure.strokes()[0] == [
    knot(0, 0),
    Knot { ..knot(1, 0), nib: 30, touch: 0.5, heading: 90, is_corner: true },
    Knot { ..knot(2, 0), nib: 30, touch: 0.5 },
  ]
}

test "the teacher can say where a stroke's end is" {
  figure = run(`stroke s { (0, 0); end: (1, 0); let back = end - (3, 3); back }; s`)
  expect figure.anchors.get("end") == Point { x: 1, y: 0 }
  expect figure.strokes()[0][2] == knot(-2, -3)
}

test "a measure uses the end that the teacher named" {
  figure = run(`stroke s { (0, 0); end: (5, 0); (7, 0); measure width from start to end }; s`)
  expect figure.measures[0].count().text() == "5"
}

// The ways that a block can give a name to a value, or leave it alone.
type Naming = unnamed | label | constant | argument | default

// A block `b` whose pen goes from (1, 1) to (5, 5), and which measures from its start to its end.
// It may name (2, 3) its start, and (4, 7) its end. Returns its definition and a call of it.
fn block(kind: syntax.Kind, namings: [Naming; 2]) -> (Text, Text) {
  var parameters = List<Text>(), arguments = List<Text>(), lines = ""
  for i, (name, point) in [("start", "(2, 3)"), ("end", "(4, 7)")] {
    match namings[i] {
      :unnamed => {}
      :label => lines += "{name}: {point};"
      :constant => lines += "let {name} = {point};"
      :default => parameters.push("{name} = {point}")
      :argument => {
        parameters.push(name)
        arguments.push("{name}: {point}")
      }
    }
  }

  body = match kind {
    :stroke => "(1, 1); {lines} (5, 5)"
    :figure => "draw bar(1) at (1, 1) bare; {lines} draw bar(1) with end at (5, 5) bare"
  }

  (
    "{kind.name} b({parameters.join(", ")}) \{ measure length from start to end; {body} };",
    "b({arguments.join(", ")})",
  )
}

test "a block's measures, its joins and its callers agree on its ends, however they're named" {
  namings = [each(Naming.all), each(Naming.all)]
  (definition, call) = block(each(syntax.Kind.all), namings)
  start = if namings[0] is :unnamed { Point { x: 1, y: 1 } } else { Point { x: 2, y: 3 } }
  end = if namings[1] is :unnamed { Point { x: 5, y: 5 } } else { Point { x: 4, y: 7 } }
  origin = Point { x: 0, y: 0 }
  for (join, from, to) in [
    ("", start, end),
    ("at (0, 0)", origin, end.minus(start)),
    ("with end at (0, 0)", start.minus(end), origin),
  ] {
    caller = "figure f \{ a: draw {call} {join}; measure length from a.start to a.end }; f"
    expect run(bar + definition + caller).measures.map(each => (each.from, each.to))
      == [(from, to), (from, to)]
  }
}

test "a number or a part that's named start or end keeps its name, and doesn't move the anchor" {
  name = each("start", "end")
  (naming, use) =
    each(("let {name} = 3", "(3, {name})"), ("{name}: draw bar(1) at (3, 3) bare", "{name}.start"))
  body = "draw bar(1, 0) bare; {naming}; draw bar(2, 0) bare"
  figure = run(bar + "figure f \{ {body}; measure length from (0, 0) to {use} }; f")
  expect figure.anchors.get("start") == Point { x: 0, y: 0 }
  expect figure.anchors.get("end") == Point { x: -2, y: 0 }
  expect figure.measures.map(each => each.to) == [Point { x: 3, y: 3 }]

  // A measure that takes it for the anchor is refused.
  expect mistake_in(bar + "figure f \{ {body}; measure length from start to end }; f", run)
    .contains("expected a point")
}

test "a name hides a direction" {
  expect run(`stroke s(left) { (0, 0); (left, up) }; s(2)`).strokes()[0][1] == knot(2, 90)
}

test "an angle is from -360 to 360" {
  setting = each("nib", "heading")
  (sign, source) = (each("", "-"), "stroke s(a) \{ (0, 0) {setting} a; (1, 0) };")
  expect mistake_in(source + "s({sign}360)", run) == "no mistake"
  expect mistake_in(source + "s({sign}360.00001)", run).ends_with("an angle is from -360 to 360")
}

test "a name has to come before its use, but only in a definition that's run" {
  early = `stroke early { (0, 0); (n, 0); let n = 1 };`
  expect mistake_in(early + "early", run) == "n, 0); let n = 1 };early: nothing above is named 'n'"
  expect mistake_in(early + bar + "bar(1)", run) == "no mistake"
}

test "a wrong call is pointed out" {
  expect mistake_in(bar + "bat(1)", run) == "bat(1): no stroke or figure is named 'bat'"
  expect mistake_in(bar + "bar", run) == "bar: 'bar' needs its 'length'"
  expect mistake_in(bar + "bar(1, 2, 3)", run) == "3): 'bar' takes 2 values"
  expect mistake_in(bar + "bar(size: 1)", run) == "size: 1): 'bar' has no parameter 'size'"
  expect mistake_in(bar + "bar(1, length: 2)", run) == "length: 2): 'length' is given twice"
  expect mistake_in(`stroke s(a, a) { (0, 0) }; s(1)`, run)
    == "a) \{ (0, 0) }; s(1): 'a' is already defined"
  expect mistake_in(bar + bar + "bar(1)", run)
    == "bar(length, rise = length / 10) \{: 'bar' is already defined"
}

test "a stroke that can't be drawn is pointed out" {
  expect mistake_in(bar + "bar(0)", run)
    == "(-length, rise): this point is the same as the one before it"
  expect mistake_in(`stroke s { (0, 0) }; s`, run)
    == `s { (0, 0) }; s: 's' needs at least two points`
  expect mistake_in(`stroke s { (0, 0) touch 2 }; s`, run) == "2 }; s: a touch is from 0 to 1"
  expect mistake_in(`stroke s { (0, 0) nib 361 }; s`, run)
    == "361 }; s: an angle is from -360 to 360"
  expect mistake_in(`stroke s { a: (0, 0); a: (1, 1) }; s`, run)
    == "a: (1, 1) }; s: 'a' is already defined"
}

const word = `
  figure pair(length) {
    first: draw bar(length, 0)
    second: draw bar(2, 1) at first.tip bare
    elbow: second.start
  }
  figure word {
    head: draw pair(1 / 3)
    draw pair(4) with elbow at head.end + (0, 1)
    measure length from start to head.elbow
  };
  `

test "parts meet at their anchors, in the order that they're written" {
  figure = run(bar + word + "word")
  expect figure.strokes() == [
    [knot(0, 0), knot(-0.33333, 0)],
    [knot(-0.33333, 0), knot(-2.33333, 1)],
    [knot(1.66667, 2), knot(-2.33333, 2)],
    [knot(-2.33333, 2), knot(-4.33333, 3)],
  ]
  expect figure.measures.map(each => each.count().text()) == ["0.33", "4", "0.33"]
  expect figure.anchors.get("end") == Point { x: -4.33333, y: 3 }
}

test "a figure that can't be drawn is pointed out" {
  expect mistake_in(`figure f {}; f`, run) == `f {}; f: 'f' needs something to draw`
  expect mistake_in(`figure f { (0, 0) }; f`, run)
    == "(0, 0) }; f: expected draw, measure, let or a label, but found '('"
  expect mistake_in(`figure f { draw g }; figure g { draw f }; f`, run)
    == "f }; f: 'f' is drawn inside itself"
  expect mistake_in(bar + `figure f { draw bar(1) with top at (0, 0) }; f`, run)
    == "top at (0, 0) }; f: there's no point named 'top', only tip, start, end"
  expect mistake_in(bar + `figure f { draw bar(9) at (-9999, 0) }; f`, run)
    == "(-9999, 0) }; f: this goes outside the range -10000 to 10000"
}

test "a mistake lists the calls that led to it" {
  _ = run(bar + word + "pair(0)") catch mistake {
    expect mistake.causes.map(cause => cause.text) == ["in 'bar', called", "in 'pair', called"]
    return
  }

  expect false
}

test "a mistake lists a call just when it lies in what that call draws" {
  // Every X is a number that the definitions need. Each in turn is made a mistake.
  pieces = `
    stroke inner(a, b = X) {
      let c = X
      (X, 0) heading X nib X touch X
      (a, X)
      measure width from (X, 0) to (X, 0) shift X
    }
    figure outer(d, e = X) {
      tip: (X, 0)
      draw inner(X + 1) at (X, 0)
    }
    outer(X)
    `.split('X')
    .list()

  cut = each(1..pieces.size)
  before = pieces[..cut].join("1")
  _ = run(before + "1 / 0" + pieces[cut..].join("1")) catch mistake {
    expect mistake.at == before.size + 2
    expect mistake.causes.map(cause => cause.text).join("; ") == match before.count("}") {
      0 => "in 'inner', called; in 'outer', called"
      1 => "in 'outer', called"
      else => ""
    }

    return
  }

  expect false
}

// Each level draws the one below it `copies` times.
fn tower(levels: Int, copies: Int) -> Text {
  var source = bar + `figure f0 { draw bar(1) };`
  for level in 1..=levels {
    source += "figure f{level} \{ {"draw f{level - 1};".repeat(copies)} };"
  }

  source + "f{levels}"
}

test "a figure can't grow without bound" {
  expect run(tower(1, 999)).strokes().size == 999
  expect mistake_in(tower(1, 1000), run).ends_with("'f1' needs at most 999 strokes")
  expect mistake_in(tower(60, 2), run).ends_with("'f10' needs at most 999 strokes")
  expect run(tower(98, 1)).strokes().size == 1
  expect mistake_in(tower(99, 1), run).ends_with("figures can be nested at most 100 deep")
}

// `s(n)` starts at x = n, so that a test can tell the strokes apart.
const numbered = `
  stroke s(n) { (n, 0); (n, 1); measure height from start to end }
  figure dotted(n) { draw s(n) mark; draw s(n + 1); draw s(n + 2) mark };
  `

fn numbers(strokes: [Knots]) -> Text { strokes.map(knots => dots.show(knots[0].at.x)).join(" ") }

test "marks stay marks in whatever draws them, and come after the body" {
  figure = run(numbered + `figure f { draw dotted(1); draw s(4) mark; draw dotted(5) }; f`)
  expect numbers(figure.body) == "2 6" and numbers(figure.marks) == "1 3 4 5 7"
  expect numbers(figure.strokes()) == "2 6 1 3 4 5 7"
}

test "a part that's drawn as a mark keeps the order that it has by itself" {
  figure = run(numbered + `figure f { draw s(1) mark; draw dotted(2) mark; draw s(5) }; f`)
  expect numbers(figure.body) == "5" and numbers(figure.marks) == "1 3 2 4"
}

test "`mark` goes before or after `bare`, and only once" {
  (words, measures) = each(("mark", 2), ("mark bare", 1), ("bare mark", 1))
  figure = run(numbered + "figure f \{ draw s(0) at (1, 0) {words}; draw s(2) }; f")
  expect numbers(figure.strokes()) == "2 1" and figure.measures.size == measures
  expect mistake_in(numbered + "figure f \{ draw s(1) {words} mark }; f", run)
    == "mark }; f: expected the end of the line, but found 'mark'"
}

test "the pen's ends are the body's, unless the teacher names others" {
  figure = run(numbered + "dotted(1)")
  expect figure.anchors.get("start") == Point { x: 2, y: 0 }
  expect figure.anchors.get("end") == Point { x: 2, y: 1 }

  named = run(numbered + `figure f { draw s(1); dot: draw s(2) mark; end: dot.end }; f`)
  expect named.anchors.get("end") == Point { x: 2, y: 1 }
}

test "a figure needs a body, even if it's only drawn as a mark" {
  signs = `figure signs { draw s(1) mark }`
  expect mistake_in(
    "{numbered}{signs}\nfigure f \{ draw s(2); draw signs mark }; {each("signs", "f")}",
    run,
  ) == "signs \{ draw s(1) mark }: 'signs' needs a stroke that isn't a mark"
}

test "marks count toward a figure's strokes" {
  source = numbered + "figure f \{ draw s(0); {"draw s(1) mark;".repeat(998)}"
  expect run(source + "}; f").strokes().size == 999
  expect mistake_in(source + "draw s(1) mark }; f", run).ends_with("'f' needs at most 999 strokes")
}

// With this nib, the ink of `post` reaches a quarter of a dot to each side of its x.
const post = `
  stroke post(x = 0) { top: (x, 3) nib 45; (x, 1); measure height from start to end }
  figure flagged { draw post; draw post(5) mark; draw post(-7) mark };
  `

test "a gap moves a part sideways, with its marks, its measures and its named points" {
  figure = run(post + `figure f { draw post(9); a: draw flagged gap 3 / 2; foot: a.end }; f`)
  expect numbers(figure.body) == "9 7" and numbers(figure.marks) == "12 0"
  expect figure.strokes().all(knots => knots.map(knot => knot.at.y) == [3, 1])
  expect figure.measures.map(each => dots.show(each.from.x)) == ["9", "7", "12", "0"]
  expect figure.anchors.get("foot") == Point { x: 7, y: 1 }
}

test "a gap is from the left edge of the whole body so far" {
  (lines, expected) = each(
    ("draw post(-4); draw post", "-4 0 -5.5"),
    ("draw flagged", "0 -1.5"),
    ("draw post; draw post gap -3", "0 2.5 -1.5"),
    ("draw post; draw post gap 0; draw post(-4)", "0 -0.5 -4 -5.5"),
    ("draw post; draw post gap 0 mark", "0 -1.5"),
    ("draw post; draw post gap 1 / 3", "0 -0.83333 -2.33"),
  )

  expect numbers(run(post + "figure f \{ {lines}; draw post gap 1 }; f").body) == expected
}

test "a part with a gap and `mark` is placed by its own edges" {
  figure = run(post + `figure f { draw post; draw flagged gap 1 mark }; f`)
  expect numbers(figure.marks) == "-1.5 3.5 -8.5"
}

test "a gap that can't be set is pointed out" {
  both = "a part can't have 'gap' together with 'at' or 'with'"
  no_body = "a gap needs a stroke before it that isn't a mark"
  too_far = "this goes outside the range -10000 to 10000"
  (before, rest, message) = each(
    ("draw post; draw post gap 1", "at (0, 0)", both),
    ("draw post; draw post gap 1", "with top at (0, 0)", both),
    ("draw post; draw post at (0, 0)", "gap 1", both),
    ("draw post; draw post with top at (0, 0)", "gap 1", both),
    ("draw post gap", "1", no_body),
    ("draw post mark; draw post gap", "1", no_body),
    ("draw post; draw post gap", "(1, 0)", "expected a number, but this is a point"),
    ("draw post; draw post gap", "10000", too_far),
    ("draw post; draw flagged gap", "9999", too_far),
  )

  expect mistake_in(post + "figure f \{ {before} {rest} }; f", run) == "{rest} }; f: {message}"
}

type Placing = where_it_is | at(Step) | gap(Step)

// It draws a post, or else one of the figures that were defined before its own.
data Line { earlier: u8, placing: Placing, is_mark: Bool }

// The x of each post, in halves of a dot, which is a post's width. This model looks at every post
// again for each gap.
data Posts { body: List<Int>, marks: List<Int> }

fn Posts.draw(edit self, part: Posts, line: Line) {
  shift = match line.placing {
    :where_it_is => 0
    :at(x) => x - part.body[0]
    :gap(gap) => @body.sorted()[0] - 1 - gap - part.body.sorted().reversed()[0]
  }

  (body, marks) = (part.body.map(x => x + shift), part.marks.map(x => x + shift))
  if line.is_mark {
    @marks += body + marks
  } else {
    (@body, @marks) = (@body + body, @marks + marks)
  }
}

fn Line.text(self, name: Str) -> Text {
  placement: Text = match @placing {
    :where_it_is => ""
    :at(x) => "at ({x} / 2, 3)"
    :gap(gap) => "gap {gap} / 2"
  }

  "draw {name} {placement} {if @is_mark { "mark" } else { "" }};"
}

test "any nest of gaps, joins and marks agrees with a plain model" (figures: [[Line; 4]; 4]) {
  var source = copy post, defined: List<(Text, Posts)> = [("post", Posts { body: [0], marks: [] })]
  for i, lines in figures {
    var text = "", posts = Posts { body: [], marks: [] }

    // A gap needs some body before it.
    var first = Line { ..lines[0], is_mark: false }
    if first.placing is :gap(_) { first.placing = :where_it_is }
    for line in [first] + lines[1..] {
      (name, part) = defined[Int(line.earlier) % defined.size]
      text += line.text(name)
      posts.draw(part, line)
    }

    source += "figure f{i} \{ {text} };"
    figure = run(source + "f{i}")
    expect figure.body.map(knots => knots[0].at.x.units) == posts.body.map(x => x * 50_000)
    expect figure.marks.map(knots => knots[0].at.x.units) == posts.marks.map(x => x * 50_000)
    expect figure.reach() == edges.reach_of(figure.body)
    defined.push(("f{i}", posts))
  }
}
