import ./blame { mistake_in }

fn parse(source: Str) -> Definition {
  var input = tokens.read(source)
  parse_definition(edit input, :stroke)
}

test "a stroke has parameters, points and measures" {
  definition = parse(`
    elif(height, lean = 0.5) {
      let middle = height / 2
      top: (0, height) nib 70 heading down

      (lean, middle) corner; measure: (0, 0) touch 0.5
      measure height from top to measure shift -1 }
    `)

  expect definition.parameters.map(each => each.default is none) == [true, false]
  expect definition.statements is [:constant(_), :knot(top), :knot(middle), :knot(foot)]
    and top.heading is not none
    and middle.is_corner
    and foot.label?.text == "measure"
  expect definition.measures is [MeasureLine { axis: :height, shift: some(_), .. }]
}

test "a line that makes no sense is pointed out" {
  expect mistake_in("a \{ (0, 0)\n", parse) == "a \{ (0, 0): 'a' has no closing '}'"
  expect mistake_in("a(x y) \{}", parse) == "y) \{}: expected ',' or ')', but found 'y'"
  expect mistake_in("a \{ (0, 0) (1, 1) }", parse)
    == "(1, 1) }: expected the end of the line, but found '('"
  expect mistake_in("a \{ (0, 0) nib 1 nib 2 }", parse) == "nib 2 }: 'nib' is given twice"
  expect mistake_in("a \{ (0, 0) angle 1 }", parse)
    == "angle 1 }: expected heading, nib, touch or corner, but found 'angle'"
  expect mistake_in("a \{ measure from a to b }", parse)
    == "from a to b }: expected height, width or length, but found 'from'"
}
