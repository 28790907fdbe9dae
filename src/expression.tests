import ./blame { mistake_in }

fn evaluate(source: Str) -> Value {
  sheet: Map<Text, Value> = Map.of_pairs([("height", Value.number(7)), ("gap", Value.number(1))])
  var scope = Scope { sheet }, input = tokens.read(source)
  scope.define(Name { at: 0, text: "gap" }, :number(2))
  scope.define(Name { at: 0, text: "body" }, :part(Map.of_pairs([("end", Point { x: -5, y: 1 })])))
  expression = parse(edit input)
  expect input.is_at_end()
  scope.value(expression)
}

test "numbers follow the usual precedence" {
  expect evaluate("1 + 2 * 3 - 4 / 8") == :number(6.5)
  expect evaluate("8 - 2 - 1") == :number(5)
  expect evaluate("-(1 + 2) * -2") == :number(6)
  expect evaluate("down - 5") == :number(265)
}

test "points are added, scaled and taken apart" {
  expect evaluate("body.end + (0, height / 2)") == :point(Point { x: -5, y: 4.5 })
  expect evaluate("(2 * (1, 2) - -(4, 0) * 1) / 4") == :point(Point { x: 1.5, y: 1 })
  expect evaluate("body.end.x + body.end.y * gap") == :number(-3)
}

test "a mistake is pointed out where it is" {
  expect mistake_in("1 + (2, 3)", evaluate) == "+ (2, 3): can't work out a number + a point"
  expect mistake_in("(1, body)", evaluate) == "body): expected a number, but this is a part"
  expect mistake_in("1 + hieght", evaluate) == "hieght: nothing above is named 'hieght'"
  expect mistake_in("body.top", evaluate) == "top: there's no point named 'top', only end"
  expect mistake_in("gap.x", evaluate) == "x: a number has no 'x'"
  expect mistake_in("1 / (gap - 2)", evaluate) == "/ (gap - 2): this divides by zero"
  expect mistake_in("9999 + 2", evaluate) == "+ 2: this goes outside the range -10000 to 10000"
  expect mistake_in("(1, 2", evaluate) == ": expected ')', but found the end of the file"

  deep = each("(", "-").repeat(1000)
  expect mistake_in(deep, evaluate) == "{deep}: this is nested too deeply"
}

test "a long chain doesn't count as nesting" {
  expect evaluate("0" + " + 0.001".repeat(50_000)) == :number(50)
}
