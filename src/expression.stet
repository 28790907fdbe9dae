// Arithmetic on numbers and points, such as `body.end + (0, height / 2)`: reading it, and working
// it out.
import ./dots { Number, Point }
import ./mistakes { Mistake }
import ./tokens { Name, Tokens }

pub type Expression { pub readonly at: Size, form: Form }

// A chain is a list and not a tree, so that only parentheses and signs nest.
type Form =
  | number(Number)
  | path(Name, List<Name>)
  | pair(Expression, Expression)
  | negated(Expression)
  | chain(Expression, List<Link>)

data Link { at: Size, operator: Operator, operand: Expression }

table Operator | symbol: Char {
  plus         | '+'
  minus        | '-'
  times        | '*'
  over         | '/'
}

// A number that reed has chosen, as if it had been written at this offset.
pub fn literal(number: Number, at: Size) -> Expression { Expression { at, form: :number(number) } }

pub fn parse(edit input: Tokens) -> Expression {
  at = input.at()
  parse_sum(edit input) catch TooDeep {} {
    fail Mistake { at, message: "this is nested too deeply" }
  }
}

fn parse_sum(edit input: Tokens) -> Expression {
  first = parse_product(edit input)
  var links = List<Link>()
  while eat_operator(edit input, [:plus, :minus]) is some((at, operator)) {
    links.push(Link { at, operator, operand: parse_product(edit input) })
  }

  chained(first, links)
}

fn parse_product(edit input: Tokens) -> Expression {
  first = parse_operand(edit input)
  var links = List<Link>()
  while eat_operator(edit input, [:times, :over]) is some((at, operator)) {
    links.push(Link { at, operator, operand: parse_operand(edit input) })
  }

  chained(first, links)
}

fn eat_operator(edit input: Tokens, operators: [Operator]) -> (Size, Operator)? {
  at = input.at()
  for operator in operators {
    if input.eat(operator.symbol) { return (at, operator) }
  }

  none
}

fn chained(take first: Expression, take links: List<Link>) -> Expression {
  if links.is_empty() { first } else { Expression { at: first.at, form: :chain(first, links) } }
}

fn parse_operand(edit input: Tokens) -> Expression {
  max_depth 300

  at = input.at()
  if input.eat_number() is some(number) { return Expression { at, form: :number(number) } }
  if input.eat('-') {
    return Expression { at, form: :negated(parse_operand(edit input)) }
  }

  if input.eat_name() is some(name) {
    var members = List<Name>()
    while input.eat('.') { members.push(input.need_name()) }
    return Expression { at, form: :path(name, members) }
  }

  if not input.eat('(') { fail input.expected("a number or a point") }
  first = parse_sum(edit input)
  form: Form = if input.eat(',') { :pair(first, parse_sum(edit input)) } else { first.form }
  input.need(')')
  Expression { at, form }
}

// A part is a figure that's been drawn and named. All that can be asked of it is its anchors.
pub type Value = number(Number) | point(Point) | part(Map<Text, Point>)

table describe(value: Value) -> Str {
  :number(_) => "a number"
  :point(_)  => "a point"
  :part(_)   => "a part"
}

// The names in a stroke or a figure hide those of the whole sheet.
pub data Scope { sheet: read Map<Text, Value>, own: Map<Text, Value> = Map() }

pub fn Scope.define(edit self, name: Name, take value: Value) {
  if @own.has(name.text) { fail already_defined(name) }
  @own[name.text] = value
}

pub fn already_defined(name: Name) -> Mistake {
  Mistake { at: name.at, message: "'{name.text}' is already defined" }
}

table Direction | degrees: Number {
  right         | 0
  up            | 90
  left          | 180
  down          | 270
}

fn Scope.look_up(self, name: Name) -> Value {
  if @own.get(name.text) is some(value) { return value }
  if @sheet.get(name.text) is some(value) { return value }
  direction = Direction.from_name(name.text)
    else fail Mistake { at: name.at, message: "nothing above is named '{name.text}'" }
  :number(direction.degrees)
}

pub fn Scope.value(self, expression: Expression) -> Value {
  match expression.form {
    :number(number) => :number(number)
    :pair(x, y) => :point(Point { x: @number(x), y: @number(y) })
    :negated(inner) => combine(:number(-1), :times, @value(inner), expression.at)
    :path(name, members) => {
      var value = @look_up(name)
      for member in members { value = member_of(value, member) }
      value
    }
    :chain(first, links) => {
      var value = @value(first)
      for link in links {
        value = combine(value, link.operator, @value(link.operand), link.at)
      }

      value
    }
  }
}

pub fn Scope.number(self, expression: Expression) -> Number {
  value = @value(expression)
  :number(number) = value else fail wrong_kind(expression, "a number", value)
  number
}

pub fn Scope.point(self, expression: Expression) -> Point {
  value = @value(expression)
  :point(point) = value else fail wrong_kind(expression, "a point", value)
  point
}

fn wrong_kind(expression: Expression, wanted: Str, found: Value) -> Mistake {
  Mistake { at: expression.at, message: "expected {wanted}, but this is {describe(found)}" }
}

fn member_of(value: Value, member: Name) -> Value {
  match value {
    :point(point) if member.text == "x" => :number(point.x)
    :point(point) if member.text == "y" => :number(point.y)
    :part(anchors) => :point(anchors.get(member.text) else fail no_such_anchor(member, anchors))
    else => fail Mistake { at: member.at, message: "{describe(value)} has no '{member.text}'" }
  }
}

pub fn no_such_anchor(name: Name, anchors: Map<Text, Point>) -> Mistake {
  known = anchors.keys().join(", ")
  Mistake { at: name.at, message: "there's no point named '{name.text}', only {known}" }
}

fn combine(left: Value, operator: Operator, right: Value, at: Size) -> Value {
  value = apply(left, operator, right) catch error { fail arithmetic_mistake(error, at) }
  value else fail Mistake {
    at,
    message: "can't work out {describe(left)} {operator.symbol} {describe(right)}",
  }
}

// Returns none if the operator doesn't suit these kinds of value.
fn apply(left: Value, operator: Operator, right: Value) -> Value? {
  match (left, operator, right) {
    (:number(a), :plus, :number(b)) => :number(dots.in_range(a + b))
    (:number(a), :minus, :number(b)) => :number(dots.in_range(a - b))
    (:number(a), :times, :number(b)) => :number(dots.multiply(a, b))
    (:number(a), :over, :number(b)) => :number(dots.divide(a, b))
    (:point(p), :plus, :point(q)) => :point(p.plus(q))
    (:point(p), :minus, :point(q)) => :point(p.minus(q))
    (:point(p), :times, :number(n)) | (:number(n), :times, :point(p)) => {
      :point(Point { x: dots.multiply(p.x, n), y: dots.multiply(p.y, n) })
    }
    (:point(p), :over, :number(n)) => {
      :point(Point { x: dots.divide(p.x, n), y: dots.divide(p.y, n) })
    }
    else => none
  }
}

pub fn arithmetic_mistake(error: dots.ArithmeticError, at: Size) -> Mistake {
  match error {
    :too_large => Mistake { at, message: "this goes outside the range -10000 to 10000" }
    :division_by_zero => Mistake { at, message: "this divides by zero" }
  }
}
