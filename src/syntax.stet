// Reads the definitions of strokes and figures, and the calls of them. README.md has the language.
import ./expression { Expression }
import ./measure { Axis }
import ./mistakes { Mistake }
import ./tokens { Name, Tokens }

// A stroke is one movement of the pen, and a figure puts strokes and other figures together.
pub type Kind = stroke | figure

pub data Definition {
  kind: Kind,
  name: Name,
  parameters: List<Parameter>,
  statements: List<Statement> = [],
  measures: List<MeasureLine> = [],
}

pub data Parameter { name: Name, default: Expression? }

pub type Statement = constant(Constant) | knot(KnotLine) | anchor(Name, Expression) | draw(DrawLine)

pub data Constant { name: Name, value: Expression }

pub data KnotLine {
  label: Name?,
  at: Expression,
  heading: Expression? = none,
  nib: Expression? = none,
  touch: Expression? = none,
  is_corner: Bool = false,
}

pub data DrawLine { label: Name?, call: Call, placement: Placement?, is_bare: Bool, is_mark: Bool }

pub type Placement = join(Join) | gap(Expression)

pub data Join { anchor: Name, target: Expression }

pub data MeasureLine { axis: Axis, from: Expression, to: Expression, shift: Expression? }

pub data Call { name: Name, arguments: List<Argument> }

pub data Argument { label: Name?, value: Expression }

// What a row asks for. If it's stretched, its call has all the arguments but the range.
pub data ModelLine { call: Call, stretch: Stretch? }

pub data Stretch { range: Range, width: Expression }

// A range stands in place of the call's argument at this position.
pub data Range { position: Size, label: Name?, from: Expression, to: Expression }

// Reads what follows the word `stroke` or `figure`.
pub fn parse_definition(edit input: Tokens, kind: Kind) -> Definition {
  name = input.need_name()
  var definition = Definition { kind, name, parameters: [] }
  for_each_item(edit input, (edit list) => definition.parameters.push(parse_parameter(edit list)))
  input.need('{')
  loop {
    while input.eat_line_end() {}
    if input.eat('}') { return definition }
    if input.is_at_end() {
      fail Mistake { at: name.at, message: "'{name.text}' has no closing '}'" }
    }

    label = input.eat_label()
    if label is none and input.eat_word("measure") {
      definition.measures.push(parse_measure(edit input))
    } else if label is none and input.eat_word("let") {
      definition.statements.push(:constant(parse_constant(edit input)))
    } else {
      definition.statements.push(match kind {
        :stroke => :knot(parse_knot(edit input, label))
        :figure => parse_figure_line(edit input, label)
      })
    }

    if not input.is_at('}') { need_line_end(edit input) }
  }
}

pub fn need_line_end(edit input: Tokens) {
  if not input.is_at_end() and not input.eat_line_end() {
    fail input.expected("the end of the line")
  }
}

// Reads items in parentheses, which can be left out if there are none.
fn for_each_item(edit input: Tokens, parse_item: fn(edit Tokens) fails Mistake) {
  if not input.eat('(') { return }
  while not input.eat(')') {
    parse_item(edit input)
    if not input.eat(',') and not input.is_at(')') { fail input.expected("',' or ')'") }
  }
}

fn parse_parameter(edit input: Tokens) -> Parameter {
  name = input.need_name()
  Parameter { name, default: if input.eat('=') { expression.parse(edit input) } else { none } }
}

// Reads what follows the word `let`.
pub fn parse_constant(edit input: Tokens) -> Constant {
  name = input.need_name()
  input.need('=')
  Constant { name, value: expression.parse(edit input) }
}

fn parse_knot(edit input: Tokens, take label: Name?) -> KnotLine {
  var line = KnotLine { label, at: expression.parse(edit input) }
  while input.eat_name() is some(word) {
    match word.text {
      "heading" => set_once(edit line.heading, word, expression.parse(edit input))
      "nib" => set_once(edit line.nib, word, expression.parse(edit input))
      "touch" => set_once(edit line.touch, word, expression.parse(edit input))
      "corner" => line.is_corner = true
      else => fail unknown_word(word, "heading, nib, touch or corner")
    }
  }

  line
}

fn parse_figure_line(edit input: Tokens, take label: Name?) -> Statement {
  if input.eat_word("draw") { return :draw(parse_draw(edit input, label)) }
  name = label else fail input.expected("draw, measure, let or a label")
  :anchor(name, expression.parse(edit input))
}

fn parse_draw(edit input: Tokens, take label: Name?) -> DrawLine {
  call = parse_call(edit input)
  placement = parse_placement(edit input)
  has_mark_first = input.eat_word("mark")
  is_bare = input.eat_word("bare")
  DrawLine { label, call, placement, is_bare, is_mark: has_mark_first or input.eat_word("mark") }
}

fn parse_placement(edit input: Tokens) -> Placement? {
  both = "a part can't have 'gap' together with 'at' or 'with'"
  if parse_join(edit input) is some(join) {
    if input.is_at_word("gap") { fail Mistake { at: input.at(), message: both } }
    return :join(join)
  }

  if not input.eat_word("gap") { return none }
  gap = expression.parse(edit input)
  if input.is_at_word("at") or input.is_at_word("with") {
    fail Mistake { at: input.at(), message: both }
  }

  :gap(gap)
}

// `at P` is short for `with start at P`.
fn parse_join(edit input: Tokens) -> Join? {
  var anchor = Name { at: input.at(), text: "start" }
  if input.eat_word("with") {
    anchor = input.need_name()
    input.need_word("at")
  } else if not input.eat_word("at") {
    return none
  }

  Join { anchor, target: expression.parse(edit input) }
}

pub fn set_once<T>(edit setting: T?, word: Name, take value: T) {
  if setting is not none { fail given_twice(word) }
  setting = value
}

pub fn given_twice(word: Name) -> Mistake {
  Mistake { at: word.at, message: "'{word.text}' is given twice" }
}

pub fn unknown_word(word: Name, choices: Str) -> Mistake {
  Mistake { at: word.at, message: "expected {choices}, but found '{word.text}'" }
}

fn parse_measure(edit input: Tokens) -> MeasureLine {
  choices = "height, width or length"
  word = input.eat_name() else fail input.expected(choices)
  axis = Axis.from_name(word.text) else fail unknown_word(word, choices)
  input.need_word("from")
  from = expression.parse(edit input)
  input.need_word("to")
  to = expression.parse(edit input)
  shift: Expression? = if input.eat_word("shift") { expression.parse(edit input) } else { none }
  MeasureLine { axis, from, to, shift }
}

pub fn parse_model(edit input: Tokens) -> ModelLine {
  (call, ranges) = parse_call_and_ranges(edit input)
  width_at = input.at()
  if not input.eat_word("width") {
    range = ranges.first() else return ModelLine { call, stretch: none }
    fail Mistake { at: range.from.at, message: "a range needs a 'width' after its call" }
  }

  width = expression.parse(edit input)
  match ranges {
    [range] => ModelLine { call, stretch: Stretch { range, width } }
    [] => fail Mistake {
      at: width_at,
      message: "'width' needs a range in its call, such as 3 to 12",
    }
    [_, second, ..] => fail Mistake {
      at: second.from.at,
      message: "a call can have only one range",
    }
  }
}

pub fn parse_call(edit input: Tokens) -> Call {
  (call, ranges) = parse_call_and_ranges(edit input)
  range = ranges.first() else return call
  fail Mistake { at: range.from.at, message: "a range can only be in a row" }
}

fn parse_call_and_ranges(edit input: Tokens) -> (Call, List<Range>) {
  var call = Call { name: input.need_name(), arguments: [] }, ranges = List<Range>()
  for_each_item(edit input, (edit list) => {
    label = list.eat_label()
    value = expression.parse(edit list)
    if list.eat_word("to") {
      position = call.arguments.size + ranges.size
      ranges.push(Range { position, label, from: value, to: expression.parse(edit list) })
    } else {
      call.arguments.push(Argument { label, value })
    }

    refuse_decimal_comma(list)
  })

  (call, ranges)
}

fn refuse_decimal_comma(input: Tokens) {
  if input.is_at_decimal_comma() {
    fail Mistake {
      at: input.at(),
      message: "a comma between digits is unclear: write a decimal as 1.5, or two values as 1, 5",
    }
  }
}
