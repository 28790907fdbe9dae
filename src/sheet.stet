// Runs a whole source file, and returns the sheet that it describes, still in dots.
import ./dots { Exact, Number }
import ./expression { Expression, Scope }
import ./figure { Figure }
import ./interpreter { Library }
import ./mistakes { Mistake }
import ./pen { Pen }
import ./stretch
import ./syntax { Constant, ModelLine, set_once }
import ./tokens { Name, Tokens }

pub data Sheet { title: Text?, pens: List<Pen>, paper: Paper, indent: Indent?, rows: List<Row> }

// How far each line's first figure has its right edge from the right margin, in millimeters.
pub type Indent = Exact where 0 <= it <= 100

pub data Row { caption: Text?, models: List<Model> }

// A figure for students to copy, and the call that asked for it.
pub data Model { name: Name, figure: Figure }

pub data Paper { size: PaperSize, is_landscape: Bool = false }

// In millimeters, rounded down so that a page never spills over its paper.
pub type Side = Int where 148 <= it <= 420

pub table PaperSize | short: Side | long: Side {
  a3                | 297         | 420
  a4                | 210         | 297
  a5                | 148         | 210
  letter            | 215         | 279
}

pub fn Paper.sides(self) -> (Side, Side) {
  if @is_landscape { (@size.long, @size.short) } else { (@size.short, @size.long) }
}

// The file as it's written. Definitions can come after the rows that call them.
data Source {
  title: Text? = none,
  pens: List<Pen>? = none,
  paper: Paper? = none,
  indent: Indent? = none,
  nib: Expression? = none,
  constants: List<Constant> = [],
  library: Library = Library {},
  rows: List<RowLine> = [],
}

data RowLine { at: Size, caption: Text?, models: List<ModelLine> }

pub fn read(text: Str) -> Sheet {
  var source = parse(text)
  source.define_constants()
  if source.rows.is_empty() {
    fail Mistake {
      at: text.size,
      message: "there's nothing to draw: add a line such as 'row elif'",
    }
  }

  Sheet {
    title: source.title,
    pens: source.pens else [Pen { width: 3 }],
    paper: source.paper else Paper { size: :a4 },
    indent: source.indent,
    rows: source.rows.map(line => run_row(line, source.library)),
  }
}

fn run_row(row: RowLine, library: Library) -> Row {
  models = row.models.map(line => {
    figure = stretch.draw(library, line) catch stretch.FailedTry { value, mistake } {
      fail mistake.caused_by(row.at, "while trying the value {dots.show(value)}, for the row")
    }

    Model { name: line.call.name, figure }
  })

  Row { caption: row.caption, models }
}

fn Source.define_constants(edit self) {
  nothing = Map<Text, expression.Value>()
  var scope = Scope { sheet: nothing }
  for constant in @constants { scope.define(constant.name, scope.value(constant.value)) }
  if @nib is some(nib) { @library.nib = interpreter.angle(nib, scope) }
  @library.constants = scope.own
}

fn parse(text: Str) -> Source {
  choices = "title, pen, paper, indent, nib, let, stroke, figure or row"
  var input = tokens.read(text), source = Source {}
  loop {
    while input.eat_line_end() {}
    if input.is_at_end() { return source }

    word = input.eat_name() else fail input.expected(choices)
    match word.text {
      "title" => set_once(edit source.title, word, parse_title(edit input))
      "pen" => set_once(edit source.pens, word, parse_pens(edit input))
      "paper" => set_once(edit source.paper, word, parse_paper(edit input))
      "indent" => set_once(edit source.indent, word, parse_indent(edit input))
      "nib" => set_once(edit source.nib, word, expression.parse(edit input))
      "let" => source.constants.push(syntax.parse_constant(edit input))
      "stroke" => source.library.define(syntax.parse_definition(edit input, :stroke))
      "figure" => source.library.define(syntax.parse_definition(edit input, :figure))
      "row" => source.rows.push(parse_row(edit input, word.at))
      else => fail syntax.unknown_word(word, choices)
    }

    syntax.need_line_end(edit input)
  }
}

fn parse_title(edit input: Tokens) -> Text {
  input.eat_quoted() else fail input.expected("a title in quotes")
}

// Each width needs its `mm`, so that 2,5 with a decimal comma isn't taken for two pens.
fn parse_pens(edit input: Tokens) -> List<Pen> {
  var pens = List<Pen>()
  loop {
    at = input.at()
    number = input.eat_number() else fail input.expected("a width, such as 2.5 mm")
    width = pen.Width.of(number)
      else fail Mistake { at, message: "a pen is from 0.1 to 50 mm wide" }
    pens.push(Pen { width })
    input.need_word("mm")
    if not input.eat(',') { return pens }
  }
}

fn parse_paper(edit input: Tokens) -> Paper {
  choices = "A3, A4, A5 or letter"
  word = input.eat_name() else fail input.expected(choices)
  size = PaperSize.from_name(word.text.lower_ascii()) else fail syntax.unknown_word(word, choices)
  Paper { size, is_landscape: input.eat_word("landscape") }
}

fn parse_indent(edit input: Tokens) -> Indent {
  at = input.at()
  number = input.eat_number() else fail input.expected("a distance, such as 15 mm")
  indent = Indent.of(number) else fail Mistake { at, message: "an indent is from 0 to 100 mm" }
  input.need_word("mm")
  indent
}

fn parse_row(edit input: Tokens, at: Size) -> RowLine {
  var row = RowLine { at, caption: input.eat_quoted(), models: [] }
  loop {
    row.models.push(syntax.parse_model(edit input))
    if not input.eat(',') { return row }
  }
}
