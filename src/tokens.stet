// Splits a source file into tokens, and hands them to the parser one at a time.
import scan
import unicode
import ./dots { Exact, Number }
import ./mistakes { Mistake }

pub data Name { at: Size, text: Text }

type Kind = name(Text) | number(Number) | quoted(Text) | symbol(Char) | line_end | file_end

data Token { at: Size, kind: Kind, is_decimal_comma: Bool }

// The last token is always the end of the file, and the position never passes it.
pub type Tokens { all: List<Token>, position: Size = 0 } where position < all.size

pub fn read(source: Str) -> Tokens {
  var input = scan.new(source), all = List<Token>(), open_parentheses = 0
  loop {
    _ = eat_visible(edit input, c => c.is_space() and not is_line_break(c))
    if input.eat("#") { _ = input.eat_chars_while(c => not is_line_break(c)) }

    // A line goes on inside parentheses, and after a comma, unless a semicolon ends it.
    goes_on = open_parentheses > 0 or all.last()?.kind == Kind.symbol(',')
    if goes_on and input.eat_chars_while(is_line_break) != "" { continue }

    at = input.offset()
    kind = read_token(edit input)
    if kind == :symbol('(') { open_parentheses += 1 }
    if kind == :symbol(')') { open_parentheses -= 1 }
    is_decimal_comma = kind == :symbol(',')
      and all.last() is some(previous)
      and is_between_digits(source[previous.at..at], source[input.offset()..])
    all.push(Token { at, kind, is_decimal_comma })
    if kind is :file_end { return Tokens { all } }
  }
}

// Unicode's line breaks. CR LF counts as one.
fn is_line_break(c: Char) -> Bool { c is '\n'..='\r' | '\u{85}' | '\u{2028}' | '\u{2029}' }

// The line and column of a byte offset. scan.position would count only the lines that end with LF.
pub fn position(source: Str, at: Size) -> scan.Position {
  var line = 1, column = 1
  for c in source[..at].replace("\r\n", "\n").chars {
    (line, column) = if is_line_break(c) { (line + 1, 1) } else { (line, column + 1) }
  }

  scan.Position { line, column }
}

// Consumes a run of characters, and returns it without the invisible ones. Editors leave
// byte-order marks, and direction marks in and around Arabic, that nobody can see to remove.
fn eat_visible(edit input: scan.Scanner, accepts: fn(Char) -> Bool) -> Text {
  var visible = ""
  for c in input.eat_chars_while(c => unicode.is_default_ignorable(c) or accepts(c)).chars {
    if not unicode.is_default_ignorable(c) { visible.push_char(c) }
  }

  visible
}

fn is_between_digits(before: Str, after: Str) -> Bool {
  left = before.char_list().last_where(c => not unicode.is_default_ignorable(c))
  right = after.chars.first_where(c => not unicode.is_default_ignorable(c))
  left is some('0'..='9') and right is some('0'..='9')
}

fn is_in_name(c: Char) -> Bool {
  unicode.is_letter(c) or unicode.category(c).label.starts_with("M") or c is '0'..='9' | '_'
}

fn read_token(edit input: scan.Scanner) -> Kind {
  at = input.offset()
  first = input.peek() else return :file_end
  if first is '0'..='9' { return :number(read_number(edit input)) }
  if is_in_name(first) {
    return :name(unicode.nfc(eat_visible(edit input, is_in_name)))
  }

  if input.eat("\r\n") { return :line_end }

  _ = input.next()
  if first == ';' or is_line_break(first) { return :line_end }
  match first {
    '(' | ')' | '{' | '}' | ',' | ':' | '.' | '=' | '+' | '-' | '*' | '/' => :symbol(first)
    '"' => {
      text = input.eat_chars_while(c => c != '"' and not is_line_break(c))
      if not input.eat("\"") { fail Mistake { at, message: "this quote isn't closed" } }
      :quoted(text)
    }
    else => fail Mistake { at, message: "unexpected character '{first}'" }
  }
}

fn read_number(edit input: scan.Scanner) -> Number {
  at = input.offset()
  var written = eat_visible(edit input, c => c is '0'..='9')
  if input.eat(".") {
    decimals = eat_visible(edit input, c => c is '0'..='9')
    if not 1 <= decimals.size <= 5 {
      fail Mistake { at, message: "write 1 to 5 digits after a decimal point" }
    }

    written += ".{decimals}"
  }

  if Exact.read(written) is some(exact) and Number.of(exact) is some(number) { return number }

  fail Mistake { at, message: "a number can be at most 10000" }
}

// The offset of the next token.
pub fn Tokens.at(self) -> Size { @all[@position].at }

pub fn Tokens.is_at_end(self) -> Bool { @all[@position].kind is :file_end }

pub fn Tokens.is_at(self, symbol: Char) -> Bool { @all[@position].kind == :symbol(symbol) }

pub fn Tokens.is_at_word(self, word: Str) -> Bool { @all[@position].kind == :name(word) }

// Whether the next token is a comma with a digit directly on each side, as in 1,5.
pub fn Tokens.is_at_decimal_comma(self) -> Bool { @all[@position].is_decimal_comma }

// The `eat` methods consume the next token only if it's what they're asked for.
pub fn Tokens.eat(edit self, symbol: Char) -> Bool { @eat_kind(:symbol(symbol)) }

pub fn Tokens.eat_word(edit self, word: Str) -> Bool { @eat_kind(:name(word)) }

pub fn Tokens.eat_line_end(edit self) -> Bool { @eat_kind(:line_end) }

fn Tokens.eat_kind(edit self, kind: Kind) -> Bool {
  is_next = @all[@position].kind == kind
  if is_next { @position += 1 }
  is_next
}

pub fn Tokens.eat_name(edit self) -> Name? {
  :name(text) = @all[@position].kind else return none
  name = Name { at: @at(), text }
  @position += 1
  name
}

pub fn Tokens.eat_number(edit self) -> Number? {
  :number(number) = @all[@position].kind else return none
  @position += 1
  number
}

pub fn Tokens.eat_quoted(edit self) -> Text? {
  :quoted(text) = @all[@position].kind else return none
  @position += 1
  text
}

// A label is a name and a colon.
pub fn Tokens.eat_label(edit self) -> Name? {
  if @all.get(@position + 1)?.kind != Kind.symbol(':') { return none }
  name = try @eat_name()
  @position += 1
  name
}

pub fn Tokens.need(edit self, symbol: Char) {
  if not @eat(symbol) { fail @expected("'{symbol}'") }
}

pub fn Tokens.need_word(edit self, word: Str) {
  if not @eat_word(word) { fail @expected("'{word}'") }
}

pub fn Tokens.need_name(edit self) -> Name { @eat_name() else fail @expected("a name") }

pub fn Tokens.expected(self, wanted: Str) -> Mistake {
  found: Text = match @all[@position].kind {
    :name(text) => "'{text}'"
    :number(number) => dots.show(number)
    :quoted(_) => "text in quotes"
    :symbol(symbol) => "'{symbol}'"
    :line_end => "the end of the line"
    :file_end => "the end of the file"
  }

  Mistake { at: @at(), message: "expected {wanted}, but found {found}" }
}
