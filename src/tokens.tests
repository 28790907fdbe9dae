import ./blame { mistake_in }

fn kinds(source: Str) -> List<Kind> { read(source).all.map(token => token.kind) }

test "each kind of token is read, and comments are skipped" {
  expect kinds("pen 2.5mm # wide\r\n\"a # b\";-") == [
    :name("pen"),
    :number(2.5),
    :name("mm"),
    :line_end,
    :quoted("a # b"),
    :line_end,
    :symbol('-'),
    :file_end,
  ]
}

test "names can be Turkish or Arabic, however their accents are typed" {
  expect kinds("\u{feff}c\u{327}anak أَلِف\u{200e}") == [:name("çanak"), :name("أَلِف"), :file_end]
}

test "a line goes on inside parentheses and after a comma" {
  expect kinds("(1\n),\n\n2") == kinds("(1), 2")
}

test "what can't be read is pointed out" {
  expect mistake_in("a \"b\nc\"", read) == "\"b: this quote isn't closed"
  expect mistake_in("a ?", read) == "?: unexpected character '?'"
  (odd, huge) = (each("1.", "1.000001"), each("10000.1", "9".repeat(30)))
  expect mistake_in(odd, read) == "{odd}: write 1 to 5 digits after a decimal point"
  expect mistake_in(huge, read) == "{huge}: a number can be at most 10000"
}

test "a label is only taken with its colon" {
  var input = read("top: foot")
  expect input.eat_label() == Name { at: 0, text: "top" }
  expect input.eat_label() is none
  expect input.expected("a point").message == "expected a point, but found 'foot'"
}

table Word  | text: Str {
  latin     | "c\u{327}anak"
  arabic    | "ب2"
  number    | "12.5"
  open      | "("
  close     | ")"
  comma     | ","
  minus     | "-"
  semicolon | ";"
}

data Line { words: List<Word>, has_comment: Bool }

fn written(lines: [Line], ending: Str) -> Text {
  lines
    .map(line => {
      line.words.map(word => word.text).join(" ") + if line.has_comment { " # (a;" } else { "" }
    })
    .join(ending)
}

test "every word of a line is read, in its place" (words: List<Word>) {
  source = written([Line { words, has_comment: true }], "")
  all = read(source).all
  expect all.size == words.size + 1
  for i, word in words { expect source[all[i].at..].starts_with(word.text) }
}

test "lines are read alike, whichever line break the editor uses" (lines: List<Line>) {
  ending = each("\r\n", "\r", "\u{b}", "\u{c}", "\u{85}", "\u{2028}", "\u{2029}")
  expect kinds(written(lines, ending)) == kinds(written(lines, "\n"))
}

test "a character that nobody can see changes nothing, wherever it is" (lines: List<Line>) {
  source = written(lines, "\n")
  invisible = each("\u{200c}", "\u{200e}", "\u{61c}", "\u{ad}", "\u{fe0f}", "\u{3164}")
  littered = invisible + source.char_list().map(c => "{c}{invisible}").join("")
  expect kinds(littered) == kinds(source)
}
