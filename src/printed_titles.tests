// The title and the captions on a printed sheet, in both formats.
import ./printer { html_of, print }
import ./viewer { Element, images_in }

const upright = `stroke s { (0, 5); (0, 0) };`

// Returns the title and the captions of a sheet that has one page.
fn texts_in(source: Str) -> List<Element> {
  [page] = print(upright + source) else panic("one page")
  expect images_in(html_of(upright + source)).map(image => image.children) == [page.children]
  rows = page.children[page.children.size - 1]
  (page.children + rows.children).filter(child => child.tag == "text")
}

// On A4 paper.
fn is_against_the_right_margin(text: Element) -> Bool { text.bounds().high.x == 198.0 }

test "an Arabic title or caption is set from right to left" {
  texts = texts_in(`
    title "1. الدرس الأول."
    row "حرف الألف، خمس نقاط." s
    row "الدرس 3: Elif" s
    row "Elif ا." s
    row "12." s
    `)

  expect texts.map(text => text.direction()) == ["rtl", "rtl", "rtl", "ltr", "ltr"]
  expect texts.all(is_against_the_right_margin)
}

// One of each kind of character. Only a letter has a direction. Widths are in tenths of the font's
// size.
table Glyph       | text: Str  | direction: Str? | width: Int {
  latin           | "a"        | "ltr"           | 7
  turkish         | "ş"        | "ltr"           | 7
  capital         | "İ"        | "ltr"           | 10
  greek_capital   | "Ω"        | "ltr"           | 10
  wide_capital    | "Ｍ"       | "ltr"           | 10
  chinese         | "字"       | "ltr"           | 14
  hebrew          | "\u{5d0}"  | "ltr"           | 7
  arabic          | "\u{628}"  | "rtl"           | 7
  ottoman         | "\u{6ad}"  | "rtl"           | 7
  final_form      | "\u{fe90}" | "rtl"           | 7
  tatweel         | "\u{640}"  | "rtl"           | 7
  digit           | "3"        | none            | 7
  arabic_digit    | "\u{663}"  | none            | 7
  roman_numeral   | "Ⅷ"        | none            | 7
  space           | " "        | none            | 7
  ampersand       | "&"        | none            | 7
  arabic_question | "\u{61f}"  | none            | 7
  fatha           | "\u{64e}"  | none            | 0
  direction_mark  | "\u{200f}" | none            | 0
}

fn spelled(glyphs: [Glyph]) -> Text { glyphs.map(glyph => glyph.text).join("") }

fn texts_of(title: [Glyph], caption: [Glyph]) -> List<Element> {
  texts_in("title \"{spelled(title)}\"; row \"{spelled(caption)}\" s")
}

fn expect_as_written(title: [Glyph], caption: [Glyph]) {
  texts = texts_of(title, caption)
  for i, glyphs in [title, caption] {
    first_letter = glyphs.first_where(glyph => glyph.direction is not none)
    expect texts[i].direction() == (first_letter?.direction else "ltr")
    expect texts[i].text == spelled(glyphs)
    expect is_against_the_right_margin(texts[i])
  }
}

test "a title or a caption keeps its characters, and runs as its first letter does, at the right margin" (
  title: List<Glyph>,
  caption: List<Glyph>,
) {
  expect_as_written(title, caption)
}

test "each kind of character either sets the text's direction, or leaves it to the next" {
  glyph = each(Glyph.all)
  expect_as_written([glyph, :arabic], [glyph, :latin])
}

test "a title in capitals is set small enough for them" {
  [title] = texts_in(`title "MAHMUD CELALEDDİN MUHAKKAK MEŞK MECMUASI MUKADDİMESİ"; row s`)
    else panic("one title")
  expect title.get("font-size") == "3.683"
}

// A title's size is 6 mm and a caption's is 3.6, unless that's too wide for the 186 mm line.
fn expect_fitted(glyphs: [Glyph]) {
  width = F64(glyphs.sum(glyph => glyph.width)) / 10.0
  texts = texts_of(glyphs, glyphs)
  for i, full_size in [6.0, 3.6] {
    largest = if full_size * width <= 186.0 { full_size } else { 186.0 / width }
    expect (texts[i].number("font-size") - largest).abs() < 0.00051
  }
}

type Repeats = Int where 1 <= it <= 40

test "any title or caption is as large as its line allows, by the widths of its characters" (
  runs: List<(Glyph, Repeats)>,
) {
  expect_fitted(runs.flat_map(((glyph, count)) => List.filled(count, glyph)))
}

test "each kind of character has its own width" {
  expect_fitted(List.filled(80, each(Glyph.all)) + List.filled(80, Glyph.latin))
}

test "a title that's too long is set smaller" {
  [title] = texts_in(
    `title "sülüs meşki, ikinci ders: elif, be, cim, dal, ra ve sin harfleri"; row s`
  ) else panic("one title")
  expect title.get("font-size") == "4.152"
}

test "a title or a caption is set smaller as soon as it's too long, and not before" {
  expect_fitted(List.filled(each(44, 45, 73, 74), Glyph.latin))
}
