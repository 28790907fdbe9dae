// Sets what a page has besides its figures: the paper, the title, the captions and the footer.
import markup
import unicode
import ./dots
import ./frame { side_margin }
import ./layout { Area }
import ./pen { Pen }
import ./sheet { Sheet }
import ./svg { ink_color }

// The paper, the title and the footer. The footer's 50 mm bar shows whether a printer has scaled
// the page.
pub fn blank_page(sheet: Sheet, pen: Pen, page_number: Str) -> Html {
  (width, height) = sheet.paper.sides()
  (right, foot) = (width - side_margin, height - 11)
  title: Html = match sheet.title {
    some(text) => against_margin(text, right, 17, 6.0, right - side_margin)
    none => ""
  }

  """
    <rect width="{width}" height="{height}" fill="#fff"/>
    {title}<g font-size="3" fill="{ink_color}">
    <path d="M{side_margin},{foot - 2}v2h50v-2" fill="none" stroke="{ink_color}" stroke-width="0.15"/>
    <text x="{side_margin + 25}" y="{foot - 1}" text-anchor="middle">50 mm</text>
    <text x="{width / 2}" y="{foot}" text-anchor="middle">{page_number}</text>
    <text x="{right}" y="{foot}" text-anchor="end">{dots.show(pen.width)} mm · ◆ {pen.dot_size().to_fixed(2)} mm</text>
    </g>

    """
}

// The caption of a line whose top is this far down the area.
pub fn caption(text: Str, top: Int, area: Area) -> Html {
  against_margin(text, area.width, top + 4, 3.6, area.width)
}

// Text whose right edge is at x. The viewer chooses the font, so long text is made smaller by a
// guess at its width.
fn against_margin(text: Str, x: Int, y: Int, size: F64, room: Int) -> Html {
  guess = estimated_width(text, size)
  fitted = if guess > F64(room) { size * F64(room) / guess } else { size }
  (direction, right_edge): (Str?, Str) = if starts_in_arabic(text) {
    ("rtl", "start")
  } else {
    (none, "end")
  }

  """
    <text x="{x}" y="{y}" font-size="{svg.number(fitted)}" direction="{direction}" text-anchor="{right_edge}" fill="{ink_color}">{text}</text>

    """
}

// A capital letter is as wide as the font's size. The rest get 0.7 of it for each column that
// they'd take in a terminal, so an accent or a vowel mark gets nothing.
fn estimated_width(text: Str, size: F64) -> F64 {
  capitals = text.chars.filter(c => unicode.category(c) is :uppercase_letter)
  other_columns = unicode.display_width(text) - capitals.sum(c => unicode.char_width(c))
  size * F64(capitals.size) + 0.7 * size * F64(other_columns)
}

// The short bar that's written before a letter's joined form. Unicode counts it as a letter, but
// gives it no script, since several share it.
const tatweel: Char = '\u{640}'

fn starts_in_arabic(text: Str) -> Bool {
  letter = text.chars.first_where(c => unicode.is_letter(c)) else return false
  unicode.script(letter) is :arabic or letter == tatweel
}
