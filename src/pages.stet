// Sets a sheet's rows on pages, at true size, with one pen.
import markup
import unicode
import vectors { vec2 }
import ./chain { Chain }
import ./dots
import ./drawing { Drawing, Stretch }
import ./frame { Frame, side_margin, top_margin }
import ./layout { Area, DoesNotFit, Entry, Line, Page, Place }
import ./pen { Pen }
import ./refusals
import ./sheet { Model, Row, Sheet }
import ./strays
import ./svg { faint_color, ink_color }

pub fn for_pen(sheet: Sheet, pen: Pen) -> List<Html> {
  frame = Frame(sheet, pen)
  area = frame.area
  var drawings = sheet.rows.map(row => List.filled_by(row.models.size, i => {
    draw(row.models[i], frame, is_below_caption: i == 0 and row.caption is not none)
  }))

  rows = List.filled_by(sheet.rows.size, i => layout.Row {
    has_caption: sheet.rows[i].caption is not none,
    entries: drawings[i].map(drawn => Entry { ..drawn.drawing.extents(), start: drawn.start }),
  })

  pages = layout.arrange(rows, area) catch DoesNotFit { row, entry, lack } {
    fail refusals.does_not_fit(sheet.rows[row].models[entry], lack, frame)
  }

  for page in pages { settle_counts(page, edit drawings) }

  List.filled_by(pages.size, i => {
    lines =
      pages[i].lines.map(line => set_line(line, sheet.rows[line.row], drawings[line.row], area))
    """
      {furniture(sheet, pen, "{i + 1} / {pages.size}")}<g transform="translate({side_margin},{top_margin})">
      {lines}</g>

      """
  })
}

// `start` is where the origin goes if the figure is first on an indented line.
data Drawn { drawing: Drawing, start: Place?, ties: List<Stretch> = [] }

fn draw(model: Model, frame: Frame, is_below_caption: Bool) -> Drawn {
  refusals.refuse_if_far_too_large(model, frame)
  start = frame.start_of(model.figure)
  room = if is_below_caption { frame.area.below_caption() } else { frame.area }
  var drawn = Drawn { drawing: drawing.draw(model.figure, frame.pen), start }
  strays.move(edit drawn.drawing, [], extent => room.lack_alone(extent, start) is none)
  drawn
}

// A count can stray to another model's dots too. The models have their places by now, so it's only
// moved within its own model's box. Any count that's still a stray is then tied.
fn settle_counts(page: Page, edit drawings: List<List<Drawn>>) {
  models = page.lines.flat_map(line => {
    line.items
      .filter(
        item => not item.is_tracing and drawings[line.row][item.entry].drawing.counts.size > 0
      )
      .map(item => (line.row, item.entry, vec2(F64(item.x), F64(line.baseline))))
  })

  for i, (row, entry, origin) in models {
    var neighbors = List<Chain>()
    for j, (other_row, other_entry, other_origin) in models {
      if j == i { continue }
      for gauge in drawings[other_row][other_entry].drawing.gauges {
        neighbors.push(Chain { ..gauge.chain, start: gauge.chain.start + other_origin - origin })
      }
    }

    edit drawn = drawings[row][entry]
    strays.move(edit drawn.drawing, neighbors, _ => false)
    drawn.ties = strays.ties(drawn.drawing, neighbors)
  }
}

// The baseline shows through the tracings, but goes under the models so that it crosses out no
// number.
fn set_line(line: Line, row: Row, drawings: [Drawn], area: Area) -> Html {
  var tracings = List<Html>(), models = List<Html>()
  for item in line.items {
    drawn = drawings[item.entry]
    if item.is_tracing {
      tracings.push(placed("tracing", svg.tracing(drawn.drawing), item.x, line.baseline))
    } else {
      models.push(placed("model", svg.model(drawn.drawing, drawn.ties), item.x, line.baseline))
    }
  }

  caption: Html = match row.caption {
    some(text) if line.has_caption => heading(text, area.width, line.top + 4, 3.6, area.width)
    else => ""
  }

  """
    {caption}{tracings}<path d="M0,{line.baseline}h{area.width}" stroke="{faint_color}" stroke-width="0.15"/>
    {models}
    """
}

fn placed(kind: Str, content: Html, x: Place, y: Int) -> Html {
  across = "{x}".without_trailing_zeros()
  "<g class=\"{kind}\" transform=\"translate({across},{y})\">\n{content}</g>\n"
}

// Text whose right edge is at x. The viewer chooses the font, so long text is made smaller by a
// guess at its width.
fn heading(text: Str, x: Int, y: Int, size: F64, room: Int) -> Html {
  guess = estimated_width(text, size)
  fitted = if guess > F64(room) { size * F64(room) / guess } else { size }
  (direction, right_edge): (Str?, Str) = if starts_in_arabic(text) {
    ("rtl", "start")
  } else {
    (none, "end")
  }

  """
    <text x="{x}" y="{y}" font-size="{svg.number(fitted)}" direction="{direction}" text-anchor="{right_edge}" fill="{ink_color}">{text}</text>

    """
}

// A capital letter is as wide as the font's size. The rest get 0.7 of it for each column that
// they'd take in a terminal, so an accent or a vowel mark gets nothing.
fn estimated_width(text: Str, size: F64) -> F64 {
  capitals = text.chars.filter(c => unicode.category(c) is :uppercase_letter)
  other_columns = unicode.display_width(text) - capitals.sum(c => unicode.char_width(c))
  size * F64(capitals.size) + 0.7 * size * F64(other_columns)
}

// The stretch that's written before a letter's joined form. Unicode counts it as a letter, but
// gives it no script, since several share it.
const tatweel: Char = '\u{640}'

fn starts_in_arabic(text: Str) -> Bool {
  letter = text.chars.first_where(c => unicode.is_letter(c)) else return false
  unicode.script(letter) is :arabic or letter == tatweel
}

// The paper, the title and the footer. The footer's 50 mm bar shows whether a printer has scaled
// the page.
fn furniture(sheet: Sheet, pen: Pen, page_number: Str) -> Html {
  (width, height) = sheet.paper.sides()
  (right, foot) = (width - side_margin, height - 11)
  title: Html = match sheet.title {
    some(text) => heading(text, right, 17, 6.0, right - side_margin)
    none => ""
  }

  """
    <rect width="{width}" height="{height}" fill="#fff"/>
    {title}<g font-size="3" fill="{ink_color}">
    <path d="M{side_margin},{foot - 2}v2h50v-2" fill="none" stroke="{ink_color}" stroke-width="0.15"/>
    <text x="{side_margin + 25}" y="{foot - 1}" text-anchor="middle">50 mm</text>
    <text x="{width / 2}" y="{foot}" text-anchor="middle">{page_number}</text>
    <text x="{right}" y="{foot}" text-anchor="end">{dots.show(pen.width)} mm · ◆ {pen.dot_size().to_fixed(2)} mm</text>
    </g>

    """
}
