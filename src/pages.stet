// Sets a sheet's rows on pages, at true size, with one pen.
import markup
import vectors { vec2 }
import ./chain { Chain }
import ./drawing { Drawing }
import ./frame { Frame, side_margin, top_margin }
import ./furniture
import ./layout { Area, DoesNotFit, Entry, Line, Page, Place }
import ./pen { Pen }
import ./refusals
import ./sheet { Model, Row, Sheet }
import ./strays
import ./svg { faint_color }

pub fn for_pen(sheet: Sheet, pen: Pen) -> List<Html> {
  frame = Frame(sheet, pen)
  area = frame.area
  var drawings = sheet.rows.map(row => List.filled_by(row.models.size, i => {
    draw(row.models[i], frame, is_below_caption: i == 0 and row.caption is not none)
  }))

  rows = List.filled_by(sheet.rows.size, i => layout.Row {
    has_caption: sheet.rows[i].caption is not none,
    entries: drawings[i].map(drawn => Entry { ..drawn.drawing.extents(), start: drawn.start }),
  })

  pages = layout.arrange(rows, area) catch DoesNotFit { row, entry, lack } {
    fail refusals.does_not_fit(sheet.rows[row].models[entry], lack, frame)
  }

  for page in pages { settle_counts(page, edit drawings) }

  List.filled_by(pages.size, i => {
    lines =
      pages[i].lines.map(line => set_line(line, sheet.rows[line.row], drawings[line.row], area))
    """
      {furniture.blank_page(sheet, pen, "{i + 1} / {pages.size}")}<g transform="translate({side_margin},{top_margin})">
      {lines}</g>

      """
  })
}

// `start` is where the origin goes if the figure is first on an indented line.
data Drawn { drawing: Drawing, start: Place? }

fn draw(model: Model, frame: Frame, is_below_caption: Bool) -> Drawn {
  refusals.refuse_if_far_too_large(model, frame)
  start = frame.start_of(model.figure)
  room = if is_below_caption { frame.area.below_caption() } else { frame.area }
  var drawn = Drawn { drawing: drawing.draw(model.figure, frame.pen), start }
  strays.move(edit drawn.drawing, [], extent => room.lack_alone(extent, start) is none)
  drawn
}

// A count can stray to another model's dots too. The models have their places by now, so it's only
// moved within its own model's box. Any count that's still a stray is then tied.
fn settle_counts(page: Page, edit drawings: List<List<Drawn>>) {
  models = page.lines.flat_map(line => {
    line.items
      .filter(
        item => not item.is_tracing and drawings[line.row][item.entry].drawing.counts.size > 0
      )
      .map(item => (line.row, item.entry, vec2(F64(item.x), F64(line.baseline))))
  })

  for i, (row, entry, origin) in models {
    var neighbors = List<Chain>()
    for j, (other_row, other_entry, other_origin) in models {
      if j == i { continue }
      for gauge in drawings[other_row][other_entry].drawing.gauges {
        neighbors.push(Chain { ..gauge.chain, start: gauge.chain.start + other_origin - origin })
      }
    }

    edit drawn = drawings[row][entry]
    strays.move(edit drawn.drawing, neighbors, _ => false)
    strays.tie(edit drawn.drawing, neighbors)
  }
}

// The baseline shows through the tracings, but goes under the models so that it crosses out no
// number.
fn set_line(line: Line, row: Row, drawings: [Drawn], area: Area) -> Html {
  var tracings = List<Html>(), models = List<Html>()
  for item in line.items {
    drawn = drawings[item.entry]
    if item.is_tracing {
      tracings.push(placed("tracing", svg.tracing(drawn.drawing), item.x, line.baseline))
    } else {
      models.push(placed("model", svg.model(drawn.drawing), item.x, line.baseline))
    }
  }

  caption: Html = match row.caption {
    some(text) if line.has_caption => furniture.caption(text, line.top, area)
    else => ""
  }

  """
    {caption}{tracings}<path d="M0,{line.baseline}h{area.width}" stroke="{faint_color}" stroke-width="0.15"/>
    {models}
    """
}

fn placed(kind: Str, content: Html, x: Place, y: Int) -> Html {
  across = "{x}".without_trailing_zeros()
  "<g class=\"{kind}\" transform=\"translate({across},{y})\">\n{content}</g>\n"
}
