// Sets a sheet's rows on pages, at true size, with one pen.
import markup
import ./drawn { DrawnRow }
import ./frame { Frame, side_margin, top_margin }
import ./furniture
import ./layout { Area, DoesNotFit, Line, Place }
import ./pen { Pen }
import ./refusals
import ./settling
import ./sheet { Sheet }
import ./svg { faint_color }

pub fn for_pen(sheet: Sheet, pen: Pen) -> List<Html> {
  frame = Frame(sheet, pen)
  for row in sheet.rows {
    for model in row.models { refusals.refuse_if_far_too_large(model, frame) }
  }

  var rows = sheet.rows.map(row => DrawnRow(row, frame))
  for edit row in rows { settling.before_layout(edit row, frame.area) }

  boxes = rows.map(row => row.boxes())
  pages = layout.arrange(boxes, frame.area) catch DoesNotFit { row, entry, lack } {
    fail refusals.does_not_fit(sheet.rows[row].models[entry], lack, frame)
  }

  for page in pages { settling.after_layout(page, edit rows) }

  List.filled_by(pages.size, i => {
    blank = furniture.blank_page(sheet, pen, "{i + 1} / {pages.size}")
    lines = pages[i].lines.map(line => set_line(line, rows[line.row], frame.area))
    "{blank}<g transform=\"translate({side_margin},{top_margin})\">\n{lines}</g>\n"
  })
}

// The baseline shows through the tracings, but goes under the models so that it crosses out no
// number.
fn set_line(line: Line, row: DrawnRow, area: Area) -> Html {
  var tracings = List<Html>(), models = List<Html>()
  for item in line.items {
    drawing = row.models[item.entry].drawing
    if item.is_tracing {
      tracings.push(placed("tracing", svg.tracing(drawing), item.x, line.baseline))
    } else {
      models.push(placed("model", svg.model(drawing), item.x, line.baseline))
    }
  }

  caption: Html = match row.caption {
    some(text) if line.has_caption => furniture.caption(text, line.top, area)
    else => ""
  }

  """
    {caption}{tracings}<path d="M0,{line.baseline}h{area.width}" stroke="{faint_color}" stroke-width="0.15"/>
    {models}
    """
}

fn placed(kind: Str, content: Html, x: Place, y: Int) -> Html {
  across = "{x}".without_trailing_zeros()
  "<g class=\"{kind}\" transform=\"translate({across},{y})\">\n{content}</g>\n"
}
