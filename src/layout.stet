// Arranges boxes in lines and pages, in millimeters. A box is moved but never resized.

// Sizes are whole millimeters, but a place across the page is as fine as it's printed.
pub type Place = Decimal(3)

// The room that a drawing takes, as distances from its origin, which is on the baseline. `left` is
// negative if the drawing starts to the right of its origin, and so is `right` the other way.
pub data Extent { left: Int, right: Int, above: Size, below: Size } where left + right >= 0

pub fn Extent.width(self) -> Int { @left + @right }

pub fn Extent.height(self) -> Int { @above + @below }

pub fn Extent.union(self, other: Extent) -> Extent {
  Extent {
    left: max(@left, other.left),
    right: max(@right, other.right),
    above: max(@above, other.above),
    below: max(@below, other.below),
  }
}

// A figure is shown once as a model, with its dots and numbers, and then as copies to trace. When
// either is first on a line, its origin goes at `start`, or else its box is against the right side.
pub data Entry { model: Extent, tracing: Extent, start: Place? = none }

pub data Row { has_caption: Bool, entries: List<Entry> } where entries.size > 0

// `x` is where the figure's origin goes, from the left of the area.
pub data Item { entry: Size, is_tracing: Bool, x: Place }

// `top` and `baseline` are from the top of the area. A caption is at the top.
pub data Line {
  row: Size,
  has_caption: Bool,
  top: Int,
  baseline: Int,
  height: Int,
  items: List<Item>,
}

pub data Page { lines: List<Line> }

// The part of the paper that figures can use. A figure that's put at its `start` can also go
// `overhang` past the right side.
pub data Area { width: Size, height: Size, overhang: Size = 0 }

pub data DoesNotFit { row: Size, entry: Size, lack: Lack }

// The room that a figure needs from the area's right side, or how far it passes the overhang.
pub type Lack = room(width: Int, height: Int) | overhang(Int)

const caption_height = 6
const figure_gap = 7
const line_gap = 6

spec fn headroom(has_caption: Bool) -> Int {
  if has_caption { caption_height } else { 0 }
}

// Claims count places in thousandths of a millimeter.
spec fn thousandths(millimeters: Int) -> Int { millimeters * 1000 }

spec fn left_side(item: Item, row: Row) -> Int { item.x.units - thousandths(row.extent(item).left) }

spec fn right_side(item: Item, row: Row) -> Int {
  item.x.units + thousandths(row.extent(item).right)
}

// Whether each figure is whole within its line, below any caption, and left of the earlier ones.
spec fn is_well_set(line: Line, row: Row, area: Area) -> Bool {
  every item in line.items {
    item.entry < row.entries.size
      and 0 <= left_side(item, row)
      and right_side(item, row) <= thousandths(area.width + area.overhang)
      and line.top + headroom(line.has_caption) <= line.baseline - row.extent(item).above
      and line.baseline + row.extent(item).below <= line.top + line.height
  }
    and every j, later in line.items {
      every i in 0..j { right_side(later, row) < left_side(line.items[i], row) }
    }
}

// Whether the first figure is at its start, if it has one, and each of the others is 7 mm from the
// one before it.
spec fn is_aligned(line: Line, row: Row) -> Bool {
  every i, item in line.items {
    item.entry < row.entries.size
      and if i == 0 {
        if row.entries[item.entry].start is some(start) { item.x == start }
      } else {
        line.items[i - 1].entry < row.entries.size
          and left_side(line.items[i - 1], row) - right_side(item, row) == thousandths(7)
      }
  }
}

// Whether each line is whole on its page, and below the earlier ones.
spec fn is_well_stacked(lines: [Line], area: Area) -> Bool {
  every j, line in lines {
    0 <= line.top
      and line.top + line.height <= area.height
      and every i in 0..j { lines[i].top + lines[i].height < line.top }
  }
}

// A row's models come in the order that they're written, each once, and then its tracings.
spec fn can_precede(earlier: Item, later: Item) -> Bool {
  later.is_tracing or (not earlier.is_tracing and earlier.entry < later.entry)
}

spec fn has_ordered_items(line: Line) -> Bool {
  every j, later in line.items {
    every i in 0..j { can_precede(line.items[i], later) }
  }
}

spec fn comes_before(earlier: Line, later: Line) -> Bool {
  earlier.row <= later.row
    and if earlier.row == later.row {
      every a in earlier.items {
        every b in later.items { can_precede(a, b) }
      }
    }
}

// Whether the rows are in order, and so are each row's figures, on a line and from line to line.
spec fn is_in_order(lines: [Line]) -> Bool {
  every j, later in lines {
    has_ordered_items(later) and every i in 0..j { comes_before(lines[i], later) }
  }
}

spec fn all_lines(pages: [Page]) -> [Line] { pages.flat_map(page => page.lines) }

spec fn shows(line: Line, entry: Int, is_tracing: Bool) -> Bool {
  any item in line.items { item.entry == entry and item.is_tracing == is_tracing }
}

spec fn fits_across(extent: Extent, start: Place?, area: Area) -> Bool {
  match start {
    some(x) => thousandths(extent.left) <= x.units
      and x.units + thousandths(extent.right) <= thousandths(area.width + area.overhang)
    none => extent.left + extent.right <= area.width
  }
}

// Whether a figure would fit on a page of its own. A row's first model has the caption above it.
spec fn fits_alone(row: Row, entry: Int, area: Area) -> Bool {
  row.entries.get(entry) is some(Entry { model, tracing, start })
    and fits_across(model, start, area)
    and headroom(row.has_caption and entry == 0) + model.above + model.below <= area.height
    and fits_across(tracing, start, area)
    and tracing.above + tracing.below <= area.height
}

pub fn arrange(rows: [Row], area: Area) -> List<Page> {
  // Every figure is shown as a model, and as a tracing.
  claim if succeeds {
    every index, row in rows {
      every entry in 0..row.entries.size {
        every is_tracing: Bool {
          any page in result {
            any line in page.lines { line.row == index and shows(line, entry, is_tracing) }
          }
        }
      }
    }
  }

  // Nothing runs over an edge, and no two figures touch.
  claim if succeeds {
    every page in result { is_well_stacked(page.lines, area) }
  }

  claim if succeeds {
    every page in result {
      every line in page.lines {
        line.row < rows.size and is_well_set(line, rows[line.row], area)
      }
    }
  }

  // Rows and their models are in the order that they're written. By the two claims above, that
  // order runs down each page, and from right to left on a line.
  claim if succeeds { is_in_order(all_lines(result)) }

  // Every line starts where its first figure has to, whether that's a model or a tracing.
  claim if succeeds {
    every page in result {
      every line in page.lines { line.row < rows.size and is_aligned(line, rows[line.row]) }
    }
  }

  // A sheet is only refused for a figure that doesn't fit by itself, and that one is named.
  claim if fails DoesNotFit { row, entry, .. } {
    row < rows.size and entry < rows[row].entries.size and not fits_alone(rows[row], entry, area)
  }

  var lines = List<Line>()
  for index, row in rows {
    invariant every line in lines {
      line.row < rows.size
        and is_well_set(line, rows[line.row], area)
        and is_aligned(line, rows[line.row])
    }

    invariant every done in 0..index {
      every entry in 0..rows[done].entries.size {
        every is_tracing: Bool {
          any line in lines { line.row == done and shows(line, entry, is_tracing) }
        }
      }
    }

    invariant is_in_order(lines) and every line in lines { line.row < index }

    lines.append(lines_of(row, index, area))
  }

  pages_of(lines, area)
}

spec fn is_moved(after: Line, before: Line) -> Bool {
  after == Line { ..before, top: after.top, baseline: after.baseline }
    and after.baseline - after.top == before.baseline - before.top
}

spec fn are_moved(after: [Line], before: [Line]) -> Bool {
  after.size == before.size and every i, line in before { is_moved(after[i], line) }
}

// Puts each line below the one before it, and starts a new page when there's no room left.
fn pages_of(lines: [Line], area: Area) -> List<Page> {
  require every line in lines { 0 <= line.height <= area.height }

  claim every page in result { is_well_stacked(page.lines, area) }

  // No line is lost or made up.
  claim every line in lines {
    any page in result {
      any placed in page.lines { is_moved(placed, line) }
    }
  }

  claim every page in result {
    every placed in page.lines {
      any line in lines { is_moved(placed, line) }
    }
  }

  // They keep their order.
  claim are_moved(all_lines(result), lines)

  var pages = List<Page>(), stack = List<Line>(), top = 0
  for line in lines {
    invariant top >= 0 and every placed in stack { placed.top + placed.height < top }

    if top + line.height > area.height {
      pages.push(Page { lines: stack })
      (stack, top) = ([], 0)
    }

    stack.push(Line { ..line, top, baseline: top + line.baseline - line.top })
    top += line.height + line_gap
  }

  if not stack.is_empty() { pages.push(Page { lines: stack }) }
  pages
}

spec fn can_end_with(line: Line, later: Item) -> Bool {
  every item in line.items { can_precede(item, later) }
}

// Sets a row from right to left, as Arabic is read: its models, one tracing of each, and as many
// more tracings as fill the last line. Each line's top is left at 0.
fn lines_of(row: Row, index: Size, area: Area) -> List<Line> {
  claim if succeeds {
    every each in result {
      each.row == index and is_well_set(each, row, area) and is_aligned(each, row)
    }
  }

  claim if succeeds {
    every entry in 0..row.entries.size {
      every is_tracing: Bool {
        any each in result { shows(each, entry, is_tracing) }
      }
    }
  }

  claim if succeeds { is_in_order(result) }

  claim if fails DoesNotFit { row: blamed, entry, .. } {
    blamed == index and entry < row.entries.size and not fits_alone(row, entry, area)
  }

  var lines = List<Line>(), line = empty_line(index, row.has_caption)
  required = models_then_tracings(row)
  for i, item in required {
    invariant if i == 0 { line == empty_line(index, row.has_caption) } else { line.items.size > 0 }
    invariant line.row == index and line.top == 0
    invariant every each in lines { comes_before(each, line) }

    // The line so far is in place.
    invariant is_well_set(line, row, area) and is_aligned(line, row)

    // The figures so far are shown, and can all precede those that are still to come.
    invariant every done in required[..i] {
      shows(line, done.entry, done.is_tracing)
        or any each in lines { shows(each, done.entry, done.is_tracing) }
    }

    invariant every later in required[i..] {
      can_end_with(line, later) and every each in lines { can_end_with(each, later) }
    }

    if i > 0 and not line.has_room_for(item, row, area) {
      lines.push(line)
      line = empty_line(index, false)
    }

    (extent, x) = (row.extent(item), line.next_place(item, row, area))
    if area.lack_for(extent, x, line.height_with(extent)) is some(lack) {
      fail DoesNotFit { row: index, entry: item.entry, lack }
    }

    line.add(Item { ..item, x }, extent)
  }

  line.fill(row, area)
  lines.push(line)
  lines
}

// What every row has to show. These items have no place yet.
fn models_then_tracings(row: Row) -> List<Item> {
  models = List.filled_by(row.entries.size, entry => Item { entry, is_tracing: false, x: 0 })
  models + models.map(model => Item { ..model, is_tracing: true })
}

spec fn only_gains_tracings(before: Line, after: Line) -> Bool {
  after.row == before.row
    and after.top == before.top
    and after.items.size >= before.items.size
    and every i, item in before.items { after.items[i] == item }
    and every i in before.items.size..after.items.size { after.items[i].is_tracing }
}

// Adds tracings of the row's models in turn, until the next one has no room. Each takes at least a
// gap's width, so that always happens.
fn Line.fill(edit self, row: Row, area: Area) {
  proved require @top == 0 and @items.size > 0
  proved require is_well_set(self, row, area) and is_aligned(self, row)

  claim is_well_set(self, row, area) and is_aligned(self, row)
  claim only_gains_tracings(old self, self)

  var tracing = Item { entry: 0, is_tracing: true, x: 0 }
  while @has_room_for(tracing, row, area) {
    @add(Item { ..tracing, x: @next_place(tracing, row, area) }, row.extent(tracing))
    tracing.entry = (tracing.entry + 1) % row.entries.size
  }
}

// Where the next figure's right side goes: one gap left of the last figure, or at the area's side.
fn Line.next_right_side(self, row: Row, area: Area) -> Place {
  last = @items.last() else return Place(area.width)
  last.x - Place(row.extent(last).left + figure_gap)
}

// A tall figure and a deep one may each fit the page, and yet not on one baseline.
fn Line.has_room_for(self, item: Item, row: Row, area: Area) -> Bool {
  extent = row.extent(item)
  Place(extent.width()) <= @next_right_side(row, area) and @height_with(extent) <= area.height
}

// Where a figure's origin goes if it's added. A line's first figure goes at its start, if it has
// one.
fn Line.next_place(self, item: Item, row: Row, area: Area) -> Place {
  start = if @items.is_empty() { row.entries[item.entry].start } else { none }
  start else (@next_right_side(row, area) - Place(row.extent(item).right))
}

fn Line.add(edit self, item: Item, extent: Extent) {
  (@baseline, @height) = (@baseline_with(extent), @height_with(extent))
  @items.push(item)
}

pub fn Area.below_caption(self) -> Area { Area { ..self, height: @height - caption_height } }

// What's lacking, if a figure has a page to itself.
pub fn Area.lack_alone(self, extent: Extent, start: Place?) -> Lack? {
  claim (result is none)
    == (fits_across(extent, start, self) and extent.above + extent.below <= @height)

  // The width that's needed runs from the area's right side to the figure's left, rounded up.
  claim if result is some(:room(width, _)) {
    match start {
      some(x) => 0 <= thousandths(width - extent.left - @width) + x.units < 1000
      none => width == extent.left + extent.right
    }
  }

  @lack_for(extent, start else Place(@width - extent.right), extent.height())
}

// What's lacking, if a figure's origin is at x on a line of this height.
fn Area.lack_for(self, extent: Extent, x: Place, height: Int) -> Lack? {
  width = @width - x.to_int(:floor) + extent.left
  if width > @width or height > @height { return :room(width, height) }

  excess = x.to_int(:ceiling) + extent.right - @width - @overhang
  if excess > 0 { :overhang(excess) } else { none }
}

fn empty_line(row: Size, has_caption: Bool) -> Line {
  Line { row, has_caption, top: 0, baseline: 0, height: 0, items: [] }
}

fn Line.baseline_with(self, extent: Extent) -> Int {
  max(@baseline, extent.above + if @has_caption { caption_height } else { 0 })
}

fn Line.height_with(self, extent: Extent) -> Int {
  @baseline_with(extent) + max(@height - @baseline, extent.below)
}

fn Row.extent(self, item: Item) -> Extent {
  // The claims above measure by this function too, so they wouldn't notice a slip in it.
  claim if item.is_tracing { result == @entries[item.entry].tracing }
  claim if not item.is_tracing { result == @entries[item.entry].model }

  if item.is_tracing { @entries[item.entry].tracing } else { @entries[item.entry].model }
}
