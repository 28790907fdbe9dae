// Arranges boxes in lines and pages, in whole millimeters. A box is moved but never resized.

// The room that a drawing takes, as distances from its origin, which is on the baseline. `left` is
// negative if the drawing starts to the right of its origin, and so is `right` the other way.
pub data Extent { left: Int, right: Int, above: Size, below: Size } where left + right >= 0

pub fn Extent.width(self) -> Int { @left + @right }

pub fn Extent.height(self) -> Int { @above + @below }

// A figure is shown once as a model, with its dots and numbers, and then as copies to trace.
pub data Entry { model: Extent, tracing: Extent }

pub data Row { has_caption: Bool, entries: List<Entry> } where entries.size > 0

// `x` is where the figure's origin goes, from the left of the area.
pub data Item { entry: Size, is_tracing: Bool, x: Int }

// `top` and `baseline` are from the top of the area. A caption is at the top.
pub data Line {
  row: Size,
  has_caption: Bool,
  top: Int,
  baseline: Int,
  height: Int,
  items: List<Item>,
}

pub data Page { lines: List<Line> }

// The part of the paper that figures can use.
pub data Area { width: Size, height: Size }

pub data DoesNotFit { row: Size, entry: Size, width: Int, height: Int }

const caption_height = 6
const figure_gap = 7
const line_gap = 6

pub fn arrange(rows: [Row], area: Area) -> List<Page> {
  var lines = List<Line>()
  for index, row in rows { lines.append(lines_of(row, index, area)) }

  var pages = List<Page>()
  for i, spot in flow(lines.map(line => line.height), area.height, line_gap) {
    if spot.run == pages.size { pages.push(Page { lines: [] }) }
    line = Line { ..lines[i], top: spot.offset, baseline: spot.offset + lines[i].baseline }
    pages[spot.run].lines.push(line)
  }

  pages
}

// Sets a row from right to left, as Arabic is read: its models, one tracing of each, and as many
// more tracings as fill the last line. Each line's top is left at 0.
fn lines_of(row: Row, index: Size, area: Area) -> List<Line> {
  count = row.entries.size
  var lines = List<Line>(), line = empty_line(index, row.has_caption), free: Int = area.width
  for i in 0..2 * count + area.width / figure_gap {
    item = Item { entry: i % count, is_tracing: i >= count, x: 0 }
    extent = row.extent(item)

    // A tall figure and a deep one may each fit the page, and yet not on one baseline.
    if i > 0 and (extent.width() > free or line.height_with(extent) > area.height) {
      if i >= 2 * count { break }
      lines.push(line)
      (line, free) = (empty_line(index, false), area.width)
    }

    (width, height) = (extent.width(), line.height_with(extent))
    if width > free or height > area.height {
      fail DoesNotFit { row: index, entry: item.entry, width, height }
    }

    line.baseline = line.baseline_with(extent)
    line.height = height
    line.items.push(Item { ..item, x: free - extent.right })
    free -= width + figure_gap
  }

  lines.push(line)
  lines
}

fn empty_line(row: Size, has_caption: Bool) -> Line {
  Line { row, has_caption, top: 0, baseline: 0, height: 0, items: [] }
}

fn Line.baseline_with(self, extent: Extent) -> Int {
  max(@baseline, extent.above + if @has_caption { caption_height } else { 0 })
}

fn Line.height_with(self, extent: Extent) -> Int {
  @baseline_with(extent) + max(@height - @baseline, extent.below)
}

fn Row.extent(self, item: Item) -> Extent {
  if item.is_tracing { @entries[item.entry].tracing } else { @entries[item.entry].model }
}

// A run is a page of lines.
data Spot { run: Size, offset: Int }

// Puts each size after the one before it, and starts a new run when there's no room left.
fn flow(sizes: [Int], room: Size, gap: Size) -> List<Spot> {
  require every size in sizes { 0 <= size <= room }

  // Everything gets a place, and nothing runs over the edge.
  claim result.size == sizes.size
  claim every i in 0..sizes.size { 0 <= result[i].offset <= room - sizes[i] }

  // Everything keeps its order, and nothing overlaps.
  claim every j in 0..sizes.size {
    every i in 0..j {
      result[i].run < result[j].run
        or (result[i].run == result[j].run
          and result[i].offset + sizes[i] + gap <= result[j].offset)
    }
  }

  var spots = List<Spot>(), run: Size = 0, offset = 0
  for size in sizes {
    if offset + size > room { (run, offset) = (run + 1, 0) }
    spots.push(Spot { run, offset })
    offset += size + gap
  }

  spots
}
