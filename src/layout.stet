// Arranges boxes in lines and pages, in whole millimeters. A box is moved but never resized.

// The room that a drawing takes, as distances from its origin, which is on the baseline. `left` is
// negative if the drawing starts to the right of its origin, and so is `right` the other way.
pub data Extent { left: Int, right: Int, above: Size, below: Size } where left + right >= 0

pub fn Extent.width(self) -> Int { @left + @right }

pub fn Extent.height(self) -> Int { @above + @below }

// A figure is shown once as a model, with its dots and numbers, and then as copies to trace.
pub data Entry { model: Extent, tracing: Extent }

pub data Row { has_caption: Bool, entries: List<Entry> } where entries.size > 0

// `x` is where the figure's origin goes, from the left of the area.
pub data Item { entry: Size, is_tracing: Bool, x: Int }

// `top` and `baseline` are from the top of the area. A caption is at the top.
pub data Line {
  row: Size,
  has_caption: Bool,
  top: Int,
  baseline: Int,
  height: Int,
  items: List<Item>,
}

pub data Page { lines: List<Line> }

// The part of the paper that figures can use.
pub data Area { width: Size, height: Size }

pub data DoesNotFit { row: Size, entry: Size, width: Int, height: Int }

const caption_height = 6
const figure_gap = 7
const line_gap = 6

pub fn arrange(rows: [Row], area: Area) -> List<Page> {
  var lines = List<Line>()
  for index, row in rows { lines.append(lines_of(row, index, area)) }

  var pages = List<Page>()
  for i, spot in flow(lines.map(line => line.height), area.height, line_gap) {
    if spot.run == pages.size { pages.push(Page { lines: [] }) }
    line = Line { ..lines[i], top: spot.offset, baseline: spot.offset + lines[i].baseline }
    pages[spot.run].lines.push(line)
  }

  pages
}

// Sets a row from right to left, as Arabic is read: its models, one tracing of each, and as many
// more tracings as fill the last line. Each line's top is left at 0.
fn lines_of(row: Row, index: Size, area: Area) -> List<Line> {
  count = row.entries.size
  wanted = List.filled_by(2 * count + area.width / figure_gap, i => {
    Item { entry: i % count, is_tracing: i >= count, x: 0 }
  })

  if wanted.first_where(item => row.extent(item).width() > area.width) is some(item) {
    extent = row.extent(item)
    fail DoesNotFit {
      row: index,
      entry: item.entry,
      width: extent.width(),
      height: extent.height(),
    }
  }

  spots = flow(wanted.map(item => row.extent(item).width()), area.width, figure_gap)
  var runs = List.filled(spots[2 * count - 1].run + 1, List<Item>())
  for i, spot in spots {
    if spot.run == runs.size { break }
    runs[spot.run].push(Item {
      ..wanted[i],
      x: area.width - spot.offset - row.extent(wanted[i]).right,
    })
  }

  List.filled_by(runs.size, i => line_of(row, index, runs[i], row.has_caption and i == 0, area))
}

fn line_of(row: Row, index: Size, items: [Item], has_caption: Bool, area: Area) -> Line {
  var above = 0, below = 0
  headroom = if has_caption { caption_height } else { 0 }
  for item in items {
    extent = row.extent(item)
    above = max(above, headroom + extent.above)
    below = max(below, extent.below)
    if above + below > area.height {
      fail DoesNotFit {
        row: index,
        entry: item.entry,
        width: extent.width(),
        height: above + below,
      }
    }
  }

  Line { row: index, has_caption, top: 0, baseline: above, height: above + below, items }
}

fn Row.extent(self, item: Item) -> Extent {
  if item.is_tracing { @entries[item.entry].tracing } else { @entries[item.entry].model }
}

// A run is a line of figures, or a page of lines.
data Spot { run: Size, offset: Int }

// Puts each size after the one before it, and starts a new run when there's no room left.
fn flow(sizes: [Int], room: Size, gap: Size) -> List<Spot> {
  require every size in sizes { 0 <= size <= room }

  // Everything gets a place, and nothing runs over the edge.
  claim result.size == sizes.size
  claim every i in 0..sizes.size { 0 <= result[i].offset <= room - sizes[i] }

  // Everything keeps its order, and nothing overlaps.
  claim every j in 0..sizes.size {
    every i in 0..j {
      result[i].run < result[j].run
        or (result[i].run == result[j].run
          and result[i].offset + sizes[i] + gap <= result[j].offset)
    }
  }

  var spots = List<Spot>(), run: Size = 0, offset = 0
  for size in sizes {
    if offset + size > room { (run, offset) = (run + 1, 0) }
    spots.push(Spot { run, offset })
    offset += size + gap
  }

  spots
}
