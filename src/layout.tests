const area = Area { width: 100, height: 100 }

fn entry(width: Size, above: Size, below: Size) -> Entry {
  Entry {
    model: Extent { left: width, right: 5, above, below },
    tracing: Extent { left: width, right: 0, above: above / 2, below },
  }
}

fn row(entries: [Entry]) -> Row { Row { has_caption: true, entries } }

test "a row runs from the right, and tracings fill its line" {
  [page] = arrange([row([entry(20, 10, 4)])], area) else panic("one page")
  [line] = page.lines else panic("one line")
  expect line.items.map(item => (item.is_tracing, item.x)) == [(false, 95), (true, 68), (true, 41)]
  expect (line.top, line.baseline, line.height) == (0, 16, 20)
}

test "a figure that just fits is traced on the next page" {
  pages = arrange([row([entry(95, 90, 4)])], area)
  expect pages.map(page => page.lines.map(line => line.has_caption)) == [[true], [false]]
}

test "a figure that doesn't fit is refused" {
  small = entry(1, 1, 1)
  expect arrange([row([small]), row([small, entry(96, 1, 1)])], area) fails DoesNotFit {
    row: 1,
    entry: 1,
    lack: :room(101, 2),
  }

  expect arrange([row([entry(1, 91, 4)])], area) fails DoesNotFit {
    row: 0,
    entry: 0,
    lack: :room(6, 101),
  }
}

test "a tall figure and a deep one get a line each, if they can't share a baseline" {
  pages = arrange([row([entry(10, 70, 0), entry(10, 0, 70)])], area)
  lines = pages.flat_map(page => page.lines)
  expect lines.map(line => line.items.map(item => (item.entry, item.is_tracing)))
    == [[(0, false)], [(1, false)], [(0, true)], [(1, true)]]
}

fn starting(start: Place, width: Size) -> Entry { Entry { ..entry(width, 1, 1), start } }

const roomy = Area { ..area, overhang: 12 }

// Where each line's figures are, for one row.
fn places(entries: [Entry]) -> List<List<Place>> {
  lines = arrange([row(entries)], roomy).flat_map(page => page.lines)
  lines.map(line => line.items.map(item => item.x))
}

test "a line's first figure is at its start, as a model or a tracing, and the rest follow it" {
  expect places([starting(80.25, 20)]) == [[80.25, 53.25, 26.25]]
  expect places([starting(80.25, 50), starting(70.5, 40)]) == [[80.25], [70.5], [80.25], [70.5]]
}

test "a figure stays on its line only if it fits to the thousandth" {
  expect places([starting(47, 20)]) == [[47, 20]]
  expect places([starting(46.999, 20)]) == [[46.999], [46.999]]
}

test "a figure at its start can use the overhang, but can't pass that or the left side" {
  expect places([starting(107, 107)]) == [[107], [107]]
  expect places([starting(107.001, 107)]) fails DoesNotFit { lack: :overhang(1), .. }
  expect places([starting(106.999, 107)]) fails DoesNotFit { lack: :room(101, 8), .. }
}

test "a figure's start doesn't matter unless it's first on a line" {
  expect places([starting(60, 10), starting(500, 1)]) == [[60, 38, 30, 13]]
  expect places([starting(60, 50), starting(500, 1)]) fails DoesNotFit { entry: 1, .. }
}

type Wide = Int where 0 <= it <= 95
type Tall = Int where 0 <= it <= 94

// Any figure that fits under a caption, wherever its baseline is.
fn fitting(width: Wide, a: Tall, b: Tall) -> Entry { entry(width, min(a, b), (a - b).abs()) }

test "every figure is on a page once, is traced, and touches no other" (
  sizes: List<List<(Wide, Tall, Tall)>>,
) {
  rows =
    sizes.filter(each => each.size > 0).map(each => row(each.map(((w, a, b)) => fitting(w, a, b))))
  var models = List<(Int, Int)>(), traced = Set<(Int, Int)>()
  for page in arrange(rows, area) {
    expect page.lines.size > 0
    var boxes = List<(Place, Int, Place, Int)>()
    for line in page.lines {
      if line.has_caption { boxes.push((0, line.top, 100, line.top + 5)) }
      for item in line.items {
        Extent { left, right, above, below } = rows[line.row].extent(item)
        box = (
          item.x - Place(left),
          line.baseline - above,
          item.x + Place(right),
          line.baseline + below,
        )
        expect box.0 >= 0 and box.1 >= 0 and box.2 <= 100 and box.3 <= 100
        expect boxes.all(it => it.2 < box.0 or box.2 < it.0 or it.3 < box.1 or box.3 < it.1)
        boxes.push(box)
        if item.is_tracing {
          traced.add((line.row, item.entry))
        } else {
          models.push((line.row, item.entry))
        }
      }
    }
  }

  var expected = List<(Int, Int)>()
  for i, each in rows {
    for j in 0..each.entries.size { expected.push((i, j)) }
  }

  expect models == expected
  expect traced == Set.of(expected)
}
