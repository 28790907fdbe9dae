// Whole printed pages: which figures are on them, where they stand, and what surrounds them.
import vectors { vec2 }
import ./mistakes { Mistake }
import ./printer { html_of, model_of, print, svg_of }
import ./samples { letters_example, lines_example, words_example }
import ./viewer { Bounds, Element, are_at, images_in }

// Each letter has a shape of its own. They reach above and below the baseline, lie far from their
// origins, bulge past their points, and have their dots on every side.
const alphabet = `
  stroke tall { (0, 9); (0.3, 0); measure height from end to start shift 1.5 }
  stroke deep { (0, -1); (-1, -8.5); measure length from start to end shift -1 }
  stroke wide { (0, 1); (-5, 0); (-10.25, 1); measure width from start to end shift 2 }
  stroke far { (500, 3); (502, 4); measure width from start to end shift -4 }
  stroke bowl { (0, 0) heading 150; (1.5, 0) heading 210 }
  figure pair { first: draw tall bare; draw bowl at first.end }
  `

type Letter = tall | deep | wide | far | bowl | pair

table Stock   | setting: Str       | css: Str           | width: Int | height: Int {
  a3          | "A3"               | "A3 portrait"      | 297        | 420
  a4          | "A4"               | "A4 portrait"      | 210        | 297
  a5          | "A5"               | "A5 portrait"      | 148        | 210
  letter      | "letter"           | "letter portrait"  | 215        | 279
  a3_wide     | "A3 landscape"     | "A3 landscape"     | 420        | 297
  a4_wide     | "A4 landscape"     | "A4 landscape"     | 297        | 210
  a5_wide     | "A5 landscape"     | "A5 landscape"     | 210        | 148
  letter_wide | "letter landscape" | "letter landscape" | 279        | 215
}

// With these pens, each letter fits the smallest paper.
type Millimeters = Int where 2 <= it <= 6

data Exercise { has_caption: Bool, letters: List<Letter> } where 1 <= letters.size <= 4

data Lesson { stock: Stock, pens: List<Millimeters>, rows: List<Exercise> }
  where 1 <= pens.size <= 2, 1 <= rows.size <= 6

fn Lesson.source(self) -> Text {
  var source = "{alphabet}\ntitle \"Meşk\"; paper {@stock.setting}"
  source += "\npen {@pens.map(width => "{width} mm").join(", ")}"
  for i, row in @rows {
    source += if row.has_caption { "\nrow \"Row {i}\" " } else { "\nrow " }
    source += row.letters.map(letter => letter.name).join(", ")
  }

  source
}

// A page's captions, baselines, models and tracings.
fn contents(page: Element) -> [Element] { page.children[page.children.size - 1].children }

fn footer(page: Element) -> [Element] { page.children[page.children.size - 2].children }

fn is_figure(element: Element) -> Bool { element.class is "model" | "tracing" }

fn shape_of(figure: Element) -> Text { figure.only("ink").get("d") }

// Tells a figure's letter by its ink, which is compared with each letter's when it's printed alone.
fn reading_of(printed: [Element], pen: Millimeters) -> List<Text> {
  shapes = Letter.all.map(letter => {
    shape_of(model_of("{alphabet}\npen {pen} mm; paper A5; row {letter.name}"))
  })

  printed.flat_map(page => {
    items = contents(page).filter(item => item.tag != "path").sorted_by(item => {
      if is_figure(item) {
        (item.origin.y, -item.bounds().low.x)
      } else {
        (item.bounds().high.y, 0.0)
      }
    })

    items.map(item => {
      if not is_figure(item) { return item.text }
      letter = shapes.find(shape_of(item)) else panic("this isn't any letter, at this pen's size")
      "{item.class} {Letter.all[letter].name}"
    })
  })
}

fn expect_rows(reading: [Text], rows: [Exercise]) {
  var at = 0
  for i, row in rows {
    caption: List<Text> = if row.has_caption { ["Row {i}"] } else { [] }
    expected = caption + row.letters.map(letter => "model {letter.name}")
    expect reading[at..].first_items(expected.size) == expected
    at += expected.size

    traced =
      reading[at..].find_where(item => not item.starts_with("tracing")) else (reading.size - at)
    expect traced >= row.letters.size
    for j in 0..traced {
      expect reading[at + j] == "tracing {row.letters[j % row.letters.size].name}"
    }

    at += traced
  }

  expect at == reading.size
}

test "each pen's pages have every row: its caption, its models, and their tracings in turn" (
  lesson: Lesson,
) {
  printed = print(lesson.source())
  var first = 0
  for pen in lesson.pens {
    count = footer(printed[first])[2].text.trim_prefix("1 / ").to_int() else panic("a first page")
    own = printed[first..first + count]
    for i, page in own {
      expect footer(page)[2].text == "{i + 1} / {count}"
      expect footer(page)[3].text == "{pen} mm · ◆ {(F64(pen) * 1.41421).to_fixed(2)} mm"
    }

    expect_rows(reading_of(own, pen), lesson.rows)
    first += count
  }

  expect first == printed.size
}

test "rows run down the pages, and their models from right to left, as they're written" {
  source = `
    paper A5
    stroke s(tall) { (0, tall); (0, 0) }
    row "bir" s(20), s(3)
    row "iki" s(15)
    row "üç" s(4)
    `
  printed = print(source)
  captions = printed.map(page => contents(page).filter(item => item.tag == "text"))
  expect captions.map(each => each.map(caption => caption.text)) == [["bir"], ["iki", "üç"]]
  expect captions[1][0].number("y") < captions[1][1].number("y")

  [left, right] = printed[0].all("model").map(model => model.bounds()).sorted_by(box => box.low.x)
    else panic("two models")
  expect right.high.y - right.low.y > left.high.y - left.low.y
}

test "every model and tracing stands on a printed baseline" (lesson: Lesson) {
  for page in print(lesson.source()) {
    baselines = contents(page).flat_map(item => item.trails)
    figures = contents(page).filter(is_figure)
    expect figures.size > 0
    expect baselines.all(line => figures.any(figure => figure.origin.y == line.end().y))
    for figure in figures {
      ends = [12, lesson.stock.width - 12].map(x => vec2(F64(x), figure.origin.y))
      expect baselines.count(line => are_at(line.points, ends)) == 1
    }
  }
}

fn expect_apart(boxes: [Bounds]) {
  for i, box in boxes { expect boxes[..i].all(other => box.is_clear_of(other)) }
}

// A printer can't reach the last few millimeters of its paper.
fn expect_whole_and_apart(page: Element) {
  paper = page.only("rect").bounds()
  printable = Bounds { low: vec2(10.0, 10.0), high: paper.high - vec2(10.0, 10.0) }
  title = page.children.filter(child => child.tag == "text")
  items = title + footer(page)[1..] + contents(page).filter(item => item.tag != "path")
  boxes = items.map(item => item.bounds())
  expect boxes.all(box => printable.holds(box))
  expect_apart(boxes)
  for model in page.all("model") { expect_apart(model.all("text").map(text => text.bounds())) }

  // A mitered corner would reach past its box.
  expect page.all("ink").all(ink => ink.get("stroke-linejoin") == "round")

  // The figures keep to the margins too, which are the ends of their baselines.
  area = Bounds { low: vec2(12.0, 24.0), high: paper.high - vec2(12.0, 20.0) }
  expect items.filter(is_figure).all(figure => area.holds(figure.bounds()))
}

test "everything is whole on the paper, and clear of its neighbors" (lesson: Lesson) {
  for page in print(lesson.source()) { expect_whole_and_apart(page) }
}

test "the examples are whole on the paper, and so are a long title and a long caption" {
  long = "Meşk ".repeat(60)
  source = each(
    letters_example,
    words_example,
    lines_example,
    "{alphabet}\ntitle \"{long}\"; row \"{long}\" tall",
  )

  for page in print(source) { expect_whole_and_apart(page) }
}

type Tenths = Int where 0 <= it <= 1000

// All that's written inside an element, which doesn't depend on where it's put.
fn markup_in(element: Element) -> Text {
  element.children
    .map(child => {
      attributes = child.attributes.map((name, value) => "{name}={value}").join(" ")
      "<{child.tag} {attributes}>{child.text}{markup_in(child)}</>"
    })
    .join("")
}

fn figures_on(printed: [Element]) -> Set<Text> {
  Set.of(printed.flat_map(page => contents(page).filter(is_figure).map(markup_in)))
}

test "an indent changes no figure, title or baseline, and leaves everything whole and apart" (
  lesson: Lesson,
  tenths: Tenths,
) {
  indented = "{lesson.source()}\nindent {tenths / 10}.{tenths % 10} mm"
  printed = print(indented) catch Mistake { message, .. } {
    // No letter has more than 20 mm right of its edge, or 100 mm left of it.
    if message.contains("more on its right") {
      expect tenths < 80
    } else {
      expect message.contains("needs at least") and 24 + 100 + tenths / 10 >= lesson.stock.width
    }

    return
  }

  plain = print(lesson.source())
  expect figures_on(printed) == figures_on(plain)
  expect images_in(html_of(indented)).map(markup_in) == printed.map(markup_in)

  (width, height) = (F64(lesson.stock.width), F64(lesson.stock.height))
  room = Bounds { low: vec2(12.0, 24.0), high: vec2(width, height - 20.0) }
  for page in printed {
    expect page.children[1] == plain[0].children[1]
    expect footer(page)[..2] == footer(plain[0])[..2]
    for item in contents(page) {
      if item.tag == "text" { expect item.bounds().high.x == width - 12.0 }
      if item.tag == "path" {
        expect item.trails[0].points.map(end => end.x) == [12.0, width - 12.0]
      }

      if is_figure(item) { expect room.holds(item.bounds()) }
    }

    expect_apart(contents(page).filter(item => item.tag != "path").map(item => item.bounds()))
  }

  if lesson.pens is [pen] { expect_rows(reading_of(printed, pen), lesson.rows) }
}

test "both formats have the same pages, at true size, on every paper" {
  stock = each(Stock.all)
  rows = Letter.all.map(letter => Exercise { has_caption: true, letters: [letter, :deep] })
  lesson = Lesson { stock, pens: [6, 3], rows }
  (width, height) = (stock.width, stock.height)
  web_page = html_of(lesson.source())
  leaves = images_in(web_page)
  [image] = images_in(svg_of(lesson.source())) else panic("one image")

  expect web_page.contains("@page \{ size: {stock.css} }")
  for rule in [`@page { margin: 0 }`, `body { margin: 0 }`, `svg + svg { break-before: page }`] {
    expect web_page.contains(rule)
  }

  expect image.get("xmlns") == "http://www.w3.org/2000/svg"
  expect is_true_size(image, width, height * leaves.size)
  expect image.children.size == leaves.size and leaves.size > 2
  for i, page in image.children {
    expect page.get("transform") == "translate(0,{i * height})"
    expect is_true_size(leaves[i], width, height) and leaves[i].children == page.children
    expect page.children[0].bounds().high == vec2(F64(width), F64(height))
    expect page.children[1].text == "Meşk"

    bar = footer(page)[0].trails[0]
    expect bar.end() - bar.points[0] == vec2(50.0, 0.0) and footer(page)[1].text == "50 mm"
  }
}

// The sizes are those of CSS Paged Media, in millimeters.
test "a page fits on the paper that it asks for, with less than a millimeter to spare" {
  lesson = Lesson {
    stock: each(Stock.all),
    pens: [3],
    rows: [Exercise { has_caption: false, letters: [:tall] }],
  }

  web_page = html_of(lesson.source())
  asked = web_page.cut_text("size: ").1 else panic("a page asks for its paper")
  (name, rest) = asked.cut(' ')
  (short, long) = match name {
    "A3" => (297.0, 420.0)
    "A4" => (210.0, 297.0)
    "A5" => (148.0, 210.0)
    "letter" => (8.5 * 25.4, 11.0 * 25.4)
    else => panic("an unknown paper")
  }

  paper = if rest?.starts_with("landscape") == true { vec2(long, short) } else { vec2(short, long) }
  spare = paper - images_in(web_page)[0].only("rect").bounds().high
  expect 0.0 <= spare.x < 1.0 and 0.0 <= spare.y < 1.0
}

fn is_true_size(image: Element, width: Int, height: Int) -> Bool {
  image.get("width") == "{width}mm"
    and image.get("height") == "{height}mm"
    and image.get("viewbox") == "0 0 {width} {height}"
}

// A shape's name and paint. An edge is left out if it wouldn't show.
fn paint_of(shape: Element) -> Text {
  name = if shape.class == "" { shape.tag } else { shape.class }
  var paint = "{name} {shape.attributes.get("fill") else "black"}"
  if shape.attributes.has("stroke") and shape.number("stroke-width") > 0.0 {
    paint += ", edge {shape.get("stroke")} {shape.get("stroke-width")}"
    if shape.attributes.has("stroke-dasharray") { paint += " dashed" }
    if shape.attributes.get("paint-order") == "stroke" { paint += " under the fill" }
  }

  if shape.tag == "text" { paint += ", size {shape.get("font-size")}" }
  if shape.tag == "circle" { paint += ", radius {shape.get("r")}" }
  paint
}

test "each shape shows against what's under it, with the same lines and figures for every pen" {
  source = `stroke s { (0, 1.5); (0, 0); measure height from end to start shift 1 }; row s`
  [page] = print("pen {each(1, 20)} mm; {source}") else panic("one page")
  var paints = shapes_in(page).map(paint_of)
  paints.dedup()
  expect paints == [
    "rect #fff",  // The paper, and its footer.
    "path none, edge #2b2118 0.15",
    "text #2b2118, size 3",
    "ink #fff, edge #b9ad9c 0.4 under the fill",  // The tracings, and the baseline.
    "path black, edge #b9ad9c 0.15",
    "ink #efe6d5, edge #2b2118 0.4 under the fill",  // The model.
    "path #c0392b, edge #c0392b 0.1 dashed",         // Its measure.
    "dot #c0392b",
    "part-dot none, edge #c0392b 0.2",
    "text #c0392b, size 3",
    "route none, edge #1f5f8b 0.15 dashed",  // Its guide.
    "path #1f5f8b",
    "path #1f5f8b, edge #1f5f8b 0.1",
    "circle #1f5f8b, radius 0.3",
    "circle #1f5f8b, radius 1.8",
    "text #fff, size 2.5",
  ]
}

fn shapes_in(element: Element) -> List<Element> {
  if element.tag == "g" { element.children.flat_map(child => shapes_in(child)) } else { [element] }
}
