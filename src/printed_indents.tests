// Where the lines of a printed sheet start, when it has an indent.
import ./blame { mistake_in }
import ./dots { Number }
import ./mistakes { Mistake }
import ./printer { print }
import ./samples { Sketch, awkward, lines_example, written }
import ./viewer { Element }

// A page's lines from the top, each with its models and tracings from the right.
fn lines_on(page: Element) -> List<List<Element>> {
  figures = page.all("model") + page.all("tracing")
  in_order = figures.sorted_by(figure => (figure.origin.y, -figure.bounds().low.x))
  in_order.chunks_by(figure => figure.origin.y).map(line => copy line)
}

// Each line's figures, with their origins as they're printed.
fn places(source: Str) -> List<Text> {
  print(source).flat_map(lines_on).map(line => {
    line.map(figure => figure.class + figure.get("transform").trim_prefix("translate")).join(" ")
  })
}

const small = "paper A5; nib 45; pen 5 mm;"
const bar = `stroke bar(length) { (-0.25, 1); (-length, 1) };`

test "a line starts at the indent, and takes as many figures as still fit" {
  expect places(small + bar + "indent 15 mm; row bar(2)")
    == ["model(109,10) tracing(84,10) tracing(59,10) tracing(34,10)"]
  expect places(small + bar + "indent 30 mm; row bar(7), bar(6)")
    == ["model(94,10)", "model(94,27)", "tracing(94,44)", "tracing(94,61)"]
}

test "stretched lines and their tracings stand one under another" {
  source = `
    indent 12 mm
    stroke bar(length) { (0, 1); (-length, 1) }
    stroke post { (2, 3); (2, 0) }
    figure word(length) { draw post; draw bar(length) gap 1 }
    row "Bir" bar(3 to 12) width 11
    row word(3 to 12) width 11
    `
  expect places(small + source)
    == ["model(110.232,16)", "tracing(110.232,33)", "model(96.09,69)", "tracing(96.09,102)"]
}

test "marks, measures and numbers don't count toward an indent" {
  source = `
    indent 25 mm
    stroke bar { (-0.25, 1); (-8, 1) }
    stroke nokta { (0.5, 3); (1, 2.5) }
    figure be {
      draw bar
      draw nokta mark
      measure height from (0, 0) to (0, 1) shift 1
    }
    row be
    `
  expect places(small + source) == ["model(99,28)", "tracing(99,59)"]
}

test "an indent can come last, isn't rounded, and is the same for each pen" {
  source = `
    pen 2 mm, 5 mm
    paper A5
    nib 45
    let indent = 3
    stroke bar { (indent, 1); (indent - 4, 1) }
    row bar
    indent 12.5 mm
    `
  expect places(source) == [
    "model(102.308,6) tracing(80.308,6) tracing(58.308,6) tracing(36.308,6) tracing(14.308,6)",
    "model(88.519,10) tracing(47.519,10)",
  ]
}

test "a figure that an indent would push past the left margin is refused" {
  expect places(small + bar + "indent 72 mm; row bar(7)") == ["model(52,10)", "tracing(52,27)"]
  expect mistake_in(small + bar + "indent 72.1 mm; row bar(1), bar(7)", print)
    == "bar(7): with a 5 mm pen and an indent of 72.1 mm, 'bar' needs at least 125 by 11 mm, "
      + "but the paper has room for 124 by 166"
}

test "a figure that's far too wide is told a width that counts the indent" {
  source = `indent 100 mm; stroke s { (0, 1); (-47, 1) }; row s`
  needs = "s: with a 3 mm pen and an indent of 100 mm, 's' needs at least"
  expect mistake_in(source, print) == "{needs} 300 by 6 mm, but the paper has room for 186 by 253"
  expect mistake_in("paper A4 landscape; {source}", print).starts_with("{needs} 302 by")
  expect mistake_in("paper A3 landscape; {source}", print) == "no mistake"
}

test "a mark that's far off the right of the paper isn't blamed on the paper's width" {
  figure = small + bar + "figure f \{ draw bar(1); draw bar(1) at (40, 3) mark };"
  expect mistake_in(figure + "indent 10 mm; row f", print)
    == "f: with a 5 mm pen and an indent of 10 mm, 'f' needs 262 mm more on its right than the paper has"
}

test "a figure that's wider than the line is accepted if its mark fits in the right margin" {
  source = `
    indent 0 mm; nib 90
    stroke s { (0, 1); (-43, 1) }
    stroke m { (1, 3); (0.5, 3) }
    figure f { draw s; draw m mark }
    row f
    `
  expect places(source) == ["model(186,16)", "tracing(186,38)"]
}

test "a number can stand in the right margin, even if its figure takes the whole line" {
  expect places(small + bar + "indent 0 mm; row bar(17.2)") == ["model(124,10)", "tracing(124,27)"]
}

test "a mark or a measure can stand in the right margin, but is refused if it's off the paper" {
  (extra, excess) =
    each(("draw bar(1) at (2, 3) mark", 10), ("measure height from (0, 0) to (0, 1) shift 2", 10))

  figure = small + bar + "figure f \{ draw bar(1); {extra} };"
  expect mistake_in(figure + "indent {excess} mm; row f", print) == "no mistake"
  expect mistake_in(figure + "indent 0 mm; row f", print)
    == "f: with a 5 mm pen and an indent of 0 mm, 'f' needs {excess} mm more on its right than the paper has"
}

// How far the ink of each line's first figure is from the right end of the baselines.
fn indents_on(page: Element) -> List<F64> {
  margin = page.only("rect").number("width") - 12.0
  lines_on(page).map(line => {
    xs = line[0].only("ink").rings().flat_map(ring => ring.map(point => point.x))
    margin - (xs.max_by(x => x) else panic("it has ink"))
  })
}

// The ink reaches 0.254 dots right of the origin, so the edge is at 0.25.
const off_the_hundredth = `paper A3; nib 45; indent 50 mm; stroke s { (0.004, 0); (-1, 0) }; row s;`

test "an indent goes by the rounded edge, unless a wide pen puts that too far from the ink" {
  (pen, indent) = each((5, 49.972), (15, 49.915), (16, 50.0), (50, 50.0))
  indents = print(off_the_hundredth + "pen {pen} mm").flat_map(indents_on)
  expect indents.size > 0 and indents.all(each => each.is_near(indent, 0.0011))
}

// Either every line starts at the indent, or the sheet is refused for a good reason.
fn expect_lines_at_indent(plain: Str, indent: Number) {
  printed = print("{plain}; indent {indent} mm") catch Mistake { message, .. } {
    if message.contains("more on its right") {
      // Only a number can be off the paper, and none is that far from its stroke.
      expect indent < 30
    } else {
      // A curve can be too tall for the paper, and then it needs the same height with no indent.
      height = message.cut_text(" by ").1 else panic("it needs room")
      expect mistake_in(plain, print).ends_with(" by {height}")
    }

    return
  }

  indents = printed.flat_map(indents_on)
  expect indents.size >= 2 and indents.all(each => each.is_near(F64(indent), 0.1))
}

type Hundredths = Int where 0 <= it <= 10_000

test "every line's ink starts within a tenth of a millimeter of the indent, with any pen" (
  sketches: [[Sketch; 2]; 2],
  hundredths: Hundredths,
) {
  pen: Number = each(0.7, 3, 12.7, 20)
  plain = written("a", awkward(sketches[0]))
    + written("b", awkward(sketches[1]))
    + "paper A3 landscape; pen {pen} mm; row a, b; row b"
  expect_lines_at_indent(plain, Number.units(hundredths * 1000))
}

test "a curve that's too tall for the paper needs the same height with an indent" {
  // Its points fit, so it's only refused once it's drawn.
  plain = `
    paper A3 landscape; pen 20 mm
    stroke loop { (0, -2); (-0.5, 1.5) heading down; (-0.5, 0) heading 45; (0, 2) }
    row loop
    `
  expect mistake_in(plain, print).ends_with("the paper has room for 396 by 253")
  expect_lines_at_indent(plain, 50)
}

// None of its marks reaches past its body, so all the ink can be measured.
test "the example's two lines and their tracings all start 8 mm from the margin" {
  indents = print(lines_example).flat_map(indents_on)
  expect indents.size == 4 and indents.all(each => each.is_near(8.0, 0.1))
}

type Dots = Int where 1 <= it <= 150

// A bar, with a mark that may be far above it or far to its right. No number is left of it.
data Banner { length: Dots, mark_right: Dots?, mark_up: Dots, is_huge: Bool, indent: Hundredths }

test "a refusal's width counts the indent and the body, and no more, on every paper" (
  banner: Banner,
) {
  pen = each(1, 3, 10)
  length = 5 + banner.length * if banner.is_huge { 60 } else { 1 }
  right = banner.mark_right else 0
  source = """
    pen {pen} mm; indent {Number.units(banner.indent * 1000)} mm; nib 90
    stroke bar \{ (0, 0); (-{length}, 0) }
    stroke nokta \{ ({right}, {banner.mark_up}); ({right} - 0.5, {banner.mark_up}) }
    figure f \{ draw bar; draw nokta mark }
    row f
    """

  // An upright nib's ink ends at its points, and a figure's room is up to 2.5 mm more than that.
  takes = F64(banner.indent) / 100.0 + F64(length * pen) * 1.41421356
  for (paper, room) in [("A5", 124.0), ("A4", 186.0), ("A4 landscape", 273.0), ("A3", 273.0)] {
    message = mistake_in("paper {paper}; {source}", print)
    if message.cut_text("needs at least ").1 is some(need) {
      width = need.cut(' ').0.to_float() else panic("it gives a width")
      expect takes <= width <= takes + 2.5
    } else {
      expect takes < room
      expect message == "no mistake" or (right > 0 and message.contains("more on its right"))
    }
  }
}
