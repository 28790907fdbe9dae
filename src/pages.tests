import ./blame { mistake_in }
import ./printer { html_of, model_of, svg_of }
import ./samples { Sketch, Step, letters_example, sketched, words_example, written }

const upright = `
  stroke upright(height) {
    (0, height); (0, 0)
    measure height from end to start shift 1.5
  };
  `

test "a length of n dots is printed with n dots, whatever the pen" {
  (n, width) = (each(1..=12), each("0.1", "1.7", "5"))
  image = svg_of(upright + "pen {width} mm; row upright({n} / 3 * 3)")
  expect image.count(`class="dot"`) == n
  expect image.count(`class="part-dot"`) == 0
}

test "what's left over is a piece of a dot" {
  image = svg_of(upright + "row upright(2.5)")
  expect (image.count(`class="dot"`), image.count(`class="part-dot"`)) == (2, 1)
}

test "each pen gets pages of its own, at true size" {
  image = svg_of(upright + "pen 2 mm, 20 mm; row upright(5); row upright(5)")
  expect image.contains(`width="210mm" height="891mm" viewBox="0 0 210 891"`)
  expect image.count(">2 mm · ◆ 2.83 mm<") == 1
  expect image.count(">20 mm · ◆ 28.28 mm<") == 2
  expect image.count(`class="model"`) == 4
}

test "a title or a caption can't break the image" {
  image = svg_of(upright + "title \"<b> & \u{1}\"; row \"</svg>\" upright(1)")
  expect image.contains(">&lt;b&gt; &amp; \u{fffd}</text>")
  expect image.count("</svg>") == 1
}

test "a figure that's too large is refused, and not shrunk" {
  expect mistake_in(upright + "pen 10 mm; row upright(16.7)", svg_of) == "no mistake"
  expect mistake_in(upright + `pen 10 mm; row "Elif" upright(16.7)`, svg_of)
    == "upright(16.7): with a 10 mm pen, 'upright' needs at least 41 by 259 mm, but the paper has room for 186 by 253"
  expect mistake_in(upright + "row upright(10000)", svg_of)
    == "upright(10000): with a 3 mm pen, 'upright' needs at least 8 by 42428 mm, but the paper has room for 186 by 253"
}

test "the call that's too large is the one that's pointed out" {
  // The first is refused when it's laid out, and the second before it's drawn.
  call = each("upright(17.5)", "upright(99)")
  source = upright + "pen 10 mm; row upright(1), upright(2); row upright(3), {call}, upright(4)"
  expect mistake_in(source, svg_of).starts_with("{call}, upright(4): ")
}

test "a figure can take the whole width between the margins" {
  // Its number is above its middle, and a dot of this pen is 1.414 mm.
  hook = `pen 1 mm; stroke s(x) { (9, 9) nib 90; (0, 0) corner; (x, 0) };`
  expect mistake_in(hook + "row s(130.4)", svg_of) == "no mistake"
  expect mistake_in(hook + "row s(130.5)", svg_of).contains("needs at least 187 by")
}

test "a web page has an image for each piece of paper" {
  page = html_of(upright + `title "A & B"; paper A5; pen 2 mm, 3 mm; row upright(5)`)
  expect page.contains("<title>A &amp; B</title>") and page.contains("size: A5 portrait")
  expect page.count(`width="148mm" height="210mm" viewBox="0 0 148 210"`) == 2
  expect page.count(`class="dot"`) == 10
}

// A browser only looks in the first 1,024 bytes, and otherwise guesses the encoding.
test "a web page declares UTF-8 before any of the teacher's letters" {
  title = "Meşk ب".repeat(each(1, 200))
  page = html_of(upright + "title \"{title}\"; row upright(5)")
  expect page.starts_with("<!doctype html>\n<meta charset=\"utf-8\">\n<title>{title}</title>")
}

test "a page for letter paper on its side is at most 8.5 inches, or 215.9 mm, high" {
  page = html_of(upright + "paper letter landscape; row upright(5)")
  expect page.contains("size: letter landscape") and page.contains(`width="279mm" height="215mm"`)
}

// Returns how many models, strokes, whole dots and pieces an example has.
fn tally(example: Str) -> List<Int> {
  image = svg_of(example)
  ["model", "guide", "dot", "part-dot"].map(kind => image.count("class=\"{kind}\""))
}

expect tally(letters_example) == [6, 16, 7 + 6 + 11 + 5 + 2 + 4 + 6, 1]
expect tally(words_example) == [2 * 3, 2 * 15, 2 * (3 + 9 + 5 + 3 * 6), 0]

test "the printed strokes pass through their points, meet at their anchors, and are in order" (
  first: [Sketch; 2],
  second: [Sketch; 2],
  tenths: Step,
) {
  (a, b) = (sketched(first), sketched(second))
  width = 1.0 + F64(tenths) / 10.0
  model = model_of(
    written("a", a)
      + written("b", b)
      + `
        figure both { one: draw a; draw b with p1 at one.p1 }
        paper A3 landscape
        row both
        `
      + "\npen {width.to_fixed(1)} mm"
  )

  expect model.all("guide").map(guide => copy guide.only("text").text) == ["1", "2"]
  [route_a, route_b] = model.all("route").flat_map(route => route.trails) else panic("two strokes")
  expect route_a.points[1] == route_b.points[1]

  dot = width * 1.41421356
  for (knots, route) in [(a, route_a), (b, route_b)] {
    expect route.points.size == knots.size
    for i, knot in knots {
      point = route.points[i] - model.origin
      expect (point.x - dot * F64(knot.at.x - knots[1].at.x + a[1].at.x)).abs() < 0.001
      expect (point.y + dot * F64(knot.at.y - knots[1].at.y + a[1].at.y)).abs() < 0.001
    }
  }
}
