// Whose dots a count seems to belong to, on a printed sheet.
import vectors { vec2 }
import ./dots { Vector, direction }
import ./drawing
import ./formats
import ./pen
import ./printer { model_of, print }
import ./samples { Ruler, words_example }
import ./sheet
import ./viewer { Element, distance_to_line, edges, is_filled, pages_in }

// A measure as a student sees it.
data Seen { text: Text, middle: Vector, rings: List<List<Vector>> }

fn seen_in(model: Element) -> List<Seen> {
  counts = model.counts()
  List.filled_by(counts.size, i => Seen {
    text: counts[i].text,
    middle: counts[i].bounds().middle(),
    rings: model.all("measure")[i].children.flat_map(shape => shape.rings()),
  })
}

// It's halfway from the first tip to the other tip, or to the cut that ends a piece.
fn middle_of(ring: [Vector]) -> Vector {
  ring[0].mix(ring[ring.size / 2].mix(ring[(ring.size + 1) / 2], 0.5), 0.5)
}

fn Seen.distance_from(self, point: Vector) -> F64 {
  @rings.map(ring => (middle_of(ring) - point).length()).min() else F64.infinity()
}

// How much nearer a point is to one measure's dots than to any other's.
fn lead(measures: [Seen], own: Size, point: Vector) -> F64 {
  others = (measures[..own] + measures[own + 1..]).map(other => other.distance_from(point))
  (others.min() else F64.infinity()) - measures[own].distance_from(point)
}

const two_columns = `
  stroke s {
    (0, 7); m: (0, 2); (0, 0)
    measure height from start to m shift 1
    measure height from start to end shift 2
  }
  row s
  `

test "the counts of two columns side by side are each nearest their own, with no line" {
  model = model_of(two_columns)
  seen = seen_in(model)
  expect seen.map(each => (each.text, each.rings.size)) == [("5", 5), ("7", 7)]
  expect lead(seen, 0, seen[0].middle) > 1.0 and lead(seen, 1, seen[1].middle) > 1.0
  expect model.all("tie").is_empty()
}

// In tenths of a millimeter.
type Tenths = Int where 3 <= it <= 120

data Lesson { rulers: List<Ruler>, pen: Tenths } where 2 <= rulers.size <= 6

fn Lesson.source(self) -> Text {
  lines = @rulers.map(ruler => ruler.line())
  "pen {@pen / 10}.{@pen % 10} mm; paper A3; stroke s \{ (0, 0); (0, 1); {lines.join("; ")} };"
}

// Whether a line runs from the edge of a count to the middle of one of its dots.
fn Seen.is_tied_by(self, tie: Element) -> Bool {
  [from, to] = tie.trails[0].points else return false
  gap = (from - @middle).abs()
  gap.x < F64(@text.size) + 0.001
    and gap.y < 1.5
    and distance_to_line(from, @middle, to) < 0.002
    and @distance_from(to) < 0.002
}

// Each count of dots is nearest its own or else tied to them, and there's no other tie.
fn expect_no_strays(page: Element) {
  seen = page.all("model").flat_map(seen_in)
  var tied = 0
  for i, each in seen {
    if each.rings.is_empty() { continue }
    if page.all("tie").any(tie => each.is_tied_by(tie)) {
      tied += 1
      expect lead(seen, i, each.middle) < 0.01
    } else {
      expect lead(seen, i, each.middle) > 0.0
    }
  }

  expect page.all("tie").size == tied
}

test "every count of dots is nearest to its own dots, or tied to them" (lesson: Lesson) {
  expect_no_strays(print(lesson.source() + "row s")[0])
}

test "no count strays in the lesson of words, even with a fine pen" {
  fine = sheet.Sheet {
    ..sheet.read(words_example),
    pens: [pen.Pen { width: each(0.3, 0.5, 1, 2.5) }],
  }

  for page in pages_in(formats.as_svg(fine)) { expect_no_strays(page) }
}

fn Seen.distance_to_outline(self, point: Vector) -> F64 {
  edges(@rings).map(((a, b)) => distance_to_line(point, a, b)).min() else F64.infinity()
}

test "only a stray is moved, and then to within 10 mm of its dots" (lesson: Lesson) {
  source = lesson.source() + "row s"
  (read, model) = (sheet.read(source), model_of(source))
  seen = seen_in(model)
  for i, count in drawing.draw(read.rows[0].models[0].figure, read.pens[0]).counts {
    usual = model.origin + count.center
    if (seen[i].middle - usual).length() > 0.001 {
      expect count.text != "0" and lead(seen, i, usual) < 0.01
      expect lead(seen, i, seen[i].middle) > 0.0
      expect seen[i].distance_to_outline(seen[i].middle) < 10.002
    }
  }

  boxes = model.all("text").map(text => text.bounds())
  for i, box in boxes { expect boxes[..i].all(other => box.is_clear_of(other)) }
}

// Whether a count could stand at a point, with over a millimeter to spare all around.
fn has_room(model: Element, own: Size, point: Vector) -> Bool {
  seen = seen_in(model)
  spare = radius(seen[own]) + 1.2
  lines = edges(model.only("ink").rings() + seen.flat_map(each => each.rings))
    + model.all("measure").flat_map(it => edges(it.children[0].trails.map(trail => trail.points)))
  lines.all(((a, b)) => distance_to_line(point, a, b) > spare)
    and not model.all("dot").any(dot => is_filled(edges(dot.rings()), point))
    and model.all("circle").all(badge => (badge.center() - point).length() > spare + 2.6)
    and every i, other in seen {
      i == own or (other.middle - point).length() > spare + radius(other)
    }
}

fn radius(count: Seen) -> F64 { vec2(F64(count.text.size), 1.35).length() }

test "a count is only tied if there's no free place by its own dots" (lesson: Lesson) {
  model = model_of(lesson.source() + "row s")
  seen = seen_in(model)
  for i, each in seen {
    if not model.all("tie").any(tie => each.is_tied_by(tie)) { continue }
    for corner in each.rings.flat_map(ring => ring) {
      for turn in 0..36 {
        point = corner + direction(F64(turn) * 0.55).scale(F64(3 + turn % 3 * 3))
        expect lead(seen, i, point) < 0.8 or not has_room(model, i, point)
      }
    }
  }
}

test "a count with no place of its own is tied by a thin, dark line over the other dots" {
  // The five dots are also five of the seven, and the third measure has none.
  model = model_of(`
    stroke s {
      (0, 7); m: (0, 2); (0, 0)
      measure height from start to m shift 1
      measure height from start to end shift 1
      measure width from start to end shift 1
    }
    row s
    `)
  (seen, tie) = (seen_in(model), model.only("tie"))
  expect seen.map(each => each.is_tied_by(tie)) == [true, false, false]
  expect (tie.get("stroke"), tie.get("stroke-width")) == ("#2b2118", "0.15")
  expect model.children[..5].map(child => child.class)
    == ["ink", "measure", "measure", "measure", "tie"]
}

test "a piece of a dot is a dot to stand by, and to keep away from" {
  (first, second) = each((0.5, 3.0), (3.0, 0.5), (0.01, 0.99))
  page = print("""
    stroke s \{
      (0, 3); (0, 0)
      measure height from (1, 1.5 - {first} / 2) to (1, 1.5 + {first} / 2)
      measure height from (2.2, 1.5 - {second} / 2) to (2.2, 1.5 + {second} / 2)
    }
    row s
    """)[0]
  expect_no_strays(page)
  expect page.all("tie").is_empty()
}

// Their counts are clearest past an end.
const crowded = `
  stroke tall(h) {
    (0, 0); (-1, 0)
    measure height from (1, 1) to (1, 1 - h)
    measure height from (2, 1) to (2, 1 - h)
    measure height from (3, 1) to (3, 1 - h)
  }
  stroke wide(w) {
    (0, 0); (-w, 0)
    measure width from (0, 1) to end
    measure width from (0, 2) to end
    measure width from (0, 3) to end
  };
  `

test "a count isn't moved off the page, so a model that just fits is still accepted" {
  row = each(
    "row tall(58.7)",
    `row "Caption" tall(57.3)`,
    "row wide(41.4)",
    "indent 99 mm; row wide(19.6)",
  )
  expect_no_strays(print(crowded + row)[0])
}

test "a count that's nearer to the dots of the next model is moved to its own" {
  page = print(`
    pen 20 mm; nib 90
    stroke post { (0, 2); (0, 0); measure height from end to start shift 1 }
    stroke bar { (0, 0); (-1, 0); measure width from (0, 1) to (-1.1, 1) }
    row bar, post
    `)[0]
  expect_no_strays(page)
  expect page.all("tie").is_empty()
}

test "no count strays among several models on a page" (lesson: Lesson) {
  for page in print(lesson.source() + "row s, s, s; row s") { expect_no_strays(page) }
}

// Each model's counts and then its ties, as they're printed.
fn places_in(page: Element) -> List<List<Text>> {
  page.all("model").map(model => {
    counts = model.counts()
    counts.map(count => "{count.text} at {count.get("x")},{count.get("y")}")
      + model.all("tie").map(tie => "tie {tie.get("d")}")
  })
}

test "a stray goes to the clearest place, or stays where it was and is tied" {
  [page] = print(`
    pen 5 mm; paper A5
    stroke apart {
      (0, 7); m: (0, 2); (0, 0)
      measure height from start to m shift 1
      measure height from start to end shift 2
    }
    stroke over {
      (0, 3); m: (0, 1); (0, 0)
      measure height from start to m shift 1
      measure height from start to end shift 1
      measure width from start to end shift 1
    }
    row apart
    row over
    `)
    else panic("one page")
  expect places_in(page) == [
    ["5 at 2.071,-40.917", "7 at 19.668,-23.669"],
    [
      "2 at 12.597,-13.062",
      "3 at 7.571,3.367",
      "0 at 4.536,-27.204",
      "tie M11.607,-13.509 7.071,-10.607",
    ],
  ]
}

test "a count that strays to the next model's dots is only moved within its own model's box" {
  [page] = print(`
    pen 25 mm; nib 90
    stroke a { (0, 0); (0, 1); measure width from (1, 1) to (-0.1, 1) }
    stroke b { (0, 0); (-1, 0); measure height from (0, 1) to (0, 1.1) }
    row a, b
    `)
    else panic("one page")
  expect places_in(page) == [["1.1 at 15.91,-54.303"], ["0.1 at -13,-36.775"]]
}

test "a count that strays to the next model's dots is tied if its box has no place for it" {
  [page] = print(`
    paper A3; pen 40 mm; nib 90
    stroke a { (0, 0); (0, 1); measure width from (-0.5, 0.5) to (-0.51, 0.5) }
    stroke b {
      (0, 0); (-1, 0)
      measure width from (0.5, 0) to (-0.5, 0)
      measure height from (0, 0) to (0, 0.1)
    }
    row a, b
    `)
    else panic("one page")
  expect places_in(page) == [
    ["0.01 at -28.567,-57.839"],
    ["1 at -3.216,31.58", "0.1 at 32.254,-1.748", "tie M29.284,-2.828 0,-2.828"],
  ]
}
