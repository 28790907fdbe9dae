// Words and lines on a printed sheet, compared with the same strokes set by hand.
import ./dots { Number }
import ./mistakes { Mistake }
import ./printer { print, svg_of }
import ./samples { Sketch, Step, awkward, lines_example, words_example, written }

const letters = `
  paper A5
  nib 45
  stroke elif { (0, 5); (0, 0) }
  stroke bar(length) { (0, 0); (-length, 0) }
  stroke nokta { (-0.25, 0.25); (0.25, -0.25) }
  stroke rise { (0, 0); (0, 4) };
  `

test "a word's dots are numbered after its letters, and no join lands on one" {
  word = `
    pen 5 mm
    figure be { draw bar(3); draw nokta at (-1.5, -1) mark }
    figure nun { draw nokta at (-1.5, 2) mark; draw bar(3) }
    figure bina {
      a: draw be
      b: draw nun at a.end
      draw rise at b.end
      measure width from start to end shift -3
    }
    row bina
    `
  by_hand = `
    pen 5 mm
    figure bina {
      draw bar(3); draw bar(3) at (-3, 0); draw rise at (-6, 0)
      draw nokta at (-1.5, -1); draw nokta at (-4.5, 2)
      measure width from (0, 0) to (-6, 4) shift -3
    }
    row bina
    `
  expect svg_of(letters + word) == svg_of(letters + by_hand)
}

test "a mark takes room on the page" {
  figure = "figure f \{ draw elif; draw nokta at {each("(0, 900)", "(-900, 0)")} mark }; row f"
  expect svg_of(letters + figure) fails Mistake { message, .. }
    and message.contains("'f' needs at least")
}

test "letters are set by the gaps between their ink" {
  shapes = letters + "pen 5 mm; stroke tail(length) \{ (2, -1); (2 - length, -1) touch 0.2 };"
  measure = "measure width from a.end to c.end shift -2.5"
  spaced = "a: draw elif; draw tail(3) gap 1; c: draw elif gap 1 / 2"
  by_hand = "a: draw elif; draw tail(3) at (-1.5, -1); c: draw elif at (-5.3, 5)"
  expect svg_of(shapes + "figure f \{ {spaced}; {measure} }; row f")
    == svg_of(shapes + "figure f \{ {by_hand}; {measure} }; row f")
}

test "a negative gap tucks a letter in, and marks don't count toward a gap" {
  spaced = `
    pen 5 mm
    figure be { draw bar(2); draw nokta at (1, 2) mark }
    figure f { draw bar(4) at (0, -1); draw nokta at (-7, 4) mark; draw elif gap -3; draw be gap 1 }
    row f
    `
  by_hand = `
    pen 5 mm
    figure f {
      draw bar(4) at (0, -1); draw elif at (-1.5, 5); draw bar(2) at (-5.5, 0)
      draw nokta at (-7, 4); draw nokta at (-4.5, 2)
    }
    row f
    `
  expect svg_of(letters + spaced) == svg_of(letters + by_hand)
}

test "a gap is between the curves, and not their points" {
  shapes = `
    pen 5 mm
    paper A5
    stroke hook { (0, 3) heading left + 10; (0, 0) heading right }
    stroke bow { (0, 2) heading right; (0, -1) heading left };
    `
  expect svg_of(shapes + `figure f { draw hook; draw bow gap 0.5 }; row f`)
    == svg_of(shapes + `figure f { draw hook; draw bow at (-3.61, 2) }; row f`)
}

test "the printed gap is within a fiftieth of a dot with any pen, and no letter is lifted or bent" (
  sketches: [[Sketch; 2]; 2],
  thirds: Step,
) {
  pen: Number = each(0.1, 1.7, 12)
  (first, second) = (awkward(sketches[0]), awkward(sketches[1]))
  figure =
    "figure f \{ draw a; draw b gap {thirds} / 3 }; pen {pen} mm; paper A3 landscape; row f, b"
  printed = print(written("a", first) + written("b", second) + figure)
  [word, alone] = printed.flat_map(page => page.all("model")) else panic("two models")

  // The second letter's polygons come last.
  (rings, own_rings) = (word.only("ink").rings(), alone.only("ink").rings())
  cut = rings.size - own_rings.size
  xs = [rings[..cut], rings[cut..]].map(part => part.flat_map(ring => ring.map(point => point.x)))
  gap = (xs[0].min() else panic("it has ink")) - (xs[1].max() else panic("it has ink"))
  expect (gap / (F64(pen) * 2.0.sqrt())).is_near(F64(thirds) / 3.0, 0.02)

  (moved, own) = (word.all("route")[1].trails[0], alone.only("route").trails[0])
  shift = moved.points[0] - own.points[0]
  expect shift.y.is_near(word.origin.y - alone.origin.y, 0.0011)
  for curve in 0..own.handles.size {
    for t in [0.0, 0.3, 0.7, 1.0] {
      expect (moved.point_at(curve, t) - own.point_at(curve, t) - shift).length() < 0.003
    }
  }
}

const ba = `
  pen 5 mm, 4 mm
  figure ba(stretch) {
    k: draw bar(stretch)
    draw rise at k.end
    draw elif gap 1
    measure width from k.start to k.end shift -1.5
  }
  figure under(n) { draw bar(6); draw bar(9 - n) at (0, -2) };
  `

test "each model is stretched by one value for every pen, and a tie takes the smallest" {
  expect svg_of(letters + ba + "row ba(stretch: 3 to 12) width 9.37, under(2 to 8) width 6.55")
    == svg_of(letters + ba + "row ba(7.3), under(3)")
}

test "only the value that's chosen has to fit the paper" {
  expect svg_of(letters + ba + "row ba(1 to 101) width 9") == svg_of(letters + ba + "row ba(7)")
}

test "gap, mark, to and width still work as names" {
  shapes = `
    pen 5 mm
    stroke mark(width) { (0, 0); (-width, 0); measure width from start to end shift -1.5 };
    `
  named = `
    let gap = 1
    let to = 2
    figure sign { draw nokta at (-1, 5) mark; draw mark(to) at (0, 3) }
    figure f(width) {
      draw mark(width)
      draw sign gap gap mark bare
      draw elif gap gap bare
    }
    row f(to to to + 3) width 6
    `
  by_hand = `
    figure f {
      draw mark(4); draw elif at (-5.5, 5); draw mark(2) at (-5.5, 3) bare; draw nokta at (-6.5, 5)
    }
    row f
    `
  expect svg_of(letters + shapes + named) == svg_of(letters + shapes + by_hand)
}

// None of its marks reaches past its body, so all the ink can be measured.
test "the example's two lines are printed 40 dots wide, to within one step of their keşide" {
  models = print(lines_example).flat_map(page => page.all("model"))
  expect models.size == 2
  for model in models {
    xs = model.only("ink").rings().flat_map(ring => ring.map(point => point.x)).sorted_by(x => x)
    expect 39.89 < (xs[xs.size - 1] - xs[0]) / (3.0 * 2.0.sqrt()) < 40.01
  }
}

test "the example's bab has both of its letters numbered before their dots" {
  bab = print(words_example).flat_map(page => page.all("model"))[2]
  is_dot = bab.all("route").map(route => {
    trail = route.trails[0]

    // It's as long as the pen is wide.
    (trail.end() - trail.points[0]).length().is_near(3.0, 0.002)
  })

  expect is_dot == [false, false, false, false, false, true, true]
}
