// Words and lines on a printed sheet, compared with the same strokes set by hand.
import ./pages
import ./sheet
import ./tokens

fn print(source: Str) -> Text { pages.as_svg(sheet.read(source)) }

const letters = `
  paper A5
  nib 45
  stroke elif { (0, 5); (0, 0) }
  stroke bar(length) { (0, 0); (-length, 0) }
  stroke nokta { (-0.25, 0.25); (0.25, -0.25) }
  stroke rise { (0, 0); (0, 4) };
  `

test "a word's dots are numbered after its letters, and no join lands on one" {
  word = `
    pen 5 mm
    figure be { draw bar(3); draw nokta at (-1.5, -1) mark }
    figure nun { draw nokta at (-1.5, 2) mark; draw bar(3) }
    figure bina {
      a: draw be
      b: draw nun at a.end
      draw rise at b.end
      measure width from start to end shift -3
    }
    row bina
    `
  by_hand = `
    pen 5 mm
    figure bina {
      draw bar(3); draw bar(3) at (-3, 0); draw rise at (-6, 0)
      draw nokta at (-1.5, -1); draw nokta at (-4.5, 2)
      measure width from (0, 0) to (-6, 4) shift -3
    }
    row bina
    `
  expect print(letters + word) == print(letters + by_hand)
}

test "a mark takes room on the page" {
  figure = "figure f \{ draw elif; draw nokta at {each("(0, 900)", "(-900, 0)")} mark }; row f"
  expect print(letters + figure) fails tokens.Mistake { message, .. }
    and message.contains("'f' needs at least")
}
