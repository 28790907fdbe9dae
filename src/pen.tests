import ./nib
import ./samples { knot }

test "the nib is as wide on paper as the pen" {
  pen = Pen { width: each(0.1, 3, 50) }
  [a, b] = nib.sweep([knot(0, 0), knot(0, 1)])[0].tips()
  expect (pen.on_paper(a) - pen.on_paper(b)).length().is_near(F64(pen.width), 1e-9)
}
