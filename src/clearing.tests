import vectors { vec2 }

const origin = vec2(0.0, 0.0)
const half = vec2(2.0, 2.0)

test "a box goes where it's wanted, unless something is drawn there" {
  var clearing = Clearing()
  clearing.avoid([vec2(-9.0, 4.0), vec2(9.0, 4.0)])
  expect (clearing.place(origin, vec2(1.0, 0.0), 5.0, half) - vec2(5.0, 0.0)).length() < 1e-9
  expect clearing.place(origin, vec2(0.0, 1.0), 5.0, half).y < 2.0
}

test "boxes for one spot never cover each other" {
  var clearing = Clearing(), placed = List<Vector>()
  for _ in 0..40 {
    center = clearing.place(origin, vec2(0.0, -1.0), 3.0, half)
    expect placed.all(other => (other - center).max_abs_component() >= 4.0)
    placed.push(center)
  }
}
