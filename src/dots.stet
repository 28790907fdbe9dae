// Numbers and points, counted in dots of the pen. They're exact decimals, so that a join or a count
// of dots can't be off by a rounding error. Nothing here knows how wide the pen is.
import vectors { Vec2, vec2 }

pub type Exact = Decimal(5)

// Ten thousand dots of the finest pen are more than the largest paper holds.
pub type Number = Exact where -10_000 <= it <= 10_000

pub const units_per_dot = 100_000

// x runs to the right, and y runs up from the baseline.
pub data Point { x: Number, y: Number }

// Curves and outlines are worked out in floats, still in dots.
pub type Vector = Vec2<F64>

pub type ArithmeticError = too_large | division_by_zero

pub fn in_range(value: Exact) -> Number { Number.of(value) else fail ArithmeticError.too_large }

// Products and quotients are rounded to the nearest Number.
pub fn multiply(a: Number, b: Number) -> Number {
  in_range(Exact.mul(a, Exact(b), :half_even) else panic("a product of two Numbers fits"))
}

pub fn divide(a: Number, b: Number) -> Number {
  if b == 0 { fail ArithmeticError.division_by_zero }
  in_range(Exact.from_ratio(a.units, b.units, :half_even) else panic("a quotient of Numbers fits"))
}

pub fn Point.plus(self, other: Point) -> Point {
  Point { x: in_range(@x + other.x), y: in_range(@y + other.y) }
}

pub fn Point.minus(self, other: Point) -> Point {
  Point { x: in_range(@x - other.x), y: in_range(@y - other.y) }
}

pub fn Point.vector(self) -> Vector { vec2(F64(@x), F64(@y)) }

// The way to another point. It's subtracted before it's rounded to floats, so moving both points
// can't change it.
pub fn Point.way_to(self, other: Point) -> Vector { vec2(F64(other.x - @x), F64(other.y - @y)) }

// The unit vector at an angle in radians, counterclockwise from the right.
pub fn direction(angle: F64) -> Vector { vec2(angle.cos(), angle.sin()) }

// Prints a number as the teacher would write it: 2.5 and not 2.50000.
pub fn show(number: Exact) -> Text { "{number}".without_trailing_zeros() }

test "sums are exact" {
  expect Point { x: 0.1, y: 1 }.plus(Point { x: 0.2, y: -3 }) == Point { x: 0.3, y: -2 }
  expect Point { x: 0.3, y: 1 }.minus(Point { x: 0.2, y: 3 }) == Point { x: 0.1, y: -2 }
}

test "products and quotients round to the nearest number" {
  expect multiply(1.5, -2.5) == -3.75
  expect divide(2, 3) == 0.66667
  expect divide(2, -3) == -0.66667
}

test "an answer that's out of range is refused" {
  expect multiply(10_000, 10_000) fails :too_large
  expect divide(10_000, 0.00001) fails :too_large
  expect divide(1, 0) fails :division_by_zero
  expect Point { x: 10_000, y: 0 }.plus(Point { x: 0.00001, y: 0 }) fails :too_large
}

expect show(2.5) == "2.5"
expect show(-100) == "-100"
