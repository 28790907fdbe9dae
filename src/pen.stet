// The one place where dots become millimeters.
import vectors { vec2 }
import ./dots { Exact, Vector }

// The width of the nib, in millimeters.
pub type Width = Exact where 0.1 <= it <= 50, "a pen is from 0.1 to 50 mm wide"

pub data Pen { width: Width }

// A dot is a square as wide as the pen, and it's counted across its diagonal.
pub fn Pen.dot_size(self) -> F64 { F64(@width) * 2.0.sqrt() }

// On paper, y runs down.
pub fn Pen.on_paper(self, point: Vector) -> Vector { vec2(point.x, -point.y).scale(@dot_size()) }
