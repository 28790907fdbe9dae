// What a sheet's figures are set in: the area between the margins, any indent, and one pen.
import ./edges { Reach }
import ./figure { Figure }
import ./layout { Area, Place }
import ./pen { Pen }
import ./sheet { Indent, Sheet }

// In millimeters. The title is above the area for figures, and the footer is below it.
pub const side_margin = 12
pub const top_margin = 24
const bottom_margin = 20

pub data Frame { area: Area, indent: Indent?, pen: Pen }

// An indent places a figure by its edge, so its marks and numbers may stand in the right margin.
pub fn Frame.new(sheet: Sheet, pen: Pen) -> Frame {
  (width, height) = sheet.paper.sides()
  area = Area {
    width: width - 2 * side_margin,
    height: height - top_margin - bottom_margin,
    overhang: if sheet.indent is none { 0 } else { side_margin },
  }

  Frame { area, indent: sheet.indent, pen }
}

// Where a figure's origin goes when it's first on a line. It's none if there's no indent, which
// saves sweeping the ink to find its edge.
pub fn Frame.start_of(self, figure: Figure) -> Place? {
  if @indent is none { none } else { @start_for_reach(figure.reach()) }
}

// A line's ink has to start within a tenth of a millimeter of its indent, even once it's printed.
const max_edge_error = 0.09

// The start that puts the right edge of this reach at the indent.
pub fn Frame.start_for_reach(self, reach: Reach) -> Place? {
  indent = try @indent
  (ink, rounded) = (F64(reach.right) * @pen.dot_size(), F64(reach.edges().right) * @pen.dot_size())

  // With the widest pen, an edge's rounding can come to 0.35 mm.
  edge = if (rounded - ink).abs() <= max_edge_error { rounded } else { ink }
  Place.from_float(F64(@area.width) - F64(indent) - edge, :half_even)
    else panic("an edge is finite")
}
