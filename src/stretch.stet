// Chooses the value in a range that brings a model nearest to its width, without passing it.
import ./dots { Exact, Number }

const step: Number = 0.1
pub const max_span = 100

pub type RangeError = backward | too_long

// The values to try, smallest first.
pub fn values(from: Number, to: Number) -> List<Number> {
  claim succeeds == (0 <= to.units - from.units <= 10_000_000)

  // They go up by tenths, as far as they can without passing `to`.
  claim if succeeds {
    result.size > 0
      and every i, value in result { value.units == from.units + i * 10_000 and value <= to }
      and from.units + result.size * 10_000 > to.units
  }

  if to < from { fail RangeError.backward }
  if to - from > max_span { fail RangeError.too_long }
  List.filled_by((to - from).units / step.units + 1, i => Number(from + step * i))
}

// Each has the nearest width that can be had.
pub type Misfit = too_wide(Exact) | too_narrow(Exact)

// Returns the position of the best width. The widths can be in any order.
pub fn choose(widths: [Exact], limit: Exact) -> Size {
  require widths.size > 0

  // It's refused just when every width is on the same side of the limit.
  claim fails == (every each in widths { each > limit } or every each in widths { each < limit })

  // It's the widest that doesn't pass the limit, and the first of those.
  claim if succeeds {
    result < widths.size and widths[result] <= limit and every i, each in widths {
      each > limit or each < widths[result] or (each == widths[result] and i >= result)
    }
  }

  narrowest = widths.min() else panic("there's a width")
  widest = widths.max() else panic("there's a width")
  if narrowest > limit { fail Misfit.too_wide(narrowest) }
  if widest < limit { fail Misfit.too_narrow(widest) }

  best = widths.filter(each => each <= limit).max() else panic("the narrowest fits")
  widths.find(best) else panic("it's one of them")
}
