// Chooses the value in a range that brings a model nearest to its width, without passing it.
import ./dots { Exact, Number }
import ./expression { Scope }
import ./figure { Figure }
import ./interpreter { Library }
import ./mistakes { Mistake }
import ./syntax { Argument, Call, ModelLine, Range, Stretch }

const step: Number = 0.1
const max_span = 100

// A mistake in what a call draws, and the value of its range that was being tried.
pub data FailedTry { value: Number, mistake: Mistake }

// Draws a row's model, which is stretched if it has a range.
pub fn draw(library: Library, line: ModelLine) -> Figure {
  Stretch { range, width } = line.stretch else return library.draw(line.call)
  scope = Scope { sheet: library.constants }
  tries = values(scope.number(range.from), scope.number(range.to)) catch RangeError(error) {
    fail Mistake {
      at: range.from.at,
      message: match error {
        :backward => "this range runs backward"
        :too_long => "a range can span at most {max_span}"
      },
    }
  }

  limit = scope.number(width)

  // A mistake in the row's own call is the same at every value, so it isn't blamed on one.
  library.check(with_value(copy line.call, range, tries[0]))

  best_of(library, line.call, range, tries, limit) catch Misfit(misfit) {
    (how, nearest): (Str, Exact) = match misfit {
      :too_wide(narrowest) => ("wider", narrowest)
      :too_narrow(widest) => ("narrower", widest)
    }

    fail Mistake {
      at: line.call.name.at,
      message: "'{line.call.name.text}' is {how} than {dots.show(limit)} dots over its whole range: "
        + "the nearest width is {dots.show(nearest)}",
    }
  }
}

// The call as it would be written by hand, with this value in place of its range.
fn with_value(take call: Call, range: Range, value: Number) -> Call {
  argument = Argument { label: range.label, value: expression.literal(value, range.from.at) }
  call.arguments.insert(range.position, argument)
  call
}

// Every value is run, so a mistake at any value is reported. The best is then run again, which
// saves keeping a thousand figures.
fn best_of(library: Library, call: Call, range: Range, tries: [Number], limit: Exact) -> Figure {
  // A stretched model is never wider than was asked.
  claim if succeeds { result.width() <= limit }

  widths = tries.map(value => {
    library.draw(with_value(copy call, range, value)).width() catch mistake {
      fail FailedTry { value, mistake }
    }
  })

  library.draw(with_value(call, range, tries[choose(widths, limit)]))
}

type RangeError = backward | too_long

// The values to try, smallest first.
fn values(from: Number, to: Number) -> List<Number> {
  claim succeeds == (0 <= to.units - from.units <= 10_000_000)

  // They go up by tenths, as far as they can without passing `to`.
  claim if succeeds {
    result.size > 0
      and every i, value in result { value.units == from.units + i * 10_000 and value <= to }
      and from.units + result.size * 10_000 > to.units
  }

  if to < from { fail RangeError.backward }
  if to - from > max_span { fail RangeError.too_long }
  List.filled_by((to - from).units / step.units + 1, i => Number(from + step * i))
}

// Each has the nearest width that can be had.
type Misfit = too_wide(Exact) | too_narrow(Exact)

// Returns the position of the best width. The widths can be in any order.
fn choose(widths: [Exact], limit: Exact) -> Size {
  require widths.size > 0

  // It's refused just when every width is on the same side of the limit.
  claim fails == (every each in widths { each > limit } or every each in widths { each < limit })

  // It's the widest that doesn't pass the limit, and the first of those.
  claim if succeeds {
    result < widths.size and widths[result] <= limit and every i, each in widths {
      each > limit or each < widths[result] or (each == widths[result] and i >= result)
    }
  }

  narrowest = widths.min() else panic("there's a width")
  widest = widths.max() else panic("there's a width")
  if narrowest > limit { fail Misfit.too_wide(narrowest) }
  if widest < limit { fail Misfit.too_narrow(widest) }

  best = widths.filter(each => each <= limit).max() else panic("the narrowest fits")
  widths.find(best) else panic("it's one of them")
}
