// How the tests ask about a mistake, whichever step of the program finds it.
import ./mistakes { Mistake }

// Runs a step on the source. Returns the rest of the line from the place that the mistake points
// to, and then its message.
pub fn mistake_in<T>(source: Str, step: fn(Str) -> T fails Mistake) -> Text {
  _ = step(source) catch Mistake { at, message, .. } {
    return "{source[at..].cut('\n').0}: {message}"
  }

  "no mistake"
}
