// Something for the teacher to mend. Each `at` is a byte offset in her file.
pub data Mistake {
  at: Size,
  message: Text,
  causes: List<Cause> = [],  // What led there, innermost first.
}

// A cause is reported as its text, and then "on line" and the line that it's at.
pub data Cause { at: Size, text: Text }

pub fn Mistake.caused_by(self, at: Size, text: Str) -> Mistake {
  Mistake { ..self, causes: @causes + [Cause { at, text }] }
}
