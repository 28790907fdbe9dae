# Notes

## Rules that must always hold
1. My stroke passes through every point that I state, in my order, at my direction and nib angle.
2. Strokes that I join meet exactly at their anchors, and joining doesn't change their shapes.
3. A stroke's or a figure's own measures, and whatever draws it, agree on where its `start` and `end`
   are.
4. The gap between my letters' ink is the one that I asked for, within a fiftieth of a dot, with any
   pen, and spacing never lifts a letter or changes its shape.
5. Every stroke is numbered once, and no mark comes before a stroke of the body. The body and the
   marks are each in the order that I wrote them, and a part drawn as a mark keeps its own order.
6. Another pen scales every stroke and every dot together. Nothing is shrunk to fit the paper.
7. A length of five dots is shown with exactly five measuring dots, and so for any whole number.
   Every count of dots is nearest to its own dots, or tied to them.
8. A stretched model is never wider than I asked.
9. Every figure that I ask for is on the paper, whole and clear of its neighbors, with the rows and
   their models in the order that I wrote them. If that can't be, I'm told which line is at fault.
10. With an indent, my lines start at the place that I asked for, within a tenth of a millimeter,
    with any pen. An indent never changes a figure's shape, size, stroke numbers or dots, though it
    may change where a stray count stands, or whether it's tied.
11. My titles and captions keep every character that I wrote. They run from right to left if their
    first letter is Arabic, and otherwise from left to right.
12. A mistake never costs me my source file, or the sheet that I made before, and saving a sheet
    never replaces a file by a name that ends in `.reed`.

## Other rules

### Reading a lesson
- Any of Unicode's line breaks ends a line, and counts in a message's line number.
- Outside quotes, invisible characters such as a direction mark or a non-joiner are ignored, even
  inside a name or a number. So two names that differ only by them are the same name.
- The digit beside a decimal comma can be part of a name or of a decimal, so `boat(x1,5)` and
  `boat(0.5,2)` are refused too.
- Definitions can come in any order, but a `let` or a label has to come before its use in the same
  block. A measure can use any name in its block.
- A definition that no row leads to is read but not run. Reading it finds a range, a decimal comma,
  or a `gap` with `at` or `with`, but not a missing body.
- A name in a stroke or a figure hides the same name at the top level, or a direction such as `left`.
- A value without a label goes to the parameter at its position, even after a value that has one.
- Inside its own block, only a measure can use the `start` or `end` that the pen gives it. If the
  block gives that name to a number or a part, a measure that uses it as a point is refused, though
  joins and callers still get the pen's point.

### Strokes, edges and ranges
- The nib turns by the difference as written: from 350 to 10 is 340 degrees back, and not 20 forward.
- An outline is drawn just outside the ink, 0.2 mm thick, and is a hairline where the touch is 0.
  Lines, stroke numbers and counts are the same size for every pen, to stay legible.
- Even a figure that's only ever drawn as a mark needs a body.
- An edge is that of the ink as it's drawn, which is within a thousandth of a dot of the true curve.
  One that's halfway between two hundredths is rounded outward. A part's edges are found where its
  own points put it, before its `gap` moves it.
- The number after `gap` or `width` isn't rounded, so a model 10 dots wide is too wide for
  `10 / 3 * 3`. A gap is refused if the move or a moved point would pass ±10000.
- A range's ends may be equal, and its end is only tried if a step of 0.1 lands on it. Only the value
  that's chosen has to fit the paper.
- Of mistakes at several values of a range, the one at the smallest is reported. One in the row's own
  call, such as a wrong label, names no value.

### Measures and counts
- A measure runs between the points that the teacher names, on the nib's middle. So the ink reaches
  up to half a nib past the last dot.
- A measure is counted to the nearest hundredth of a dot, so `5 / 3 * 3` is shown as five dots. One
  of no length shows just the count 0.
- Measures that overlap are drawn where they're stated, and the teacher parts them with `shift`. If
  they lie on one another, their counts are tied.
- A stroke number or a count is never put on a whole measuring dot, or on another number or count.
- A count is a stray unless its own dots are nearer, by over 0.003 mm, than any others on the page,
  including other models'. A piece's middle is halfway along the piece.
- A stray takes the free place where other dots are the most times as far as its own. Places are
  tried half a millimeter apart, and the count's middle has to be within the 10 mm. A place isn't
  free if the model would then be too large for the page, with its caption and indent, and a count
  that strays only to another model's dots is moved within its own model's room. With no free place,
  it stays where it was first put, and its tie ends in the middle of its nearest dot.

### Pages
- Each model is traced at least once, on a new line or page if need be. More tracings fill the line.
- A figure's room includes the baseline, and figures on one line share a baseline. A figure starts a
  new line if it would make its line too wide, or too tall for the page.
- A caption stays with its row's first model, so the two have to fit on a page together.
- A page for letter paper is 215 by 279 mm, which is just inside the paper.
- An indent goes by the rounded edge, unless that's more than 0.09 mm from the ink, as it can be with
  a pen over 12.7 mm. Then it goes by the ink itself, to keep rule 10.
- An indent is never changed to make room, and a sheet that doesn't fit is refused at the figure's
  call. A figure's room is rounded up to whole millimeters from its origin, so that can happen up to
  1.5 mm early. The width in a refusal with an indent counts nothing right of the figure's edge.
- A figure whose points alone are too large isn't drawn, so its refusal goes by them, and it may take
  more room than that says, on either side.

### Titles and captions
- In finding the first letter, a tatweel (U+0640) counts as an Arabic one, and a vowel sign or a
  direction mark isn't one.
- In estimating the width, an accent or a vowel sign counts as nothing, and a wide character, as in
  Chinese, counts double. A capital is one of Unicode's uppercase letters, in any alphabet.
- An .svg file can't hold most control characters, so it shows one as U+FFFD.
