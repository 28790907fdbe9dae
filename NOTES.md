# Notes

## Rules that must always hold
1. My stroke passes through every point that I state, in my order, at my direction and nib angle.
2. Strokes that I join meet exactly at their anchors, and joining doesn't change their shapes.
3. Another pen scales every stroke and every dot together. Nothing is shrunk to fit the paper.
4. A length of five dots is shown with exactly five measuring dots, and so for any whole number.
5. Every stroke is numbered once, and no mark comes before a stroke of the body. The body and the
   marks are each in the order that I wrote them, and a part drawn as a mark keeps its own order.
6. Every figure that I ask for is on the paper, whole, and clear of its neighbors. If that can't be,
   I'm told which line is at fault.
7. A mistake never costs me my source file, or the sheet that I made before.
8. A stroke's or a figure's own measures, and whatever draws it, agree on where its `start` and `end`
   are.
9. My titles and captions keep every character that I wrote. They run from right to left if their
   first letter is Arabic, and otherwise from left to right.
10. Rows and their models come in the order that I wrote them.
11. The gap between my letters' ink is the one that I asked for, within a fiftieth of a dot, with any
    pen, and spacing never lifts a letter or changes its shape.
12. A stretched model is never wider than I asked.
13. On a sheet with an indent, my lines start at the place that I asked for, within a tenth of a
    millimeter, with any pen.
14. An indent never changes a figure's shape, size, stroke numbers or dots. It may change where a
    stray count stands, or whether it's tied.
15. Saving a sheet never replaces a file by a name that ends in `.reed`.
16. Every count of dots is nearest to its own dots, or tied to them.

## Other rules
- A dot is the pen's width times √2: the square that the pen makes, counted from tip to tip.
- A measure runs between the points that the teacher names, on the nib's middle. So the ink reaches
  up to half a nib past the last dot.
- Measures that overlap are drawn where they're stated, and the teacher parts them with `shift`.
- There's no limit on the number of measures.
- Numbers are exact to five decimal places, from -10000 to 10000. Products and quotients are rounded.
- A measure is counted to the nearest hundredth of a dot, so `5 / 3 * 3` is shown as five dots. One
  of no length shows just the label 0.
- The digit beside a decimal comma can be part of a name or of a decimal, so `boat(x1,5)` and
  `boat(0.5,2)` are refused too.
- Any of Unicode's line breaks ends a line, and counts in a message's line number.
- Outside quotes, invisible marks such as a direction mark or a non-joiner are ignored, even inside a
  name or a number. So two names that differ only by them are the same name.
- A pen is from 0.1 to 50 mm wide, and an angle is from -360 to 360.
- The nib turns by the difference as written: from 350 to 10 is 340 degrees back, and not 20 forward.
- A stroke needs two points or more, and no point may be the same as the one before it.
- A figure has from 1 to 999 strokes, with its marks. Calls nest at most 100 deep, and none may draw
  itself.
- Every figure needs a body, even one that's only ever drawn as a mark.
- An edge is that of the ink as it's drawn, which is within a thousandth of a dot of the true curve.
  One that's halfway between two hundredths is rounded outward.
- A part's edges are found where its own points put it, before its `gap` moves it. A gap isn't
  rounded, and is refused if the move or a moved point would pass ±10000.
- A model's width is between its rounded edges, so its ink can be up to a hundredth of a dot wider.
  The number after `width` isn't rounded: a model 10 dots wide is too wide for `10 / 3 * 3`.
- A range's end is only tried if a step of 0.1 lands on it. Its ends may be equal.
- Only the value that's chosen has to fit the paper. Of mistakes at several values, the one at the
  smallest is reported. One in the row's own call, such as a wrong label, names no value.
- Definitions can come in any order, but a `let` or a label has to come before its use in the same
  block. A measure can use any name in its block. A definition that no row reaches is read but not run.
  Reading it finds a range, a decimal comma, or a `gap` with `at` or `with`, but not a missing body.
- Inside its own block, only a measure can use the `start` or `end` that the pen gives it.
- If a block names a number or a part `start` or `end`, the name means that in its measures too, so
  one that uses it as a point is refused. Joins and callers get the pen's point.
- A value without a label goes to the parameter at its position, even after a value that has one.
- Where the touch is 0, the outline is still drawn, as a hairline.
- A name in a stroke or a figure hides the same name at the top level, or a direction such as `left`.
- Stroke numbers, counts and the thickness of lines are the same size for every pen, to stay legible.
  An outline is drawn just outside the ink, 0.2 mm thick.
- A stroke's number or a count is never put on a whole measuring dot, or on another number.
- A piece's middle is halfway along the piece. A count that's as near to another measure's dots as to
  its own, within 0.003 mm, is a stray. So measures that lie on one another have their counts tied.
- Only strays are moved. Places are tried half a millimeter apart, and the count's middle has to be
  within the 10 mm. It takes the free place where other dots are the most times as far as its own.
- A place isn't free if the model would then be too large for the page, with its caption and indent.
- Other models' dots count too. A count that strays only to those is moved within its model's room.
- A tied count stays where it was first put, and its line ends in the middle of its nearest dot.
- Each model is traced at least once, on a new line or page if need be. More tracings fill the line.
- A figure's room includes the baseline, and figures on one line share a baseline. A figure starts a
  new line if it would make its line too wide, or too tall for the page.
- An indent is never changed to make room. If a line's first figure would then pass the left margin,
  or the right edge of the paper, the sheet is refused at that figure's call. A figure's room is
  rounded up to whole millimeters from its origin, so that can happen up to 1.5 mm early.
- The width in a refusal counts the indent, and nothing right of the figure's edge. A figure whose
  points alone are too large isn't drawn, so its refusal goes by them, and it may take more room than
  that says, on either side.
- An indent goes by the rounded edge, unless that's more than 0.09 mm from the ink, as it can be with
  a pen over 12.7 mm. Then it goes by the ink itself, to keep rule 13.
- A caption stays with its row's first model, so the two have to fit on a page together.
- A page for letter paper is 215 by 279 mm, which is just inside the paper.
- At the start of a heading, a tatweel (U+0640) counts as an Arabic letter, and a vowel mark or a
  direction mark isn't a letter.
- An .svg file can't hold most control characters, so one in a heading is shown there as U+FFFD.
- In a heading's width, an accent or a vowel mark counts as nothing, and a wide character, as in
  Chinese, counts double. A capital is one of Unicode's uppercase letters, in any alphabet.
- The name after `--out` has to end in .svg or .html, unless `--format` is given.
