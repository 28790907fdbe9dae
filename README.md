# reed

A drawing language for calligraphy practice sheets. You write strokes as points, directions and nib
angles, measured in dots of the pen. `reed` chooses smooth curves through the points, sweeps a broad
nib along them, and draws each letter at true size: once as a model, with its stroke order and
measuring dots, and then as outlines to trace.

    stet build                                     # builds the program as tmp/main
    tmp/main examples/letters.reed -o letters.svg
    tmp/main examples/words.reed --pen 2.5 --pen 4 -o words.html
    tmp/main examples/lines.reed -o lines.html

To print, open the .html file in a browser and print at 100%. The bar at the foot of each page
should measure 50 mm. An .svg file has the same pages, one below another. The exit code is 1 for a
mistake in the source, 2 for a wrong option or an unreadable file, and 3 if the sheet can't be saved.

`reed` won't save a sheet over its own source, or to a name that ends in `.reed`, in any capitals, or
through a link to such a name. It says why, changes no file, and exits with 2. Two ways to lose a
lesson remain: a source with another ending that's piped in and named after `-o`, and the shell's
`> a.reed`, which empties the file before `reed` starts.

## The language

    title "Be"
    pen 3 mm

    stroke tooth {
      (-0.2, 2) nib 60
      (0, 0.75) heading down - 25 nib 70
    }

    stroke boat(length) {
      (0, 0.75)
      belly: (2.1 - length, 0) heading left
      (-length, 1.7) heading up touch 0.1
      measure width from start to end shift 2.3
    }

    stroke nokta { (-0.25, 0.25) nib 45; middle: (0, 0); (0.25, -0.25) }

    figure be(length = 5) {
      head: draw tooth
      body: draw boat(length) at head.end
      draw nokta with middle at (-length / 2, body.belly.y - 1.4)
    }

    row "Short and long" be, be(length: 9)

A point is `(x, y)` in dots, with x to the right and y up from the baseline. A dot is the square that
the pen makes, counted from tip to tip. Angles are in degrees, counterclockwise from the right, and
`right`, `up`, `left` and `down` are 0, 90, 180 and 270. Numbers and points can be worked out with
`+ - * /`, and a point has `.x` and `.y`. Names can be in any alphabet. `#` starts a comment, and `;`
ends a line. Otherwise a line goes on after a comma, and inside parentheses.

A decimal is written with a point. Between a call's values, a comma with a digit directly on each
side is a mistake, so write `boat(1.5)` or `boat(1, 5)`. A point can be `(0,5)`, even inside a call.

A **stroke** is one movement of the pen. Each line is a point, which `name:` names, and then any of:

| Word | Meaning |
|-|-|
| `heading 200` | The direction of travel there. Without it, the smoothest one is chosen. |
| `corner` | The pen may turn sharply. A heading there is the direction in which it leaves. |
| `nib 60` | The angle of the nib's edge. The nib turns to it from the point before, and then keeps it. |
| `touch 0.3` | How much of the nib is on the paper, from 0 to 1, to taper a tail. It changes as `nib` does. |

A **figure** puts strokes and other figures together, in the order that they're to be written.

| Line | Meaning |
|-|-|
| `body: draw boat(5)` | Draws it where its points say. Its named points are then `body.belly` and so on. |
| `draw boat(5) with belly at P` | Moves it so that its `belly` is on the point P. `at P` alone joins its `start`. |
| `draw be gap 1` | Moves it sideways, so that its right edge is one dot left of this figure's left edge so far. |
| `draw boat(5) at P bare` | Leaves out its measures. |
| `draw nokta at P mark` | Makes its strokes marks. `mark` goes last, before or after any `bare`. |
| `exit: body.end` | Names a point, for other figures to join. |

**Marks** are dots and vowel signs, and they stay marks in whatever draws the figure. The other
strokes are its **body**, and it has to have one. A model's body is numbered first, and then its
marks, each in the order written. A part that's drawn as a mark keeps the order that it has by itself.

A figure's **edges** are the leftmost and rightmost reach of its body's ink, each to the nearest
hundredth of a dot, and its **width** is from edge to edge. Marks, measures, numbers and the
outline's thickness don't count. A negative `gap` tucks a letter in. A part with both `gap` and `mark`
is placed by its own edges, and then becomes a mark. A `gap` needs some body before it, and can't go
with `at` or `with`.

Strokes and figures can have parameters, `let name = value` lines and measures. Both have the points
`start` and `end`, where the pen first lands and last lifts in the body, unless the stroke or the
figure gives those names to other points, by a label, a `let` or a parameter. Giving them to anything
but a point, or at the top level, doesn't move the ends.

`measure height from A to B` stacks dots straight up or down from A. `width` lays them across, and
`length` along the line to B. `shift 2` moves them two dots aside: right for a height, up for a
width, and to the left of the way from A to B for a length. A fraction is shown as a hollow piece of
a dot.

A measure's **count** stands beside its dots. If that leaves it no nearer to them than to another
measure's, going from its middle to the nearest dot's or piece's middle, it's moved to their other
side or past an end. If no such place is free within 10 mm of their outline, a thin dark line ties it
to them. A count of 0 is never moved or tied.

| At the top level | Meaning | Default |
|-|-|-|
| `row "caption" be, be(9)` | Models from right to left, and tracings of them. The caption can be left out. | |
| `row bab(stretch: 3 to 12) width 20` | A model that's stretched to 20 dots. | |
| `title "Meşk"` | The heading of each page. | none |
| `pen 2 mm, 3.5 mm` | The sheet is set once for each pen. `--pen` replaces these. | 3 mm |
| `paper A3 landscape` | A3, A4, A5 or letter. | A4 |
| `indent 15 mm` | Every line starts this far from the right margin, from 0 to 100 mm. | none |
| `nib 65` | The angle that strokes start with. | 70 |
| `let tall = 7` | A value for the whole sheet. | |

To **stretch** a model, give one of its values as a range, and a `width` after the call. Of 3, 3.1,
3.2 and so on up to 12, `reed` takes the value that makes the model widest without passing that
width, and the smallest on a tie. It's the same for every pen. Each model in a row can have its own
range, which needs no label, and all three numbers can be worked out. A range can't run backward or
span more than 100. If every value is too wide, or every one too narrow, the message gives the
nearest width that can be had. A mistake in the figure is reported at whichever value it happens,
with that value and the line on which its row starts.

With an **indent**, the first figure on every line, model or tracing, has its right edge that far
from the right end of the baseline, with any pen. So lines of one width stand one under another. The
other figures follow at their usual distances, as many as fit. Marks, measures and numbers don't
count, so with a small indent they can stand in the 12 mm margin. Take care: a printer may cut off
what's within about 5 mm of the paper's edge. It's a mistake if a line's first figure would run off
the right of the paper, or past the left margin, and the message says how much room it needs, with
the indent. Without an indent, a line's first figure is set against the margin with all its marks,
measures and numbers.

A title or a caption lies against the right margin. It's set from right to left if its first letter
is in the Arabic script, and otherwise from left to right, even in Hebrew. Digits, spaces and
punctuation aren't letters. One that's too long for its line is set smaller. The font can't be known,
so widths are estimated: a capital letter counts as wide as the font's size, and most other
characters as 0.7 of it. A very wide font may still pass the margin.

## What's proved, and what's tested

Each proof covers one step of the work, such as a join or the layout. It holds for any input to that
step, unless the step panics or never ends. For every rule, two things are only tested: that those
steps are run with what your source says, and that their results are written correctly as SVG.

Below, a figure's *box* is the room that it takes on the page, and its *reach* is how far left and
right its body's ink goes, before that's rounded to its edges.

| Rule in NOTES.md | Proved | Only tested |
|-|-|-|
| 1. Points | A stroke's curve and its dashed route run from each of its points to the next, and the middle of the nib stands on every one. The ink is worked out as polygons, and a drawing has all of each stroke's, and no others. | Smoothness, headings and nib angles. That those polygons cover what the nib swept. |
| 2. Joins | A join is accepted if its anchor exists, and the move and the moved points are within ±10000. The anchor then lands exactly on its target. The points, measures and other anchors move by the same amount, and headings and nib angles stay as they were. | That a `draw` line joins the anchor and the target that it names. That the curve between the points keeps its shape. |
| 3. Pens | The ink, the routes' points and the measuring dots go through the same conversion from dots to millimeters. | That this conversion follows the pen's width, and gives the true size. |
| 4. Dots | Adding a part to a figure keeps its measures. In a drawing, each measure that spans a whole number of dots gets exactly that many, and no piece of another, with any pen. Any other length is counted to the nearest hundredth, and gets that count's whole dots, and a piece if something is left over. | That the dots lie tip to tip along the measure, and that no other measure hides them. The size of a piece, the printed count, and `bare`. |
| 5. Order | A part's body is added after the body so far, and its marks after the marks. A part that's added as a mark goes whole after the marks, body first. A drawing numbers each stroke once, from 1: the body in that order, and then the marks. | That the word `mark` adds a part as a mark. Where the numbers and the arrows go. |
| 6. Pages | The layout places every figure's box as a model and as a tracing, within the area that it's given, and touching no other. It only refuses a box that wouldn't fit a page by itself, and says which. Fitting counts any indent, and the caption of a row's first model. | That a box holds its whole figure. That the area is inside the margins, apart from the right one if there's an indent, and is on the paper. That captions are shown. The quick refusal of a figure that's far too large, and a message's width and line. |
| 7. Files | No file is changed but by saving the sheet. It isn't saved or printed until all of it has been drawn without a mistake, and the check against overwriting the source has passed. | That this check really protects the source, whether it's reached by name, by a link, or as standard input or output. (It can't protect one that's piped in.) That what's written is the sheet, in the file that was named. That a failed save leaves the old sheet or the new one. |
| 8. Ends | When a stroke's or a figure's ends are set, a point that it has itself named `start` or `end` becomes that end. | That every stroke and figure has its ends set, and its measures and its callers then use them. That the ends are otherwise the pen's, in the body. |
| 9. Titles and captions | Nothing. | Their characters, direction, place and size, in both formats. |
| 10. Rows | The layout keeps the rows that it's given in order, down each page and from page to page. A row's models come once each and in order, from right to left and then line by line, before its tracings. | That it's given the rows and models as they're written, and that the pages are printed as it arranged them. |
| 11. Gaps | Given how far the two inks reach, a part is set at the gap that's asked for, within a hundredth of a dot. Its points, marks, measures and anchors all move sideways by one amount, and headings and nib angles stay as they were. It's accepted if the move and the moved points are within ±10000. An edge is the hundredth that's nearest to the reach. | Finding the reach, and keeping it up to date as parts are moved and added. That a `draw` line uses the gap that it states, from the body so far. That the curves keep their shapes, and the printed gap is within a fiftieth with any pen. |
| 12. Stretching | A range gives every tenth from its start to its end, and is only refused if it runs backward or spans more than 100. Given the width at each value, the widest that fits is chosen, and the first on a tie. That choice only fails if all are too wide or all too narrow. The model's width, as `reed` measures it, never passes the limit. | Measuring the width. (It's between rounded edges, so the ink can be a hundredth of a dot wider.) That the model is drawn with the chosen value, and so fills the width as well as it can. That the range and the limit are the row's. The nearest width in a message, and the speed. |
| 13. Indents | Given the place where each figure has to be when it starts a line, the layout puts every line's first figure exactly there, as a model or a tracing. Each box after it is 7 mm from the one before. | Working out that place from the indent, the edge and the pen, and so the tenth of a millimeter. That a line takes as many figures as fit. |
| 14. Indented figures | Nothing. | That each figure is printed as it is without an indent, in both formats. (A stray count may stand elsewhere, to stay on the page or away from a neighbor's dots.) |
| 15. Lessons | The name that a sheet is saved to never ends in `.reed`, in any capitals. | That a link to such a name is refused too. The message and the exit code. |
| 16. Counts | Moving counts changes nothing in a drawing but where they stand. Given the distances to the dots, a count gets a line to its own unless all the others are farther away. | Measuring those distances, and that every model on the page is counted in. That the line starts at its count, and shows. That only strays move, to a free place within 10 mm, and that one is only tied if there's none. |

To test the printed sheet, src/viewer.tests reads the SVG and the HTML back into shapes on a page,
and src/printed_*.tests compare those with generated sources, for rules 1 to 6, 9 to 11, 13, 14
and 16. Marks, gaps and stretches are also compared with the same sheets set by hand. Showing or
printing a sheet in a browser hasn't been tried.

Checked at run time: the limits in package.stet let the program open only the source, the file
after `--out`, and its standard input and output.
