# reed

`reed` makes practice sheets for calligraphy with a broad pen. It's for a teacher who measures her
letters in dots of the pen, and wants the same lesson for pens of different widths.

You write a **lesson**: a text file that gives each stroke as points, directions and nib angles.
`reed` chooses a smooth curve through the points, and sweeps the nib along it. It draws each letter
at true size, once as a **model**, with its stroke order and its measuring dots, and then as
**tracings**, which are outlines for a student to fill.

## Your first sheet

Save this lesson as `be.reed`, in this folder. It draws the letter be from three strokes.

```reed
title "Be"
pen 3 mm

stroke tooth {
  (-0.2, 2) nib 60
  (0, 0.75) heading down - 25 nib 70
}

stroke boat(length) {
  (0, 0.75)
  belly: (2.1 - length, 0) heading left
  (-length, 1.7) heading up touch 0.1
  measure width from start to end shift 2.3
}

stroke nokta { (-0.25, 0.25) nib 45; middle: (0, 0); (0.25, -0.25) }

figure be(length = 5) {
  head: draw tooth
  body: draw boat(length) at head.end
  draw nokta with middle at (-length / 2, body.belly.y - 1.4) mark
}

row "Short and long" be, be(length: 9)
```

Each `stroke` lists the points that the pen passes through, in dots. The `figure` joins the boat to
the end of the tooth, and puts the letter's dot under it. The `row` asks for the letter twice, five
dots long and nine dots long.

Build the program, which needs the Stet toolchain, and then run it on the lesson:

```sh
stet build
tmp/main be.reed -o be.html
```

Open `be.html` in a browser. It has one A4 page, with the two models on the right and their tracings
to the left. Each model has its strokes numbered from 1 to 3, and a row of red measuring dots above
it, five for the first and nine for the second. Print the page at 100%. The bar at its foot should
then measure 50 mm, and if it doesn't, the printer has scaled the page.

To set the same lesson for two other pens, each on its own page, name their widths in millimeters:

```sh
tmp/main be.reed --pen 2.5 --pen 4 -o pens.html
```

The folder examples/ has three longer lessons. letters.reed has single letters, words.reed joins
letters into words, and lines.reed spaces and stretches whole lines.

## The language

A point is `(x, y)` in dots, with x to the right and y up from the baseline. A **dot** is the square
that the pen makes, counted from tip to tip, so it's the pen's width times √2. Angles are in
degrees, counterclockwise from the right, and `right`, `up`, `left` and `down` are 0, 90, 180 and
270. Numbers and points can be worked out with `+ - * /`, and a point has `.x` and `.y`.

Names can be in any alphabet. `#` starts a comment, and `;` ends a line. Otherwise a line goes on
after a comma, and inside parentheses.

A decimal is written with a point. Between a call's values, a comma with a digit directly on each
side is a mistake, so write `boat(1.5)` or `boat(1, 5)`. A point can be `(0,5)`, even inside a call.

### Strokes

A **stroke** is one movement of the pen. Each of its lines is a point, and a **label** such as
`belly:` gives the point a name. Any of these words can follow the point:

| Word | Meaning |
|-|-|
| `heading 200` | The direction of travel there. Without it, the smoothest one is chosen. |
| `corner` | The pen may turn sharply. A heading there is the direction in which it leaves. |
| `nib 60` | The angle of the nib's edge. The nib turns to it from the point before, and then keeps it. |
| `touch 0.3` | How much of the nib is on the paper, from 0 to 1, to taper a tail. It changes as `nib` does. |

### Figures

A **figure** puts strokes and other figures together, in the order that they're to be written. Each
one that it draws is a **part** of it.

| Line | Meaning |
|-|-|
| `body: draw boat(5)` | Draws it where its points say. Its named points are then `body.belly` and so on. |
| `draw boat(5) with belly at P` | Moves it so that its `belly` is on the point P. `at P` alone joins its `start`. |
| `draw be gap 1` | Moves it sideways, so that its right edge is one dot left of this figure's left edge so far. |
| `draw boat(5) at P bare` | Leaves out its measures. |
| `draw nokta at P mark` | Makes its strokes marks. `mark` goes last, before or after any `bare`. |
| `exit: body.end` | Names a point, for other figures to join. |

**Marks** are a letter's dots and vowel signs, and they stay marks in whatever draws the figure. The
other strokes are its **body**, and it has to have one. A model's body is numbered first, and then
its marks, each in the order written. A part that's drawn as a mark keeps the order that it has by
itself.

A figure's **reach** is how far left and right its body's ink goes. Its **edges** are that reach to
the nearest hundredth of a dot, and its **width** is from edge to edge. Marks, measures, numbers and
the outline's thickness don't count. A negative `gap` tucks a letter in. A part with both `gap` and
`mark` is placed by its own edges, and then becomes a mark. A `gap` needs some body before it, and
can't go with `at` or `with`.

Strokes and figures can have parameters, with or without defaults, and `let name = value` lines. A
call gives its values in order, as in `be(9)`, or by label, as in `be(length: 9)`.

Both also have the points `start` and `end`, where the pen first lands and last lifts in the body,
unless the stroke or the figure gives those names to other points, by a label, a `let` or a
parameter. Giving them to anything but a point, or at the top level, doesn't move the ends.

### Measures

A stroke or a figure can have **measures**. `measure height from A to B` stacks dots straight up or
down from A. `width` lays them across, and `length` along the line to B. `shift 2` moves them two
dots aside: right for a height, up for a width, and to the left of the way from A to B for a length.
A fraction is shown as a hollow **piece** of a dot.

A measure's **count** stands beside its dots, and says how many there are. If that leaves it no
nearer to them than to another measure's, going from its middle to the nearest dot's or piece's
middle, it's a **stray**. A stray is moved to the other side of its dots, or past an end. If no such
place is free within 10 mm of their outline, a thin dark line **ties** it to them. A count of 0 is
never moved or tied.

### The sheet

These lines go at the top level of a lesson, outside any stroke or figure.

| Line | Meaning | Default |
|-|-|-|
| `row "caption" be, be(9)` | Models from right to left, and tracings of them. The caption can be left out. | |
| `row bab(stretch: 3 to 12) width 20` | A model that's stretched to 20 dots. | |
| `title "Meşk"` | The title of each page. | none |
| `pen 2 mm, 3.5 mm` | The sheet is set once for each pen. `--pen` replaces these. | 3 mm |
| `paper A3 landscape` | A3, A4, A5 or letter. | A4 |
| `indent 15 mm` | Every line starts this far from the right margin. | none |
| `nib 65` | The angle that strokes start with. | 70 |
| `let tall = 7` | A value for the whole sheet. | |

To **stretch** a model, give one of its values as a **range**, and a `width` after the call. Of 3,
3.1, 3.2 and so on up to 12, `reed` takes the value that makes the model widest without passing that
width, and the smallest if several do. It's the same for every pen. Each model in a row can have its
own range, which needs no label, and all three numbers can be worked out. If every value is too
wide, or every one too narrow, the message gives the nearest width that can be had. A mistake in the
figure is reported at whichever value it happens, with that value and the line on which its row
starts.

With an **indent**, the first figure on every line, model or tracing, has its right edge that far
from the right end of the baseline, with any pen. So lines of one width stand one under another. The
other figures follow at their usual distances, as many as fit. Marks, measures and numbers don't
count, so with a small indent they can stand in the 12 mm margin. Take care: a printer may cut off
what's within about 5 mm of the paper's edge. It's a mistake if a line's first figure would run off
the right of the paper, or past the left margin, and the message says how much room it needs, with
the indent. Without an indent, a line's first figure is set against the margin with all its marks,
measures and numbers.

A title or a caption lies against the right margin. It's set from right to left if its first letter
is in the Arabic script, and otherwise from left to right, even in Hebrew. Digits, spaces and
punctuation aren't letters. One that's too long for its line is set smaller. The font can't be
known, so widths are estimated: a capital letter counts as wide as the font's size, and most other
characters as 0.7 of it. A very wide font may still pass the margin.

### Limits

- A number is from -10000 to 10000, and is exact to five decimal places. Products and quotients are
  rounded to that.
- A pen is from 0.1 to 50 mm wide, an indent is from 0 to 100 mm, and an angle is from -360 to 360.
- A stroke needs two points or more, and no point may be the same as the one before it.
- A figure has at most 999 strokes, with its marks, and any number of measures.
- Calls nest at most 100 deep, and no figure may draw itself.
- A range can't run backward or span more than 100, and a call can have only one.
- Nothing is shrunk to fit the paper. A figure that's too large for a page is a mistake.

## The command

`reed` reads the lesson that you name, or its standard input if you name `-`.

| Option | Meaning |
|-|-|
| `-o FILE`, `--out FILE` | Saves the sheet there. Without it, the sheet goes to standard output. |
| `-p MM`, `--pen MM` | Uses this pen in place of the lesson's. It can be repeated. |
| `--format svg`, `--format html` | Chooses the format. Without it, the name after `-o` has to end in .svg or .html, and standard output gets SVG. |

An .html file prints page by page. An .svg file has the same pages, one below another.

The exit code is 1 for a mistake in the lesson, whose message gives the line and the column. It's 2
for a wrong option or an unreadable file, and 3 if the sheet can't be saved.

`reed` won't save a sheet over its own source, or to a name that ends in `.reed`, in any capitals,
or through a link to such a name. It says why, changes no file, and exits with 2. Two ways to lose a
lesson remain: a source with another ending that's piped in and named after `-o`, and the shell's
`> a.reed`, which empties the file before `reed` starts.

## What's proved, and what's only tested

Stet's compiler proves claims about the code. Each proof here covers one step of the work, such as a
join or the layout, and holds for any input to that step, unless the step panics or never ends. Two
things are only tested throughout: that those steps are run with what your lesson says, and that
their results are written correctly as SVG.

**Strokes.** It's proved that a stroke's curve and its dashed route run from each of its points to
the next, and that the middle of the nib stands on every one. The ink is worked out as polygons, and
a drawing is proved to have all of each stroke's polygons and no others. It's only tested that they
cover the paper that the nib swept, and that the curve is smooth and keeps your headings and nib
angles.

**Joins.** It's proved that a join puts the part's named point exactly on its target. All the part's
points and measures move by the same amount, and its headings and nib angles stay as they were. A
join is proved to be accepted if the name exists, and the move and the moved points are within
±10000. It's only tested that a `draw` line joins the points that it names, and that the curve
between the points keeps its shape.

**Ends.** When a stroke's or a figure's ends are set, a point that it has itself named `start` or
`end` is proved to become that end. It's only tested that the ends are otherwise the pen's, in the
body, that every stroke and figure has them set, and that its measures and its callers use them.

**Gaps.** Given the reach of the two inks, it's proved that a part is set within a hundredth of a
dot of the gap that you asked for, and that each edge is the hundredth that's nearest to the reach.
The whole part moves sideways by one amount, with its headings and nib angles as they were, and is
accepted if the move and the moved points are within ±10000. Finding the reach, and keeping it up to
date as parts are moved and added, is only tested. So is that a `draw` line uses the gap that it
states, from the body so far, that the curves keep their shapes, and that the printed gap is within
a fiftieth of a dot with any pen.

**Stroke order.** It's proved that a part's body is added after the body so far, and its marks after
the marks, and that a part that's added as a mark goes whole after the marks, body first. A drawing
is proved to number each stroke once, from 1, with the body before the marks. It's only tested that
the word `mark` adds a part as a mark, and that the numbers and the arrows go in the right places.

**Pens.** It's proved that the ink, the routes' points and the measuring dots all go through the
same conversion from dots to millimeters. It's only tested that this conversion follows the pen's
width, and gives the true size.

**Measuring dots.** It's proved that a measure that spans a whole number of dots gets exactly that
many, and no piece of another, with any pen. Any other length is counted to the nearest hundredth,
and gets that count's whole dots, and a piece if something is left over. Adding a part to a figure
is proved to keep its measures. It's only tested that the dots lie tip to tip along the measure, and
that no other measure hides them. The size of a piece, the printed count and `bare` are only tested
too.

**Counts.** Given the distances to the dots, it's proved that any count but 0 is tied to one of its
own dots unless all other dots are farther away. Moving and tying counts are proved to change
nothing else in a drawing. Measuring those distances, for every model on the page, is only tested.
So is that only strays move, to a free place within 10 mm, that a count is only tied if there's no
such place, and that its tie starts at the count and can be seen.

**Stretching.** It's proved that a range gives every tenth from its start to its end, and is only
refused if it runs backward or spans more than 100. Given the width at each value, the first of the
widest that fit is proved to be chosen, and that choice only fails if all are too wide or all too
narrow. The model's width, as `reed` measures it, is proved never to pass the one that you asked
for. That width is between rounded edges, so the ink can be a hundredth of a dot wider. Measuring it
is only tested. So is that the model is drawn with the chosen value, that the range and the width
are the row's, that a message gives the nearest width, and that stretching is fast.

**Pages.** The layout works on boxes, where a figure's box is the room that it takes. It's proved to
place every box as a model and as a tracing, within the area that it's given, and touching no other.
It only refuses a box that wouldn't fit a page by itself, with any indent and with the caption of a
row's first model, and it says which. It's only tested that a box holds its whole figure, that
captions are shown, and that the area is on the paper and inside the margins, apart from the right
one if there's an indent. A figure that's far too large is refused before the layout, and that's
only tested, as are the width and the line in any refusal.

**Rows.** It's proved that the layout keeps its rows in order, down each page and from page to page.
A row's models come once each and in order, from right to left and then line by line, before its
tracings. It's only tested that the layout is given the rows and models as you wrote them, and that
the pages are printed as it arranged them.

**Indents.** Given the place where each figure has to be when it starts a line, it's proved that the
layout puts every line's first figure exactly there, and each box after it 7 mm from the one before.
Working out that place, to a tenth of a millimeter, is only tested. So is that a line takes as many
figures as fit, and that each figure is printed as it is without an indent, in both formats, apart
from its stray counts.

**Titles and captions.** Nothing is proved about these. Their characters, direction, place and size
are tested, in both formats.

**Your files.** It's proved that no file is changed except by saving the sheet, and that the name
that it's saved to never ends in `.reed`, in any capitals. Nothing is saved or printed until the
whole sheet has been drawn without a mistake, and the check against overwriting the source has
passed. It's only tested that this check protects the source, whether that's reached by name, by a
link, or as standard input or output, and that a link to a `.reed` name is refused. It's also only
tested that the sheet is what's written, in the file that you named, that a failed save leaves the
old sheet or the new one, and that the messages and exit codes are right. While the program runs,
the limits in package.stet let it open only the source, the file after `--out`, and its standard
input and output.

To test the printed sheet, src/viewer.tests reads the SVG and the HTML back into shapes on a page,
and src/printed_*.tests compare those with generated lessons. Marks, gaps and stretches are also
compared with the same sheets set by hand. Showing or printing a sheet in a browser hasn't been
tried.

To check it all, run `stet prove --thorough`, and then `stet test --thorough --scripts`. NOTES.md
has the rules that must always hold, and the finer points that this page leaves out.
