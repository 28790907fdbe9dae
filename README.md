# reed

A drawing language for calligraphy practice sheets. You write strokes as points, directions and nib
angles, measured in dots of the pen. `reed` chooses smooth curves through the points, sweeps a broad
nib along them, and draws each letter at true size: once as a model, with its stroke order and
measuring dots, and then as outlines to trace.

    stet build                                     # builds the program as tmp/main
    tmp/main examples/letters.reed -o letters.svg
    tmp/main examples/words.reed --pen 2.5 --pen 4 -o words.html

To print, open the .html file in a browser and print at 100%. The bar at the foot of each page
should measure 50 mm. An .svg file has the same pages, one below another. The exit code is 1 for a
mistake in the source, 2 for a wrong option or an unreadable file, and 3 if the sheet can't be saved.

## The language

    title "Be"
    pen 3 mm

    stroke tooth {
      (-0.2, 2) nib 60
      (0, 0.75) heading down - 25 nib 70
    }

    stroke boat(length) {
      (0, 0.75)
      belly: (2.1 - length, 0) heading left
      (-length, 1.7) heading up touch 0.1
      measure width from start to end shift 2.3
    }

    stroke nokta { (-0.25, 0.25) nib 45; middle: (0, 0); (0.25, -0.25) }

    figure be(length = 5) {
      head: draw tooth
      body: draw boat(length) at head.end
      draw nokta with middle at (-length / 2, body.belly.y - 1.4)
    }

    row "Short and long" be, be(length: 9)

A point is `(x, y)` in dots, with x to the right and y up from the baseline. A dot is the square that
the pen makes, counted from tip to tip. Angles are in degrees, counterclockwise from the right, and
`right`, `up`, `left` and `down` are 0, 90, 180 and 270. Numbers and points can be worked out with
`+ - * /`, and a point has `.x` and `.y`. Names can be in any alphabet. `#` starts a comment, and `;`
ends a line.

A **stroke** is one movement of the pen. Each line is a point, which `name:` names, and then any of:

| Word | Meaning |
|-|-|
| `heading 200` | The direction of travel there. Without it, the smoothest one is chosen. |
| `corner` | The pen may turn sharply. A heading there is the direction in which it leaves. |
| `nib 60` | The angle of the nib's edge. The nib turns to it from the point before, and then keeps it. |
| `touch 0.3` | How much of the nib is on the paper, from 0 to 1, to taper a tail. It changes as `nib` does. |

A **figure** puts strokes and other figures together, in the order that they're to be written.

| Line | Meaning |
|-|-|
| `body: draw boat(5)` | Draws it where its points say. Its named points are then `body.belly` and so on. |
| `draw boat(5) with belly at P` | Moves it so that its `belly` is on the point P. `at P` alone joins its `start`. |
| `draw boat(5) at P bare` | Leaves out its measures. |
| `exit: body.end` | Names a point, for other figures to join. |

Both can have parameters, `let name = value` lines and measures. Both have the points `start` and
`end`, where the pen first lands and last lifts, unless you give those names to other points.

`measure height from A to B` stacks dots straight up or down from A. `width` lays them across, and
`length` along the line to B. `shift 2` moves them two dots aside: right for a height, up for a
width, and to the left of the way from A to B for a length. A fraction is shown as a hollow piece of
a dot.

| At the top level | Meaning | Default |
|-|-|-|
| `row "caption" be, be(9)` | Models from right to left, and tracings of them. The caption can be left out. | |
| `title "Meşk"` | The heading of each page. | none |
| `pen 2 mm, 3.5 mm` | The sheet is set once for each pen. `--pen` replaces these. | 3 mm |
| `paper A3 landscape` | A3, A4, A5 or letter. | A4 |
| `nib 65` | The angle that strokes start with. | 70 |
| `let tall = 7` | A value for the whole sheet. | |

## What's proved, and what's tested

Proved, for any points:
- A stroke's curve runs from each of its points to the next, and the middle of the nib stands on
  every one.
- When a join is accepted, the anchor lands exactly on its target. The strokes' points, the measures
  and the other anchors all move by the same amount, and headings and nib angles stay as they were.
- A measure that spans a whole number of dots gets exactly that many, and no piece of another, with
  any pen.
- A part's strokes are added after the earlier ones, and a figure's strokes are numbered from 1 in
  that order.
- The step that spaces figures along a line, and lines down a page, keeps them in order, apart and
  within the room that it's given.
- The sheet isn't saved or printed until all of it has been drawn without a mistake.

Only tested: reading and running the language, and which joins are accepted; smoothness, headings and
nib angles; that the outline covers what the nib swept; that another pen scales everything together,
and that dots lie tip to tip; the figures' sizes and their places on the page; the SVG and HTML text;
and that a failed run keeps the source and the old sheet. Printing from a browser hasn't been tried.
