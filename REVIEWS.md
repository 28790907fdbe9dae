# Reviews

## 2027-01-09, at f371dd6

**No bug found.**

### Tried, on the built program
- 3,000 random lessons with gaps, joins, marks and measures, on every paper size, with pens from 0.1
  to 50 mm. Without an indent, each gave the same output as the build from before the indent. With
  one, 289 were refused for lack of room. In the rest, every line started within 0.1 mm of its
  place, no figure changed, touched another or left the paper, and both formats agreed.
- 4,000 random strokes with a fixed nib, read back from the SVG: points, headings, smoothness, holes
  in the ink, edges and gaps. All were within the stated tolerances.
- Wrong and odd `indent` lines, `indent` as a name, the ends of ranges, and titles with markup,
  control characters and Arabic.
- Saving through links, to a full disk, and over the source by other paths. A save that's cut short
  keeps the old sheet. Also closed streams, and piping reed into itself.
- 20,000 models in a row, a stroke of 10,000 points, and 52 rows stretched over the longest range.
  Each took under 2 s.

Not tried: showing or printing a sheet, since there was no browser.

### For the owner to decide
None of these breaks a stated rule, but each could hurt. The worst is first.

1. **A piped source can be lost.** `cat a.reed | reed - --format svg -o a.reed` replaces the source
   with its sheet, and exits with 0. NOTES.md names this gap. Should reed refuse to replace a file
   that isn't a sheet, or whose name ends in .reed?
2. **A small indent can put a count where a printer cuts it off, with no warning.**
   `indent 0 mm; stroke s { (0, 5); (0, 0); measure height from start to end shift 1.5 }; row s`
   puts the count about 1.2 mm from the paper's edge. This is the open question in NOTES.md.
3. **A decimal comma can draw the wrong letter, with no warning.** With
   `stroke boat(length, depth = 1)`, `row boat(1,5)` draws a boat 1 dot long, with a depth of 5. A
   teacher who writes Turkish may have meant 1.5. Should a comma between two digits be refused?
4. **Measures that overlap look like one, with too many dots.**
   `stroke s { (0, 0); (0, 5); measure height from start to end }` and
   `figure f { draw s; measure height from (0, 0.5) to (0, 5.5) }; row f` put ten dots in one column
   5.5 dots high, with two counts of 5. NOTES.md leaves it to the teacher to part them.
5. **A refusal can name the indent, but leave it out of the room that's needed.**
   `indent 100 mm; stroke s { (0, 1); (-47, 1) }; row s` "needs at least 201" mm. Yet on A4
   landscape, which has 273, it's refused again, and "needs at least 302". "At least" is true, but
   the first message sends the teacher to the wrong paper. With -46, it does count the indent.
6. **A stretched model's ink can be slightly wider than was asked.**
   `pen 20 mm; nib 90; stroke s(n) { (0.004, 1); (-n - 0.004, 1) }; row s(3 to 6) width 5` is
   141.65 mm wide, and five dots are 141.42. NOTES.md allows a hundredth of a dot.
7. **A heading may not look as it was written.** A title of six ﷽ isn't set smaller, though that sign
   is very wide in most fonts. A run of spaces is kept in the file, but nothing asks a browser to
   show more than one. Both were seen only in the file.

## 2027-01-09, a second look, at 5380ee9

**No bug found.** The code is the same as above, so this review looked elsewhere.

### Tried, on the built program
- 1,000 random strokes with a nib that turns and tapers, and with corners. Every sampled point of the
  sweep was in the ink, or within a thousandth of a dot of it.
- 3,000 random nested figures of straight strokes, with joins, gaps, marks, `bare` and named ends,
  half of them stretched. A separate model, written for this review, agreed on the points, the order,
  the dots, the counts, the chosen value and the nearest width in a refusal.
- 10,000 damaged copies of the three lessons. Each gave well-formed SVG, or a mistake with its line.
- Every character that a caption can hold, in both formats, and the direction of 7,911 first letters.
- Odd `--pen` values, options and file names, a source with a byte-order mark and CR LF, and 40 runs
  that save to one file at once.
- The deepest nesting, 100,000 definitions, 1,000 pens and 4,000 crowded measures. Each took under 4 s.
- Looking at letters.reed and lines.reed, drawn by a rough renderer that shows no text.

Still not tried: a real browser or printer, and so fonts and page breaks.

### For the owner to decide
These are new, and each is either allowed by README.md and NOTES.md or not covered by them.

1. **A count can stand beside another measure's dots, with nothing to tie it to its own.**
   `stroke s { (0, 7); m: (0, 2); (0, 0); measure height from start to m shift 1; measure height from start to end shift 2 }; row s`
   has a column of five dots, and one of seven to its right. Both counts are on the right of the
   seven, and the 5 is the nearer. The dots themselves are right. Of 4,800 pairs of parallel
   measures, one or more dots apart, about a tenth had a count nearer to the other measure, though
   none had both. It also happens in words.reed with `--pen 0.5`. Should a count that's been moved
   get a thin line to its dots, as a stroke's number has to its stroke?
2. **`reed a.reed > a.reed` says that "the sheet would overwrite its source", when the source is
   already empty.** NOTES.md names this gap, and reed can't prevent the loss. But "would" tells the
   teacher that her file is safe.
3. **A mistake in a range doesn't say at which value it happens.**
   `stroke s(n) { (0, 0); (-4, 0); (-n, 0) corner; (-n, 2) }; row s(3 to 12) width 8` is refused with
   "this point is the same as the one before it". That's true at only one of the 91 values, 4.
4. **A name can hide a direction, with no warning.**
   `stroke s(left = 2) { (0, 1) heading left; (-4 - left, 1) heading left }; row s` heads at 2
   degrees, and not 180, so the stroke sets off the wrong way. NOTES.md allows it.
5. **A mark can lie on the next letter's ink, with no warning,** since a gap ignores marks:
   `stroke s { (0, 0); (-4, 0) }; figure a { draw s; draw s at (-3, 0) mark }; figure f { draw a; draw s gap 1 }; row f`.
6. **`title "שלום!"` is set from left to right.** NOTES.md says so under "Other rules", but its rule 9
   promises the direction of the first letter, with no exception.
