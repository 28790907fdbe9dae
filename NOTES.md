# Notes

## Open questions
- **How long is a dot?** The spec doesn't say. Here a dot is the square that the pen makes when it's
  pulled by its own width. Dots stand on a corner and are counted tip to tip, as in a meşk, so one
  dot of length is the pen's width times √2.
- **Is a stroke measured along the nib's middle, or around its ink?** Here a measure runs between
  two points that the teacher names, and the middle of the nib passes through a stroke's points. So
  the ink reaches up to half a nib past the last dot.

## Rules that must always hold
1. My stroke passes through every point that I state, in my order, at my direction and nib angle.
2. Strokes that I join meet exactly at their anchors, and joining doesn't change their shapes.
3. Another pen scales every stroke and every dot together. Nothing is shrunk to fit the paper.
4. A length of five dots is shown with exactly five measuring dots, and so for any whole number.
5. The strokes are numbered in the order that I wrote them.
6. Every figure that I ask for is on the paper, whole, and clear of its neighbors. If that can't be,
   I'm told which line is at fault.
7. A mistake never costs me my source file, or the sheet that I made before.
