# Letters joined into words, with a keşide that stretches. It's set for two pens.
title "Mürekkebat"
pen 3 mm, 5 mm
paper A4 landscape

stroke nokta {
  (-0.25, 0.25) nib 45
  middle: (0, 0)
  (0.25, -0.25)
}

stroke tooth {
  (-0.2, 2) nib 60 touch 0.8
  (0.1, 1.3) touch 1
  (0, 0.75) heading down - 25 nib 70
}

# The line from one letter to the next.
stroke keşide(length) {
  (0, 0.75)
  belly: (-length * 0.65, 0.1) heading left
  (-length, 0.75)
  measure width from start to end shift 2.3
}

# An elif at the end of a word is written upward.
stroke rising_elif(height = 6) {
  (0, 0)
  (-0.3, 1.2) heading up + 4 nib 55
  (-0.6, height) heading up + 5 nib 50
  measure height from start to end shift -2
}

stroke boat(length) {
  (0, 0.75)
  (-1.1, 0.3) heading left + 12
  (2.1 - length, 0) heading left
  (0.25 - length, 0.55) nib 75 touch 0.9
  (-length, 1.7) heading up - 12 touch 0.1
  measure width from start to end shift 2.3
}

figure be(length = 6) {
  head: draw tooth
  draw boat(length) at head.end
  draw nokta with middle at (-length / 2, -1.4) mark
}

figure ba(stretch = 3) {
  head: draw tooth
  line: draw keşide(stretch) at head.end
  elif: draw rising_elif at line.end
  draw nokta with middle at (-0.8, -1.2) mark
  foot: elif.start
}

figure bab(stretch = 3) {
  first: draw ba(stretch)
  draw be with start at first.foot + (-3.8, 1.25) bare
}

row "Bâ با" ba, ba(stretch: 9)
row "Bâb باب" bab(5)
