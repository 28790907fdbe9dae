# Two lines of words, set by the gaps between their ink, and stretched to one width.
title "Satır meşki"
pen 3 mm
indent 8 mm

let line_width = 40
let letter_gap = 0.8
let word_gap = 2.5

stroke nokta {
  (-0.25, 0.25) nib 45
  middle: (0, 0)
  (0.25, -0.25)
}

figure two_dots {
  draw nokta at (0.3, 0.25)
  draw nokta at (-0.8, 0.25)
  middle: (0, 0)
}

stroke üstün {
  (0.9, 0.45) touch 0.5
  middle: (0, 0)
  (-0.9, -0.45) touch 0.3
}

stroke tooth {
  (-0.2, 2) nib 60 touch 0.8
  (0.1, 1.3) touch 1
  (0, 0.75) heading down - 25 nib 70
}

# The line from one letter to the next.
stroke link(length) {
  (0, 0.75)
  (-length * 0.65, 0.1) heading left
  (-length, 0.75)
  measure width from start to end shift 2.3
}

stroke boat(length) {
  (0, 0.75)
  (-1.1, 0.3) heading left + 12
  (2.1 - length, 0) heading left
  (0.25 - length, 0.55) nib 75 touch 0.9
  (-length, 1.7) heading up - 12 touch 0.1
}

stroke elif {
  (0, 6.75) heading down + 6 nib 50
  (0.3, 1.4) heading down - 2 nib 55 touch 0.9
  (0.1, 0) touch 0.2
}

# An elif at the end of a word is written upward.
stroke rising_elif {
  (0, 0)
  (-0.3, 1.2) heading up + 4 nib 55
  (-0.6, 6) heading up + 5 nib 50
}

figure bowl {
  head: draw tooth
  draw boat(6) at head.end
}

figure be { draw bowl; draw nokta with middle at (-3, -1.4) mark }
figure te { draw bowl; draw two_dots with middle at (-3, 2.4) mark }

# The dot is a mark, so a join to this letter's `end` lands on its link.
figure first_be(length) {
  head: draw tooth
  draw link(length) at head.end
  draw nokta with middle at (-0.8, -1.2) mark
}

figure ba(length = 3) {
  letter: draw first_be(length)
  draw rising_elif at letter.end
}

figure bab(length = 3) { draw ba(length); draw be gap letter_gap }
figure baba(length = 3) { draw ba bare; draw ba(length) gap letter_gap }
figure at { draw elif; draw te gap letter_gap }

figure eb {
  first: draw elif
  draw üstün with middle at first.start + (-0.7, 1.3) mark
  draw be gap letter_gap
}

figure first_line(keşide) {
  draw baba bare
  draw bab(keşide) gap word_gap
  draw at gap word_gap
}

figure second_line(keşide) {
  draw eb
  draw at gap word_gap
  draw baba(keşide) gap word_gap
}

row "Baba, bâb, at" first_line(keşide: 3 to 15) width line_width
row "Eb, at, baba" second_line(keşide: 3 to 15) width line_width
