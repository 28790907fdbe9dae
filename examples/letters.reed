# A first lesson in the manner of sülüs. The shapes are a starting point, and not a master's hand.
title "Sülüs meşki · Müfredat"
pen 3 mm
nib 70

# The dot itself: the pen is pulled by its own width.
stroke nokta {
  (-0.25, 0.25) nib 45
  middle: (0, 0)
  (0.25, -0.25)
}

# The barb at the head of a tall letter.
stroke zülfe {
  (0, 0) nib 50
  (0.45, -0.6) touch 0.9
  (0.75, -1.4) touch 0.05
}

stroke upright(height = 7) {
  top: (0, height) heading down + 6 nib 50
  (0.27, height * 0.45) nib 55
  (0.3, 1.4) heading down - 2 touch 0.9
  foot: (0.1, 0) touch 0.2
  measure height from top to foot shift -1.6
}

figure elif(height = 7) {
  body: draw upright(height)
  draw zülfe at body.top
}

stroke tooth {
  (-0.2, 2) nib 60 touch 0.8
  (0.1, 1.3) touch 1
  (0, 0.75) heading down - 25 nib 70
}

# The two ends keep their shapes, and only the middle stretches.
stroke boat(length) {
  (0, 0.75)
  (-1.1, 0.3) heading left + 12
  belly: (2.1 - length, 0) heading left
  (0.25 - length, 0.55) nib 75 touch 0.9
  (-length, 1.7) heading up - 12 touch 0.1
}

figure be(length = 6) {
  head: draw tooth
  body: draw boat(length) at head.end
  draw nokta with middle at (-length / 2, -1.4) mark
  measure width from body.start to body.end shift 2.3
}

stroke neck(height) {
  (-0.35, height) heading down + 20 nib 55
  (0, 0) heading down nib 60
}

stroke çanak(width = 5, depth = 2.5) {
  (0, 0) heading down nib 60
  bottom: (-width * 0.6, -depth) heading left nib 70
  flank: (-width, -depth * 0.45) heading up nib 75 touch 0.8
  (0.45 - width, 0.4) touch 0.1
}

figure nun {
  head: draw neck(1.5)
  bowl: draw çanak at head.end
  draw nokta with middle at (-2.4, 1.3) mark
  measure width from bowl.start to bowl.flank shift -3.9
  measure height from bowl.start to bowl.bottom shift 1.4
}

figure lam {
  stem: draw neck(6)
  draw zülfe at stem.start
  draw çanak at stem.end
  measure height from stem.end to stem.start shift 1.6
}

stroke kaşık {
  (0, 0) heading down nib 60
  (-1.4, -1.9) nib 65
  (-3, -2.3) nib 70 touch 0.8
  (-4, -1.9) touch 0.1
}

figure ra {
  head: draw neck(1.5)
  tail: draw kaşık at head.end
  measure width from tail.start to tail.end shift -3.6
}

row "Elif ا" elif
row "Be ب, ve keşideli be" be, be(length: 11)
row "Nun ن" nun
row "Ra ر, lam ل" ra, lam
