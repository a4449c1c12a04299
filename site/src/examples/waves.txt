Title: Old Shale Blanket
Sizes: Doll (Pram, Cot)
Cast on 40 (94, 130) sts.

Row 1 (RS): knit.
Row 2: k2, p to last 2 sts, k2.
Row 3: k2, *k2tog 3 times, [yo, k1] 6 times, k2tog 3 times; rep from * to last 2 sts, k2.
Row 4: knit.
Repeat rows 1-4 4 (20, 30) more times.
