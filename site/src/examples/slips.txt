Title: Spot the Slips
Note: Three things are wrong here. Click a problem to go to it.
Sizes: S (M, L)
Cast on 19 (24, 27) sts.

Rows 1-2: knit.
Row 3 (RS): k2, *yo, k2tog; rep from * to last st, k1.
Row 4: k2, p15 (20, 21), k2.
Row 5: k2, m1L, k to last 2 sts, m1R, k2. 21 (26, 29) sts
Row 6: k2, p to last 2 sts, k2.
Row 7: k2, [yo, ssk, k2] 4 (5, 6) times, k4 (4, 3).
Row 8: knit.
