Title: Baby's Set-in Sleeve
Sizes: 3 mo (6 mo, 12 mo, 18 mo, 2 yr)
Cast on 22 (26, 26, 30, 34) sts.

# Cuff
Row 1 (RS): k2, *p2, k2; rep from * to end.
Row 2: p2, *k2, p2; rep from * to end.
Repeat rows 1-2 once more.

# Arm
Row 1 (RS): k2, m1L, k to last 2 sts, m1R, k2. (2 sts increased)
Row 2 and all WS rows: purl.
Row 3: knit.
Repeat rows 1-4 2 (3, 4, 4, 5) more times. 28 (34, 36, 40, 46) sts

# Cap
Row 1 (RS): BO 2 (3, 3, 4, 4), k to end.
Row 2: BO 2 (3, 3, 4, 4), p to end. 24 (28, 30, 32, 38) sts
Row 3: k1, ssk, k to last 3 sts, k2tog, k1.
Row 4: p1, p2tog, p to last 3 sts, ssp, p1.
Repeat rows 3-4 3 (4, 4, 4, 5) more times. 8 (8, 10, 12, 14) sts
Bind off.
