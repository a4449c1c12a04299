Title: Eyelet Triangle Shawl
Cast on 7 sts.

Row 1 (RS): k2, [yo, k1] 3 times, yo, k2. (11 sts)
Row 2 and all WS rows: k2, p to last 2 sts, k2.
Row 3: k2, [yo, k3, yo, k1] twice, k1. (15 sts)
Row 5: k2, [yo, k2, MB, k2, yo, k1] twice, k1. (19 sts)
Row 7: k2, [yo, k1, k2tog, yo, k1, yo, ssk, k1, yo, k1] twice, k1. (23 sts)
Row 9: k2, [yo, k1, k2tog, yo, k3, yo, ssk, k1, yo, k1] twice, k1. (27 sts)
Row 11: k2, [yo, k4, yo, s2kp, yo, k4, yo, k1] twice, k1. (31 sts)
Row 13: k2, [yo, k2, MB, k7, MB, k2, yo, k1] twice, k1. (35 sts)
Row 15: k2, [yo, k1, (k2tog, yo) 3 times, k1, (yo, ssk) 3 times, k1, yo, k1] twice, k1. (39 sts)
Bind off.
