Title: Horseshoe Lace Scarf
Sizes: S (M, L)
Cast on 33 (43, 53) sts.

# Border
Rows 1-4: *k1, p1; rep from * to last st, k1.

# Lace
Row 1 (RS): k4, p2, k1, *yo, k3, sk2p, k3, yo, k1; rep from * to last 6 sts, p2, k4.
Row 2 and all WS rows: p4, k2, p to last 6 sts, k2, p4.
Row 3: 2/2 RC, p2, k1, *k1, yo, k2, sk2p, k2, yo, k2; rep from * to last 6 sts, p2, 2/2 LC.
Row 5: k4, p2, k1, *k2, yo, k1, sk2p, k1, yo, k3; rep from * to last 6 sts, p2, k4.
Row 7: 2/2 RC, p2, k1, *k3, yo, sk2p, yo, k4; rep from * to last 6 sts, p2, 2/2 LC.
Repeat rows 1-8 1 (2, 2) more times.
