Title: Top-down Raglan Yoke
Note: The round begins at the back. Then come a sleeve, the front and the other sleeve.
Sizes: 3 mo (12 mo, 2 yr, 4 yr)
Cast on 40 (44, 48, 56) sts, place marker and join in the round.

# Neck
Rnds 1-3: *k1, p1; rep from * around.

# Yoke
Set-up rnd: *k14 (16, 16, 20), pm, k6 (6, 8, 8), pm; rep from * around.
Rnd 1: *k1, m1L, k to 1 st before m, m1R, k1, sm; rep from * around. (8 sts increased)
Rnd 2: knit.
Repeat rnds 1-2 6 (8, 9, 10) more times. 96 (116, 128, 144) sts
