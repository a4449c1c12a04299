Title: Twisted Cable Hat
Sizes: Baby (Child, Adult)
Cast on 56 (72, 88) sts and join in the round.

# Brim
Rnds 1-5: *k1 tbl, p1; rep from * around.

# Body
Rnds 1, 2 and 4: *p2, k4, p2; rep from * around.
Rnd 3: *p2, C4B, p2; rep from * around.
Repeat rnds 1-4 2 (4, 6) more times.

# Crown
Rnd 1: *p2tog, k4, p2tog; rep from * around. 42 (54, 66) sts
Rnd 2: *p1, k4, p1; rep from * around.
Rnd 3: *p1, ssk, k2tog, p1; rep from * around. 28 (36, 44) sts
Rnd 4: *p1, k2, p1; rep from * around.
Rnd 5: *k2tog, ssk; rep from * around. 14 (18, 22) sts
Rnd 6: k2tog around. 7 (9, 11) sts
