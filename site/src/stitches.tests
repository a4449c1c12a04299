fn from_behind(basic: Basic) -> Text { Stitch.basic(basic).seen_from_front(:back).short() }

test "a decrease that's purled on the back leans as its knitted partner does" {
  expect [Basic.p2tog, :ssp, :p3tog, :sssp, :s2pp].map(from_behind)
    == ["k2tog", "ssk", "k3tog", "sk2p", "s2kp"]
}

test "yarn that's held toward the knitter on a back row is behind the fabric" {
  expect from_behind(:slip_in_front) == "sl wyib"
}

test "a hole is a hole from either side" { expect from_behind(:yarn_over) == "yo" }

test "a cable that's crossed on the back shows its other strand on top" {
  worked = Stitch.cable(Cable {
    lean: :left,
    over: Strand { width: 1 },
    under: Strand { width: 2, is_purled: true },
  })

  expect worked.short() == "1/2 LPC"
  expect worked.seen_from_front(:back).short() == "2/1 LPC"
  expect worked.seen_from_front(:back).meaning() == "knit 2 crossing left over purl 1"
}

fn changing_by(change: Int) -> Text {
  Basic.all.filter(basic => basic.makes - basic.uses == change).map(basic => basic.short).join(" ")
}

test "each stitch changes the count as a knitter would expect" {
  expect changing_by(-2) == "k3tog p3tog sk2p sssp s2kp s2pp"
  expect changing_by(-1) == "k2tog p2tog ssk ssp k2tog tbl p2tog tbl BO"
  expect changing_by(1) == "yo m1 m1p m1R m1Rp m1L m1Lp kfb pfb CO"
  expect changing_by(2) == "kyok pyop"
}

// The stitches that use and make just so many loops.
fn turning(uses: Int, makes: Int) -> Text {
  Basic.all
    .map(basic => Stitch.basic(basic))
    .filter(stitch => stitch.uses() == uses and stitch.makes() == makes)
    .map(stitch => stitch.short())
    .join(", ")
}

test "every stitch uses and makes the loops that a knitter would expect" {
  expected = [
    (1, 1, "k, p, k tbl, p tbl, sl, sl wyib, sl wyif, MB"),
    (0, 1, "yo, m1, m1p, m1R, m1Rp, m1L, m1Lp, CO"),
    (1, 2, "kfb, pfb"),
    (1, 3, "kyok, pyop"),
    (2, 1, "k2tog, p2tog, ssk, ssp, k2tog tbl, p2tog tbl"),
    (3, 1, "k3tog, p3tog, sk2p, sssp, s2kp, s2pp"),
    (1, 0, "BO"),
  ]
  for (uses, makes, names) in expected { expect turning(uses, makes) == names }

  // A stitch that's added to the table has to be added here too.
  expect expected.sum(((_, _, names)) => names.count(",") + 1) == Basic.all.size
}

test "every stitch has the other face that a knitter would expect" {
  expect Basic.all
      .filter(basic => Stitch.basic(basic).is_purled())
      .map(basic => "{basic.short}: {from_behind(basic)}")
    == [
      "p: k", "p tbl: k tbl", "sl wyif: sl wyib", "m1p: m1", "m1Rp: m1R", "m1Lp: m1L", "pfb: kfb",
      "pyop: kyok", "p2tog: k2tog", "ssp: ssk", "p2tog tbl: k2tog tbl", "p3tog: k3tog",
      "sssp: sk2p", "s2pp: s2kp",
    ]
  expect Basic.all.filter(basic => from_behind(basic) == basic.short).map(basic => basic.short)
    == ["sl", "MB", "yo", "CO", "BO"]
}
