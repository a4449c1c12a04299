fn from_behind(basic: Basic) -> Text { Stitch.basic(basic).seen_from_front(:back).short() }

test "a decrease that's purled on the back leans as its knitted partner does" {
  expect [Basic.p2tog, :ssp, :p3tog, :sssp, :s2pp].map(from_behind)
    == ["k2tog", "ssk", "k3tog", "sk2p", "s2kp"]
}

test "yarn that's held toward the knitter on a back row is behind the fabric" {
  expect from_behind(:slip_in_front) == "sl wyib"
}

test "a hole is a hole from either side" { expect from_behind(:yarn_over) == "yo" }

test "a cable that's crossed on the back shows its other strand on top" {
  worked = Stitch.cable(Cable {
    lean: :left,
    over: Strand { width: 1 },
    under: Strand { width: 2, is_purled: true },
  })

  expect worked.short() == "1/2 LPC"
  expect worked.seen_from_front(:back).short() == "2/1 LPC"
  expect worked.seen_from_front(:back).meaning() == "knit 2 crossing left over purl 1"
}

fn changing_by(change: Int) -> Text {
  Basic.all.filter(basic => basic.makes - basic.uses == change).map(basic => basic.short).join(" ")
}

test "each stitch changes the count as a knitter would expect" {
  expect changing_by(-2) == "k3tog p3tog sk2p sssp s2kp s2pp"
  expect changing_by(-1) == "k2tog p2tog ssk ssp k2tog tbl p2tog tbl BO"
  expect changing_by(1) == "yo m1 m1p m1R m1Rp m1L m1Lp kfb pfb CO"
  expect changing_by(2) == "kyok pyop"
}
