import ../share/helpers { listed, three }

test "a new order is carried only as it was asked for" {
  (base, wanted) = (three(), three().reversed())
  expect is_same_change(base, wanted, base, wanted)
  expect not is_same_change(base, wanted, base, base)
  expect not is_same_change(base, base, base, wanted)
  expect not is_same_change(base, wanted, base[..2], wanted[1..])
}

test "an added farm keeps its name and figures" {
  (base, wanted) = (three()[..2], three())
  expect is_same_change(base, wanted, base, wanted)
  for added in [
    Farm { ..wanted[2], name: "Z" },
    Farm { ..wanted[2], acres: 5 },
    Farm { ..wanted[2], travel: 0 },
  ] {
    expect not is_same_change(base, wanted, base, base + [added])
  }
}

test "a change isn't the same if it would start from another figure, or its farm has gone" {
  (base, wanted) = (three(), listed([(10, 20), (6, 0), (9, 60)]))
  expect not is_same_change(base, wanted, listed([(10, 20), (6, 0), (5, 60)]), wanted)
  expect not is_same_change(base, wanted, base[..2], base[..2])
  expect not is_same_change(base, base[..2], wanted, base[..2])
}
