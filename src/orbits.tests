test "a range is two numbers in order, or one" {
  expect Range.parse("701-720") == Range { first: 701, last: 720 }
  expect Range.parse("70") == Range { first: 70, last: 70 }
  expect Range.parse(each("", "-", "7-", "-7", "9-8", "1-2-3", "a-b", "1-9223372036854775808"))
    is none
}

test "orbits are given out lowest first, until all are busy" {
  var lot = Lot(Range { first: 701, last: 703 })
  expect lot.assign(0) == 701
  expect lot.assign(1) == 702
  expect lot.assign(2) == 703
  expect lot.assign(3) is none

  lot.release(703)
  lot.release(701)
  expect lot.assign(4) == 701
  expect lot.assign(5) == 703
  expect lot.assign(6) is none
}

test "a range may be as wide or as high as numbers go" {
  top = Int.max_value()
  var wide = Lot(Range { first: 0, last: top }), high = Lot(Range { first: top, last: top })
  expect wide.assign(0) == 0
  expect high.assign(0) == top
  expect high.assign(1) is none
}

test "a restored call keeps its orbit until it's released, however high that is" {
  top = Int.max_value()
  var lot = Lot(Range { first: 0, last: top })
  for holder, orbit in [1, 2, 4, top] { lot.restore(Orbit(orbit), Size(holder)) }
  lot.release(4)
  expect lot.assign(4) == 0
  expect lot.assign(5) == 3
  expect lot.assign(6) == 4

  lot.release(top)
  lot.release(2)
  expect lot.assign(7) == 2
  expect lot.assign(8) == 5
}
