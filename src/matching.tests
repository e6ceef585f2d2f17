const bus = Load { seats: 4, kilos: 20 }
const trike = Load { seats: 2, kilos: 20 }
const mule = Load { kilos: 100 }

test "each customer in turn is offered the smallest bike that's left" {
  two_children = Load { seats: 2 }
  expect choose_loaners([two_children; 3], [bus, mule, trike]) == [some(2), some(0), none]
}

test "someone whom no bike fits doesn't hold up the line" {
  needs = [Load { seats: 1, kilos: 21 }, Load { kilos: 101 }, Load { kilos: 100 }]
  expect choose_loaners(needs, [bus, mule]) == [none, none, some(1)]
}

test "of two bikes of one size, the first is offered" {
  expect choose_loaners([Load { seats: 1 }], [trike, trike]) == [some(0)]
}

test "there may be no bikes, or nobody waiting" {
  expect choose_loaners([trike], []) == [none]
  expect choose_loaners([], [trike]).is_empty()
}
