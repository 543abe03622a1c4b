import ./samples { closet_of, draining, machine, on_mains }

test "the charge below the empty level isn't usable" {
  closet = Closet { ..closet_of([]), empty_at: 5 }
  expect charge_at(closet, 0, 55) == draining(180_000).charge
  expect charge_at(closet, 0, 3) == 0
}

test "a shutdown stretches the charge" {
  closet = closet_of([machine(900, 1s, [0]), machine(100, 1s, [0])])
  supplies = [draining(100_000), draining(100_000)]
  expect times_to_empty(closet, supplies, [forever, forever]) == [100s, forever]
  expect times_to_empty(closet, supplies, [50s, forever]) == [550s, forever]
  expect times_to_empty(closet, supplies, [50s, 60s]) == [forever, forever]
}

test "a machine with two supplies moves its whole load to the one that lasts" {
  closet = closet_of([machine(200, 1s, [0, 1])])
  expect times_to_empty(closet, [draining(1000), draining(5000)], [forever]) == [10s, 30s]
  expect times_to_empty(closet, [draining(0), draining(5000)], [forever]) == [0s, 25s]
  expect times_to_empty(closet, [draining(1000), on_mains(0)], [forever]) == [10s, forever]
}

test "what's never stopped goes on draining its battery" {
  var closet = closet_of([machine(90, 1s, [0])])
  closet.batteries[0].other_watts = 10
  expect times_to_empty(closet, [draining(2000), on_mains(0)], [10s]) == [110s, forever]
}

test "a battery that's past its mark still runs out, and so loads the other" {
  closet = closet_of([machine(200, 1s, [0, 1])])
  mark = draining(2000).charge
  expect times_to_fall(closet, [draining(1000), draining(5000)], [forever], [mark, mark])
    == [0s, 20s]
}
