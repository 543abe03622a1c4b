import ./samples { closet_of, draining }

test "the charge below the empty level isn't usable" {
  closet = Closet { ..closet_of([]), empty_at: 5 }
  expect charge_at(closet, 0, 55) == draining(180_000).charge
  expect charge_at(closet, 0, 3) == 0
}
