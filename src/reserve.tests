import ./samples { closet_of, machine }

fn joules(closet: Closet) -> List<Reserve> { for_shutdown(closet).map(total => total / 1_000_000) }

test "storage draws power while it waits for its user, even one on another battery" {
  closet = closet_of([machine(100, 40s, [0]), machine(200, 20s, [1], needs: [0])])
  expect joules(closet) == [100 * 70, 200 * 30]
}

test "a machine with two supplies counts in full on each, until that battery's last is off" {
  var closet = closet_of([machine(100, 40s, [0]), machine(200, 20s, [0, 1])])
  closet.batteries[0].other_watts = 10
  expect joules(closet) == [(100 + 200 + 10) * 50, 200 * 30]
}

test "a reserve's percentage is rounded up, and lies above the empty level" {
  closet = Closet { ..closet_of([]), empty_at: 5 }
  one_percent = 3_600_000_000
  expect as_percent(closet, 0, one_percent) == 6
  expect as_percent(closet, 0, one_percent + 1) == 7
  expect as_percent(closet, 0, 95 * one_percent) == 100
  expect as_percent(closet, 0, 95 * one_percent + 1) is none
}
