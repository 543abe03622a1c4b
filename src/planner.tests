import ./samples { closet_of, draining, machine, on_mains }

// The plan in whole seconds, or none for a machine that it doesn't stop.
fn seconds(machines: [Machine], supplies: [Supply], standings: [Standing]? = none) -> List<Int?> {
  all_up = List.filled(machines.size, Standing.up)
  plan(closet_of(machines), supplies, standings else all_up).stop_times
    .map(time => if time < forever { some((time + 500ms).seconds()) } else { none })
}

test "a machine is stopped its stopping time and the margin before its battery runs out" {
  expect seconds([machine(100, 60s, [0])], [draining(100_000), on_mains(0)]) == [930]
}

test "a user goes first, which stretches the charge for its storage" {
  // Together they would last 100 s. The user draws until 92 s, and the storage until 172 s.
  machines = [machine(100, 80s, [0]), machine(900, 20s, [0], needs: [0])]
  supplies = [draining(100_000), on_mains(0)]
  expect seconds(machines, supplies) == [82, 62]

  // A user that's off early leaves all the rest to the storage.
  expect seconds(machines, supplies, [:up, :off]) == [910, none]
  expect seconds(machines, supplies, [:up, :leaving(20s)]) == [640, none]
}

test "a machine with one healthy supply stays on, and still drains the other" {
  machines = [machine(200, 60s, [0, 1]), machine(100, 60s, [0])]
  expect seconds(machines, [draining(100_000), on_mains(0)]) == [none, 430]
}

test "a machine with two batteries runs until the second is nearly empty" {
  machines = [machine(200, 60s, [0, 1]), machine(100, 60s, [0])]
  expect seconds(machines, [draining(100_000), draining(300_000)]) == [1680, 430]
  expect seconds(machines, [draining(0), draining(300_000)]) == [1430, 0]
}

test "a user makes way for storage whose battery runs out first" {
  machines = [machine(100, 60s, [0]), machine(100, 20s, [1], needs: [0])]
  expect seconds(machines, [draining(100_000), draining(300_000)]) == [930, 910]
  expect seconds(machines, [draining(100_000), on_mains(0)]) == [930, 910]
  expect seconds(machines, [draining(300_000), draining(100_000)]) == [2930, 970]
}

test "slow storage takes its user away before the user's own battery would" {
  machines = [machine(100, 300s, [0]), machine(100, 20s, [1], needs: [0])]
  expect seconds(machines, [draining(110_000), draining(100_000)]) == [790, 770]
}

test "a hungry machine leaves enough for a slow one to finish" {
  machines = [machine(10, 100s, [0]), machine(1000, 10s, [0])]
  supplies = [draining(31_100), on_mains(0)]
  expect seconds(machines, supplies) == [0, 10]
  expect seconds(machines, supplies, [:leaving(100s), :up]) == [none, 10]
}

test "when it's too late, everything goes as soon as it can, and still in order" {
  machines = [machine(100, 80s, [0]), machine(900, 20s, [0], needs: [0]), machine(1, 1s, [0])]
  expect seconds(machines, [draining(20_000), on_mains(0)]) == [20, 0, 0]
  expect not plan(closet_of(machines), [draining(20_000), on_mains(0)], [:up, :up, :up]).is_safe
  expect plan(closet_of(machines), [draining(40_000), on_mains(0)], [:up, :up, :up]).is_safe
}

test "a machine that couldn't be forced off is expected to keep drawing power" {
  machines = [machine(100, 20s, [0]), machine(900, 20s, [0])]
  supplies = [draining(100_000), on_mains(0)]
  expect seconds(machines, supplies, [:up, :leaving(-9s)]) == [961, none]
  expect seconds(machines, supplies, [:up, :leaving(-10s)]) == [70, none]
}

test "minor machines go at 80%, and normal ones at 30%, which leaves the rest to vital ones" {
  machines = [
    machine(100, 20s, [0], importance: :vital),
    machine(300, 20s, [0]),
    machine(600, 20s, [0], importance: :minor),
  ]

  expect seconds(machines, [draining(360_000), on_mains(0)]) == [1437, 477, 72]
  expect seconds(machines, [draining(100_000), on_mains(0)]) == [700, 0, 0]
}

test "a machine isn't shed if nothing more important would gain" {
  minor = machine(100, 20s, [0], importance: :minor)
  supplies = [draining(100_000), draining(100_000)]
  expect seconds([minor, machine(100, 20s, [1])], supplies) == [970, 970]
  expect seconds([minor, machine(100, 20s, [0])], supplies, [:up, :off]) == [970, none]
  expect seconds([minor, machine(200, 20s, [0, 1])], [draining(100_000), on_mains(0)])
    == [470, none]
}

test "a minor machine with two supplies is shed only when both are low" {
  machines = [machine(200, 20s, [0, 1], importance: :minor), machine(100, 20s, [0])]
  expect seconds(machines, [draining(300_000), draining(360_000)])[0] == 720
  expect seconds(machines, [draining(300_000), on_mains(0)])[0] is none
}

test "a minor machine isn't shed from under a more important user, or a healthy one" {
  storage = machine(100, 20s, [0], importance: :minor)
  supplies = [draining(100_000), on_mains(0)]
  expect seconds([storage, machine(100, 20s, [0], needs: [0])], supplies) == [480, 460]

  healthy_user = machine(100, 20s, [1], needs: [0], importance: :minor)
  expect seconds([storage, healthy_user, machine(100, 20s, [0])], supplies) == [470, 450, 470]
}
