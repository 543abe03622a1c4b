import ./closet { Percent }
import ./samples { closet_of, machine }

const storage = 0
const user = 1

// Storage that takes 40 s to stop, and a user that takes 20 s. Both have two supplies.
fn pair() -> Controller {
  Controller(closet_of([machine(100, 40s, [0, 1]), machine(100, 20s, [0, 1], needs: [storage])]))
}

fn mains(percent: Percent) -> Reading { Reading { is_on_mains: true, percent } }

fn battery(percent: Percent) -> Reading { Reading { is_on_mains: false, percent } }

// Gives both batteries' readings at this time, and returns the orders.
fn Controller.at(edit self, now: Duration, left: Reading, right: Reading) -> List<Order> {
  @advance_to(now)
  @hear(0, left)
  @hear(1, right)
  @decide()
}

fn Controller.dark_at(edit self, now: Duration) -> List<Order> { @at(now, battery(0), battery(0)) }

fn send(command: Command, to: Size) -> Order { Order { machine: to, move: :send(command) } }

test "storage is told to stop as soon as its user is off" {
  var closet = pair()
  expect closet.dark_at(0s) == [send(:stop, user)]
  expect closet.dark_at(5s) == []
  closet.finish(user, :stop, true)
  expect closet.decide() == [send(:stop, storage)]
}

test "a straggler is forced off when its grace period ends, and only then does storage go" {
  var closet = pair()
  _ = closet.dark_at(0s)
  expect closet.dark_at(19.999s) == []
  expect closet.next_decision() == 20s
  expect closet.dark_at(20s) == [send(:stop, storage), send(:force_off, user)]
}

test "commands that fail are sent again, within the same grace period" {
  var closet = pair()
  _ = closet.dark_at(0s)
  closet.finish(user, :stop, false)
  expect closet.dark_at(0.5s) == []
  expect closet.dark_at(1s) == [send(:stop, user)]
  expect closet.dark_at(20s).has(send(:force_off, user))
  closet.finish(user, :force_off, false)
  expect closet.dark_at(21s) == [send(:force_off, user)]
}

test "one healthy supply is enough, even if it has no charge" {
  var closet = pair()
  expect closet.at(0s, battery(0), mains(0)) == []
}

test "a straggler isn't forced off once the power is back, and its storage stays on" {
  var closet = pair()
  _ = closet.dark_at(0s)
  expect closet.at(10s, mains(0), battery(0)) == []
  expect closet.at(20s, mains(0), battery(0)) == [Order { machine: user, move: :spare }]

  // It may still be running, so the next outage gives it a new grace period.
  expect closet.dark_at(21s) == [send(:stop, user)]
  expect closet.dark_at(40s) == []
}

test "batteries that fall silent are reckoned down, and the machines are stopped in time" {
  var closet = pair()
  _ = closet.at(0s, mains(10), mains(10))

  // 72,000 J covers the user until 340 s, and the storage for 40 s more.
  closet.advance_to(309s)
  expect closet.decide() == []
  closet.advance_to(closet.next_decision())
  expect closet.decide() == [send(:stop, user)]
}
