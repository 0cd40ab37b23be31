import ./helpers { entry_of }

const whole_gap = Gap { below: none, version: 0, above: none }

// Office 0 missed the deletion of "m" at version 4, and office 2 saw it.
fn poll_after_deletion(place: Place, side: Side, stale: Gap) -> Poll {
  var poll = Poll.new(place, side, 3)
  poll.record(0, stale)
  poll.record(2, Gap { below: entry_of("c", 1), version: 4, above: entry_of("t", 3) })
  poll
}

test is_majority {
  0, 1 => false
  1, 1 => true
  1, 2 => false
  2, 3 => true
  2, 4 => false
  3, 4 => true
}

test "an office that replies twice counts once" {
  var poll = Poll.new(:start, :above, 3)
  poll.record(1, whole_gap)
  poll.record(1, whole_gap)
  expect not poll.has_majority()
  expect poll.requests(:reader(0)).map(request => request.office) == [0, 2]

  poll.record(2, whole_gap)
  expect poll.has_majority()
}

test "a reply about another place doesn't count" {
  var poll = Poll.new(:after("m"), :above, 1)
  poll.record(0, Gap { below: none, version: 0, above: entry_of("m", 1) })
  expect not poll.has_majority()
}

test "a newer gap outvotes an entry, which makes it a ghost" {
  stale = Gap { below: entry_of("c", 1), version: 0, above: entry_of("m", 2) }
  poll = poll_after_deletion(:before("m"), :above, stale)
  expect poll.winner("m") == Vote { version: 4, wording: none }
  expect poll.nearest() == :ghost("m")
  expect poll_after_deletion(:before("m"), :below, stale).nearest() == :live(entry_of("c", 1))
}

test "a newer entry outvotes a gap" {
  again = Gap { below: entry_of("m", 5), version: 0, above: none }
  expect poll_after_deletion(:before("p"), :below, again).nearest() == :live(entry_of("m", 5))
}

test "a search ends where no reply has another entry" {
  var poll = Poll.new(:before("m"), each(Side.all), 1)
  poll.record(0, whole_gap)
  expect poll.nearest() == :end
}
