fn History.book(self) -> List<(Int, Kind?)> {
  @visits.map(visit => (Int(visit.written), visit.fault))
}

test "a register rolls over on reaching its size, and not before" {
  var history = History.new(3, 990)
  history.advance(9)
  history.advance(1)
  history.advance(999)
  history.advance(999)
  expect history.book() == [(990, none), (999, none), (0, :rollover), (999, none), (998, :rollover)]
}

test "a stuck register counts on from where it stopped" {
  var history = History.new(3, 990)
  history.stick([50, 60, 40])
  history.advance(70)
  expect history.book()
    == [(990, none), (990, :stuck), (990, :stuck), (990, :stuck), (60, :rollover)]
}

test "the widest register rolls over without overflow" {
  top = 999_999_999_999_999_999
  var history = History.new(18, top)
  history.advance(top)
  expect history.book() == [(top, none), (top - 1, :rollover)]
}

// A working four-digit meter that shows these readings.
fn showing(readings: [Int]) -> History {
  var history = History.new(4, readings[0])
  for at in 1..readings.size {
    history.advance((readings[at] - readings[at - 1]).floor_mod(10_000))
  }

  history
}

test "a swap changes the book, and not the register" {
  var history = showing([1100, 1290, 1400])
  expect history.try_swap(1, 1)
  expect history.book() == [(1100, none), (1920, :swap), (1400, none)]
  expect history.visits[1].shown == 1290
}

fn allows_swap(readings: [Int], at: Int, place: Place) -> Bool {
  var history = showing(readings)
  history.try_swap(at, place)
}

expect allows_swap([1200, 1243], 1, 0)            // It may be too low, and at the last visit.
expect allows_swap([10, 34], 1, 1)                // It may move a leading zero.
expect not allows_swap([1200, 1244], 1, 0)        // Nothing would change.
expect not allows_swap([1234, 1243], 1, 0)        // It would look stuck.
expect not allows_swap([1240, 1243], 1, 0)        // It would look like a rollover.
expect not allows_swap([1200, 1234, 1243], 1, 0)  // The next visit would look stuck.
expect not allows_swap([9990, 12], 1, 0)          // The visit has a rollover.
expect not allows_swap([9900, 9912, 50], 1, 0)    // The rollover would unwrap wrongly.
expect not allows_swap([9990, 5, 112], 2, 0)      // It's next to a rollover.

test "a swap keeps away from stuck visits and other swaps" {
  var history = showing([1000, 1112])
  history.stick([100, 100, 100])
  for _ in 0..3 { history.advance(100) }
  expect not history.try_swap(each(1..=5), 0)
  expect history.try_swap(6, 0)
  expect not history.try_swap(each(6, 7), 0)
}
