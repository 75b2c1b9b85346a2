fn History.book(self) -> List<(Int, Kind?)> {
  @visits.map(visit => (Int(visit.shown), visit.fault))
}

test "a register rolls over on reaching its size, and not before" {
  var history = History.new(3, 990)
  history.advance(9)
  history.advance(1)
  history.advance(999)
  history.advance(999)
  expect history.book() == [(990, none), (999, none), (0, :rollover), (999, none), (998, :rollover)]
}

test "a stuck register counts on from where it stopped" {
  var history = History.new(3, 990)
  history.stick(50)
  history.stick(60)
  history.advance(70)
  expect history.book() == [(990, none), (990, :stuck), (990, :stuck), (60, :rollover)]
}

test "the widest register rolls over without overflow" {
  top = 999_999_999_999_999_999
  var history = History.new(18, top)
  history.advance(top)
  expect history.book() == [(top, none), (top - 1, :rollover)]
}
