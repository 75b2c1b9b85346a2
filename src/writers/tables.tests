import faults/answers

// It sticks, rolls over and has a swap, in that order.
fn unlucky_meter() -> Meter {
  var meter = History.new(4, 9950)
  meter.stick([10, 20, 30])
  for amount in [60, 100, 19] { meter.advance(amount) }
  expect meter.try_swap(6, 1)

  dates = List.filled_by(7, at => time.Date.of(2025, at + 1, 5) else panic("that's a date"))
  Meter {
    number: 17,
    route: 2,
    home: Point { east: -0.2, north: 80.6 },
    dates,
    history: meter,
    yearly_usage: 480,
  }
}

expect book_rows(unlucky_meter()) == """
  17,0,81,4,0,2025-01-05,9950
  17,0,81,4,1,2025-02-05,9950
  17,0,81,4,2,2025-03-05,9950
  17,0,81,4,3,2025-04-05,9950
  17,0,81,4,4,2025-05-05,0010
  17,0,81,4,5,2025-06-05,0110
  17,0,81,4,6,2025-07-05,0219

  """

test "the key gives what really happened at each fault" {
  meter = unlucky_meter()
  expect answers.list_faults(meter.history).map(fault => key_row(meter, fault)) == [
    "2,17,1,3,stuck,2025-02-05,9950,9950,60\n",
    "2,17,4,4,rollover,2025-05-05,0010,0010,60\n",
    "2,17,6,6,swap,2025-07-05,0219,0129,19\n",
  ]
}
