// The first of each month of a year, and of the January after it.
fn months_of(year: Int) -> List<time.Date> {
  january = time.Date.of(year, 1, 1) else panic("that's a year")
  List.filled_by(13, months => january.plus_months(months) else panic("that's a month"))
}

// What the houses along a long street use in each month. They're 20 metres apart.
fn long_street(seed: u64, year: Int) -> List<List<Int>> {
  model = Model.new(seed, 1000)
  dates = months_of(year)
  List.filled_by(500, at => {
    model.consumption(at + 1, Point { east: 20.0 * F64(at), north: 0.0 }, dates)
  })
}

fn ratio(a: Int, b: Int) -> F64 { F64(max(a, b)) / F64(min(a, b)) }

test "next-door neighbours are alike, and neighbourhoods differ" {
  yearly = long_street(each(1, 2, 3), 2025).map(months => months.sum())
  for at in 1..yearly.size { expect ratio(yearly[at - 1], yearly[at]) < 1.35 }
  expect yearly.any(a => yearly.any(b => a > 2 * b))
  expect 10_000 < yearly.sum() / yearly.size < 15_000
}

test "usage changes gradually from month to month" {
  for months in long_street(each(1, 2, 3), 2025) {
    for at in 1..months.size { expect ratio(months[at - 1], months[at]) < 1.6 }
  }
}

test "the town uses more in July than in January, in any year" {
  street = long_street(1, each(0, 1900, 2025, 9998))
  expect F64(street.sum(months => months[6])) > 1.3 * F64(street.sum(months => months[0]))
}

test "usage stays in its range for any seed, size and place" (
  seed: u64,
  typical: Typical,
  meter: Count,
  east: i32,
  north: i32,
) {
  home = Point { east: F64(east), north: F64(north) }
  amounts = Model.new(seed, typical).consumption(meter, home, months_of(2024))
  expect amounts.size == 12 and amounts.all(amount => 1 <= amount <= 4 * typical)
}

test "most neighbourhoods peak in summer, and a few peak mildly in winter" {
  houses = [u64(1), 2, 3].flat_map(seed => long_street(seed, 2025))
  shares = houses.map(months => F64(months[5..8].sum()) / F64(months[0] + months[1] + months[11]))
  expect 0.02 < F64(shares.count(share => share < 0.9)) / F64(shares.size) < 0.2
  expect shares.all(share => share > 0.6)
}
