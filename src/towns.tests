// Makes towns, and reads their files back to check the books, the key and the map.
import csv
import faults/inject { Rates }
import faults/register { Digits }
import server/scenarios { CommandResult, read_file, run_command }
import town/schedule { Interval }
import usage/model { Typical }
import ./audit
import ./harness { Town, books_in, no_faults, run_ok, saved, with_tool }
import ./survey { House }

test "each route gets a book, with an opening visit and three in each season" with scenarios {
  with_tool(() => {
    run_ok("out --meters 5 --routes 2 --seasons 3 --start autumn --year 2030")
    first = saved("out/route-01.csv")
    second = saved("out/route-02.csv")
    expect first.lines().size == 1 + 2 * 10 and second.lines().size == 1 + 3 * 10
    expect first.lines()[0] == "meter,east_m,north_m,digits,visit,date,reading"
    expect first.contains(",0,2030-09-01,") and second.contains(",9,2031-06-15,")
    expect read_file("out/route-03.csv") is none
  })
}

test "the key explains the books exactly" (seed: u64, town: Town) with scenarios {
  with_tool(() => {
    run_ok("out --seed {seed} --meters 30 --routes 3 {town.options}")
    audit.check_files(books_in("out", 3), saved("out/answer-key.csv"))
  })
}

fn houses_in(folder: Str, route_count: Int) -> List<House> {
  survey.houses(books_in(folder, route_count), saved("{folder}/answer-key.csv"))
}

table Mix | options: Str             | widths: List<Int> {
  unnamed | ""                       | [4, 5, 6]
  single  | "--digits 7"             | [7]
  pair    | "--digits 18 --digits 3" | [3, 18]
  several | "--digits 5 --digits 12 --digits 4 --digits 9" | [4, 5, 9, 12]
}

test "the books have each width that was named, about equally, and no other" with scenarios {
  mix = each(Mix.all)
  with_tool(() => {
    run_ok("out --meters 300 --routes 1 --seasons 1 {mix.options}")
    counts = survey.count_widths(saved("out/route-01.csv"))
    expect counts.keys().sorted() == mix.widths
    for _, count in counts { expect (count - 300 / mix.widths.size).abs() <= 25 }
  })
}

test "a typical house uses about --usage in a month" with scenarios {
  typical = each(20, 120, 5000, 1_000_000_000_000)
  with_tool(() => {
    // A small town lies in one neighbourhood, which may be thrifty or not, so this takes several.
    var yearly = List<Int>()
    for seed in 1..=12 {
      run_ok(
        "{seed} --seed {seed} --meters 50 --routes 1 --seasons 4 --digits 14 --usage {typical} {no_faults}"
      )
      yearly += houses_in("{seed}", 1).map(house => house.counted.sum())
    }

    expect 0.85 < F64(yearly.sorted()[300]) / F64(12 * typical) < 1.15
  })
}

test "every month is in proportion to --usage" (seed: u64, typical: Typical) with scenarios {
  with_tool(() => {
    town = "--seed {seed} --meters 4 --routes 1 --seasons 4 --digits 14 {no_faults}"
    run_ok("most {town} --usage 1000000000000")
    run_ok("less {town} --usage {typical}")
    most = houses_in("most", 1).flat_map(house => house.counted)
    less = houses_in("less", 1).flat_map(house => house.counted)
    expect most.size == 48 and less.size == 48

    // Both runs round to whole units.
    for at, amount in less {
      expect (F64(amount) - F64(most[at]) * F64(typical) / 1e12).abs() < 1.01
    }
  })
}

test "each rate sets its own kind of fault, and no other" with scenarios {
  six_visits = each("--seasons 2", "--every 3 --seasons 6")
  with_tool(
    () => for (kind, rates, expected) in [
      ("rollover", "--rollover-rate 0.25 --swap-rate 0 --stuck-rate 0", 100),
      ("swap", "--rollover-rate 0 --swap-rate 0.05 --stuck-rate 0", 120),
      ("stuck", "--rollover-rate 0 --swap-rate 0 --stuck-rate 0.5", 200),
    ] {
      run_ok("{kind} --meters 400 --routes 1 {six_visits} {rates}")
      entries = csv.decode<audit.KeyRow>(saved("{kind}/answer-key.csv"), ',')
      expect entries.all(entry => entry.kind == kind) and (entries.size - expected).abs() <= 25
    }
  )
}

test "the summary counts what's in the key" with scenarios {
  with_tool(() => {
    outcome = run_command("out --meters 200")
    key = saved("out/answer-key.csv")
    counts = "{key.count(",rollover,")} rollovers, {key.count(",swap,")} swaps, {key.count(",stuck,")} stuck meters"
    expect outcome
      == CommandResult { stdout: "200 meters on 6 routes, each read 25 times: {counts}\n" }
  })
}

test "a quarterly town is read nine times, on each route's own day" with scenarios {
  with_tool(() => {
    expect run_command("out --every 3 --digits 6 {no_faults}").stdout
      == "1,200 meters on 6 routes, each read 9 times: 0 rollovers, 0 swaps, 0 stuck meters\n"
    months = "2025-03 2025-06 2025-09 2025-12 2026-03 2026-06 2026-09 2026-12 2027-03"
    for house in houses_in("out", 6) {
      day = ["01", "05", "10", "15", "19", "24"][house.route - 1]
      expect house.dates == months.words().map(month => "{month}-{day}")
    }
  })
}

test "a meter only sticks if it has three visits after the opening one" with scenarios {
  with_tool(() => {
    town = "--digits 6 --swap-rate 0 --stuck-rate 1"
    expect run_command("yearly --every 12 --meters 5 --routes 1 --rollover-rate 1 {town}").stdout
      == "5 meters on 1 route, each read 3 times: 5 rollovers, 0 swaps, 0 stuck meters\n"
    expect run_command(
      "out --every 2 --meters 10 --routes 2 --seasons 2 --rollover-rate 0 {town}"
    ).stdout == "10 meters on 2 routes, each read 4 times: 0 rollovers, 0 swaps, 10 stuck meters\n"
    expect run_command("--score out/answer-key.csv out").stdout.lines() == [
      "rollover: caught 0, misnamed 0, late 0, missed 0, of 0",
      "swap: caught 0, misnamed 0, late 0, missed 0, of 0",
      "stuck: caught 10, misnamed 0, late 0, missed 0, of 10",
      "false alarms: 0 of 10",
    ]
  })
}

test "the key has the consumption that the same town shows without faults" with scenarios {
  with_tool(() => {
    town = "--meters 40 --routes 1 --digits 5"
    run_ok("sound {town} {no_faults}")
    run_ok("faulty {town} --rollover-rate 1 --swap-rate 0.1 --stuck-rate 1")
    key = saved("faulty/answer-key.csv")
    expect saved("sound/answer-key.csv").lines().size == 1 and key.lines().size > 1
    audit.check_files(books_in("faulty", 1), key)
    survey.check_same_town(houses_in("sound", 1), houses_in("faulty", 1), key)
  })
}

// Runs a town with no faults, and again with these options, which mustn't change what it uses.
fn check_town_is_kept(seed: u64, options: Str) {
  town = "--seed {seed} --meters 8 --routes 2 --seasons 5 --usage 20"
  run_ok("sound {town} --digits 5 {no_faults}")
  run_ok("other {town} {options}")
  survey.check_same_town(
    houses_in("sound", 2),
    houses_in("other", 2),
    saved("other/answer-key.csv"),
  )
  expect saved("other/map.svg") == saved("sound/map.svg")
}

test "no register width changes the town or its usage" with scenarios {
  digits = each(2..=18)
  with_tool(() => check_town_is_kept(1, "--digits {digits} --swap-rate 0.1 --stuck-rate 0.5"))
}

type Widths = List<Digits> where it.size <= 4

test "no mix of widths and rates changes the town or its usage" (
  seed: u64,
  widths: Widths,
  rates: Rates,
) with scenarios {
  mix = widths.map(digits => " --digits {digits}").join("")
  options =
    "--rollover-rate {rates.rollover} --swap-rate {rates.swap} --stuck-rate {rates.stuck}{mix}"
  with_tool(() => check_town_is_kept(seed, options))
}

// A span that `interval` divides, and which needn't be whole years.
fn seasons_for(interval: Int, multiple: Int) -> Int { multiple * interval / interval.gcd(3) }

// Runs a monthly town with no faults, and the same town with this interval and these rates.
fn check_interval(seed: u64, interval: Int, seasons: Int, rates: Str) {
  town = "--seed {seed} --meters 8 --routes 2 --seasons {seasons} --digits 5 --digits 6"
  run_ok("monthly {town} {no_faults}")
  run_ok("other {town} --every {interval} {rates}")
  key = saved("other/answer-key.csv")
  expected = houses_in("monthly", 2).map(house => house.read_every(interval))
  survey.check_same_town(expected, houses_in("other", 2), key)
  audit.check_files(books_in("other", 2), key)
  expect saved("other/map.svg") == saved("monthly/map.svg")
  expect survey.count_widths(saved("other/route-01.csv"))
    == survey.count_widths(saved("monthly/route-01.csv"))
}

test "each --every reads the monthly town, and adds up its months" with scenarios {
  interval = each(1..=12)
  rates = "--rollover-rate 0.5 --swap-rate 0.2 --stuck-rate 0.5"
  with_tool(() => check_interval(1, interval, seasons_for(interval, 5), rates))
}

type FewTimes = Int where 1 <= it <= 4

test "no interval changes the town, its usage or its map" (
  seed: u64,
  interval: Interval,
  multiple: FewTimes,
  rates: Rates,
) with scenarios {
  options = "--rollover-rate {rates.rollover} --swap-rate {rates.swap} --stuck-rate {rates.stuck}"
  with_tool(() => check_interval(seed, interval, seasons_for(interval, multiple), options))
}

test "the map has what a meter's book adds up to in a year" with scenarios {
  with_tool(() => {
    town = "--meters 9 --routes 2 --digits 6 {no_faults}"
    run_ok("two-years {town} --seasons 8")
    map = saved("two-years/map.svg")
    for at, book in books_in("two-years", 2) {
      for rows in csv.decode<audit.BookRow>(book, ',').chunks(25) {
        yearly = (audit.number(rows[24].reading) - audit.number(rows[0].reading)) / 2
        expect map.contains("Meter {rows[0].meter}, route {at + 1}: {yearly} a year")
      }
    }

    // Part of a year is rounded up, so the extra season doesn't weigh more than the others.
    run_ok("five-seasons {town} --seasons 5")
    expect saved("five-seasons/map.svg") == map
  })
}

test "in the books, usage is smooth across the town and through the seasons" with scenarios {
  (seed, start) = each((1, "spring"), (2, "autumn"), (3, "winter"))
  with_tool(() => {
    run_ok("out --seed {seed} --start {start} --seasons 4 --usage 1000 --digits 6 {no_faults}")
    town = houses_in("out", 6)
    survey.check_smooth_in_space(town)
    survey.check_smooth_in_time(town)
  })
}

type SmallTown = Int where 3 <= it <= 100

test "each meter is on the map where its book says" (seed: u64, meters: SmallTown) with scenarios {
  with_tool(() => {
    run_ok("out --seed {seed} --meters {meters} --routes 3 --seasons 1")
    survey.check_positions(houses_in("out", 3), saved("out/map.svg"))
  })
}

test "each meter is on the map where its book says, where the streets bend sharply" with scenarios {
  with_tool(() => {
    run_ok("out --seed 12822756884223758090 --meters 86 --routes 3 --seasons 1")
    survey.check_positions(houses_in("out", 3), saved("out/map.svg"))
  })
}
