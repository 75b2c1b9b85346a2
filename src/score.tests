// Tests --score, first on a small sample whose scores are written out, and then on towns that the
// program makes.
import csv
import random
import faults/history { Kind }
import server/scenarios { CommandResult, check_concurrent, run_command, write_file }
import ./audit
import ./examiner { Flag }
import ./harness {
  Town, books_in, check_refused, new_town, no_faults, old_town, run_ok, saved, with_tool,
  write_sample,
}
import ./sample

fn with_sample(findings_text: Str, scene: fn()) {
  with_tool(() => {
    write_sample()
    write_file("findings.csv", findings_text)
    scene()
  })
}

fn scored(options: Str = "") -> CommandResult { run_command("--score findings.csv {options} town") }

const perfect_score = """
  rollover: caught 2, misnamed 0, late 0, missed 0, of 2
  swap: caught 4, misnamed 0, late 0, missed 0, of 4
  stuck: caught 2, misnamed 0, late 0, missed 0, of 2
  false alarms: 0 of 27

  """

const naive_score = """
  rollover: caught 2, misnamed 0, late 0, missed 0, of 2
  swap: caught 0, misnamed 0, late 0, missed 4, of 4
  stuck: caught 2, misnamed 0, late 0, missed 0, of 2
  false alarms: 2 of 27

  """

const mixed_score = """
  rollover: caught 0, misnamed 1, late 0, missed 1, of 2
  swap: caught 1, misnamed 0, late 2, missed 1, of 4
  stuck: caught 1, misnamed 1, late 0, missed 0, of 2
  false alarms: 4 of 27

  """

// These have no kinds, and come from a spreadsheet.
const exported_findings = "\u{feff}visit,why,meter\r\n5,\"drop, near the top\",1\r\n\r\n"
  + "\"2\",\"a \"\"huge\"\" jump\",\"3\"\r\n6,too high,4\r\n7,drop,4\r\n8,low,1\r\n"
  + "3,no use,4\r\n3,no use,4\r\n6,high,2\r\n"

const exported_score = """
  rollover: caught 1, misnamed 0, late 0, missed 1, of 2
  swap: caught 2, misnamed 0, late 1, missed 1, of 4
  stuck: caught 1, misnamed 0, late 0, missed 1, of 2
  false alarms: 1 of 27

  """

test "it prints each kind's verdicts, and the false alarms" with scenarios {
  for (given, stdout) in [
    (sample.key, perfect_score),
    (sample.naive_findings, naive_score),
    (sample.mixed_findings, mixed_score),
    (exported_findings, exported_score),
  ] {
    with_sample(given, () => { expect scored() == CommandResult { stdout } })
  }
}

test "a book will do as findings, and flags every one of its rows" with scenarios {
  with_sample("", () => {
    outcome = run_command("--score town/route-01.csv town")
    expect outcome.exit_code == 0
      and outcome.stdout.lines() == [
        "rollover: caught 2, misnamed 0, late 0, missed 0, of 2",
        "swap: caught 1, misnamed 0, late 0, missed 3, of 4",
        "stuck: caught 0, misnamed 0, late 0, missed 2, of 2",
        "false alarms: 16 of 27",
      ]
  })
}

test "a wrong book is reported before a wrong key, and that before wrong findings" with scenarios {
  with_sample("meter,visit\n9,9\n", () => {
    write_file("town/answer-key.csv", sample.key.replace("5,5,rollover", "5,5,wrap"))
    write_file(
      "town/route-02.csv",
      sample.second_book.replace("4,-46,-52,5,3,2025-06-15,45315\n", ""),
    )
    check_refused("--score findings.csv town", 1, "route-02.csv\": line 15: expected visit 3")
    write_file("town/route-02.csv", sample.second_book)
    check_refused("--score findings.csv town", 1, "answer-key.csv\": line 2: kind isn't")
  })
}

test "findings that can't be used are refused" with scenarios {
  with_sample("meter,visit,kind\n1,5,rollover\n3,10,swap\n4,6,swap\n", () => {
    check_refused("--score findings.csv town", 1, "line 3: the books have no such visit")
    check_refused("--score lost.csv town", 1, "no such file")
    check_refused("--score town town", 1, "folder")
  })
}

test "the findings' header may be in any case, and have spaces around its names" with scenarios {
  with_sample(
    "meter,visit,Kind\n1,5,swap\n2,2,rollover\n3,2,stuck\n4,6,rollover\n3,6,stuck\n",
    () => {
      outcome = scored("--min-caught 50")
      expect outcome.exit_code == 3
        and outcome.stdout.lines() == [
          "rollover: caught 1, misnamed 1, late 0, missed 0, of 2",
          "swap: caught 0, misnamed 2, late 0, missed 2, of 4",
          "stuck: caught 1, misnamed 0, late 0, missed 1, of 2",
          "false alarms: 0 of 27",
        ]

      write_file(
        "findings.csv",
        "VISIT , kind,Kinds, Meter\n3,rollover,x,3\n7,swap,x,4\n2,swap,x,4\n",
      )
      spaced = scored()
      expect spaced.exit_code == 0
        and spaced.stdout.lines() == [
          "rollover: caught 0, misnamed 0, late 0, missed 2, of 2",
          "swap: caught 0, misnamed 0, late 1, missed 3, of 4",
          "stuck: caught 0, misnamed 1, late 0, missed 1, of 2",
          "false alarms: 1 of 27",
        ]

      write_file("findings.csv", "meter,visit,kind,Kind\n1,5,rollover,swap\n")
      check_refused("--score findings.csv town", 1, "line 1: there's more than one kind column")
    },
  )
}

test "a folder that doesn't hold a whole run is refused" with scenarios {
  with_sample("meter,visit\n", () => {
    check_refused("--score findings.csv nowhere", 1, "no such file")
    write_file("keyless/route-01.csv", sample.first_book)
    write_file("keyless/route-02.csv", sample.second_book)
    check_refused("--score findings.csv keyless", 1, "has no answer key")
    write_file("part/answer-key.csv", sample.key)
    check_refused("--score findings.csv part", 1, "has no books")
    write_file("part/route-01.csv", sample.first_book)
    check_refused("--score findings.csv part", 1, "line 5: the books have no such meter")
    write_file("town/route-2024.csv", "mine")
    check_refused("--score findings.csv town", 1, "route-2024.csv isn't as a run writes it")
  })
}

test "a key whose reading isn't the book's is refused" with scenarios {
  with_sample("meter,visit,kind\n1,3,rollover\n", () => {
    write_file(
      "mixed/route-01.csv",
      """
        meter,east_m,north_m,digits,visit,date,reading
        1,-47,-34,4,0,2025-03-01,9742
        1,-47,-34,4,1,2025-04-01,9837
        1,-47,-34,4,2,2025-05-01,9966
        1,-47,-34,4,3,2025-06-01,0138

        """,
    )
    write_file(
      "mixed/answer-key.csv",
      "{sample.key.lines()[0]}\n1,1,3,3,rollover,2025-06-01,0071,0071,118\n",
    )
    check_refused("--score findings.csv mixed", 1, "line 2: book_reading isn't the books' 0138")
  })
}

test "each row of the key is compared with the books, in whatever order they come" with scenarios {
  header = sample.key.lines()[0]
  backwards = sample.key.lines()[1..].reversed().map(row => "{row}")
  with_sample(sample.key, () => {
    write_file("town/answer-key.csv", "{header}\n{backwards.join("\n")}")
    expect scored() == CommandResult { stdout: perfect_score }
    for at, row in backwards {
      for (column, cell) in [(5, "2025-12-31"), (6, "9".repeat(row.split(',').list()[6].size))] {
        var cells = row.split(',').map(text => "{text}"), key_rows = copy backwards
        cells[column] = cell
        key_rows[at] = cells.join(",")
        write_file("town/answer-key.csv", "{header}\n{key_rows.join("\n")}")
        name = header.split(',').list()[column]
        check_refused("--score findings.csv town", 1, "line {at + 2}: {name} isn't the books'")
      }
    }
  })
}

// Leaves out the rows that start with any of these.
fn write_key_without(lost: [Text]) {
  kept = sample.key.lines().filter(row => not lost.any(start => row.starts_with(start)))
  write_file("town/answer-key.csv", kept.join("\n"))
}

test "a key that has lost the row for a drop or a repeat is refused" with scenarios {
  reason = "the key doesn't account for this reading"
  with_sample("meter,visit\n1,5\n", () => {
    write_key_without(["1,2,2,", "2,3,2,"])
    check_refused("--score findings.csv town", 1, "route-01.csv\": line 14: {reason}")
    write_key_without(["2,4,1,"])
    check_refused("--score findings.csv --list town", 1, "route-02.csv\": line 13: {reason}")
  })
}

test "a key that has lost a swap is still scored if that left no drop" with scenarios {
  with_sample("meter,visit\n1,7\n3,2\n", () => {
    write_key_without(["1,1,7,"])
    outcome = scored()
    expect outcome.exit_code == 0
      and outcome.stdout.lines() == [
        "rollover: caught 0, misnamed 0, late 0, missed 2, of 2",
        "swap: caught 1, misnamed 0, late 0, missed 2, of 3",
        "stuck: caught 0, misnamed 0, late 0, missed 2, of 2",
        "false alarms: 1 of 28",
      ]
  })
}

test "an option that makes a town is refused, even with its default value" with scenarios {
  options = [
    "--seed 1",
    "--meters 1200",
    "--meters 1",
    "--routes 6",
    "--digits 4",
    "--usage 120",
    "--start spring",
    "--year 2025",
    "--seasons 8",
    "--every 1",
    "--every 2",
    "--rollover-rate 0.05",
    "--swap-rate 0.005",
    "--stuck-rate 0.03",
    "--replace",
  ]
  with_sample(
    "meter,visit\n",
    () => for option in options {
      message = "{option.cut(' ').0} can't be used with --score"
      check_refused("--score findings.csv {option} town", 2, message)
    },
  )
}

const mixed_list = """
  route,meter,visit,kind,verdict
  1,1,5,rollover,misnamed
  1,1,7,swap,late
  1,2,0,,false alarm
  1,2,2,rollover,missed
  1,2,3,,false alarm
  2,3,8,,false alarm
  2,3,9,swap,missed
  2,4,1,stuck,misnamed
  2,4,6,swap,late
  2,4,7,,false alarm

  """

test "--list has the faults that weren't caught, and the false alarms" with scenarios {
  with_sample(sample.mixed_findings, () => {
    expect scored("--list") == CommandResult { stdout: mixed_list }
    write_file("findings.csv", sample.key)
    expect scored("--list") == CommandResult { stdout: "route,meter,visit,kind,verdict\n" }
  })
}

test "--list goes by meter number, wherever the meter is in the books" with scenarios {
  with_sample("meter,visit\n10,0\n2,9\n2,0\n", () => {
    write_file("town/route-01.csv", sample.first_book.replace("\n1,", "\n10,"))
    write_file("town/answer-key.csv", sample.key.replace("\n1,1,", "\n1,10,"))
    expect scored("--list").stdout.lines()[1..] == [
      "1,2,0,,false alarm",
      "1,2,2,rollover,missed",
      "1,2,9,,false alarm",
      "2,3,2,swap,missed",
      "2,3,5,stuck,missed",
      "2,3,9,swap,missed",
      "2,4,1,stuck,missed",
      "2,4,6,swap,missed",
      "1,10,0,,false alarm",
      "1,10,5,rollover,missed",
      "1,10,7,swap,missed",
    ]
  })
}

test "an option for scoring needs --score" with scenarios {
  with_sample(
    "",
    () => for option in ["--list", "--min-caught 0", "--max-false-alarms 0"] {
      check_refused("{option} new", 2, "{option.cut(' ').0} needs --score")
    },
  )
}

test "a score that's right on its limits passes" with scenarios {
  with_sample(exported_findings, () => {
    expect scored("--min-caught 50 --max-false-alarms 1")
      == CommandResult { stdout: exported_score }
    expect run_command("--score town/answer-key.csv --min-caught 100 --max-false-alarms 0 town")
      == CommandResult { stdout: perfect_score }
  })
}

test "a score that fails a limit is printed as usual, and exits with 3" with scenarios {
  with_sample(sample.naive_findings, () => {
    expect scored("--max-false-alarms 1") == CommandResult {
      exit_code: 3,
      stdout: naive_score,
      stderr: "meterbooks: --max-false-alarms 1 failed: found 2\n",
    }

    write_file("findings.csv", sample.mixed_findings)
    expect scored("--min-caught 1") == CommandResult {
      exit_code: 3,
      stdout: mixed_score,
      stderr: "meterbooks: --min-caught 1 failed for rollover: caught 0 of 2\n",
    }

    expect scored("--list --min-caught 26 --max-false-alarms 0") == CommandResult {
      exit_code: 3,
      stdout: mixed_list,
      stderr: "meterbooks: --min-caught 26 failed for rollover: caught 0 of 2\n"
        + "meterbooks: --min-caught 26 failed for swap: caught 1 of 4\n"
        + "meterbooks: --max-false-alarms 0 failed: found 4\n",
    }
  })
}

test "a limit that's out of range is refused" with scenarios {
  options = ["--min-caught 101", "--min-caught -1", "--min-caught 50.5", "--max-false-alarms -1"]
  with_sample(
    sample.key,
    () => for option in options {
      check_refused("--score findings.csv {option} town", 2, option.cut(' ').0)
    },
  )
}

fn check_score(findings: Str, flags: [Flag]) {
  (counts, list) = examiner.examine(books_in("out", 3), saved("out/answer-key.csv"), flags)
  expect run_command("--score {findings} out") == CommandResult { stdout: counts }
  expect run_command("--score {findings} --list out") == CommandResult { stdout: list }
}

fn write_findings(flags: [Flag]) {
  rows = flags.map(flag => "{flag.kind},{flag.meter},{flag.visit}\n")
  write_file("found.csv", "kind,meter,visit\n{rows.join("")}")
}

test "a score is the examiner's, however the findings are ordered or repeated" (
  seed: u64,
  town: Town,
  flag_count: u8,
) with scenarios {
  with_tool(() => {
    run_ok("out --seed {seed} --meters 11 --routes 3 {town.options}")
    rows = books_in("out", 3).flat_map(book => csv.decode<audit.BookRow>(book, ','))
    var rng = random.new(seed), flags = List<Flag>()
    for _ in 0..flag_count {
      row = rows[rng.below(rows.size)]
      kind = ["", "rollover", "swap", "stuck"][rng.below(4)]
      flags.push(Flag { meter: row.meter, visit: row.visit, kind })
    }

    write_findings(flags)
    check_score("found.csv", flags)

    var jumbled = flags + flags.first_items(flags.size / 2)
    rng.shuffle(edit jumbled)
    write_findings(jumbled)
    check_score("found.csv", flags)
  })
}

test "a run's own key is a perfect score" (seed: u64, town: Town) with scenarios {
  with_tool(() => {
    run_ok("out --seed {seed} --meters 11 --routes 3 {town.options}")
    expect run_command("--score out/answer-key.csv --list --min-caught 100 out")
      == CommandResult { stdout: "route,meter,visit,kind,verdict\n" }
  })
}

// What can happen to a row of the key, and still leave a row that fits the books.
type Damage = lost | cut_to_one_visit | renamed(Kind)
type Damages = List<(u16, Damage)> where it.size <= 4

fn damaged(key: Str, damages: Damages) -> Text {
  var rows = key.lines()[1..].map(row => row.split(',').map(cell => "{cell}"))
  for (choice, damage) in damages {
    if rows.is_empty() { break }

    at = choice % rows.size
    rows[at][3] = rows[at][2]
    match damage {
      :lost => _ = rows.remove(at)
      :cut_to_one_visit => {}
      :renamed(kind) => rows[at][4] = kind.name
    }
  }

  "{key.lines()[0]}\n{rows.map(row => "{row.join(",")}\n").join("")}"
}

test "a damaged key is scored only if it accounts for each repeat and drop" (
  seed: u64,
  town: Town,
  damages: Damages,
) with scenarios {
  with_tool(() => {
    run_ok("out --seed {seed} --meters 5 --routes 3 {town.options}")
    key = damaged(saved("out/answer-key.csv"), damages)
    write_file("out/answer-key.csv", key)
    write_findings([])

    (route, line) = examiner.first_unaccounted(books_in("out", 3), key) else {
      check_score("found.csv", [])
      return
    }

    expect run_command("--score found.csv out") == CommandResult {
      exit_code: 1,
      stderr: "meterbooks: \"out/route-0{route}.csv\": line {line}: the key doesn't account for this reading\n",
    }
  })
}

test "the key of a like-sized town is refused" with scenarios {
  other = each("--seed 2", "--year 2026", "--start summer", "--usage 121", "--digits 7")
  with_tool(() => {
    town = "--meters 11 --routes 3 --rollover-rate 1 --swap-rate 0 --stuck-rate 0"
    run_ok("out {town}")
    run_ok("other {town} {other}")
    write_file("out/answer-key.csv", saved("other/answer-key.csv"))
    outcome = run_command("--score out/answer-key.csv out")
    expect outcome.exit_code == 1 and outcome.stdout == ""
    expect outcome.stderr.contains("isn't the books'")
  })
}

test "a town with no faults passes any --min-caught, and its book will do as findings"
    with scenarios {
  with_tool(() => {
    run_ok("out --meters 3 --routes 3 --seasons 1 {no_faults}")
    run_ok("--score out/route-02.csv --min-caught 100 out")
    check_score("out/route-02.csv", List.filled_by(4, visit => Flag { meter: 2, visit, kind: "" }))
  })
}

test "scoring never mixes two runs, even with the folder's own key as findings" with scenarios {
  set_time_limit(120s)
  scoring = "--score {each("out/answer-key.csv", "out/route-01.csv")} out"
  is_scoring_first = each(true, false)
  replacing = "out {new_town} --replace"
  with_tool(() => {
    run_ok("out {old_town}")
    if is_scoring_first {
      check_concurrent(scoring, replacing)
    } else {
      check_concurrent(replacing, scoring)
    }
  })
}

test "whatever fails, scoring changes nothing, and is right if it succeeds" with scenarios {
  with_tool(() => {
    run_ok("out {old_town}")
    before = scenarios.main_host().edit_disk(disk => disk.files)
    expected = run_command("--score out/route-01.csv out")
    simulate(() => {
      outcome = run_command("--score out/route-01.csv out")
      expect outcome.exit_code != 0 or outcome.stdout == expected.stdout
    })

    expect scenarios.main_host().edit_disk(disk => disk.files) == before
  })
}
