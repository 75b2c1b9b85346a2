// Tests what a run does to its folder, and to the files that are already there.
import server/scenarios {
  CommandResult, check_concurrent, read_file, read_file_bytes, run_command, write_file,
}
import ./harness {
  check_refused, files_in, new_town, no_faults, old_town, run_ok, saved, with_tool, write_sample,
}

test "a folder that can't be made is reported" with scenarios {
  with_tool(() => {
    write_file("notes", "mine")
    outcome = run_command("notes")
    expect outcome.exit_code == 1 and outcome.stderr.starts_with("meterbooks: ")
    expect saved("notes") == "mine"
  })
}

test "a folder may end in /." with scenarios {
  with_tool(() => {
    expect run_command("town/.").stdout
      == "1,200 meters on 6 routes, each read 25 times: 49 rollovers, 141 swaps, 40 stuck meters\n"
    expect run_command("--score town/answer-key.csv town/.").stdout.lines() == [
      "rollover: caught 49, misnamed 0, late 0, missed 0, of 49",
      "swap: caught 141, misnamed 0, late 0, missed 0, of 141",
      "stuck: caught 40, misnamed 0, late 0, missed 0, of 40",
      "false alarms: 0 of 29627",
    ]
  })
}

test "an earlier run is only replaced on request, and then wholly" with scenarios {
  with_tool(() => {
    run_ok("fresh {new_town}")
    run_ok("out {old_town}")
    write_file("out/route-plan.csv", "mine")
    before = files_in("out")

    expect run_command("out {new_town}") == CommandResult {
      exit_code: 1,
      stderr: "meterbooks: the folder already has answer-key.csv: choose another, or pass --replace\n",
    }

    expect files_in("out") == before

    run_ok("out {new_town} --replace")
    write_file("fresh/route-plan.csv", "mine")
    expect files_in("out") == files_in("fresh")
  })
}

test "a town with no map is refused or replaced like any other" with scenarios {
  replacing = "--replace --meters 3 --routes 1 --seasons 1 --digits 6 "
    + "--rollover-rate 0 --swap-rate 0 --stuck-rate 1 town"
  with_tool(() => {
    write_sample()
    earlier = files_in("town")
    check_refused("town", 1, "--replace")
    expect files_in("town") == earlier

    write_file("town/route-2024.csv", "last year's real readings\n")
    with_intruder = files_in("town")
    check_refused(replacing, 1, "route-2024.csv")
    expect files_in("town") == with_intruder

    scenarios.remove_file("town/route-2024.csv")
    expect run_command(replacing) == CommandResult {
      stdout: "3 meters on 1 route, each read 4 times: 0 rollovers, 0 swaps, 3 stuck meters\n",
    }

    expect files_in("town").keys().sorted() == ["answer-key.csv", "map.svg", "route-01.csv"]
    expect run_command("--score town/answer-key.csv town").stdout.lines() == [
      "rollover: caught 0, misnamed 0, late 0, missed 0, of 0",
      "swap: caught 0, misnamed 0, late 0, missed 0, of 0",
      "stuck: caught 3, misnamed 0, late 0, missed 0, of 3",
      "false alarms: 0 of 3",
    ]
  })
}

test "--replace keeps a user's file that's named like a book" with scenarios {
  with_tool(() => {
    run_ok("out {old_town}")
    write_file("out/route-2024.csv", "last year's real readings")
    before = files_in("out")

    outcome = run_command("out {new_town} --replace")
    expect read_file("out/route-2024.csv") == "last year's real readings"
    expect files_in("out") == before
    expect outcome == CommandResult {
      exit_code: 1,
      stderr: "meterbooks: route-2024.csv isn't from an earlier run: move it, or choose another folder\n",
    }
  })
}

test "a file's name is only quoted in a message if it's very long" with scenarios {
  long = "route-{"0".repeat(60)}.csv"
  (name, shown) = each(("route-09.csv", "route-09.csv"), (long, "\"{long}\""))
  with_tool(() => {
    write_sample()
    write_file("town/{name}", "mine")
    check_refused("town", 1, "meterbooks: {shown} isn't from an earlier run")
    check_refused("--score town/answer-key.csv town", 1, "meterbooks: {shown} isn't as a run")
  })
}

test "--replace keeps a user's file that only has a map's or a book's first line" with scenarios {
  name = each("map.svg", "route-01.csv")
  ending = each("", "\n")
  with_tool(() => {
    run_ok("old {old_town}")
    template = "{saved("old/{name}").lines()[0]}{ending}"
    write_file("out/{name}", template)
    expect run_command("out {new_town} --replace").exit_code == 1
    expect saved("out/{name}") == template
  })
}

// Something of the user's that has, or is inside a folder that has, a name that a run might use.
type Intruder = as_key | as_map | as_book(u32) | in_folder(u32)

table Intruder.path(self) -> Text {
  :as_key            => "answer-key.csv"
  :as_map            => "map.svg"
  :as_book(number)   => "route-{number.zero_pad(2)}.csv"
  :in_folder(number) => "route-{number.zero_pad(3)}.csv/notes"
}

// The first line of the run's file of its kind in out/.
fn Intruder.genuine_line(self) -> Text {
  name = if self is :as_key | :as_map { @path() } else { "route-01.csv" }
  saved("out/{name}").lines()[0]
}

// Whether it's the same as that file, apart from edits below its first line.
fn Intruder.is_edited_output(self, contents: [u8]) -> Bool {
  if self is :in_folder(_) { return false }
  lines = contents.utf8_lossy().trim_prefix("\u{feff}").lines()
  lines.first() == @genuine_line() and (self is :as_key or lines.size > 1)
}

// Puts the intruder among the old town's files in out/, and then makes the new town there.
fn check_intruder(intruder: Intruder, contents: [u8], replace: Bool) {
  is_output = intruder.is_edited_output(contents)
  write_file("out/{intruder.path()}", contents)
  before = files_in("out")

  outcome = run_command("out {new_town}{if replace { " --replace" } else { "" }}")
  if is_output and replace {
    run_ok("fresh {new_town}")
    expect outcome.exit_code == 0 and files_in("out") == files_in("fresh")
    return
  }

  expect read_file_bytes("out/{intruder.path()}") == contents and files_in("out") == before
  advice = if is_output { "pass --replace" } else { "isn't from an earlier run" }
  expect outcome.exit_code == 1 and outcome.stderr.contains(advice)
}

test "no run removes or changes a file that didn't come from a run" (
  intruder: Intruder,
  contents: List<u8>,
  replace: Bool,
) with scenarios {
  with_tool(() => {
    run_ok("out {old_town}")
    check_intruder(intruder, contents, replace)
  })
}

// Drawn bytes never begin as a run's file does, so these are given its first line.
test "a file that's edited below its first line is still a run's" (
  intruder: Intruder,
  has_byte_order_mark: Bool,
  rest: List<u8>,
) with scenarios {
  ending = each("\n", "\r\n", "")
  replace = each(true, false)
  mark = if has_byte_order_mark { "\u{feff}" } else { "" }
  with_tool(() => {
    run_ok("out {old_town}")
    check_intruder(intruder, concat([mark, intruder.genuine_line(), ending, rest]), replace)
  })
}

test "a run with no faults is replaced, though its key has no rows" with scenarios {
  with_tool(() => {
    run_ok("out --meters 6 {no_faults}")
    run_ok("out {new_town} --replace")
  })
}

test "whatever is left of an earlier run is replaced, even with other line endings" (
  is_kept: [Bool; 5],
  has_crlf: Bool,
  has_byte_order_mark: Bool,
) with scenarios {
  with_tool(() => {
    run_ok("fresh {new_town}")
    run_ok("old {old_town}")
    for at, name in files_in("old").keys().sorted() {
      var text = saved("old/{name}")
      if has_crlf { text = text.replace("\n", "\r\n") }
      if has_byte_order_mark { text.insert(0, "\u{feff}") }
      if is_kept[at] { write_file("out/{name}", text) }
    }

    run_ok("out {new_town} --replace")
    expect files_in("out") == files_in("fresh")
  })
}

test "two runs at once act as if one ran after the other" with scenarios {
  flag = each("", " --replace")
  with_tool(() => check_concurrent("out {old_town}{flag}", "out {new_town}{flag}"))
}

test "whatever fails, a key is only beside the whole of its own run" with scenarios {
  with_tool(() => {
    run_ok("fresh {new_town}")
    run_ok("out {old_town}")
    before = files_in("out")
    simulate(() => { _ = run_command("out {new_town} --replace") })

    after = files_in("out")
    expect read_file("out/answer-key.csv") is none or after == before or after == files_in("fresh")
    run_ok("out {new_town} --replace")
    expect files_in("out") == files_in("fresh")
  })
}

test "nothing of a killed run is left once it has been replaced" with scenarios {
  with_tool(() => {
    simulate(() => { _ = run_command("out {old_town}") })

    run_ok("out {new_town} --replace")
    expect files_in("out").keys().sorted()
      == ["answer-key.csv", "map.svg", "route-01.csv", "route-02.csv"]
  })
}
