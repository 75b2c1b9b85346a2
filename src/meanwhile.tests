// These tests pause the real main before each of its file operations in turn, and change its folder
// as another program would, without the lock.
import sim
import server/scenarios { CommandResult, run_command, write_file }
import ./harness { files_in, new_town, no_faults, old_town, run_ok, with_tool }

const other_town = "--meters 6 --routes 3 --seasons 2 " + no_faults

fn move(from: Path, to: Path) {
  outcome = scenarios.main_host().edit_disk(disk => {
    with Fs = edit disk { Fs.rename(:path(from), :path(to)) }
  })

  expect outcome is :done
}

// Calls `attempt` with 1, 2 and so on, on a new machine each time, until it returns false.
fn at_each_operation(attempt: fn(Int) -> Bool) {
  var operation = 0, goes_on = true
  while goes_on {
    operation += 1
    with_tool(() => { goes_on = attempt(operation) })
  }

  expect operation > 10
}

// Runs the command, and calls `meddle` just before that one of its file operations. Returns none if
// the command ends sooner.
fn interrupted(command: Str, operation: Int, meddle: concurrent fn()) -> CommandResult? {
  (outcome, meddled) =
    sim.pause_at_file_operation(operation, 1m, () => run_command(command), _ => meddle())
  if meddled is none { none } else { outcome }
}

// Another town takes the name `out`, and the folder that had it is then called `aside`.
fn exchange_folders() {
  move("out", "aside")
  move("other", "out")
}

fn says_folder_changed(outcome: CommandResult) -> Bool {
  outcome.exit_code == 1 and outcome.stdout == "" and outcome.stderr.contains("folder changed")
}

test "whenever another town takes its folder's name, a run keeps to one of the two" with scenarios {
  replace = each(false, true)
  at_each_operation(operation => {
    run_ok("fresh {new_town}")
    run_ok("other {other_town}")
    if replace { run_ok("out {old_town}") } else { write_file("out/notes", "mine") }
    first = files_in("out")
    second = files_in("other")

    command = "out {new_town}{if replace { " --replace" } else { "" }}"
    outcome = interrupted(command, operation, exchange_folders) else return false
    if files_in("out") != second {
      // It hadn't begun, so this is the town that it was asked to replace.
      expect replace and files_in("aside") == first and files_in("out") == files_in("fresh")
    } else if outcome.exit_code == 0 {
      var written = files_in("aside")
      _ = written.swap_remove("notes")
      expect written == files_in("fresh")
    } else {
      expect files_in("aside") == first
      expect says_folder_changed(outcome) or (not replace and outcome.stderr.contains("--replace"))
    }

    true
  })
}

test "whenever another town takes its folder's name, a score is of one of the two" with scenarios {
  findings = each("none.csv", "out/answer-key.csv")
  command = "--score {findings} out"
  at_each_operation(operation => {
    write_file("none.csv", "meter,visit\n")
    run_ok("other {other_town}")
    run_ok("out {old_town}")
    of_first = run_command(command)

    outcome = interrupted(command, operation, exchange_folders) else return false
    expect outcome == of_first or outcome == run_command(command) or says_folder_changed(outcome)
    true
  })
}

// What's in the folder when a run begins.
table Start          | has_books: Bool | has_key: Bool | flag: Str {
  empty              | false           | false         | ""
  nothing_to_replace | false           | false         | " --replace"
  unfinished         | true            | false         | " --replace"
  finished           | true            | true          | " --replace"
}

test "whenever a file arrives under a name that a run has yet to write, it's kept" with scenarios {
  set_time_limit(120s)
  start = each(Start.all)
  name = each("route-01.csv", "route-02.csv", "map.svg", "answer-key.csv")
  at_each_operation(operation => {
    run_ok("fresh {new_town}")
    if start.has_books { run_ok("out {old_town}") }
    if start.has_books and not start.has_key { scenarios.remove_file("out/answer-key.csv") }
    earlier_key = files_in("out").get("answer-key.csv").map(key => copy key)

    (outcome, has_arrived) = sim.pause_at_file_operation(
      operation,
      1m,
      () => run_command("out {new_town}{start.flag}"),
      _ => arrive(name),
    )
    if has_arrived == true {
      after = files_in("out")
      expect after.get(name) == "mine".bytes
      expect outcome.exit_code == 1 and outcome.stdout == "" and outcome.stderr.contains(name)
      expect name == "answer-key.csv"
        or after.get("answer-key.csv") is none
        or after.get("answer-key.csv") == earlier_key
    }

    has_arrived is not none
  })
}

// Saves a file of the user's in `out`, unless the run has already written that name. Nor does it
// overwrite the earlier file that's next to be removed, since no look can be one step with a
// removal.
fn arrive(name: Str) -> Bool {
  present = files_in("out")
  is_written = present.get(name) == files_in("fresh").get(name)
  is_next_to_go = present.keys().min() == name
  if is_written or is_next_to_go { return false }

  write_file("out/{name}", "mine")
  true
}
