// What the tests share that run the real main on a simulated machine.
import server/scenarios { read_file, run_command, write_file }
import ./main
import ./sample

pub const no_faults = "--rollover-rate 0 --swap-rate 0 --stuck-rate 0"

// Two small towns, with no file the same. The old one has a book that the new one lacks.
pub const old_town = "--meters 6 --routes 3 --seasons 1 --swap-rate 0.5 --seed 1"
pub const new_town = "--meters 4 --routes 2 --seasons 1 --swap-rate 0.5 --seed 2"

// From the ordinary to the most crowded, where narrow registers roll over every few visits.
pub table Town    | options: Str {
  ordinary        | ""
  crowded         | "--rollover-rate 1 --swap-rate 1 --stuck-rate 1"
  narrowest       | "--digits 2 --usage 24 --swap-rate 0.5 --stuck-rate 0.5"
  frugal          | "--digits 2 --digits 3 --usage 1 --rollover-rate 0.5 --swap-rate 0.5 --stuck-rate 0.5"
  narrow_and_long | "--digits 3 --usage 249 --seasons 21 --swap-rate 0.3 --stuck-rate 1"
  widest          | "--digits 18 --usage 1000000000000 --rollover-rate 1 --swap-rate 0.3"
  shortest        | "--seasons 1 --rollover-rate 1 --swap-rate 1 --stuck-rate 0.5"
  quarterly       | "--every 3 --rollover-rate 1 --swap-rate 0.5 --stuck-rate 0.5"
  narrow_yearly   | "--every 12 --digits 2 --usage 2 --seasons 48 --swap-rate 0.5 --stuck-rate 0.5"
  narrow_twice    | "--every 6 --digits 3 --usage 41 --seasons 30 --swap-rate 0.3 --stuck-rate 1"
  widest_yearly   | "--every 12 --digits 14 --usage 1000000000000 --seasons 40 --swap-rate 0.3"
  read_once       | "--every 3 --seasons 1 --rollover-rate 0.5 --swap-rate 1 --stuck-rate 1"
}

pub fn with_tool(scene: fn()) { scenarios.run(main.main, autostart: false, scene) }

pub fn run_ok(arguments: Str) {
  outcome = run_command(arguments)
  expect outcome.stderr == "" and outcome.exit_code == 0
}

pub fn check_refused(arguments: Str, exit_code: Int, message: Str) {
  outcome = run_command(arguments)
  expect outcome.stdout == "" and outcome.exit_code == exit_code
  expect outcome.stderr.contains(message)
}

// Puts the sample's books and key in town/, with no map.
pub fn write_sample() {
  write_file("town/route-01.csv", sample.first_book)
  write_file("town/route-02.csv", sample.second_book)
  write_file("town/answer-key.csv", sample.key)
}

pub fn saved(path: Str) -> Text { read_file(path) else panic("{path} wasn't written") }

pub fn books_in(folder: Str, route_count: Int) -> List<Text> {
  List.filled_by(route_count, at => saved("{folder}/route-{(at + 1).zero_pad(2)}.csv"))
}

// Every file in the folder, by name, including hidden ones.
pub fn files_in(folder: Str) -> Map<Text, List<u8>> {
  var found = Map<Text, List<u8>>()
  for path, contents in scenarios.main_host().edit_disk(disk => disk.files) {
    if path.strip_prefix("{folder}/") is some(name) { found[name] = contents }
  }

  found
}
