// The command that marks a validator's findings against a run's books and key.
import io
import readers/findings
import readers/finished { Finished, Unfinished }
import readers/rows { Malformed }
import scoring/limits { Limits }
import scoring/sheet { Sheets }
import scoring/totals { Totals }
import writers/held { Changed }
import writers/origin { Foreign }
import writers/report
import ./messages { give_up, give_up_at }

// Returns the exit code.
pub fn run(folder: Path, findings_file: Path, as_list: Bool, demands: Limits) -> u8 {
  claim never uses files except [files.read, Finished.open]

  sheets = read_marked(folder, findings_file) catch e {
    return match e {
      Unfinished(:no_key) => give_up("the folder has no answer key")
      Unfinished(:no_books) => give_up("the folder has no books")
      Foreign(foreign) => give_up_at(foreign.name, "isn't as a run writes it")
      Changed(changed) => give_up("{changed}")
      Malformed(malformed) => give_up("{malformed}")
      io.Error(reason) => give_up("{reason}")
    }
  }

  score = Totals.of(sheets)
  io.with_stdout(add => {
    if as_list { report.list(sheets, add) } else { add(report.summary(score)) }
  }) catch e {
    return give_up("{e}")
  }

  failures = demands.failures(score)
  for failure in failures { messages.log(report.explain(failure, score)) }
  if failures.is_empty() { 0 } else { 3 }
}

// The folder stays locked while the findings are read, since they may be its own key or a book.
fn read_marked(folder: Path, findings_file: Path) -> Sheets {
  finished = Finished.open(folder)
  var sheets = finished.read_sheets()
  findings.read_onto(edit sheets, finished.reader_at(findings_file))
  _ = take finished
  sheets
}
