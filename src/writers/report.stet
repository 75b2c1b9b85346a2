// The text of a score.
pub module

import io
import faults/history { Kind }
import scoring/limits { Failure }
import scoring/sheet { Entry, Sheets }
import scoring/totals { Totals }

pub fn summary(score: Totals) -> Text {
  var text = ""
  for kind in Kind.all {
    tally = score.tally(kind)
    text.add("{kind.name}: caught {tally.caught}, misnamed {tally.misnamed}, late {tally.late}, ")
    text.add("missed {tally.missed}, of {tally.fault_count()}\n")
  }

  text + "false alarms: {score.false_alarms} of {score.sound_visits}\n"
}

// Writes CSV, by meter and then by visit. No cell needs quotes.
pub fn list(sheets: Sheets, add: fn([u8]) fails io.Error) {
  add("route,meter,visit,kind,verdict\n")
  for meter in sheets.keys().sorted() {
    own = sheets.get(meter) else panic("that's one of the keys")
    for entry in own.mistakes() {
      add("{own.route},{meter},{entry.visit},{kind_and_verdict(entry)}\n")
    }
  }
}

fn kind_and_verdict(entry: Entry) -> Text {
  match entry.outcome {
    :fault(kind, verdict) => "{kind.name},{verdict.name}"
    :false_alarm => ",false alarm"
  }
}

pub fn explain(failure: Failure, score: Totals) -> LogLine {
  match failure {
    :too_few_caught(kind, percent) => {
      tally = score.tally(kind)
      "--min-caught {percent} failed for {kind.name}: caught {tally.caught} of {tally.fault_count()}"
    }
    :too_many_false_alarms(most) => "--max-false-alarms {most} failed: found {score.false_alarms}"
  }
}
