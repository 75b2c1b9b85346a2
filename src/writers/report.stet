// The text of a score.
pub module

import faults/history { Kind }
import scoring/totals { Totals }

pub fn summary(score: Totals) -> Text {
  var text = ""
  for kind in Kind.all {
    tally = score.tally(kind)
    text.add("{kind.name}: caught {tally.caught}, misnamed {tally.misnamed}, late {tally.late}, ")
    text.add("missed {tally.missed}, of {tally.fault_count()}\n")
  }

  text + "false alarms: {score.false_alarms} of {score.sound_visits}\n"
}
