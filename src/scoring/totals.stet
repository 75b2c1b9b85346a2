// Adds up a town's score.
pub module

import faults/history { Kind }
import ./sheet { Entry, Sheets, Verdict }

// What became of the faults of one kind.
pub data Tally { caught: Size = 0, misnamed: Size = 0, late: Size = 0, missed: Size = 0 }

pub fn Tally.fault_count(self) -> Int { @caught + @misnamed + @late + @missed }

pub data Totals {
  rollover: Tally = Tally {},
  swap: Tally = Tally {},
  stuck: Tally = Tally {},
  false_alarms: Size = 0,
  sound_visits: Size = 0,
}

pub fn Totals.tally(self, kind: Kind) -> Tally {
  match kind {
    :rollover => @rollover
    :swap => @swap
    :stuck => @stuck
  }
}

pub fn Totals.of(sheets: Sheets) -> Totals {
  var totals = Totals {}
  for _, own in sheets {
    for entry in own.entries() { totals.add(entry) }
    totals.sound_visits += own.sound_visit_count()
  }

  totals
}

fn Totals.add(edit self, entry: Entry) {
  match entry.outcome {
    :fault(:rollover, verdict) => @rollover.add(verdict)
    :fault(:swap, verdict) => @swap.add(verdict)
    :fault(:stuck, verdict) => @stuck.add(verdict)
    :false_alarm => @false_alarms += 1
  }
}

fn Tally.add(edit self, verdict: Verdict) {
  match verdict {
    :caught => @caught += 1
    :misnamed => @misnamed += 1
    :late => @late += 1
    :missed => @missed += 1
  }
}
