// Adds up a town's score.
pub module

import faults/history { Kind }
import ./sheet { Entry, Outcome, Sheet, Sheets, Verdict }

// What became of the faults of one kind.
pub data Tally { caught: Size = 0, misnamed: Size = 0, late: Size = 0, missed: Size = 0 }

pub fn Tally.fault_count(self) -> Int { @caught + @misnamed + @late + @missed }

pub data Totals {
  rollover: Tally = Tally {},
  swap: Tally = Tally {},
  stuck: Tally = Tally {},
  false_alarms: Size = 0,
  sound_visits: Size = 0,
}

pub fn Totals.tally(self, kind: Kind) -> Tally {
  match kind {
    :rollover => @rollover
    :swap => @swap
    :stuck => @stuck
  }
}

spec fn Totals.count(self, outcome: Outcome) -> Int {
  match outcome {
    :fault(kind, :caught) => @tally(kind).caught
    :fault(kind, :misnamed) => @tally(kind).misnamed
    :fault(kind, :late) => @tally(kind).late
    :fault(kind, :missed) => @tally(kind).missed
    :false_alarm => @false_alarms
  }
}

pub fn Totals.of(sheets: Sheets) -> Totals {
  claim every outcome: Outcome {
    result.count(outcome) == sheets.values().sum(own => own.count(outcome))
  }

  claim result.sound_visits == sheets.values().sum(own => own.sound_visit_count())

  var totals = Totals {}
  for _, own in sheets { totals.add_sheet(own) }
  totals
}

fn Totals.add_sheet(edit self, own: Sheet) {
  claim every outcome: Outcome {
    @count(outcome) == (old self).count(outcome) + own.count(outcome)
  }

  claim @sound_visits == old @sound_visits + own.sound_visit_count()

  entries = own.entries()
  for at, entry in entries {
    invariant every outcome: Outcome {
      @count(outcome)
        == (old self).count(outcome) + entries[..at].count(done => done.outcome == outcome)
    }

    @add(entry)
  }

  @sound_visits += own.sound_visit_count()
}

fn Totals.add(edit self, entry: Entry) {
  claim @sound_visits == old @sound_visits
  claim every outcome: Outcome {
    @count(outcome) == (old self).count(outcome) + if outcome == entry.outcome { 1 } else { 0 }
  }

  match entry.outcome {
    :fault(:rollover, verdict) => @rollover.add(verdict)
    :fault(:swap, verdict) => @swap.add(verdict)
    :fault(:stuck, verdict) => @stuck.add(verdict)
    :false_alarm => @false_alarms += 1
  }
}

fn Tally.add(edit self, verdict: Verdict) {
  match verdict {
    :caught => @caught += 1
    :misnamed => @misnamed += 1
    :late => @late += 1
    :missed => @missed += 1
  }
}
