// What an automated build demands of a score.
pub module

import faults/history { Kind }
import ./totals { Tally, Totals }

pub type Percent = Int where 0 <= it <= 100, "must be from 0 to 100"
pub type AlarmCount = Int where it >= 0, "must be at least 0"

pub data Limits { min_caught: Percent?, max_false_alarms: AlarmCount? }

// A limit that a score doesn't meet, with the limit's value.
pub type Failure = too_few_caught(Kind, Percent) | too_many_false_alarms(AlarmCount)

pub fn Limits.failures(self, score: Totals) -> List<Failure> {
  claim every kind: Kind, percent: Percent {
    result.has(:too_few_caught(kind, percent))
      == (@min_caught == percent and falls_short(score.tally(kind), percent))
  }

  claim every most: AlarmCount {
    result.has(:too_many_false_alarms(most))
      == (@max_false_alarms == most and score.false_alarms > most)
  }

  // A validator that makes no mistake never fails a build.
  claim if score.false_alarms == 0 and every kind: Kind { mistake_count(score.tally(kind)) == 0 } {
    result.is_empty()
  }

  var failures = List<Failure>()
  if @min_caught is some(percent) {
    for kind in Kind.all {
      if is_under(score.tally(kind), percent) { failures.push(:too_few_caught(kind, percent)) }
    }
  }

  if @max_false_alarms is some(most) and score.false_alarms > most {
    failures.push(:too_many_false_alarms(most))
  }

  failures
}

spec fn mistake_count(tally: Tally) -> Int { tally.misnamed + tally.late + tally.missed }

spec fn falls_short(tally: Tally, percent: Int) -> Bool {
  100 * tally.caught < percent * (tally.caught + mistake_count(tally))
}

// This doesn't divide, so nothing is rounded, and a kind with no faults passes.
fn is_under(tally: Tally, percent: Percent) -> Bool {
  100 * i128(tally.caught) < percent * i128(tally.fault_count())
}

expect not is_under(Tally {}, 100) and not is_under(Tally { missed: 5 }, 0)
expect not is_under(Tally { caught: 2, late: 1 }, 66) and is_under(Tally { caught: 2, late: 1 }, 67)
expect not is_under(Tally { caught: 1, misnamed: 1 }, 50)
expect is_under(Tally { caught: 999, missed: 1 }, 100)
