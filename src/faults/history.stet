// One meter's visits and their faults. A History can only be changed here, and each change has to
// keep the rules below, wherever its caller would like a fault to go.
pub module

import ./register { Digits, Reading }

pub type Kind = rollover | stuck

pub data Visit {
  consumption: Reading,  // what was really used since the visit before
  shown: Reading,        // what the register showed
  fault: Kind?,
}

pub type History { pub readonly digits: Digits, pub readonly visits: List<Visit> }
  // The first visit only takes the opening reading.
  claim @visits.size >= 1 and @visits[0].fault is none
  claim every visit in @visits { visit.shown < register.size(@digits) }
  claim every at in 1..@visits.size {
    can_follow(@visits[at - 1], @visits[at], register.size(@digits))
  }

// What a visit's reading must look like, beside the one before it.
spec fn can_follow(before: Visit, visit: Visit, size: Int) -> Bool {
  1 <= visit.consumption < size and match visit.fault {
    none => visit.shown == before.shown + visit.consumption
    some(:rollover) => visit.shown == before.shown + visit.consumption - size
    some(:stuck) => visit.shown == before.shown
  }
}

pub fn History.new(digits: Digits, opening: Reading) -> History {
  require opening < register.size(digits)
  claim result.digits == digits and result.visits.size == 1 and result.visits[0].shown == opening

  History { digits, visits: [Visit { consumption: 0, shown: opening, fault: none }] }
}

// Adds a visit to a working meter, which is a rollover if the register has passed its last digit.
pub fn History.advance(edit self, consumption: Reading) {
  require 1 <= consumption < register.size(@digits)
  claim @has_added(old self, consumption) and @latest().fault != :stuck

  size = register.size(@digits)
  total = @latest().shown + consumption
  @visits.push(
    if total < size {
      Visit { consumption, shown: total, fault: none }
    } else {
      Visit { consumption, shown: total - size, fault: :rollover }
    }
  )
}

// Adds a visit to a meter whose register hasn't moved, and so has missed this consumption.
pub fn History.stick(edit self, consumption: Reading) {
  require 1 <= consumption < register.size(@digits)
  claim @has_added(old self, consumption) and @latest().fault == :stuck

  shown = @latest().shown
  @visits.push(Visit { consumption, shown, fault: :stuck })
}

fn History.latest(self) -> Visit { @visits[@visits.size - 1] }

spec fn History.has_added(self, earlier: History, consumption: Int) -> Bool {
  @digits == earlier.digits
    and @visits == earlier.visits + [@latest()]
    and @latest().consumption == consumption
}

// The rules as a validator meets them, between any two readings in a row.
pub proof fn readings_show_their_faults(history: History, at: Int) {
  require 1 <= at < history.visits.size

  spec size = register.size(history.digits)
  spec before = history.visits[at - 1]
  spec visit = history.visits[at]

  claim visit.consumption < size
  claim (visit.shown < before.shown) == (visit.fault == :rollover)
  claim (visit.shown == before.shown) == (visit.fault == :stuck)
  claim if visit.fault == :rollover {
    (visit.shown - before.shown).floor_mod(size) == visit.consumption
  }
}
