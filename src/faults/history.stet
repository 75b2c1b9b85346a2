// One meter's visits and their faults. A History can only be changed here, and each change has to
// keep the rules below, wherever its caller would like a fault to go.
pub module

import ./register { Digits, Place, Reading }

pub type Kind = rollover | swap | stuck

pub const shortest_stuck_run = 3
pub const longest_stuck_run = 6

pub data Visit {
  consumption: Reading,  // what was really used since the visit before
  shown: Reading,        // what the register showed
  written: Reading,      // what went into the book
  fault: Kind?,
}

pub type History { pub readonly digits: Digits, pub readonly visits: List<Visit> }
  // The first visit only takes the opening reading.
  claim @visits.size >= 1 and @visits[0].fault is none
  claim every visit in @visits { is_written_properly(visit, register.size(@digits)) }
  claim every at in 1..@visits.size {
    can_follow(@visits[at - 1], @visits[at], register.size(@digits))
  }
  claim every at in 1..@visits.size {
    if is_stuck(@visits, at) and not is_stuck(@visits, at - 1) { lasts_several_visits(@visits, at) }
  }

// There's no stuck visit beyond either end of the book.
pub spec fn is_stuck(visits: [Visit], at: Int) -> Bool {
  0 <= at < visits.size and visits[at].fault == :stuck
}

// Whether the stuck run that starts at `first` lasts for 3 to 6 visits.
spec fn lasts_several_visits(visits: [Visit], first: Int) -> Bool {
  is_stuck(visits, first + 1)
    and is_stuck(visits, first + 2)
    and any length in 3..=6 { not is_stuck(visits, first + length) }
}

// The book has what the register showed, or else a swap of it, and both fit the register.
spec fn is_written_properly(visit: Visit, size: Int) -> Bool {
  visit.shown < size
    and visit.written < size
    and if visit.fault == :swap {
      register.is_swap(visit.written, visit.shown)
    } else {
      visit.written == visit.shown
    }
}

// What a visit's reading must look like, beside the one before it.
spec fn can_follow(before: Visit, visit: Visit, size: Int) -> Bool {
  1 <= visit.consumption < size and match visit.fault {
    none => visit.shown == before.shown + visit.consumption and visit.written != before.written
    some(:rollover) =>
      visit.shown == before.shown + visit.consumption - size and before.fault != :swap
    some(:stuck) => visit.shown == before.shown and before.fault != :swap
    some(:swap) => visit.shown == before.shown + visit.consumption
      and before.fault is none
      and visit.written > before.written
  }
}

pub fn History.new(digits: Digits, opening: Reading) -> History {
  proved require opening < register.size(digits)
  claim result.digits == digits and result.visits.size == 1 and result.visits[0].shown == opening

  History {
    digits,
    visits: [Visit { consumption: 0, shown: opening, written: opening, fault: none }],
  }
}

// Adds a visit to a working meter, which is a rollover if the register has passed its last digit.
pub fn History.advance(edit self, consumption: Reading) {
  proved require 1 <= consumption < register.size(@digits), @latest().fault != :swap
  claim @has_added(old self, consumption) and @latest().fault != :stuck

  size = register.size(@digits)
  total = @latest().shown + consumption
  @visits.push(
    if total < size {
      Visit { consumption, shown: total, written: total, fault: none }
    } else {
      Visit { consumption, shown: total - size, written: total - size, fault: :rollover }
    }
  )
}

// Adds a whole run of visits at which the register hasn't moved, and so has missed these amounts.
pub fn History.stick(edit self, missed: [Int]) {
  proved require shortest_stuck_run <= missed.size <= longest_stuck_run
  proved require @latest().fault != :swap, @latest().fault != :stuck
  proved require every amount in missed { 1 <= amount < register.size(@digits) }
  claim @digits == old @digits and @visits.size == old @visits.size + missed.size
  claim @visits[..old @visits.size] == old @visits
  claim every at, amount in missed {
    @visits[old @visits.size + at].consumption == amount
      and is_stuck(@visits, old @visits.size + at)
  }

  shown = @latest().shown
  @visits += missed.map(consumption => Visit { consumption, shown, written: shown, fault: :stuck })
}

// Swaps two digits of the reading in the book at this visit, unless the swap could be mistaken for
// something else or hide another fault. Swaps come after all the visits have been added, since each
// depends on the visit that follows it.
pub fn History.try_swap(edit self, at: Int, place: Place) -> Bool {
  require 1 <= at < @visits.size, place + 1 < @digits
  claim @digits == old @digits and @visits.size == old @visits.size
  claim every other in 0..@visits.size {
    if other != at or not result { @visits[other] == (old @visits)[other] }
  }

  claim if result {
    (old @visits)[at].fault is none and @visits[at].fault == :swap
  }

  before = @visits[at - 1]
  visit = @visits[at]
  if before.fault is not none or visit.fault is not none { return false }

  written = register.swap_digits(visit.shown, @digits, place)
  if written == visit.shown { return false }

  // The same reading as before would look stuck, and a lower one would look like a rollover.
  if written <= before.written { return false }

  // A fault at the next visit is recognized by comparing it with this one, and if the two readings
  // were equal, the meter would look stuck there.
  if @visits.get(at + 1) is some(next) and (next.fault is not none or next.written == written) {
    return false
  }

  @visits[at] = Visit { ..visit, written, fault: :swap }
  true
}

fn History.latest(self) -> Visit { @visits[@visits.size - 1] }

spec fn History.has_added(self, earlier: History, consumption: Int) -> Bool {
  @digits == earlier.digits
    and @visits == earlier.visits + [@latest()]
    and @latest().consumption == consumption
}

// The rules as a validator meets them, between any two readings in a row.
pub proof fn readings_show_their_faults(history: History, at: Int) {
  require 1 <= at < history.visits.size

  spec size = register.size(history.digits)
  spec before = history.visits[at - 1]
  spec visit = history.visits[at]

  claim visit.consumption < size and visit.written < size
  claim (visit.written == before.written) == (visit.fault == :stuck)

  // The book only goes down at a rollover, or on coming back from a swap that was too high.
  claim if before.fault != :swap {
    (visit.written < before.written) == (visit.fault == :rollover)
  }

  claim (visit.shown < before.shown) == (visit.fault == :rollover)
  claim if visit.fault == :rollover {
    visit.written < before.written
      and (visit.written - before.written).floor_mod(size) == visit.consumption
  }

  claim if visit.fault == :swap {
    register.is_swap(visit.written, visit.shown)
      and visit.written > before.written
      and visit.written != (before.written + visit.consumption) % size
  }
}
