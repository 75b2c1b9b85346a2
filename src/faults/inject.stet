// Chooses where a meter's faults go.
pub module

import random
import ./history { History, longest_stuck_run, shortest_stuck_run }
import ./register { Digits, Reading }

pub type Rate = F64 where 0.0 <= it <= 1.0, "must be from 0 to 1"

pub data Rates {
  rollover: Rate,  // for each meter
  swap: Rate,      // for each reading
  stuck: Rate,     // for each meter
}

// The positions in a meter's consumption that its register misses. It may be empty.
data StuckRun { start: Size, end: Size } where start <= end

// Returns an opening visit, and then a visit for each amount in `consumption`.
pub fn inject(edit rng: random.Rng, digits: Digits, consumption: [Int], rates: Rates) -> History {
  proved require every amount in consumption { 1 <= amount < register.size(digits) }
  claim result.digits == digits and records(result, consumption)

  stuck = choose_stuck_run(edit rng, consumption.size, rates.stuck)
  counted = consumption[..stuck.start].sum() + consumption[stuck.end..].sum()
  rolls_over = rng.chance(rates.rollover)
  var meter = History.new(digits, choose_opening(edit rng, digits, counted, rolls_over))
  for at in 0..stuck.start {
    invariant meter.digits == digits and records(meter, consumption[..at])

    meter.advance(consumption[at])
  }

  if stuck.start < stuck.end { meter.stick(consumption[stuck.start..stuck.end]) }
  for at in stuck.end..consumption.size {
    invariant meter.digits == digits and records(meter, consumption[..at])

    meter.advance(consumption[at])
  }

  add_swaps(edit rng, edit meter, rates.swap)
  meter
}

pub spec fn records(meter: History, consumption: [Int]) -> Bool {
  meter.visits.size == consumption.size + 1
    and every at, amount in consumption { meter.visits[at + 1].consumption == amount }
}

fn choose_stuck_run(edit rng: random.Rng, visit_count: Size, rate: Rate) -> StuckRun {
  if not rng.chance(rate) or visit_count < shortest_stuck_run {
    return StuckRun { start: 0, end: 0 }
  }

  length = rng.between(shortest_stuck_run, min(longest_stuck_run, visit_count))
  start = rng.between(0, visit_count - length)
  StuckRun { start, end: start + length }
}

// A rollover is injected by starting the register close enough to its end, so that the readings
// around it stay true. There's no choice if the register counts nothing, or more than it holds.
fn choose_opening(edit rng: random.Rng, digits: Digits, counted: Int, rolls_over: Bool) -> Reading {
  require counted >= 0
  claim result < register.size(digits)
  claim if 0 < counted < register.size(digits) {
    (result + counted >= register.size(digits)) == rolls_over
  }

  size = register.size(digits)
  if counted == 0 or counted >= size { return rng.below(size) }
  if rolls_over { rng.between(size - counted, size - 1) } else { rng.below(size - counted) }
}

// A swap that has no room at its visit moves to a later one, which keeps the rate close to the one
// that was asked for.
fn add_swaps(edit rng: random.Rng, edit meter: History, rate: Rate) {
  claim meter.digits == old meter.digits and has_same_consumption(meter, old meter)

  var waiting = 0
  for at in 1..meter.visits.size {
    invariant meter.digits == old meter.digits and has_same_consumption(meter, old meter)

    if rng.chance(rate) { waiting += 1 }
    if waiting > 0 and try_any_swap(edit rng, edit meter, at) { waiting -= 1 }
  }
}

fn try_any_swap(edit rng: random.Rng, edit meter: History, at: Int) -> Bool {
  claim meter.digits == old meter.digits and has_same_consumption(meter, old meter)

  var places = List.filled_by(meter.digits - 1, place => place)
  rng.shuffle(edit places)
  for place in places {
    invariant meter.digits == old meter.digits and has_same_consumption(meter, old meter)

    if meter.try_swap(at, place) { return true }
  }

  false
}

spec fn has_same_consumption(a: History, b: History) -> Bool {
  a.visits.size == b.visits.size
    and every at, visit in a.visits { visit.consumption == b.visits[at].consumption }
}
