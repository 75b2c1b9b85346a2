// Lists a meter's faults for the answer key.
pub module

import ./history { History, Kind }

// A fault, and the visits that it covers. Only a stuck meter's covers more than one.
pub data Fault { kind: Kind, first: Size, last: Size }

spec fn covers(fault: Fault, at: Int) -> Bool { fault.first <= at <= fault.last }

// Whether the fault really is on all of its visits, and doesn't start in the middle of a stuck run.
spec fn is_real(fault: Fault, meter: History) -> Bool {
  1 <= fault.first <= fault.last < meter.visits.size
    and (every at in fault.first..=fault.last { meter.visits[at].fault == fault.kind })
    and if fault.kind == :stuck {
      meter.visits[fault.first - 1].fault != :stuck
    } else {
      fault.first == fault.last
    }
}

pub fn list_faults(meter: History) -> List<Fault> {
  claim every fault in result { is_real(fault, meter) }

  // A stuck meter repeats its reading for several visits.
  claim every fault in result {
    if fault.kind == :stuck { 3 <= fault.last - fault.first + 1 <= 6 }
  }

  // A faulty visit is in exactly one entry, and a sound one is in none.
  claim every at, visit in meter.visits {
    result.count(fault => covers(fault, at)) == if visit.fault is none { 0 } else { 1 }
  }

  var faults = List<Fault>()
  for at in 1..meter.visits.size {
    invariant every fault in faults { is_real(fault, meter) and fault.last < at }
    invariant every done in 0..meter.visits.size {
      faults.count(fault => covers(fault, done))
        == if done >= at or meter.visits[done].fault is none { 0 } else { 1 }
    }

    invariant if meter.visits[at - 1].fault is not none {
      faults.size > 0 and faults[faults.size - 1].last == at - 1
    }

    kind = meter.visits[at].fault else continue
    if kind == :stuck and meter.visits[at - 1].fault == :stuck {
      faults[faults.size - 1].last = at
    } else {
      faults.push(Fault { kind, first: at, last: at })
    }
  }

  faults
}

test "a stuck run is one fault, and each rollover and swap is its own" {
  var meter = History.new(3, 900)
  meter.advance(900)
  meter.advance(900)
  meter.stick([10, 10, 10])
  meter.advance(10)
  meter.advance(13)
  meter.advance(100)
  meter.stick([10, 10, 10, 10, 10, 10])
  expect meter.try_swap(7, 0)

  expect list_faults(meter) == [
    Fault { kind: :rollover, first: 1, last: 1 },
    Fault { kind: :rollover, first: 2, last: 2 },
    Fault { kind: :stuck, first: 3, last: 5 },
    Fault { kind: :swap, first: 7, last: 7 },
    Fault { kind: :stuck, first: 9, last: 14 },
  ]
}

expect list_faults(History.new(3, 0)).is_empty()
