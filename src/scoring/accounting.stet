// Checks that the key accounts for the repeats and drops in a meter's readings.
part of sheet

// Whether the faults account for every repeat and drop in the readings.
pub fn Sheet.is_accounted_for(self) -> Bool {
  claim result == every at in 0..@visits.size { not @is_unaccounted_spec(at) }

  for at in 0..@visits.size {
    if @is_unaccounted(at) { return false }
  }

  true
}

pub fn Sheet.is_unaccounted(self, at: Int) -> Bool {
  claim result == (0 <= at < @visits.size and @is_unaccounted_spec(at))

  visit = @visits.get(at) else return false
  match visit.step {
    :opening | :rise => false
    :repeat => visit.fault != :stuck
    :drop => visit.fault != :rollover and not (at > 0 and @visits[at - 1].fault == :swap)
  }
}

// What `is_unaccounted` has to return. It goes by the list of faults, and not by the visits' own
// record of them, so that one slip can't change both.
spec fn Sheet.is_unaccounted_spec(self, at: Int) -> Bool {
  is_stuck = any fault in @faults { fault.kind == :stuck and fault.first <= at <= fault.last }
  is_rollover = any fault in @faults { fault.kind == :rollover and fault.first == at }
  follows_swap = any fault in @faults { fault.kind == :swap and fault.first == at - 1 }
  step = @visits[at].step
  (step == :repeat and not is_stuck) or (step == :drop and not is_rollover and not follows_swap)
}
