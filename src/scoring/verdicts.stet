// Marks the findings on a meter against its faults.
part of sheet

pub type Verdict = caught | misnamed | late | missed

// Something that counts in a score. A fault's visit is its first.
pub data Entry { visit: Size, outcome: Outcome }
pub type Outcome = fault(Kind, Verdict) | false_alarm

pub fn Sheet.sound_visit_count(self) -> Size { @visits.count(visit => visit.fault is none) }

// Each fault with its verdict, and each false alarm, in the order of their visits.
pub fn Sheet.entries(self) -> List<Entry> {
  claim every at in 1..result.size { result[at - 1].visit <= result[at].visit }

  // There's one verdict for each fault, and one false alarm for each visit that is one.
  claim every kind: Kind, verdict: Verdict {
    result.count(entry => entry.outcome == :fault(kind, verdict))
      == @faults.count(fault => fault.kind == kind and @verdict_spec(fault) == verdict)
  }

  claim every fault in @faults {
    result.has(Entry { visit: fault.first, outcome: :fault(fault.kind, @verdict_spec(fault)) })
  }

  claim every at: Int {
    result.count(entry => entry.visit == at and entry.outcome == :false_alarm)
      == if @is_false_alarm_spec(at) { 1 } else { 0 }
  }

  var entries =
    @faults.map(fault => Entry { visit: fault.first, outcome: :fault(fault.kind, @verdict(fault)) })
  for visit in 0..@visits.size {
    invariant every at: Int {
      entries.count(entry => entry.visit == at and entry.outcome == :false_alarm)
        == if at < visit and @is_false_alarm_spec(at) { 1 } else { 0 }
    }

    if @is_false_alarm(visit) { entries.push(Entry { visit, outcome: :false_alarm }) }
  }

  entries.sort_by(entry => entry.visit)
  entries
}

pub spec fn Sheet.count(self, outcome: Outcome) -> Int {
  @entries().count(entry => entry.outcome == outcome)
}

// The entries without the faults that were caught.
pub fn Sheet.mistakes(self) -> List<Entry> {
  claim every outcome: Outcome {
    result.count(entry => entry.outcome == outcome)
      == if outcome is :fault(_, :caught) { 0 } else { @count(outcome) }
  }

  @entries().filter(entry => entry.outcome is not :fault(_, :caught))
}

fn Sheet.verdict(self, fault: Fault) -> Verdict {
  proved require @faults.has(fault)
  claim result == @verdict_spec(fault)

  own = @visits[fault.first..fault.last + 1]
  if own.any(visit => visit.marks.names_other_than(fault.kind)) { return :misnamed }
  if own.any(visit => visit.marks.has_any()) { return :caught }

  if fault.kind == :swap and @visits.get(fault.last + 1) is some(next) {
    if next.marks.has(:swap) or next.marks.has(none) { return :late }
  }

  :missed
}

fn Sheet.is_false_alarm(self, at: Size) -> Bool {
  proved require at < @visits.size
  claim result == @is_false_alarm_spec(at)

  visit = @visits[at]
  if visit.fault is not none { return false }

  // A swap spoils the next visit's consumption too, so it's fair to flag that one.
  if at > 0 and @visits[at - 1].fault == :swap { return visit.marks.names_other_than(:swap) }
  visit.marks.has_any()
}
