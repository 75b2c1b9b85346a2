// Marks a validator's findings on one meter against that meter's faults.
pub module

import faults/answers { Fault }
import faults/history { Kind }
import ./marks { Marks }

pub data Finding { meter: Int, visit: Int, kind: Kind? }

pub type Verdict = caught | misnamed | late | missed

// Something that counts in a score. A fault's visit is its first.
pub data Entry { visit: Size, outcome: Outcome }
pub type Outcome = fault(Kind, Verdict) | false_alarm

// How a visit's reading compares with its meter's previous one.
pub type Step = opening | rise | repeat | drop

pub fn Step.between(previous: Int?, reading: Int) -> Step {
  before = previous else return :opening
  if reading > before { :rise } else if reading == before { :repeat } else { :drop }
}

data Visit { step: Step, fault: Kind?, marks: Marks }

// A meter's visits, from the opening one, with its faults and the findings so far.
pub type Sheet { pub readonly route: Int, visits: List<Visit>, faults: List<Fault> }
  claim every fault in @faults {
    fault.first <= fault.last < @visits.size and (fault.kind == :stuck or fault.first == fault.last)
  }

  // The visits and the list of faults say the same.
  claim every fault in @faults {
    every at in fault.first..=fault.last { @visits[at].fault == fault.kind }
  }
  claim every at, visit in @visits {
    @faults.count(fault => fault.first <= at <= fault.last)
      == if visit.fault is none { 0 } else { 1 }
  }

pub Sheet is Equal

// A town's sheets, by meter number.
pub type Sheets = Map<Int, Sheet>

pub table Mismatch | message: Str {
  no_such_meter    | "the books have no such meter"
  no_such_visit    | "the books have no such visit"
  wrong_span       | "last_visit doesn't fit this visit and kind"
  overlap          | "a visit has two faults"
}

pub fn Sheet.new(route: Int) -> Sheet { Sheet { route, visits: [], faults: [] } }

pub fn Sheet.visit_count(self) -> Size { @visits.size }

pub fn Sheet.add_visit(edit self, step: Step) {
  @visits.push(Visit { step, fault: none, marks: Marks.new() })
}

pub fn Sheet.add_fault(edit self, kind: Kind, first: Int, last: Int) fails Mismatch {
  claim if succeeds { @faults == old @faults + [Fault { kind, first, last }] }

  if last < first or (last > first and kind != :stuck) { fail Mismatch.wrong_span }
  if first < 0 or last >= @visits.size { fail Mismatch.no_such_visit }
  if @visits[first..last + 1].any(visit => visit.fault is not none) { fail Mismatch.overlap }

  for at in first..last + 1 { @visits[at].fault = kind }
  @faults.push(Fault { kind, first, last })
}

// Whether the faults account for every repeat and drop in the readings.
pub fn Sheet.is_accounted_for(self) -> Bool {
  claim result == every at in 0..@visits.size { not @lacks_fault(at) }

  for at in 0..@visits.size {
    if @is_unaccounted(at) { return false }
  }

  true
}

pub fn Sheet.is_unaccounted(self, at: Int) -> Bool {
  claim result == (0 <= at < @visits.size and @lacks_fault(at))

  visit = @visits.get(at) else return false
  match visit.step {
    :opening | :rise => false
    :repeat => visit.fault != :stuck
    :drop => visit.fault != :rollover and not (at > 0 and @visits[at - 1].fault == :swap)
  }
}

fn Sheet.add_finding(edit self, visit: Int, kind: Kind?) fails Mismatch {
  claim succeeds == (0 <= visit < @visits.size)
  claim @faults == old @faults and @visits.size == old @visits.size
  claim every at: Int, other: Kind? {
    @has_finding(at, other)
      == ((old self).has_finding(at, other) or (succeeds and at == visit and other == kind))
  }

  if not (0 <= visit < @visits.size) { fail Mismatch.no_such_visit }
  @visits[visit].marks.add(kind)
}

pub fn add_finding(edit sheets: Sheets, finding: Finding) fails Mismatch {
  claim if succeeds {
    sheets.get(finding.meter) is some(own) and own.has_finding(finding.visit, finding.kind)
  }

  claim every other: Int {
    if other != finding.meter { sheets.get(other) == (old sheets).get(other) }
  }

  edit sheet = sheets.get(finding.meter) else fail Mismatch.no_such_meter
  sheet.add_finding(finding.visit, finding.kind)
}

pub fn Sheet.sound_visit_count(self) -> Size { @visits.count(visit => visit.fault is none) }

// Each fault with its verdict, and each false alarm, in the order of their visits.
pub fn Sheet.entries(self) -> List<Entry> {
  claim every at in 1..result.size { result[at - 1].visit <= result[at].visit }

  // There's one verdict for each fault, and one false alarm for each visit that is one.
  claim every kind: Kind, verdict: Verdict {
    result.count(entry => entry.outcome == :fault(kind, verdict))
      == @faults.count(fault => fault.kind == kind and @deserved(fault) == verdict)
  }

  claim every fault in @faults {
    result.has(Entry { visit: fault.first, outcome: :fault(fault.kind, @deserved(fault)) })
  }

  claim every at: Int {
    result.count(entry => entry.visit == at and entry.outcome == :false_alarm)
      == if @is_wrongly_flagged(at) { 1 } else { 0 }
  }

  var entries =
    @faults.map(fault => Entry { visit: fault.first, outcome: :fault(fault.kind, @verdict(fault)) })
  for visit in 0..@visits.size {
    invariant every at: Int {
      entries.count(entry => entry.visit == at and entry.outcome == :false_alarm)
        == if at < visit and @is_wrongly_flagged(at) { 1 } else { 0 }
    }

    if @is_false_alarm(visit) { entries.push(Entry { visit, outcome: :false_alarm }) }
  }

  entries.sort_by(entry => entry.visit)
  entries
}

// The entries without the faults that were caught.
pub fn Sheet.mistakes(self) -> List<Entry> {
  claim every outcome: Outcome {
    result.count(entry => entry.outcome == outcome)
      == if outcome is :fault(_, :caught) { 0 } else { @count(outcome) }
  }

  @entries().filter(entry => entry.outcome is not :fault(_, :caught))
}

fn Sheet.verdict(self, fault: Fault) -> Verdict {
  proved require @faults.has(fault)
  claim result == @deserved(fault)

  own = @visits[fault.first..fault.last + 1]
  if own.any(visit => visit.marks.names_other_than(fault.kind)) { return :misnamed }
  if own.any(visit => visit.marks.has_any()) { return :caught }

  if fault.kind == :swap and @visits.get(fault.last + 1) is some(next) {
    if next.marks.has(:swap) or next.marks.has(none) { return :late }
  }

  :missed
}

fn Sheet.is_false_alarm(self, at: Size) -> Bool {
  proved require at < @visits.size
  claim result == @is_wrongly_flagged(at)

  visit = @visits[at]
  if visit.fault is not none { return false }

  // A swap spoils the next visit's consumption too, so it's fair to flag that one.
  if at > 0 and @visits[at - 1].fault == :swap { return visit.marks.names_other_than(:swap) }
  visit.marks.has_any()
}

pub spec fn Sheet.count(self, outcome: Outcome) -> Int {
  @entries().count(entry => entry.outcome == outcome)
}

// Any reordering of a meter's findings is a series of such exchanges.
pub fn order_is_ignored(own: Sheet, a: Finding, b: Finding) -> Bool fails Mismatch {
  claim if succeeds { result }

  var one = copy own, other = copy own
  one.add_finding(a.visit, a.kind)
  one.add_finding(b.visit, b.kind)
  other.add_finding(b.visit, b.kind)
  other.add_finding(a.visit, a.kind)
  one == other
}

pub fn repeat_is_ignored(own: Sheet, finding: Finding) -> Bool fails Mismatch {
  claim if succeeds { result }

  var once = copy own
  once.add_finding(finding.visit, finding.kind)
  var twice = copy once
  twice.add_finding(finding.visit, finding.kind)
  once == twice
}

// Each row of a key is a finding of its fault's kind, on its first visit.
pub proof fn own_key_is_perfect(own: Sheet) {
  require every at: Int, kind: Kind? {
    own.has_finding(at, kind)
      == any fault in own.faults { fault.first == at and fault.kind == kind }
  }

  claim every fault in own.faults { own.deserved(fault) == :caught }
  claim every at: Int { not own.is_wrongly_flagged(at) }
}

// The rules of scoring, in terms of the key's faults and the findings.
spec fn Sheet.has_finding(self, at: Int, kind: Kind?) -> Bool {
  0 <= at < @visits.size and @visits[at].marks.has(kind)
}

spec fn Sheet.has_any_finding(self, at: Int) -> Bool {
  @has_finding(at, none)
    or @has_finding(at, :rollover)
    or @has_finding(at, :swap)
    or @has_finding(at, :stuck)
}

spec fn Sheet.misnames(self, at: Int, kind: Kind) -> Bool {
  (kind != :rollover and @has_finding(at, :rollover))
    or (kind != :swap and @has_finding(at, :swap))
    or (kind != :stuck and @has_finding(at, :stuck))
}

spec fn Sheet.deserved(self, fault: Fault) -> Verdict {
  if any at in fault.first..=fault.last { @misnames(at, fault.kind) } { return :misnamed }
  if any at in fault.first..=fault.last { @has_any_finding(at) } { return :caught }
  next = fault.first + 1
  is_late = fault.kind == :swap and (@has_finding(next, :swap) or @has_finding(next, none))
  if is_late { :late } else { :missed }
}

spec fn Sheet.lacks_fault(self, at: Int) -> Bool {
  is_stuck = any fault in @faults { fault.kind == :stuck and fault.first <= at <= fault.last }
  is_rollover = any fault in @faults { fault.kind == :rollover and fault.first == at }
  follows_swap = any fault in @faults { fault.kind == :swap and fault.first == at - 1 }
  step = @visits[at].step
  (step == :repeat and not is_stuck) or (step == :drop and not is_rollover and not follows_swap)
}

spec fn Sheet.is_wrongly_flagged(self, at: Int) -> Bool {
  is_sound = every fault in @faults { not (fault.first <= at <= fault.last) }
  follows_swap = any fault in @faults { fault.kind == :swap and fault.first == at - 1 }
  is_sound
    and if follows_swap {
      @has_finding(at, :rollover) or @has_finding(at, :stuck)
    } else {
      @has_any_finding(at)
    }
}
