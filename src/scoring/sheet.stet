// Marks a validator's findings on one meter against that meter's faults.
pub module

import faults/answers { Fault }
import faults/history { Kind }
import ./marks { Marks }

pub data Finding { meter: Int, visit: Int, kind: Kind? }

pub type Verdict = caught | misnamed | late | missed

// Something that counts in a score. A fault's visit is its first.
pub data Entry { visit: Size, outcome: Outcome }
pub type Outcome = fault(Kind, Verdict) | false_alarm

data Visit { fault: Kind?, marks: Marks }

// A meter's visits, from the opening one, with its faults and the findings so far.
pub type Sheet { pub readonly route: Int, visits: List<Visit>, faults: List<Fault> }

pub Sheet is Equal

// A town's sheets, by meter number.
pub type Sheets = Map<Int, Sheet>

pub table Mismatch | message: Str {
  no_such_meter    | "the books have no such meter"
  no_such_visit    | "the books have no such visit"
  wrong_span       | "last_visit doesn't fit this visit and kind"
  overlap          | "a visit has two faults"
}

pub fn Sheet.new(route: Int) -> Sheet { Sheet { route, visits: [], faults: [] } }

pub fn Sheet.visit_count(self) -> Size { @visits.size }

pub fn Sheet.add_visit(edit self) { @visits.push(Visit { fault: none, marks: Marks.new() }) }

pub fn Sheet.add_fault(edit self, kind: Kind, first: Int, last: Int) fails Mismatch {
  if last < first or (last > first and kind != :stuck) { fail Mismatch.wrong_span }
  if first < 0 or last >= @visits.size { fail Mismatch.no_such_visit }
  if @visits[first..last + 1].any(visit => visit.fault is not none) { fail Mismatch.overlap }

  for at in first..last + 1 { @visits[at].fault = kind }
  @faults.push(Fault { kind, first, last })
}

fn Sheet.add_finding(edit self, visit: Int, kind: Kind?) fails Mismatch {
  if not (0 <= visit < @visits.size) { fail Mismatch.no_such_visit }
  @visits[visit].marks.add(kind)
}

pub fn add_finding(edit sheets: Sheets, finding: Finding) fails Mismatch {
  edit sheet = sheets.get(finding.meter) else fail Mismatch.no_such_meter
  sheet.add_finding(finding.visit, finding.kind)
}

pub fn Sheet.sound_visit_count(self) -> Size { @visits.count(visit => visit.fault is none) }

// Each fault with its verdict, and each false alarm, in the order of their visits.
pub fn Sheet.entries(self) -> List<Entry> {
  var entries =
    @faults.map(fault => Entry { visit: fault.first, outcome: :fault(fault.kind, @verdict(fault)) })
  for visit in 0..@visits.size {
    if @is_false_alarm(visit) { entries.push(Entry { visit, outcome: :false_alarm }) }
  }

  entries.sort_by(entry => entry.visit)
  entries
}

// The entries without the faults that were caught.
pub fn Sheet.mistakes(self) -> List<Entry> {
  @entries().filter(entry => entry.outcome is not :fault(_, :caught))
}

fn Sheet.verdict(self, fault: Fault) -> Verdict {
  own = @visits[fault.first..fault.last + 1]
  if own.any(visit => visit.marks.names_other_than(fault.kind)) { return :misnamed }
  if own.any(visit => visit.marks.has_any()) { return :caught }

  if fault.kind == :swap and @visits.get(fault.last + 1) is some(next) {
    if next.marks.has(:swap) or next.marks.has(none) { return :late }
  }

  :missed
}

fn Sheet.is_false_alarm(self, at: Size) -> Bool {
  visit = @visits[at]
  if visit.fault is not none { return false }

  // A swap spoils the next visit's consumption too, so it's fair to flag that one.
  if at > 0 and @visits[at - 1].fault == :swap { return visit.marks.names_other_than(:swap) }
  visit.marks.has_any()
}
