// One meter's visits, with its faults from the key and a validator's findings.
pub module

part accounting, verdicts, verdicts_spec

import faults/answers { Fault }
import faults/history { Kind }
import ./marks { Marks }

pub data Finding { meter: Int, visit: Int, kind: Kind? }

// How a visit's reading compares with its meter's previous one.
pub type Step = opening | rise | repeat | drop

pub fn Step.between(previous: Int?, reading: Int) -> Step {
  before = previous else return :opening
  if reading > before { :rise } else if reading == before { :repeat } else { :drop }
}

data Visit { step: Step, fault: Kind?, marks: Marks }

// A meter's visits, from the opening one, with its faults and the findings so far.
pub type Sheet { pub readonly route: Int, visits: List<Visit>, faults: List<Fault> }
  claim every fault in @faults {
    fault.first <= fault.last < @visits.size and (fault.kind == :stuck or fault.first == fault.last)
  }

  // The visits and the list of faults say the same.
  claim every fault in @faults {
    every at in fault.first..=fault.last { @visits[at].fault == fault.kind }
  }
  claim every at, visit in @visits {
    @faults.count(fault => fault.first <= at <= fault.last)
      == if visit.fault is none { 0 } else { 1 }
  }

pub Sheet is Equal

// A town's sheets, by meter number.
pub type Sheets = Map<Int, Sheet>

pub table Mismatch | message: Str {
  no_such_meter    | "the books have no such meter"
  no_such_visit    | "the books have no such visit"
  wrong_span       | "last_visit doesn't fit this visit and kind"
  overlap          | "a visit has two faults"
}

pub fn Sheet.new(route: Int) -> Sheet { Sheet { route, visits: [], faults: [] } }

pub fn Sheet.visit_count(self) -> Size { @visits.size }

pub fn Sheet.add_visit(edit self, step: Step) {
  @visits.push(Visit { step, fault: none, marks: Marks.new() })
}

pub fn Sheet.add_fault(edit self, kind: Kind, first: Int, last: Int) fails Mismatch {
  claim if succeeds { @faults == old @faults + [Fault { kind, first, last }] }

  if last < first or (last > first and kind != :stuck) { fail Mismatch.wrong_span }
  if first < 0 or last >= @visits.size { fail Mismatch.no_such_visit }
  if @visits[first..last + 1].any(visit => visit.fault is not none) { fail Mismatch.overlap }

  for at in first..last + 1 { @visits[at].fault = kind }
  @faults.push(Fault { kind, first, last })
}

fn Sheet.add_finding(edit self, visit: Int, kind: Kind?) fails Mismatch {
  claim succeeds == (0 <= visit < @visits.size)
  claim @faults == old @faults and @visits.size == old @visits.size
  claim every at: Int, other: Kind? {
    @has_finding(at, other)
      == ((old self).has_finding(at, other) or (succeeds and at == visit and other == kind))
  }

  if not (0 <= visit < @visits.size) { fail Mismatch.no_such_visit }
  @visits[visit].marks.add(kind)
}

pub fn add_finding(edit sheets: Sheets, finding: Finding) fails Mismatch {
  claim if succeeds {
    sheets.get(finding.meter) is some(own) and own.has_finding(finding.visit, finding.kind)
  }

  claim every other: Int {
    if other != finding.meter { sheets.get(other) == (old sheets).get(other) }
  }

  edit sheet = sheets.get(finding.meter) else fail Mismatch.no_such_meter
  sheet.add_finding(finding.visit, finding.kind)
}
