// The rules of scoring, in terms of the key's faults and the findings, and what's proved of them.
// They're written apart from the code in verdicts.stet, so that one slip can't change both.
part of sheet

spec fn Sheet.has_finding(self, at: Int, kind: Kind?) -> Bool {
  0 <= at < @visits.size and @visits[at].marks.has(kind)
}

spec fn Sheet.has_any_finding(self, at: Int) -> Bool {
  @has_finding(at, none)
    or @has_finding(at, :rollover)
    or @has_finding(at, :swap)
    or @has_finding(at, :stuck)
}

spec fn Sheet.misnames(self, at: Int, kind: Kind) -> Bool {
  (kind != :rollover and @has_finding(at, :rollover))
    or (kind != :swap and @has_finding(at, :swap))
    or (kind != :stuck and @has_finding(at, :stuck))
}

// What `verdict` has to return.
spec fn Sheet.verdict_spec(self, fault: Fault) -> Verdict {
  if any at in fault.first..=fault.last { @misnames(at, fault.kind) } { return :misnamed }
  if any at in fault.first..=fault.last { @has_any_finding(at) } { return :caught }
  next = fault.first + 1
  is_late = fault.kind == :swap and (@has_finding(next, :swap) or @has_finding(next, none))
  if is_late { :late } else { :missed }
}

// What `is_false_alarm` has to return.
spec fn Sheet.is_false_alarm_spec(self, at: Int) -> Bool {
  is_sound = every fault in @faults { not (fault.first <= at <= fault.last) }
  follows_swap = any fault in @faults { fault.kind == :swap and fault.first == at - 1 }
  is_sound
    and if follows_swap {
      @has_finding(at, :rollover) or @has_finding(at, :stuck)
    } else {
      @has_any_finding(at)
    }
}

// Each row of a key is a finding of its fault's kind, on its first visit.
pub proof fn own_key_is_perfect(own: Sheet) {
  require every at: Int, kind: Kind? {
    own.has_finding(at, kind)
      == any fault in own.faults { fault.first == at and fault.kind == kind }
  }

  claim every fault in own.faults { own.verdict_spec(fault) == :caught }
  claim every at: Int { not own.is_false_alarm_spec(at) }
}

// A claim can't make a call that edits a sheet, so the next two lemmas are written as functions.
// Nothing calls them.

// Two findings give the same sheet in either order. Any reordering of a meter's findings is a
// series of such exchanges.
pub fn lemma_order_is_ignored(own: Sheet, a: Finding, b: Finding) -> ProofOnly<Bool>
    fails Mismatch {
  claim if succeeds { result }

  var one = copy own, other = copy own
  one.add_finding(a.visit, a.kind)
  one.add_finding(b.visit, b.kind)
  other.add_finding(b.visit, b.kind)
  other.add_finding(a.visit, a.kind)
  proof_only(one == other)
}

// A finding gives the same sheet whether it's added once or twice.
pub fn lemma_repeat_is_ignored(own: Sheet, finding: Finding) -> ProofOnly<Bool> fails Mismatch {
  claim if succeeds { result }

  var once = copy own
  once.add_finding(finding.visit, finding.kind)
  var twice = copy once
  twice.add_finding(finding.visit, finding.kind)
  proof_only(once == twice)
}
