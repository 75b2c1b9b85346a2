// What a validator said about one visit.
pub module

import faults/history { Kind }

// The set of kinds that its findings named, in which none stands for a finding with no kind. It's
// one byte, since a town has one for each row of its books.
pub type Marks { bits: u8 = 0 }

pub Marks is Equal

table bit(kind: Kind?) -> u8 {
  none            => 1
  some(:rollover) => 2
  some(:swap)     => 4
  some(:stuck)    => 8
}

pub fn Marks.new() -> Marks {
  claim every kind: Kind? { not result.has(kind) }

  Marks {}
}

pub fn Marks.has(self, kind: Kind?) -> Bool { (@bits & bit(kind)) != 0 }

pub fn Marks.add(edit self, kind: Kind?) {
  claim every other: Kind? { @has(other) == (other == kind or (old self).has(other)) }

  @bits |= bit(kind)
}

pub fn Marks.has_any(self) -> Bool { @has(none) or Kind.all.any(kind => @has(kind)) }

pub fn Marks.names_other_than(self, kind: Kind) -> Bool {
  Kind.all.any(other => other != kind and @has(other))
}

test "marks have the kinds that were added, and no other" (added: List<Kind?>, kind: Kind?) {
  var marks = Marks.new()
  for named in added { marks.add(named) }
  expect marks.has(kind) == added.has(kind) and marks.has_any() == (added.size > 0)
}
