// Visits 0 to 9, with a rollover at 1, a stuck run from 2 to 4, and swaps at 6 and at the very end.
fn unlucky_sheet() -> Sheet {
  var sheet = Sheet.new(1)
  for _ in 0..10 { sheet.add_visit(:rise) }
  sheet.add_fault(:swap, 9, 9)
  sheet.add_fault(:rollover, 1, 1)
  sheet.add_fault(:stuck, 2, 4)
  sheet.add_fault(:swap, 6, 6)
  sheet
}

// Leaves out the faults that were missed.
fn marked(findings: List<(Int, Kind?)>) -> Text {
  var sheet = unlucky_sheet()
  for (visit, kind) in findings { sheet.add_finding(visit, kind) }
  sheet.entries()
    .filter_map(entry => match entry.outcome {
      :fault(_, :missed) => none
      :fault(_, verdict) => "{entry.visit} {verdict.name}"
      :false_alarm => "{entry.visit} false alarm"
    })
    .join(", ")
}

test "with no findings, each fault is missed" {
  expect unlucky_sheet().sound_visit_count() == 4
  expect unlucky_sheet().entries() == [
    Entry { visit: 1, outcome: :fault(:rollover, :missed) },
    Entry { visit: 2, outcome: :fault(:stuck, :missed) },
    Entry { visit: 6, outcome: :fault(:swap, :missed) },
    Entry { visit: 9, outcome: :fault(:swap, :missed) },
  ]
}

test "a finding on any of a fault's visits catches it, unless one names another kind" {
  expect marked([(each(2, 3, 4), :stuck)]) == "2 caught"
  expect marked([(1, none), (9, :swap)]) == "1 caught, 9 caught"
  expect marked([(2, :stuck), (4, :rollover)]) == "2 misnamed"
  expect marked([(6, :swap), (6, :stuck), (7, :swap)]) == "6 misnamed"
}

test "only a swap can be late, and its next visit is a false alarm only for another kind" {
  expect marked([(7, :swap)]) == "6 late" and marked([(7, none)]) == "6 late"
  expect marked([(6, none), (7, none)]) == "6 caught"
  expect marked([(7, :rollover)]) == "7 false alarm" and marked([(7, :stuck)]) == "7 false alarm"
  expect marked([(7, :stuck), (7, :swap)]) == "6 late, 7 false alarm"
  expect marked([(5, none), (8, :swap)]) == "5 false alarm, 8 false alarm"
}

test "a sound visit is one false alarm, however many findings it has" {
  expect marked([(0, :swap), (0, none), (0, :swap)]) == "0 false alarm"
}

test "a fault or a finding that doesn't fit the sheet is refused" {
  var sheet = unlucky_sheet()
  expect sheet.add_finding(each(-1, 10), none) fails :no_such_visit
  expect sheet.add_fault(:stuck, 8, Int.max_value()) fails :no_such_visit
  expect sheet.add_fault(:stuck, 8, 7) fails :wrong_span
  expect sheet.add_fault(:swap, 7, 8) fails :wrong_span
  expect sheet.add_fault(:stuck, 5, 7) fails :overlap
  expect sheet == unlucky_sheet()
}
