# Notes

## Open questions about the spec
- **What would a rollover give at a swapped reading's visit?** Any reading below the previous one
  unwraps to some consumption below the register's size, so all of them count. A swapped reading is
  therefore always above the previous reading, though it may be below the true one.
- **May the book step down after a swap?** Yes. A swapped reading can be far too high, and the next
  visit is read correctly. "Never decrease" is taken to be about correctly read visits. The other
  choice would leave only swaps smaller than a month's usage, and no "bad high readings".
  These steps are common: the default town's books have 66, beside 49 rollovers, and the key has no
  row at their visits. Should a validator be given a row for them, or should they not happen?
- **Does a stuck meter catch up?** No. Its register stands still, and later counts on from where it
  stopped. What was used meanwhile is only in the answer key.
- **Is a stuck run one fault, or one for each visit?** One. Its row in the key has its first and last
  visit, and no other fault falls on any of its visits. The row's `true_consumption` adds up those
  months, so unlike one month's it may be more than the register holds.
- **What if a meter uses more over the span than its register holds?** It rolls over, whatever the
  rollover rate. Each such rollover is in the key like any other.
- **Should `--replace` keep the earlier run until the new one is whole?** It doesn't. It clears the
  folder once the town is laid out, so a full disk, a kill or running out of memory after that leaves
  neither run whole. Keeping it would need room for both.
- **Should `--meters` have a limit?** It has none, as the spec gives none. With one, a mistyped size
  could be refused at once, where now it runs until the memory or the disk is full.

## Rules that must always hold
1. Every injected fault is in the answer key once, with its meter, visit and kind, and the key has
   nothing else. No visit carries two faults.
2. Unwrapping a rolled-over reading modulo the register's size gives the true consumption, which is
   always below that size.
3. A swapped reading fits the register, and differs from the true one in exactly two adjacent digits.
   It never looks like a rollover or a stuck meter.
4. A register never goes down except at a recorded rollover. Nor does its book, except on the visit
   after a recorded swap. Only a meter that's recorded as stuck repeats a reading, and it does so for
   several visits in a row.
5. The same seed and options give the same files, byte for byte.
6. Usage changes smoothly from house to house and from month to month.
7. An answer key never sits beside books from another run.
8. No run removes or changes a file unless both its name and its first line are those of a run's.

## Other rules
- The opening reading never has a fault.
- The visits on both sides of a swap have no fault. A swap with no room moves to a later visit of its
  meter, or is dropped if there's none, so high swap rates fall short: at most every other reading.
  So does any rate on a register that rolls over every few visits: `--digits 2 --usage 24` gets half
  to three quarters of its swaps.
- Leading zeros are digits, and can be swapped. A swap of the last two digits can be as small as 9
  units, which a validator may be unable to tell from real usage.
- A meter that's stuck for the whole span doesn't roll over, whatever the rate.
- Changing the fault rates or register widths leaves the town and its true usage as they were.
- Seasons are the northern hemisphere's, and begin in March, June, September and December. Most
  neighbourhoods peak in summer, and a few peak mildly in winter.
- Each route is read on a fixed day of the month, from the 1st to the 28th, even at a weekend. Routes
  share a day only if there are more than 28.
- Each meter draws its width by itself, so a very small town may lack one of those that were named.
- `--usage` is typical across neighbourhoods. A town of a few hundred meters lies in about one, so
  all of it may use a third more or less. Each month is rounded up to a whole unit.
- The map's yearly usage is the mean over the span, which is extended to whole years. That extended
  span has to end by the year 9999.
- `--usage` is at most 10^12.
- `--replace` removes answer-key.csv, map.svg and each route-NN.csv, and any hidden file that a
  killed save left behind, and nothing else. The key is removed first and written last, so a folder
  without one holds an unfinished run.
- A file with one of those names counts as a run's if it has the first line that a run gives it, with
  any line ending or byte-order mark, and more after that unless it's the key. So an edited book, or
  your own readings under the books' header and such a name, are removed too. Anything else with such
  a name makes the run exit with 1 before it changes the folder, even with `--replace`.
