# Notes

## Open questions about the spec
None.

## Rules that must always hold
1. Every injected fault is in the answer key once, with its meter, visit and kind, and the key has
   nothing else. No visit carries two faults.
2. Unwrapping a rolled-over reading modulo the register's size gives the true consumption, which is
   always below that size.
3. A swapped reading fits the register, and differs from the true one in exactly two adjacent digits.
   It never looks like a rollover or a stuck meter.
4. A register never goes down except at a recorded rollover. Nor does its book, except on the visit
   after a recorded swap. Only a meter that's recorded as stuck repeats a reading, and it does so for
   several visits in a row.
5. The same seed and options give the same files, byte for byte.
6. Usage changes smoothly from house to house and from month to month.
7. How often the meters are read never changes their places, their routes, what each household uses,
   or the map. A visit's true consumption is the sum of the monthly town's months since the last one.
8. An answer key never sits beside books from another run.
9. No run changes a file that's in its folder, or that arrives there. It removes one only with
   `--replace`, and only if the file was there when the run began, with both the name and the first
   line of a run's. That holds even if the folder is moved meanwhile. The one exception is a hidden
   file that a killed save left behind.
10. Every fault gets exactly one verdict, and the list agrees with the counts. Reordering or repeating
    findings never changes the score.
11. Any town that the program can make can be scored, and its own key, given as findings, catches
    everything with no false alarm.
12. Scoring creates, changes and removes nothing, and never mixes two runs, even while another run
    replaces the folder.
13. No score is printed for books with a repeat or a drop that their key doesn't account for.

## Other rules
### Making a town
- A swapped reading may be below the true one, and its leading zeros can be swapped like any digit.
- A stuck meter doesn't catch up. Its register stands still, and later counts on from where it
  stopped. What was used meanwhile is only in the answer key.
- A stuck run's `true_consumption` may be more than the register holds, unlike one visit's.
- The opening reading never has a fault.
- The visits on both sides of a swap have no fault. A swap with no room moves to a later visit of its
  meter, or is dropped if there's none, so high swap rates fall short: at most every other reading.
  So does any rate on a register that rolls over every few visits: `--digits 2 --usage 24` gets half
  to three quarters of its swaps.
- A meter that's stuck for the whole span doesn't roll over, whatever the rate.
- Another `--every` gives each meter the same width, but draws its opening reading and faults anew.
- Seasons are the northern hemisphere's, and begin in March, June, September and December. Most
  neighbourhoods peak in summer, and a few peak mildly in winter.
- Each route is read on a fixed day of the month, from the 1st to the 28th, even at a weekend. Routes
  share a day only if there are more than 28.
- Each meter draws its width by itself, so a very small town may lack one of those that were named.
- `--usage` is typical across neighbourhoods. A town of a few hundred meters lies in about one, so
  all of it may use a third more or less. Each month is rounded up to a whole unit.
- The map's yearly usage is the mean over the span, which is extended to whole years. That extended
  span has to end by the year 9999.
- `--usage` is at most 10^12.
- Whether usage fits the registers goes by the options and not the seed. So some towns are refused
  that would have fitted, such as `--every 12 --usage 209` with 4 digits.
- A file with one of a run's names counts as a run's if it has the first line that a run gives it,
  with any line ending or byte-order mark, and more after that unless it's the key. So `--replace`
  removes an edited book too, or your own readings under the books' header and such a name. Anything
  else with such a name makes the run exit with 1 before it changes the folder, even with `--replace`.
- If the folder is moved, or a link to it is repointed, while a run is waiting its turn, the run exits
  with 1 and says that the folder changed. So it does if the folder is removed. A run that has begun to
  write finishes in the moved folder.
- A run only notices a file that has arrived when it gets to that name, and it keeps the books that it
  has written. An earlier run's file that's edited while `--replace` clears the folder counts as arrived.

### Scoring
- A finding's meter and visit are plain digits, and leading zeros are allowed. Kinds are matched
  exactly, with their case and any spaces. Around a column's name, a tab counts as a space.
- A row of findings is malformed if it has more or fewer cells than the header, or a stray quote. The
  first row that's wrong is the one reported. A line of only spaces is blank.
- An ignored column may be repeated, and may hold text in any encoding that extends ASCII.
- The books are all the files with names like route-01.csv, and the name gives the route. A book or a
  key may have any line ending that findings may, a byte-order mark, blank lines and quoted cells
  below its header.
- A book is malformed if it has no rows, if a meter's rows aren't together and in order from visit 0,
  or if a meter is in another book too. A reading has as many digits as its register.
- The key's rows may be in any order. It's malformed if two faults share a visit, if a rollover or a
  swap covers several visits, or if a meter is on another route than its book's.
- Leading zeros count when a key's `book_reading` is compared with the books, so 71 isn't 0071.
- Another town's key is still scored if its rows match the books, and it accounts for every repeat
  and drop.
- A reading that the key doesn't account for is reported after anything else that's wrong with the
  books or the key, and before the findings are read. It's the first such in the book with the lowest
  route number.
- A rollover or a stuck run in the key needn't show as a drop or a repeat in the books.
- "line N" is the line that an editor shows. Blank lines count, even before the header, and a row with
  a quoted line break is named by the line that it starts on.
- `--min-caught` counts only the verdict `caught`, and doesn't round: 2 of 3 is under 67 percent.
- Scoring exits with 1, and says that the folder changed, if FOLDER leads somewhere else when FINDINGS
  is opened, since FINDINGS may be named through it.
