# Reviews

## 2027-01-07, of commit 2137bd8

### What was tried
- 1,200 drawn towns, over every `--every`, widths from 2 to 18 digits, the most usage that fits, rates
  from 0 to 1 and years from 1 to 9998. A separate script checked each one's books, key and map against
  the spec and the monthly town, and its score and list for drawn findings. All were right.
- Options at their limits, and findings with odd quotes, line endings, encodings and headers.
- Books and keys cut short, other towns' keys, links, a town inside a town, the list piped back in as
  findings, killed runs, four runs at once, and a folder that's moved while it's in use.
- A million meters, 20,000 routes and the longest span. None took over 9 seconds to make or score.

### Bugs
All three need the folder to be changed by hand, or by a script, while the program is running.

**1. If the folder is moved aside during a run, that run overwrites the next one, and both succeed.**

    tmp/main town --meters 300000 --routes 50 &
    until [ -e town/route-10.csv ]; do sleep 0.01; done
    mv town town.old
    tmp/main town --seed 2
    wait

- Right: the second run's town stays whole, since nobody passed `--replace`, and no key is beside
  another run's books (NOTES.md, rule 7). The first run finishes in town.old, or exits with 1.
- Seen, three times of three: both print their usual line and exit with 0. town has the second run's
  six books, with the first run's key, map, and books from route-12.csv on. The second run's key and
  map are lost. town.old has 11 books and no key.
- The same happens if FOLDER is a link such as `latest`, and `ln -sfn` points it at a finished town of
  50 routes during the run. 41 of that town's files were overwritten, its key among them.

**2. If a link to the folder is repointed during scoring, the score mixes two runs.**

    tmp/main a --meters 300000
    tmp/main b --meters 300000 --every 3 --digits 6 --rollover-rate 0 --swap-rate 0 --stuck-rate 0
    echo meter,visit >none.csv
    ln -s a latest
    tmp/main --score none.csv --min-caught 100 latest &
    sleep 0.4; ln -sfn b latest; wait

- Right: a's score (60,015 faults missed, 7,408,829 sound visits, exit 3), or b's (2,700,000 sound
  visits), or exit 1. Scoring never mixes two runs (rule 11).
- Seen, twice of two: no faults, `false alarms: 0 of 4300000` and exit 0, which is neither town's
  score. When the second town had faults that the first lacked, it exited with 1 instead.

**3. A file of your own that's put in the folder during a run is overwritten.**

    tmp/main city --meters 300000 --routes 50 &
    until [ -e city/route-10.csv ]; do sleep 0.01; done
    echo mine >city/map.svg; wait

- Right: the file is kept, since its first line isn't a run's (rule 8).
- Seen: exit 0, and map.svg is the run's map.

### For the owner to decide
These are as NOTES.md has them, or the spec doesn't say, but each could hurt a user. All use the
default town.
- **A key that has lost rows gives a false score, with no warning.** Cut to its first 100 lines, it
  has 99 of the 230 faults. A perfect validator then gets 131 false alarms, and one that finds just
  those 99 passes `--min-caught 100`.
- **So does the key of the same seed with `--swap-rate 0`,** since all its rows match the books. A
  perfect validator gets 141 false alarms. NOTES.md allows this, but its example is a key with no faults.
- **A book cut at the end of a row can go unnoticed,** like a lost one. Without the last 7 rows of
  route-06.csv, one meter has 18 readings and the rest have 25. It's scored, with 29,620 sound visits
  in place of 29,627.
- **A column headed `Kind`, or `kind` with a space beside it, is ignored,** so wrong kinds count as
  caught. `7,7,stuck` is a misnamed swap under `meter,visit,kind`, and a caught one under
  `meter,visit,Kind`.
- **A file in FOLDER that's a link to somewhere outside it can't be scored,** even if it's the FINDINGS
  that you named. It exits with 1, "access is denied", after advice on editing package.stet. So a town
  that's kept as links, as some build tools keep test data, has to be copied first.

## 2027-01-07, second review, of commit 93657b2
The code hasn't changed since the review above, so its three bugs are still open.

### What was tried
- 400 drawn sets of options, 127 of them refused, against the build from before `--every` (46b6d03).
  Files, messages and exit codes were the same, also with `--every 1` on one core in another time zone.
- Maps of 1 to 40,000 meters, looked at in a browser. Smoothness and the summer peak in the years 0,
  1900, 2025 and 9990. Fault rates in short and yearly towns, and how large the swaps are.
- Some thirty ways to write FOLDER, findings from pipes, closed and full output, and a failing write.
- `--replace` among hidden files, links and hard links, and one town copied over another.
- Findings with bare CRs, a million columns, or a quote that's open for three million lines.
- 100,000 routes, which took 44 seconds to make (3 of them computing), 1 to score and 20 to replace.

### Bugs
One, which is small and loses nothing. No wrong town or score was found.

**1. A FOLDER that ends in `/.` can't be written or scored.**

    tmp/main town
    tmp/main --score town/answer-key.csv town/.
    tmp/main new/.

- Right: a perfect score, and a town in new. `town/.` is the same folder as `town`, and a script gets
  it from `"$base/$part"` when the part is `.`. `.`, `town/`, `town/./` and `town/sub/..` all work.
- Seen: both exit with 1, and print `"(an invalid path, such as one with a name that's empty, . or ..,
  or contains a slash)": the path or the operation is invalid`, which doesn't say which path. The
  folder new is made, and left empty. `./.` and `../.` fail too.

### For the owner to decide
These are as NOTES.md has them, or the spec doesn't say, but each could hurt a user.
- **Making, validating and scoring in one pipeline hangs.** With an earlier run in town,
  `(tmp/main town --replace; cat town/answer-key.csv) | tmp/main --score /dev/stdin town` hung six
  times of six, until it was killed. After 10 seconds it says that it's waiting for the lock. NOTES.md
  forbids this, but README.md doesn't, and a build script could well do it.
- **Many swaps are too small to find once a visit's consumption is large.** With `--meters 20000
  --every 12`, 43 of the 176 swaps move it by under 3%, which is within a month's random variation.
  One is 13264 for 13246, on 1,349 units. With `--usage 10000 --digits 6` in place of `--every` it's
  855 of 2,344, and with neither there's none. So a good validator can fail a high `--min-caught`.
- **A town that's copied over a larger one gives a false score, with no warning.** Make big with
  `--meters 2400 --routes 12 --seed 2`, and copy the default town's files into it. Books 7 to 12 stay,
  and count as sound. A perfect validator gets `false alarms: 262 of 59627`.
- **`--rollover-rate 0` doesn't turn rollovers off over a longer span.** The default town has 60 with
  `--seasons 20`, and 567 with `--seasons 40`. They're in the key, but README.md and the help call the
  rate the chance, or the share, of meters that roll over.
- **`--replace` removes rows that you saved from a book, if their name is like a book's.** After
  `head -50 town/route-01.csv >town/route-2026.csv`, it removes that file and doesn't say so.
- **A `--replace` that can't write leaves nothing of the earlier town.** Under `ulimit -f 50`, which
  stood in for a full disk, it exits with 1 and the folder is empty.
- **A key's `kind` and `last_visit` aren't compared with the books.** With the default town's swap at
  meter 7 changed to `rollover`, and meter 17's stuck run cut to one visit, it's scored with no warning.
