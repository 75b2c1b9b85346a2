# Reviews

## 2027-01-07, of commit 2137bd8

### What was tried
- 1,200 drawn towns, over every `--every`, widths from 2 to 18 digits, the most usage that fits, rates
  from 0 to 1 and years from 1 to 9998. A separate script checked each one's books, key and map against
  the spec and the monthly town, and its score and list for drawn findings. All were right.
- Options at their limits, and findings with odd quotes, line endings, encodings and headers.
- Books and keys cut short, other towns' keys, links, a town inside a town, the list piped back in as
  findings, killed runs, four runs at once, and a folder that's moved while it's in use.
- A million meters, 20,000 routes and the longest span. None took over 9 seconds to make or score.

### Bugs
All three need the folder to be changed by hand, or by a script, while the program is running.

**1. If the folder is moved aside during a run, that run overwrites the next one, and both succeed.**

    tmp/main town --meters 300000 --routes 50 &
    until [ -e town/route-10.csv ]; do sleep 0.01; done
    mv town town.old
    tmp/main town --seed 2
    wait

- Right: the second run's town stays whole, since nobody passed `--replace`, and no key is beside
  another run's books (NOTES.md, rule 7). The first run finishes in town.old, or exits with 1.
- Seen, three times of three: both print their usual line and exit with 0. town has the second run's
  six books, with the first run's key, map, and books from route-12.csv on. The second run's key and
  map are lost. town.old has 11 books and no key.
- The same happens if FOLDER is a link such as `latest`, and `ln -sfn` points it at a finished town of
  50 routes during the run. 41 of that town's files were overwritten, its key among them.

**2. If a link to the folder is repointed during scoring, the score mixes two runs.**

    tmp/main a --meters 300000
    tmp/main b --meters 300000 --every 3 --digits 6 --rollover-rate 0 --swap-rate 0 --stuck-rate 0
    echo meter,visit >none.csv
    ln -s a latest
    tmp/main --score none.csv --min-caught 100 latest &
    sleep 0.4; ln -sfn b latest; wait

- Right: a's score (60,015 faults missed, 7,408,829 sound visits, exit 3), or b's (2,700,000 sound
  visits), or exit 1. Scoring never mixes two runs (rule 11).
- Seen, twice of two: no faults, `false alarms: 0 of 4300000` and exit 0, which is neither town's
  score. When the second town had faults that the first lacked, it exited with 1 instead.

**3. A file of your own that's put in the folder during a run is overwritten.**

    tmp/main city --meters 300000 --routes 50 &
    until [ -e city/route-10.csv ]; do sleep 0.01; done
    echo mine >city/map.svg; wait

- Right: the file is kept, since its first line isn't a run's (rule 8).
- Seen: exit 0, and map.svg is the run's map.

### For the owner to decide
These are as NOTES.md has them, or the spec doesn't say, but each could hurt a user. All use the
default town.
- **A key that has lost rows gives a false score, with no warning.** Cut to its first 100 lines, it
  has 99 of the 230 faults. A perfect validator then gets 131 false alarms, and one that finds just
  those 99 passes `--min-caught 100`.
- **So does the key of the same seed with `--swap-rate 0`,** since all its rows match the books. A
  perfect validator gets 141 false alarms. NOTES.md allows this, but its example is a key with no faults.
- **A book cut at the end of a row can go unnoticed,** like a lost one. Without the last 7 rows of
  route-06.csv, one meter has 18 readings and the rest have 25. It's scored, with 29,620 sound visits
  in place of 29,627.
- **A column headed `Kind`, or `kind` with a space beside it, is ignored,** so wrong kinds count as
  caught. `7,7,stuck` is a misnamed swap under `meter,visit,kind`, and a caught one under
  `meter,visit,Kind`.
- **A file in FOLDER that's a link to somewhere outside it can't be scored,** even if it's the FINDINGS
  that you named. It exits with 1, "access is denied", after advice on editing package.stet. So a town
  that's kept as links, as some build tools keep test data, has to be copied first.
