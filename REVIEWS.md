# Reviews

## 9 January 2027, at c0d49f9
Two bugs were found, and neither changes the answer. The first three questions for the owner matter
more, since each gives a NO on ground that's moving.

Below, h is hours and d is days from the latest reading, which is a minute or two old. The levels
are Watch 3, Alert 8 and Close 25. Unless a case says otherwise, the rules are the defaults, readings
come every 6 hours for 40 days, and there's no rain. *Creep* reads 100 + 0.48 d. A *prism* is
README.md's, read every hour.

### What was tried
All of it was on the built program, in a terminal.
- Renaming: the ticket's cases 2 and 5, overlaps, gaps, a wrong clock and resets under the old name.
- One bad reading on an accelerating slope, alone and next to a reset or an outage, in some 4,000
  random cases. None gave a state that allows a NO once the marker was ACCELERATING.
- Files that are doubled, reversed, cut short, replaced or linked, and a second header in one.
- Odd names, keys in a burst, screens from 1 × 1 to 300 × 100, and a second copy, by a link too.
- Three million noisy rows, which loaded in 2.2 s, and 200 days of one-minute readings.
- Most of README.md's limits. Of 88 moments on failing slopes in a wet season, none allowed a NO.

### Bugs
**1. A lit warning is lost if saved/warnings.json is replaced while the program runs.**
- Input: start on creep, and keep a copy of saved/warnings.json. Add a reading of 140 mm, wait for
  `! Close`, and take that row out again. Move the copy over saved/warnings.json, as a restore or a
  sync tool might. Wait 3 seconds, press `q` and start again.
- Right answer: `! Close`, since nobody acknowledged it (NOTES.md, rule 4), or at least a notice
  that the warnings aren't saved. A file that's deleted is made again within a second.
- What it did: it showed `! Close` with no notice, and exited with 0. After the restart the marker
  was calm. If the file is emptied instead, `q` exits with 0 and leaves it empty, and the next start
  is refused.

**2. An acknowledged level has to be acknowledged again after a rename, if the names overlap.**
- Input: the ground reads 100 + 0.02 h, plus 0.18 (h + 48) after h = −48. Marker A has rows through
  h = 0. Acknowledge its Watch, and quit. Rename it A2, formerly A, and add rows under A2 with the
  same times and values from h = −30 on.
- Right answer: Watch with no `!`. The ticket says "What was acknowledged under an earlier name
  needn't be acknowledged again", and README.md's exceptions don't apply: there's no gap, the rules
  are the same, and the old name was never left out.
- What it did: `! Watch`, and "1 to acknowledge". It did the same when A2's rows began at h = −72 and
  A's came five minutes before each of them.

### For the owner to decide
README.md or NOTES.md allows each of these, but they could hurt.

1. **An instrument that runs out of travel between two readings can become calm.** Its last step is
   cut short, so its repeats begin below the level that the ground is at. That's how travel usually
   ends. Ground moves 3.6 mm/day until h = −120, the next reading is 0.1 mm more, and the rest repeat
   it. The answer is NO with no notice, and the marker is calm once acknowledged. Without that 0.1 mm
   it's SILENT at Watch. Daily readings (`silent_after` 48h) at 30 mm/day, with a last step of 2 mm,
   go from Close to calm. Should the speed before that last step count too?
2. **Long, gentle acceleration is "steady", and NO.** Two neighbors whose speed has grown evenly from
   0 to 40 mm/day over 200 days get "none is speeding up", with Close lit. So do two prisms that read
   100 + d until d = −30 and 70 + 40 ln(40 / (10 − d)) after that, with no scatter, which are ten days
   from failure. At seven days they get their YES. This rule is in NOTES.md, but not in README.md's limits.
3. **One low reading just before a rename or a reset can give a NO four days from failure.** A prism
   reads 100 + d until d = −16, and 84 + 20 ln(20 / (4 − d)) after that. Its last reading under the
   old name, at h = −12, is 9 mm low. It's "slowing" and the answer is NO, where it would have been
   ACCELERATING with a date. That reading isn't found wild, and comes just before the rise is known
   for acceleration. If it comes later there's no NO, but the marker can drop back to "rising".
4. **A slip at a rename isn't shown at all.** On creep, 60 mm between the last reading under A and
   the first under A2 leaves the marker calm, with a NO and no notice. This is NOTES.md's open question.
5. **One row from a new logger whose clock isn't set discards the old name's history.** Add
   `2000-01-01T00:00:00Z,A2,0,` to the ticket's case 2. YES becomes IN PLACES, and A2 is only rising,
   with no date. The 152 rows are reported, but the one at fault isn't.
6. **An instrument that's wired backward hides a large slip.** On reversed creep, a slip of 60 mm is
   taken for a reset. The marker is calm, with a NO and no notice.
7. **An instrument that sticks can still get a NO.** That happens in its first `silent_after`, and
   for good if it flickers by 0.01 mm, or is still stuck after a reset. The last two were tried on a
   slope that was two days from failure when the instrument stuck.
8. **A prism's slip can pass for calm.** Three hours after a slip of 5.5 mm on creep, it's calm, with
   a NO. A slip of 8 mm gives UNKNOWN.
9. **False alarms.** On creep, each of these lights Close: one reading of 0, an unmarked reset 50 mm
   upward, such a reset that's marked only under the old name, two readings in a row 40 mm high on a
   prism, and one 40 mm high that's corrected by adding a second row for its time.

## 9 January 2027, a second review, at b959b64
Six more bugs were found. The first gives a NO less than a day from failure. The code hasn't changed
since the review above, so its two bugs stand, and its terms and defaults apply here. *The failing
slope* is the ticket's case 2, which fails at d = 2. A and B are 30 m apart and read the same.

### What was tried
All of it was on the built program, in a terminal.
- Outages of 2 to 20 days on failing slopes, with and without a reset, at some 3,000 moments.
- Brief storms after one stray reading, and after random scatter. The scatter alone gave no
  acceleration on any of 2,400 markers.
- Coordinates with decimals, notes under `event`, wrong clocks, years from 0 on, odd numbers, other
  line endings and encodings, and a run of NUL bytes.
- The whole folder replaced, restored or relinked while in use, and `u`'s list emptied while open.
- Keys pressed while the files are being read, and dense readings with short windows.
- 1,500 random sites with extreme rules, readings, screens and keys, each started twice. None
  panicked, or couldn't read back its warnings.

### Bugs
**1. After an outage that ends in a reset or a rename, a failing slope is "steady", and gets a NO.**
- Input: A and B are prisms on the failing slope, with no scatter. There are no rows after h = −96
  until h = −24, where they start again from 0, with `reset` or under new names with `formerly`.
- Right answer: anything but NO, as SPEC.md is about finding just this. The ground has gone from 3.3
  to 10 mm/day since the outage began, and every reading is good. With no outage it's a YES.
- What it did: "NO. Every marker is reporting, and none is speeding up." Both were steady at 7.68,
  with Watch lit and no notice. After an outage of five days, the NO lasted from 18 to 36 hours after
  their return. When they came back later in the slide, it was NO at 22.29, 12 hours from failure.
- With the default rules it takes a longer outage. Ten days gave a NO five days from failure, or
  three with hourly readings. So did ten days on prisms with no reset at all, three days from it.

**2. `a` acknowledges a warning that hasn't been shown yet.**
- Input: 30 markers have two years of ten-minute readings, and the first shows `! Watch`. Add a
  reading for it that's 60 mm higher, and press `a` while the program is reading the file.
- Right answer: `! Close`. The key was for Watch, and nobody had seen Close (NOTES.md, rule 4).
- What it did: the line went straight from `! Watch` to Close with no `!`, and Close was saved as
  acknowledged. The chance lasts as long as the reading does, which was a quarter of a second here.
  In bug 6's 18 seconds, an `a` with nothing lit at all did the same.

**3. One reading that's 0.3 mm out turns a brief response to rain into a YES.**
- Input: creep, plus 2 (d + 1)² after d = −1, with 25 mm of rain at h = −30. A's and B's readings at
  h = −120 are 0.3 mm high.
- Right answer: TOO EARLY TO TELL, as it is without that 0.3 mm. The rise is one day old (NOTES.md,
  rule 5), and README.md's limits don't say that a bad reading can give acceleration.
- What it did: YES, with acceleration since h = −108 and a projected failure that's "already due", at
  2.48 mm/day. It did the same with 1 mm, and with readings as low at h = −96. With just A's reading
  out, it was IN PLACES, with such a date.

**4. Markers that are exactly `neighbor_m` apart may not be neighbors.**
- Input: the failing slope, with A's `east_m` at 14.4 and B's at 64.4.
- Right answer: YES, since they're 50 m apart and "markers this close are neighbors". That's the
  answer at 0 and 50, and at 14.5 and 64.5.
- What it did: "IN PLACES. No neighbor shares the acceleration of A, B."

**5. A damaged reset row hides a slip at another marker, whose name is the end of that one's.**
- Input: P1 and SP1 creep, and P1's last reading is 60 mm higher. Just before that row comes
  `TIME,SP1,0,reset,new wire`, at h = −3, and SP1's last reading is from its new zero.
- Right answer: `! Close` at P1, as when SP1 is called Q2. NOTES.md makes such a line a reset only for
  the markers that it names.
- What it did: P1 was calm, and the answer was NO. The damaged row was reported.

**6. Scatter beyond `noise_mm_per_day` can freeze the screen for minutes.**
- Input: 30 markers creep for 14 days, and are read every minute, with a standard deviation of
  0.01 mm. `speed_window` is "10m", and the noise is left at its default.
- Right answer: a second or so. The same rows take 0.3 s with the default window, or a noise of 8.
- What it did: it took 95 s to start. With a window of "1h" it took 18 s, and as long again to show
  one more row, which lit Close. No key is answered meanwhile.
  Ninety days of ten-minute readings, with 0.02 mm, "1h" and a `sustained_after` of "720h", took 68 s.

### For the owner to decide
README.md or NOTES.md allows each of these, but they could hurt.

1. **A wire that snaps can give a NO, and then calm.** On the failing slope, read every 12 hours
   (`silent_after` 24h), every reading after d = 0 is 0. Alert goes out within a day if it was
   acknowledged, the answer is NO at d = 2, and both are calm by d = 5, with no notice. Daily readings
   get their NO at d = 3. Steady ground at Close ends up calm too. With readings every 6 hours,
   4 mm/day goes from Watch to calm, and 30 mm/day is found stuck, but at Alert. Should the level
   before the drop decide?
2. **A note under `event` hides the slip that it's about.** On hourly creep, the first reading after a
   slip of 60 mm says "crack opened". That's taken for a reset, so three hours later the marker is
   calm, with a NO. The notice says only that one row wasn't used. A row with just the note does it too.
3. **A logger on local time delays every warning.** With hourly rows dated ten hours ahead, a slip of
   60 mm that's been in the file for six hours leaves the marker calm, "1 min" old, with a NO. A notice
   counts the rows that are in the future.
4. **Old rows stand in for a new marker's wait.** With two rows dated in 2000 and a reset after them,
   12 hours of creep are enough for calm and NO. So a marker that comes back after months is judged at
   once: one that moved 12 mm/day in July was "slowing", with a NO, two days from failure.
5. **A last line with no line break isn't used.** So a logger that writes its line break before each
   row is always one reading late, and its last reading before it's lost never counts.
