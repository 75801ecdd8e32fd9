# Reviews

## 9 January 2027, at c0d49f9
Two bugs were found, and neither changes the answer. The first three questions for the owner matter
more, since each gives a NO on ground that's moving.

Below, h is hours and d is days from the latest reading, which is a minute or two old. The levels
are Watch 3, Alert 8 and Close 25. Unless a case says otherwise, the rules are the defaults, readings
come every 6 hours for 40 days, and there's no rain. *Creep* reads 100 + 0.48 d. A *prism* is
README.md's, read every hour.

### What was tried
All of it was on the built program, in a terminal.
- Renaming: the ticket's cases 2 and 5, overlaps, gaps, a wrong clock and resets under the old name.
- One bad reading on an accelerating slope, alone and next to a reset or an outage, in some 4,000
  random cases. None gave a state that allows a NO once the marker was ACCELERATING.
- Files that are doubled, reversed, cut short, replaced or linked, and a second header in one.
- Odd names, keys in a burst, screens from 1 × 1 to 300 × 100, and a second copy, by a link too.
- Three million noisy rows, which loaded in 2.2 s, and 200 days of one-minute readings.
- Most of README.md's limits. Of 88 moments on failing slopes in a wet season, none allowed a NO.

### Bugs
**1. A lit warning is lost if saved/warnings.json is replaced while the program runs.**
- Input: start on creep, and keep a copy of saved/warnings.json. Add a reading of 140 mm, wait for
  `! Close`, and take that row out again. Move the copy over saved/warnings.json, as a restore or a
  sync tool might. Wait 3 seconds, press `q` and start again.
- Right answer: `! Close`, since nobody acknowledged it (NOTES.md, rule 4), or at least a notice
  that the warnings aren't saved. A file that's deleted is made again within a second.
- What it did: it showed `! Close` with no notice, and exited with 0. After the restart the marker
  was calm. If the file is emptied instead, `q` exits with 0 and leaves it empty, and the next start
  is refused.

**2. An acknowledged level has to be acknowledged again after a rename, if the names overlap.**
- Input: the ground reads 100 + 0.02 h, plus 0.18 (h + 48) after h = −48. Marker A has rows through
  h = 0. Acknowledge its Watch, and quit. Rename it A2, formerly A, and add rows under A2 with the
  same times and values from h = −30 on.
- Right answer: Watch with no `!`. The ticket says "What was acknowledged under an earlier name
  needn't be acknowledged again", and README.md's exceptions don't apply: there's no gap, the rules
  are the same, and the old name was never left out.
- What it did: `! Watch`, and "1 to acknowledge". It did the same when A2's rows began at h = −72 and
  A's came five minutes before each of them.

### For the owner to decide
README.md or NOTES.md allows each of these, but they could hurt.

1. **An instrument that runs out of travel between two readings can become calm.** Its last step is
   cut short, so its repeats begin below the level that the ground is at. That's how travel usually
   ends. Ground moves 3.6 mm/day until h = −120, the next reading is 0.1 mm more, and the rest repeat
   it. The answer is NO with no notice, and the marker is calm once acknowledged. Without that 0.1 mm
   it's SILENT at Watch. Daily readings (`silent_after` 48h) at 30 mm/day, with a last step of 2 mm,
   go from Close to calm. Should the speed before that last step count too?
2. **Long, gentle acceleration is "steady", and NO.** Two neighbors whose speed has grown evenly from
   0 to 40 mm/day over 200 days get "none is speeding up", with Close lit. So do two prisms that read
   100 + d until d = −30 and 70 + 40 ln(40 / (10 − d)) after that, with no scatter, which are ten days
   from failure. At seven days they get their YES. This rule is in NOTES.md, but not in README.md's limits.
3. **One low reading just before a rename or a reset can give a NO four days from failure.** A prism
   reads 100 + d until d = −16, and 84 + 20 ln(20 / (4 − d)) after that. Its last reading under the
   old name, at h = −12, is 9 mm low. It's "slowing" and the answer is NO, where it would have been
   ACCELERATING with a date. That reading isn't found wild, and comes just before the rise is known
   for acceleration. If it comes later there's no NO, but the marker can drop back to "rising".
4. **A slip at a rename isn't shown at all.** On creep, 60 mm between the last reading under A and
   the first under A2 leaves the marker calm, with a NO and no notice. This is NOTES.md's open question.
5. **One row from a new logger whose clock isn't set discards the old name's history.** Add
   `2000-01-01T00:00:00Z,A2,0,` to the ticket's case 2. YES becomes IN PLACES, and A2 is only rising,
   with no date. The 152 rows are reported, but the one at fault isn't.
6. **An instrument that's wired backward hides a large slip.** On reversed creep, a slip of 60 mm is
   taken for a reset. The marker is calm, with a NO and no notice.
7. **An instrument that sticks can still get a NO.** That happens in its first `silent_after`, and
   for good if it flickers by 0.01 mm, or is still stuck after a reset. The last two were tried on a
   slope that was two days from failure when the instrument stuck.
8. **A prism's slip can pass for calm.** Three hours after a slip of 5.5 mm on creep, it's calm, with
   a NO. A slip of 8 mm gives UNKNOWN.
9. **False alarms.** On creep, each of these lights Close: one reading of 0, an unmarked reset 50 mm
   upward, such a reset that's marked only under the old name, two readings in a row 40 mm high on a
   prism, and one 40 mm high that's corrected by adding a second row for its time.
