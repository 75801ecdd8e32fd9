# Notes

## Rules that must always hold
1. No date is projected unless speed has risen over the required number of readings.
2. Resetting an instrument never counts as ground movement.
3. A marker that goes silent keeps its last warning level and is never shown as calm. So does one
   whose instrument stops or snaps at a level, once its repeats have lasted `silent_after`.
4. A warning stays lit until someone acknowledges it, even if the program is restarted. Only a
   warning that has been shown can be acknowledged.
5. Steady creep and a brief response to rain aren't called sustained acceleration, and rain never
   hides acceleration that goes on.
6. Only neighbors that move together are grouped.
7. A row counts for one marker at most. A row or a file that can't be used is always reported, and so
   is a row that's left out for its name.
8. One bad reading never turns sustained acceleration into a NO.
9. The answer is never NO, and a marker is never calm, on less than `sustained_after` of its full
   speeds. After a long outage, those have to be measured all over again.
10. Smoothing hides no movement that's beyond the allowance. Such movement lights its level at the
    reading that shows it, or within `confirm_within` if that's held back, and there's no NO
    meanwhile.
11. A marker whose readings only grow loses none of them as wild.

Readings can't always settle rules 2, 5 and 8, or tell that an instrument has stopped, for rule 3.
README.md gives the limits.

## Other rules that a user would notice

### Files and rows
- A file that's edited or replaced is read again. If one can't be read, its earlier rows stand. A
  named pipe, a socket or a device in place of any of the files is one that can't be read.
- Fractions of a second are dropped, and mm are rounded to 0.001. A reading can be up to 10 km either
  side of zero, and a row of rain up to 10 m.
- A row that's dated in the future waits for its time.
- A second movement row for one time is just a new starting point. Of two rain rows, the last counts.
- The site's `rules` have to keep the limits by themselves, and so does a kind that no marker names.
  A kind can't unset one of the site's rules: `null` there is the same as leaving the rule out.

### Resets and names
- The interval that holds a reset is left out, with any real movement in it. A large step uphill
  that's taken for a reset gets no notice.
- A listed marker's row that can't be used is taken for a reset if it's damaged or has anything under
  `event`. With no usable time, a reset goes between that marker's rows on either side of it in the
  file.
- A damaged line that says `reset` is one for every marker that it names. It takes a whole cell to
  name a marker, and a number only does so where a row would have its marker. If markers are the
  first column, such a cell may have a torn row's end in front, and it names the longest that it ends
  in. Where that only adds digits, as in `7.2511`, it names both.
- A newer name doesn't take over at a row that's refused or has no mm. Until it does, a reset under
  it counts for the older name's readings too.
- A warning that was acknowledged under any of a marker's names is acknowledged, and the rest keep
  their `!`. The marker starts with the highest of their last levels.

### Speeds
- A partial speed spreads its movement over half a window, so it's a bound, shown with ≥ or ≤. It can
  only raise a level. A marker's *last level*, which stays lit once its warnings are acknowledged, is
  the highest of its last full speed's and those of any bounds since. With smoothing, every reading
  that has no smoothed speed acts as such a bound.
- A row that's written twice is one reading, so it can't vouch for itself as the next one.
- The allowance is rounded down to 0.001 mm/day, and a mean is rounded toward zero, as speeds are.
- While a reading is held back, the marker's age is that of the last one that counted. It keeps the
  state that it had when the held one came, even SILENT, until that one is `silent_after` old too.
- A reset doesn't make a marker too new again, unless it comes with an outage. The speeds since an
  outage are those read at its end or later, so with no reset, the average over the outage itself is
  the first. A smoothed marker's are its smoothed ones.

### Stuck instruments
- A run of repeats is timed from the reading that it repeats. The run's first speed, partial or full,
  can put it at a level. After a reset, that's the speed at the first repeat. So can the last level at
  the reading before the repeated one, even if that reading has no speed of its own.
- A stuck marker keeps the higher of those two levels, and shows its last speed, even if that was cut
  short. The level stays after a reset too, until there's a new full speed.
- A level that was only kept isn't handed on to the next run, unless that begins with a drop that's
  taken for a reset, which measures nothing.
- A stuck instrument's repeats stay missing after the run ends, so the next step spans them. A reset
  ends the notice even if its row has no mm.

### Rises and falls
- A gap between readings, or a swing that's clearly undone, counts toward `sustained_after` as at
  most one `rising_readings`th of it.
- A dip in even creep that's shorter than `speed_window` and any `smoothing` doesn't start the time of
  a rise, which has to be sustained from the speed of that creep. If it isn't, it begins where it
  left that speed. Creep is even if three quarters of its speeds are within scatter of their median.
- A fall ends acceleration, or a pause, once the speed has stayed down for `speed_window`, timed from
  the first reading that's down. Down is not clearly above the speed at the onset. Until then the
  marker is paused, even if its speed is uphill.
- For `sustained_after` from any reading at which a rise was sustained, or for six more readings if
  that's longer, only such a fall ends it. Readings that are under a hundredth of that time apart
  aren't all looked at for this.
- A pause ends after about twice `sustained_after`, unless the speed beneath its swings is still
  climbing. Any rise out of one carries on the same trend, with the same onset, however many storms
  there have been.
- A sharp drop that's over within a window starts a pause's time again. One that goes all the way
  down doesn't end a rise that began `sustained_after` ago or more, which stays "rising".
- Swings that peak for longer than `sustained_after`, and stay clearly above where they began, are
  "rising" even while they fall or level off.
- Movement uphill is never called acceleration. A marker that's both too new and uphill is shown as
  too new. Neither has an onset.

### Dates and groups
- Only an accelerating marker gets a date, or a rising one that's at the highest level, downhill. One
  flat reading withdraws the date, though the marker is still accelerating.
- The spans are the whole trend and its last three quarters, half and quarter. A short one is
  stretched to hold `rising_readings` + 1 speeds, whatever `rise_spacing` is. A miss counts relative
  to the size of its value.
- Neighbors move together if both are speeding up over the same time, both are falling back, or both
  creep faster than their own noise and within a factor of two.
- A silent marker keeps its dates, and if it was speeding up, its group and its part in the answer.

### Warnings
- A marker's speed alone lights a level, downhill or uphill. Rain and neighbors never hold one back.
- The first start lights every level that the file's history reached. Each new spell at a level needs
  its own acknowledgment, even if it's in readings that arrive late.
- A level may need acknowledging again after a reset, since a bound that's below it ends a spell. So
  may past spells if a marker's rules change, since that can move their starts.
- A row that shows a `!` stands for all of that marker's warnings at the time, lower ones too. An `a`
  does nothing for a row that was out of sight when it was pressed, as when it's typed along with the
  key that scrolls to that row, or before the first screen.
- Correcting a file or cutting it short can raise a marker's last level. Lowering that waits for a
  full speed that's newer than any speed before, under any of the marker's names.

### Starting and saving
- It won't start (exit code 2) if site.json or the saved warnings can't be read, if another copy is
  watching the folder, or if a name with a `!` is no longer in site.json, even under `formerly`.
- If saved/ or its file is deleted, it's made again within a second. Should a second copy start in
  that second, it's the one that saves, and the first says that it can't until the other has quit.
- If the warnings can't be saved, it says so and keeps trying. Quitting then exits with 1.

### The screen
- Times are in UTC.
- The answer names four markers and counts the rest. So do the notices of stuck instruments and of
  readings that are held back, and each of those markers' details says so too.
- UNKNOWN gives one reason for each marker, and being unsettled is the last that it looks for.
- The dates of markers that the answer doesn't name get a line of their own beneath it.
- Rows that are left out for their name have a notice of their own, and so do wild readings. `u`
  lists each row once, by its line, and then the wild readings.
- A name that would push other cells off the table loses its middle there, down to six columns.
- Where a smoothed marker has no speed, the table shows none. Its detail still has the plain one.
- Of labels on the chart that would touch, "now" is shown before "onset", and that before "reset".
