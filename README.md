# Is the Slope Accelerating

This is a landslide monitor for the terminal, for geologists who watch a hillside above a road. It
follows growing files of marker movement and rainfall, and tells steady creep and brief responses to
rain from sustained acceleration that neighbors share. When a slope keeps accelerating, 1/speed falls
toward zero, so the program fits lines to that and shows the dates that they point to. The team's own
warning levels stay lit until someone acknowledges them.

It can be wrong, so read [its limits](#limits) before you rely on a NO. The range of dates is only the
spread of the fits, and a slope can fail outside it.

## Try it
Run these from the project's top folder. The third makes up a hillside whose readings end now, and
the fourth watches it until you press `q`.

    stet build src/main.stet -o tmp/slope
    stet build src/sample/main.stet -o tmp/sample
    tmp/sample tmp/hill
    tmp/slope tmp/hill

On a terminal of 80 by 24 you'll see this, with times that follow your clock. The markers go silent
12 hours later, so delete tmp/hill and make it again if you come back to it.

```
Made-up hillside above the coast road: is it accelerating?       9 Jan 11:57 UTC
YES. Sustained acceleration is shared by Scarp 1, Scarp 2, Scarp 3, Prism 1.
Projected failure: 13 Jan 00:03 to 14 Jan 22:11.
 Watch 4   Alert 2   Close road 0   ! 6 to acknowledge  1 silent
1 reading is wild, and not used
Marker  Level   State         mm/day Group    Age Projected
Scarp 1 ! Alert ACCELERATING    9.54     1 57 min 13 Jan                       ┃
Scarp 2 ! Watch ACCELERATING    7.07     1 57 min 13 Jan                       ┃
Scarp 3 ! Watch ACCELERATING    4.15     1 57 min 14 Jan
Gully 1 ! Watch rain response   1.27     2 57 min
Gully 2 -       rain response   0.99     2 57 min
╭ Scarp 1: 1/speed, days per mm ───────────────────────────────────────────────╮
│Reached Alert on 8 Jan 11:00. Acceleration began on 25 Dec 2026 11:00.        │
│                         onset                                  now           │
│  0.564┤⠒⠒⠒⢆⡀   ⣀⡠⠤⠤⠤⠤⠤⠤⠤⠤⣄⣀⣀⣀⡀                                  ┊        ┊┊  │
│       │    ⠈⠉⠉⠉           ┊  ⠈⠉⠉⠉⠑⠒⠒⠢⠤⠤⠤⣄⣀⣀⣀⡀                   ┊        ┊┊  │
│       │                   ┊                 ⠈⠉⠉⠉⠉⠒⠒⠒⠦⠤⠤⠤⣀⣀⡀⡀    ┊        ┊┊  │
│  0.000┤                   ┊                               ⠈⠉⠉⠉⠉⠑⠒⠒⠒⠤⠤⠤⠤⣀⣀⣀⡀  │
│  28 mm│   ▂█                                             █▂                  │
│        └17 Dec 2026    └24 Dec 2026    └30 Dec 2026    └5 Jan                │
│last 14 d → 13 Jan 02:15, R² 1.00     last 10 d → 13 Jan 01:36, R² 1.00       │
│last 7 d → 13 Jan 00:03, R² 0.99      last 3 d → 13 Jan 06:43, R² 0.98        │
╰──────────────────────────────────────────────────────────────────────────────╯
a acknowledge  n next !  c chart  + in  - out  u unused  q quit
```

| Key | What it does |
|-|-|
| ↑ ↓ | Selects a marker |
| a | Acknowledges its warnings that were on the screen, marked `!`, when the key was pressed. The level that it's at now stays lit |
| n | Goes to the next marker with a `!` |
| c | Changes the chart: 1/speed, speed, or movement with resets taken out. Rain runs beneath |
| + - | Shows less or more time |
| u | Lists the rows that couldn't be used and the wild readings, if there are any |
| q | Quits |

## Reading the screen
The answer is at the top, and is the first of these that's true.

| Answer | Meaning |
|-|-|
| YES | Two or more markers of one *group*, which is a chain of neighbors that move together, are accelerating |
| IN PLACES | A marker is accelerating, but no other in its group is |
| TOO EARLY TO TELL | A marker is rising or paused |
| UNKNOWN | A marker is silent, has no speed, or is too new, uphill or [unsettled](#noisy-instruments). The answer says which |
| NO | Every marker is steady, slowing or responding to rain |

Each marker's row shows the highest warning level that's lit, with a `!` until it's acknowledged, and
the marker's state. Names such as `sustained_after` are [rules](#rules) that you can set.

| State | Meaning |
|-|-|
| steady | The speed isn't changing. It's also `calm` if no level is lit and it isn't unsettled |
| rising | It has risen, but not yet for long, or in one swing after another that it hasn't come back from |
| ACCELERATING | It has gone on rising for `sustained_after`, which is four days by default |
| paused | It has lately leveled off or fallen from that, as after a storm or a bad reading, but hasn't stayed all the way down for `speed_window` |
| rain response | It rose briefly around rain, and has turned |
| slowing | It has fallen in any other way |
| uphill | It has fallen, and is moving uphill by more than twice `noise_mm_per_day`. Check which way the instrument counts |
| too new | No rise is seen, but its speeds since its start, or since its latest outage, don't yet span `sustained_after` |
| no speed | Too little has been measured since a start or a reset, or too little to smooth |
| SILENT | No reading has come for `silent_after`, or its instrument is possibly stuck |

A marker that's uphill or too new still lights levels, but has no date and isn't grouped. An *outage*
is a gap between the readings that count that's longer than both `silent_after` and half of
`sustained_after`, with or without a reset. The marker keeps its history, its levels and any rise.

An instrument is *possibly stuck* if it repeats one value for `silent_after`, and the marker was at a
level at that reading, or at the one just before with no recorded reset or change of name between.
The repeats then count as missing, and a notice names the marker. So it keeps its level if its last
step is cut short, or if its wire snaps and it reads 0 from then on.

## Watching your own hillside
Put these three files in a folder, and run `tmp/slope FOLDER`.

**site.json** lists the markers, and the levels from slowest to fastest. It's read at the start.

    {
      "name": "Coast road",
      "markers": [{"name": "Scarp 1", "east_m": 0, "north_m": 120}],
      "levels": [{"name": "Watch", "mm_per_day": 3}, {"name": "Close road", "mm_per_day": 25}],
      "rules": {"rising_readings": 4, "silent_after": "12h"}
    }

**movement.csv** has what each instrument shows, in mm that grow downhill. Write `reset` on the first
reading after an instrument is reset, or on a row with no mm at the time that it happened.

    time,marker,mm,event
    2027-01-07T06:00:00Z,Scarp 1,208.40,
    2027-01-08T06:00:00Z,Scarp 1,212.40,
    2027-01-08T12:00:00Z,Scarp 1,0.00,reset

**rain.csv** has the mm of rain since the row before.

    time,mm
    2027-01-08T06:00:00Z,3.2

With just these rows, Scarp 1 shows `! Watch` at 4.00 mm/day. It's SILENT, and the answer is UNKNOWN,
since they're old. With the default rules, a marker needs about five days of readings to be calm.

Have your loggers add to the two CSV files, which the program checks every second. Columns are found
by name, and rows may come in any order. Keep the earlier rows, since trends are found from them. The
program writes only in `saved/`, where it keeps the warnings, and follows no link out of the folder.

### Rules
Every rule is optional. The defaults suit an extensometer that's read every few hours, so set them
for your own instruments, and `noise_mm_per_day` above all. Write times in hours and minutes, as in
`"168h"` or `"1h30m"`. The last three rules are for [noisy instruments](#noisy-instruments).

| Rule | Default | Meaning |
|-|-|-|
| rising_readings | 4 | A date needs the speed to have risen at this many readings in a row, up to the latest |
| rise_spacing | none | Counts those rises over readings at least this far apart. Try `"6h"` if they come every few minutes |
| speed_window | "24h" | Speed is the average over this long |
| sustained_after | "96h" | A rise this long is acceleration. It has to be at least twice the sum of `speed_window` and any `smoothing` |
| silent_after | "12h" | A marker is silent after this long with no reading |
| noise_mm_per_day | 0.2 | A change of speed up to this, or up to 5%, is scatter. A clear change is twice that |
| reset_drop_mm | 10 | A step this far uphill is taken for a reset |
| no_reading_mm | [-9999] | What your loggers write in place of a reading. Such rows are listed as not used, so a dead instrument goes silent |
| rain_mm, rain_lag | 10, "48h" | This much rain, within this long of a rise's start, can explain it |
| neighbor_m | 50 | Markers this close are neighbors |
| scatter_mm | none | How far out a good reading can be. With it, wild readings are left out |
| smoothing | none | Speeds are averaged again over this long. It needs `scatter_mm` |
| confirm_within | none | A latest reading that jumps waits up to this long for the next. It needs `scatter_mm` |

## Limits
Where the readings can't settle the truth, the program keeps to a simple rule, and can be wrong.

### A false NO, or a false calm
- **Long, gentle acceleration counts as steady.** That's a rise that gains less in each
  `sustained_after` than `noise_mm_per_day` or 5% of the speed, whichever is more. A speed that grows
  evenly from 0 to 40 mm/day over 200 days is steady at the end, with its levels lit, and so can
  prisms be ten days from failure. Two rules help:
  - A longer `sustained_after` helps at any speed, and `"288h"` finds that 200-day rise. But every
    rise then takes that long to be a YES, and a new marker to be calm.
  - A lower `noise_mm_per_day` helps only while it's above 5% of the speed, and 0.4 finds those
    prisms' rise. Below the real scatter it gives false alarms, so a noisy instrument may need more
    `smoothing` first.
- **Storms can mask acceleration** when they come days apart and move the ground many times faster
  than its creep, since a swing that's undone isn't counted as rising. Such a slope can get a NO as a
  storm dies away. It can also fail while the answer is TOO EARLY TO TELL, with no date below the
  highest level.
- **Bad readings can look like ground that has slowed,** if they hold the speed down for
  `speed_window`. So can a single one in the first days of a rise, which then has to be sustained all
  over again. Just before a reset or a rename, that has given a NO four days from failure.
- **A stuck instrument can look like ground that has stopped.** That's always so until its repeats
  have lasted `silent_after`, when its level comes back. It's so for good if it sticks below the
  lowest level, grinds to a halt over several readings, flickers in its last digit, fails just at a
  recorded reset or a rename, is still stuck after a reset, or has its file started afresh.
- **A level that a stuck instrument only kept isn't handed on** to its next run of repeats. If its
  last step was cut short, and it later slips by one digit and sticks again, it can go from SILENT at
  the highest level to calm, with a NO. Otherwise one slip would leave a coarse instrument lit for good.
- **Nothing tells what the ground did in an outage,** or before a new file began, so a rise may have to
  be found all over again. A slope can fail while it's too new or only rising, and once the wait is
  over, one that's speeding up gently can get a NO. Shorter gaps count toward the wait, however many
  there are, and a rise in one that ends in a reset isn't seen.
- **A note under `event` is taken for a reset,** even on a row of its own, so "crack opened" hides the
  slip that it's about. The notice says only that a row wasn't used. Give notes their own column.
- **A slip at a rename is left out,** with no notice, if it comes between the last reading under one
  name and the first under the next.
- **Smoothing can hide a small slip.** Movement that's past a level by less than the allowance can take
  all of `smoothing` to light it, and if it's brief it may never. So a prism that has just slipped
  5 mm can be calm. A real slip that the next reading undoes is left out as wild.
- **An instrument that's wired backward never gives a YES or a date.** It gets a NO whenever its speed
  is steady, even in what would be a pause, and a large slip on it is taken for a reset, with no
  notice. Ground that really heaves looks the same.
- **Rows can count late.** If a logger writes local time as UTC, and is ahead, every warning is that
  many hours late, with only a notice of rows in the future. A last line with no line break isn't
  used, so a logger that writes its line break first is a reading behind, and its last never counts.

### A YES, a date or a warning that's late or lost
- **Neighbors that are exactly `neighbor_m` apart may not count** if their coordinates have decimals,
  which turns a YES into IN PLACES. Leave a little to spare.
- **A real lull can delay a YES,** if it's brief enough to be taken for a stray reading.
- **A noisy instrument's levels come late.** The smoothed speed lags by about half of `smoothing`, and
  a jump waits up to `confirm_within` besides. On ground that moves more than a jump between
  readings, every reading waits. Levels go out late too, and a new smoothed marker takes `smoothing`
  longer to be judged.
- **Frequent, noisy readings make the date come and go,** unless you set `rise_spacing`, which then
  overlooks dips between the readings that it counts. A smoothed marker's date can still do so. While
  it's only rising, scatter in its plain speed can withhold a date, or give one to a single slip.
- **A bad reading can put the dates late,** since it stays in the speeds, the levels and the fits until
  it's corrected in the file. Adding a second row for its time doesn't correct it.
- **A new name's reading that's dated too early takes over from that date,** until it's corrected. `u`
  lists the history that's lost, but not that row.
- **Replacing saved/warnings.json can lose a lit warning** at the next start, since the running program
  doesn't notice what a restore or a sync tool does to it. If it's emptied, that start is refused.
- **On a slow link, `a` can acknowledge a warning that's still on its way,** since a warning counts as
  shown once it's been sent.

### False alarms
- **A reset that isn't recorded counts as movement,** unless it's a large step uphill. So does one
  whose row has the wrong date or a misspelled marker, or is under an old name after the new one has
  taken over. The screen reports that row only if it's in the future, its marker isn't listed or its
  name is out of date. If markers are the first column, a damaged row may be put down to one whose
  name is the end of that cell.
- **One bad reading can light the highest level,** as a reading of 0 does.
- **A stray reading can make a brief rise a YES.** It's seen through only if there was even creep before
  it, and the speed came back to that. So it isn't if it's one of a marker's first readings, comes
  among storms or with other bad ones, runs straight into the rise on a smoothed marker that's seldom
  read, or comes days after a step to a new steady speed. Storms that overlap can give a false YES too.
- **Wild readings are found one at a time.** Two in a row that agree count as movement, and can light
  a level or be taken for a reset. Nor is one found if it's the first of a file or next to a recorded
  reset, or if the ground moves a third as far between readings as it's out. A good reading next to
  a bad one can be blamed in its place. If a wild reading is used before the next one comes, its level
  lasts until there's a newer speed, so on a stuck instrument it stays lit.
- **Scatter can light a level** just after a start or a long gap with a reset, when there's little to
  average. Smoothed speeds that wander by more than `noise_mm_per_day` can make a step to a new steady
  speed look like acceleration.
- **Still ground can be taken for a stuck instrument,** until a new value or a reset, if it stops dead
  from a level or comes straight after a bad reading at one. So can an instrument that's too coarse to
  change within `silent_after`. A higher level that a stuck instrument's first repeats lit stays lit.

### Nuisances
- **A marker is never calm if every gap is an outage,** as with weekly surveys and the default
  `silent_after`. Give it a longer one.
- **A level may need acknowledging again after a rename,** if there's a long gap there, the two names'
  rows overlap, or the marker's rules change too. So may one whose old name was left out of site.json
  for a run, which drops what was saved under it.
- **Scatter beyond `noise_mm_per_day` can freeze the screen** for a minute or more at each new row, if
  readings are frequent and `speed_window` is short. Raise either of those rules.

## What's proved, and what's only tested
**That a failing slope is found, and never gets a NO, isn't proved.** It's only tested, on simulated
ground and not on real slides, and the limits above give cases where it doesn't hold.

The proofs run from each marker's parsed rows to the values that the screen is drawn from. They hold
for any rows and any clock, but don't rule out a crash. src/promises.stet has the main ones. A speed
is *full* if at least half of its window was measured, and otherwise *partial*.

- **A reset is never movement,** if it's recorded with the right marker and time. All movement is the
  difference of two of the marker's own readings, and none is counted twice or early. Nothing is left
  out but resets, large steps uphill, long runs of repeats, copies of a row, wild readings and one
  that's held back. Finding a reset in a damaged row is only tested.
- **Joining two names** loses no newer reading or reset, and shows no movement across the join. That
  all of a marker's names are joined in order, with no other reset added, is only tested.
- **No wild reading counts** once the next row has come, and readings that only grow lose none as
  wild. Only a latest jump is held back, and for less than `confirm_within`. It's only tested that a
  jump is held back at all.
- **A full speed is the average movement** over its window, or since the reading before if that's
  longer. Smoothed speeds and their levels are just as "Noisy instruments" says.
- **There's no date unless speed rose** at each of the last `rising_readings` full or smoothed speeds,
  spaced by any `rise_spacing`. The fits and dates are only tested, as is whether a slope gets any.
- **A level stays lit** until there's a newer, full speed, whatever happens to the file or the clock.
  The speed at which an instrument stuck doesn't lower it. Finding that it stuck is only tested.
- **A silent marker is never calm.** Neither calm nor NO is said unless the marker has a reading from
  the last `silent_after`, isn't unsettled, and has full speeds since any outage that span
  `sustained_after`. The answer is NO just if every marker has a recent full speed, isn't stuck or
  unsettled, and was found to be steady, slowing or a rain response.
- **A warning is raised** each time that a speed comes up to a level, and never without a speed at that
  level. Only `a` puts one out, for one marker, and only if it was noted as being on the screen. Each
  change is saved before the next frame, or the failure is noted, and a marker starts with the
  warnings loaded under all its names. Noting what was on the screen, which marker `a` goes to, and
  reading the file back after a restart or a power cut are only tested.
- **Acceleration takes time.** A marker is ACCELERATING or paused only if its speed has at some time
  taken `sustained_after` to climb, downhill. Speeds that are all within `noise_mm_per_day` of each
  other are steady, or too new. Rain only turns slowing into a rain response. That the climb is recent
  and more than scatter is only tested, as are its onset, its end, and what bad readings and storms do.
- **Groups are just the chains of neighbors** that move together, going by the states that were found.
  The answer is YES just if two markers of one group are accelerating, or were when they went silent.
  The distance between two markers is only tested.

Everything else is only tested, including reading the files, giving each marker its rows and its
rules, the rain's totals, the notices, and all the words and charts.

## Noisy instruments
A marker may name a kind of instrument. Rule by rule, it follows its kind, then the site's `rules`,
then the default. Different kinds can be grouped, each judged by its own rules. The levels and
`neighbor_m` are always the site's. The program won't start, and names the kind, if one is unknown,
sets `neighbor_m` or ends up with rules that break a limit.

    "markers": [{"name": "Prism 1", "east_m": 15, "north_m": 140, "instrument": "prism"}],
    "instruments": {"prism": {"scatter_mm": 3, "smoothing": "24h", "confirm_within": "2h",
                              "noise_mm_per_day": 0.7, "rise_spacing": "6h"}}

- **Wild readings.** A *jump* is a difference of more than twice `scatter_mm`, with no recorded reset
  between. A reading is wild if it's a jump from both the last one that counted and the next, and
  those two are nearer each other than it is to either. It counts as a missing row, and `u` lists it.
  A warning that it has already raised stays until it's acknowledged.
- **Waiting.** A latest reading that's a jump is used at once, unless `confirm_within` is set. Then
  it's held back until the next one comes or it's that old, and a notice names the marker.
- **Smoothing.** The *plain* speed is the average over `speed_window`. A smoothed marker's speed is
  the mean of its full plain speeds from the last `smoothing`. It has none while the plain speed is
  only a bound, or until its first full one is `smoothing` old. The table, speed charts, states, dates
  and groups use the smoothed speed, and the detail gives the plain one too.
- **Dates.** A smoothed marker that's only rising gets a date if either speed puts it at the highest
  level. Smoothing spreads one slip over many rises, so its plain speed must have risen too, at each
  reading that's counted. An accelerating one goes by the smoothed speed alone.
- **Levels.** The *allowance* is twice `scatter_mm` per `speed_window`, which is 6 mm/day above. A
  smoothed marker is at a level if its speed is, or if its plain speed is past that level by the
  allowance or more, in either direction. That also decides if it has stuck at a level. Only a
  reading with a smoothed speed can lower its level.
- **Unsettled.** While a reading is held back, or the two speeds differ by more than the allowance, a
  marker keeps its state but isn't calm, and turns a NO into UNKNOWN.

Choose the rules from a few weeks of readings on quiet ground, in this order:

1. **`scatter_mm`** is the furthest that a good reading strays from the line, or about three standard
   deviations. If `u` lists readings that look ordinary, it's too low. Don't pad it, since a higher
   one lets more bad readings through and takes a larger slip to light a level at once.
2. **`smoothing`** should hold a dozen readings or more, and does nothing if it's no longer than the
   time between them. `"24h"` also cancels a daily swing. For more than that, raise `sustained_after`.
3. **`noise_mm_per_day`** should cover how far the smoothed speed wanders on the speed chart. A higher
   one finds acceleration later, but in a kind it leaves the other instruments alone.
4. **`confirm_within`** should be a little longer than the time between readings, and no longer than
   you can wait for a warning. Leave it out if you'd rather have a false alarm than any delay.
5. **`rise_spacing`** of about a quarter of `smoothing` makes the date steadier.

## Renaming a marker
When a marker's rows start coming under a new name, quit, and in one edit of site.json change its
`name` and list its earlier names under `formerly`, oldest first. Leave its old rows as they are.

    {"name": "A", "east_m": 0, "north_m": 0}                        before
    {"name": "A2", "east_m": 0, "north_m": 0, "formerly": ["A"]}    after

It then has one line, one history and one trend, all by the rules that it has now, and keeps its
warnings and acknowledgments. If both names were listed as markers, take the old one out, and the
new one gets the warnings of both. The program won't start, and gives the name, if an earlier name
is listed twice anywhere or is some marker's `name`.

- **The newer name takes over** at the time of its first reading. Rows under older names from then
  on aren't used, even if the newer one goes silent, and `u` lists them.
- **A change of name counts as a reset,** so the new instrument can start from any value. The
  exception is a first reading that exactly repeats the two before it, since that instrument may
  still be stuck. If it's really a new one, write `reset` on that row.

## Time and memory
These were measured on two years of ten-minute readings from 30 markers, a file of 110 MB. They load
in under a second, and each new batch of rows takes about half of that. The program's memory peaks at
about 450 MB, or 550 MB if the rows are all under earlier names.

Coarse, smoothed instruments take longer if their repeats keep outlasting `silent_after`. With that at
30 minutes, as many readings took 1 to 7 seconds, at the start and at each new batch. The slowest were
on ground at a level, with a value that changed about every 35 minutes.

## The code
| In src/ | What it does |
|-|-|
| site, feed, movement, movement_row, rain | Read the three files |
| damaged | Guesses whose resets a damaged line tells of |
| history, renaming | Put a marker's rows in order, and join those under its names |
| wild | Leaves out wild readings, and holds back a jump |
| stuck, kept | Leave out the repeats of an instrument that has stuck |
| outage | Finds the long gaps |
| track, speed | Turn readings into steps without resets, and steps into speeds |
| smoothing, estimates | Average speeds again, and choose those that levels and trends go by |
| trend, onset, rise, ongoing | Find the state and the onset, as the top of trend.stet explains |
| forecast | Fits the dates |
| lamp, watch | Keep one marker's warnings, and all else that's known of it |
| groups, monitor | Put the markers together |
| promises | States the main rules of NOTES.md for the prover |
| sight | Knows which warnings were on the screen when a key was pressed |
| folder, main | Reach the disk, the clock and the terminal |
| view, detail, plots, chart, notices, words, styles | Draw the screen |
| sample/ | Makes up a hillside |

Each .tests file covers one module or subject, and helpers, harness and drawn hold what they share.
Check a change with `stet prove --thorough`, and then `stet test --thorough --scripts`.
