# Is the Slope Accelerating

A landslide monitor for the terminal. It follows growing files of marker movement and rainfall, and
tells steady creep and brief responses to rain from sustained acceleration that neighbors share. It
plots 1/speed, finds where a trend began, fits it over up to four spans and shows the range of dates
at which those lines reach zero. The team's warning levels stay lit until they're acknowledged.

The dates are where straight lines point. Their range is the spread of the fits, and not a
confidence interval: a slope can fail outside it.

## Try it

    stet build src/main.stet -o tmp/slope
    stet build src/sample/main.stet -o tmp/sample
    tmp/sample tmp/hill     # makes up a hillside whose readings end now
    tmp/slope tmp/hill

```
Made-up hillside above the coast road: is it accelerating?       9 Jan 07:23 UTC
YES. Sustained acceleration is shared by Scarp 1, Scarp 2, Scarp 3, Prism 1.
Projected failure: 12 Jan 20:03 to 14 Jan 18:11.
 Watch 4   Alert 2   Close road 0   ! 6 to acknowledge  1 silent
1 reading is wild, and not used
Marker  Level   State         mm/day Group    Age Projected
Scarp 1 ! Alert ACCELERATING    9.54     1 23 min 12 Jan to 13 Jan             ┃
Scarp 2 ! Watch ACCELERATING    7.07     1 23 min 13 Jan                       ┃
Scarp 3 ! Watch ACCELERATING    4.15     1 23 min 14 Jan
Gully 1 ! Watch rain response   1.27     2 23 min
Gully 2 -       rain response   0.99     2 23 min
╭ Scarp 1: 1/speed, days per mm ───────────────────────────────────────────────╮
│Reached Alert on 8 Jan 07:00. Acceleration began on 25 Dec 2026 07:00.        │
│                         onset                                  now           │
│  0.564┤⠒⠒⠒⢆⡀   ⣀⡠⠤⠤⠤⠤⠤⠤⠤⠤⣄⣀⣀⣀⡀                                  ┊        ┊┊  │
│       │    ⠈⠉⠉⠉           ┊  ⠈⠉⠉⠉⠑⠒⠒⠢⠤⠤⠤⣄⣀⣀⣀⡀                   ┊        ┊┊  │
│       │                   ┊                 ⠈⠉⠉⠉⠉⠒⠒⠒⠦⠤⠤⠤⣀⣀⡀⡀    ┊        ┊┊  │
│  0.000┤                   ┊                               ⠈⠉⠉⠉⠉⠑⠒⠒⠒⠤⠤⠤⠤⣀⣀⣀⡀  │
│  28 mm│   ▂█                                             █▂                  │
│        └17 Dec 2026    └24 Dec 2026    └30 Dec 2026    └5 Jan                │
│last 14 d → 12 Jan 22:15, R² 1.00     last 10 d → 12 Jan 21:36, R² 1.00       │
│last 7 d → 12 Jan 20:03, R² 0.99      last 3 d → 13 Jan 02:43, R² 0.98        │
╰──────────────────────────────────────────────────────────────────────────────╯
a acknowledge  n next !  c chart  + in  - out  u unused  q quit
```

| Key | What it does |
|-|-|
| ↑ ↓ | Selects a marker |
| a | Acknowledges its warnings that were on the screen, marked `!`, when the key was pressed. The level that it's at now stays lit |
| n | Goes to the next marker with a `!` |
| c | Changes the chart: 1/speed, speed, or movement with resets taken out. Rain runs beneath |
| + - | Shows less or more time |
| u | Lists the rows that couldn't be used and the wild readings, if there are any |
| q | Quits |

| State | Meaning |
|-|-|
| steady | The speed isn't changing. It's also `calm` if no level is lit and it isn't unsettled (see below) |
| rising | It has risen, but not yet for long, or in one swing after another that it hasn't come back from |
| ACCELERATING | It has gone on rising for `sustained_after` |
| paused | It has lately leveled off or fallen from that, as after a storm or a bad reading, but hasn't stayed all the way down for `speed_window` |
| rain response | It rose briefly around rain, and has turned |
| slowing | Any other fall |
| uphill | It would be slowing or a rain response, but is moving uphill by more than twice `noise_mm_per_day`. Check which way the instrument counts |
| too new | It would be steady, slowing, uphill or a rain response, but its full speeds since its start, or since its latest outage, don't yet span `sustained_after` |
| no speed | Too little has been measured since a start or a reset, or too little to smooth |
| SILENT | No reading has come for `silent_after`. Exact repeats that begin at a level count as missing once they've lasted that long, and a notice names the marker as possibly stuck |

A marker that's uphill or too new still lights levels, but has no date and isn't calm or grouped.
Like one that's silent or has no speed, it turns a NO into UNKNOWN, which gives the reason for each.

An *outage* is a gap between the readings that count that's longer than both `silent_after` and half
of `sustained_after`, with or without a reset. The marker keeps its history, its levels and any rise.

Repeats *begin at a level* if the marker was at one at the reading that they repeat, or at the one
just before it, with no recorded reset or change of name between those two. So an instrument keeps its
level if its last step is cut short, or if its wire snaps and it reads 0 from then on.

## The folder
The program checks the two CSV files every second, and writes only in `saved/`, where it keeps the
warnings. Columns are found by name, and rows may come in any order. Keep the earlier rows in the
files, since trends are found from them. A link that leads out of the folder isn't followed.

**movement.csv** has what each instrument shows, in mm that grow downhill. Write `reset` on the first
reading after an instrument is reset, or on a row with no mm at the time that it happened.

    time,marker,mm,event
    2027-01-08T06:00:00Z,Scarp 1,212.40,
    2027-01-08T12:00:00Z,Scarp 1,0.00,reset

**rain.csv** has the rain since the row before.

    time,mm
    2027-01-08T06:00:00Z,3.2

**site.json** is read at the start. Levels go from slowest to fastest.

    {
      "name": "Coast road",
      "markers": [{"name": "Scarp 1", "east_m": 0, "north_m": 120}],
      "levels": [{"name": "Watch", "mm_per_day": 3}, {"name": "Close road", "mm_per_day": 25}],
      "rules": {"rising_readings": 4, "silent_after": "12h"}
    }

Every rule is optional. The defaults suit an extensometer that's read every few hours, so set them
for your own instruments, and `noise_mm_per_day` above all. Write times in hours and minutes, as in
`"168h"` or `"1h30m"`.

| Rule | Default | Meaning |
|-|-|-|
| rising_readings | 4 | A date needs the speed to have risen at this many readings in a row, up to the latest |
| rise_spacing | none | Counts those rises over readings at least this far apart. Try `"6h"` if they come every few minutes |
| speed_window | "24h" | Speed is the average over this long |
| sustained_after | "96h" | A rise this long is acceleration. It has to be at least twice the sum of `speed_window` and any `smoothing` |
| silent_after | "12h" | A marker is silent after this long with no reading |
| noise_mm_per_day | 0.2 | A change of speed up to this, or up to 5%, is scatter. A clear change is twice that |
| reset_drop_mm | 10 | A step this far uphill is taken for a reset |
| no_reading_mm | [-9999] | What your loggers write in place of a reading. Such rows are listed as not used, so a dead instrument goes silent |
| rain_mm, rain_lag | 10, "48h" | This much rain, within this long of a rise's start, can explain it |
| neighbor_m | 50 | Markers this close are neighbors |
| scatter_mm | none | How far out a good reading can be. With it, wild readings are left out |
| smoothing | none | Speeds are averaged again over this long. It needs `scatter_mm` |
| confirm_within | none | A latest reading that jumps waits up to this long for the next. It needs `scatter_mm` |

## Renaming a marker
When a marker's rows start coming under a new name, quit, and in one edit of site.json change its
`name` and list its earlier names under `formerly`, oldest first. Leave its old rows as they are.

    {"name": "A", "east_m": 0, "north_m": 0}                        before
    {"name": "A2", "east_m": 0, "north_m": 0, "formerly": ["A"]}    after

It then has one line, one history and one trend, all by the rules that it has now, and keeps its
warnings and acknowledgments. If both names were listed as markers, take the old one out, and the
new one gets the warnings of both. The program won't start, and gives the name, if an earlier name
is listed twice anywhere or is some marker's `name`.

- **The newer name takes over** at the time of its first reading. Rows under older names from then
  on aren't used, even if the newer one goes silent, and `u` lists them.
- **A change of name counts as a reset,** so the new instrument can start from any value. The
  exception is a first reading that exactly repeats the two before it, since that instrument may
  still be stuck. If it's really a new one, write `reset` on that row.

## Noisy instruments
A marker may name a kind of instrument. Rule by rule, it follows its kind, then the site's `rules`,
then the default. Different kinds can be grouped, each judged by its own rules. The levels and
`neighbor_m` are always the site's. The program won't start, and names the kind, if one is unknown,
sets `neighbor_m` or ends up with rules that break a limit.

    "markers": [{"name": "Prism 1", "east_m": 15, "north_m": 140, "instrument": "prism"}],
    "instruments": {"prism": {"scatter_mm": 3, "smoothing": "24h", "confirm_within": "2h",
                              "noise_mm_per_day": 0.7, "rise_spacing": "6h"}}

- **Wild readings.** A *jump* is a difference of more than twice `scatter_mm`, with no recorded reset
  between. A reading is wild if it's a jump from both the last one that counted and the next, and
  those two are nearer each other than it is to either. It counts as a missing row, and `u` lists it.
  A warning that it has already raised stays until it's acknowledged.
- **Waiting.** A latest reading that's a jump is used at once, unless `confirm_within` is set. Then
  it's held back until the next one comes or it's that old, and a notice names the marker.
- **Smoothing.** The *plain* speed is the average over `speed_window`. A smoothed marker's speed is
  the mean of its full plain speeds from the last `smoothing`. It has none while the plain speed is
  only a bound, or until its first full one is `smoothing` old. The table, speed charts, states, dates
  and groups use the smoothed speed, and the detail gives the plain one too.
- **Dates.** A smoothed marker that's only rising gets a date if either speed puts it at the highest
  level. Smoothing spreads one slip over many rises, so its plain speed must have risen too, at each
  reading that's counted. An accelerating one goes by the smoothed speed alone.
- **Levels.** The *allowance* is twice `scatter_mm` per `speed_window`, which is 6 mm/day above. A
  smoothed marker is at a level if its speed is, or if its plain speed is past that level by the
  allowance or more, in either direction. That also decides if it has stuck at a level. Only a
  reading with a smoothed speed can lower its last level.
- **Unsettled.** While a reading is held back, or the two speeds differ by more than the allowance, a
  marker keeps its state but isn't calm, and turns a NO into UNKNOWN.

Choose the rules from a few weeks of readings on quiet ground, in this order:

1. **`scatter_mm`** is the furthest that a good reading strays from the line, or about three standard
   deviations. If `u` lists readings that look ordinary, it's too low. Don't pad it, since a higher
   one lets more bad readings through and takes a larger slip to light a level at once.
2. **`smoothing`** should hold a dozen readings or more, and does nothing if it's no longer than the
   time between them. `"24h"` also cancels a daily swing. For more than that, raise `sustained_after`.
3. **`noise_mm_per_day`** should cover how far the smoothed speed wanders on the speed chart. A higher
   one finds acceleration later, but in a kind it leaves the other instruments alone.
4. **`confirm_within`** should be a little longer than the time between readings, and no longer than
   you can wait for a warning. Leave it out if you'd rather have a false alarm than any delay.
5. **`rise_spacing`** of about a quarter of `smoothing` makes the date steadier.

## Limits
Where the readings can't settle the truth, the program keeps to a simple rule, and can be wrong.

### A false NO, or a false calm
- **Long, gentle acceleration counts as steady.** That's a rise that gains less in each
  `sustained_after` than `noise_mm_per_day` or 5% of the speed, whichever is more. A speed that grows
  evenly from 0 to 40 mm/day over 200 days is steady at the end, with its levels lit, and so can
  prisms be ten days from failure. Two rules help:
  - A longer `sustained_after` helps at any speed, and `"288h"` finds that 200-day rise. But every
    rise then takes that long to be a YES, and a new marker to be calm.
  - A lower `noise_mm_per_day` helps only while it's above 5% of the speed, and 0.4 finds those
    prisms' rise. Below the real scatter it gives false alarms, so a noisy instrument may need more
    `smoothing` first.
- **Storms can mask acceleration** when they come days apart and move the ground many times faster
  than its creep, since a swing that's undone isn't counted as rising. Such a slope can get a NO as a
  storm dies away. It can also fail while the answer is TOO EARLY TO TELL, with no date below the
  highest level.
- **Bad readings can look like ground that has slowed,** if they hold the speed down for
  `speed_window`. So can a single one in the first days of a rise, which then has to be sustained all
  over again. Just before a reset or a rename, that has given a NO four days from failure.
- **A stuck instrument can look like ground that has stopped.** That's always so until its repeats
  have lasted `silent_after`, when its level comes back. It's so for good if it sticks below the
  lowest level, grinds to a halt over several readings, flickers in its last digit, fails just at a
  recorded reset or a rename, is still stuck after a reset, or has its file started afresh.
- **A level that a stuck instrument only kept isn't handed on** to its next run of repeats. If its
  last step was cut short, and it later slips by one digit and sticks again, it can go from SILENT at
  the highest level to calm, with a NO. Otherwise one slip would leave a coarse instrument lit for good.
- **Nothing tells what the ground did in an outage,** or before a new file began, so a rise may have to
  be found all over again. A slope can fail while it's too new or only rising, and once the wait is
  over, one that's speeding up gently can get a NO. Shorter gaps count toward the wait, however many
  there are, and a rise in one that ends in a reset isn't seen.
- **A note under `event` is taken for a reset,** even on a row of its own, so "crack opened" hides the
  slip that it's about. The notice says only that a row wasn't used. Give notes their own column.
- **A slip at a rename is left out,** with no notice, if it comes between the last reading under one
  name and the first under the next.
- **Smoothing can hide a small slip.** Movement that's past a level by less than the allowance can take
  all of `smoothing` to light it, and if it's brief it may never. So a prism that has just slipped
  5 mm can be calm. A real slip that the next reading undoes is left out as wild.
- **An instrument that's wired backward never gives a YES or a date.** It gets a NO whenever its speed
  is steady, even in what would be a pause, and a large slip on it is taken for a reset, with no
  notice. Ground that really heaves looks the same.
- **Rows can count late.** If a logger writes local time as UTC, and is ahead, every warning is that
  many hours late, with only a notice of rows in the future. A last line with no line break isn't
  used, so a logger that writes its line break first is a reading behind, and its last never counts.

### A YES, a date or a warning that's late or lost
- **Neighbors that are exactly `neighbor_m` apart may not count** if their coordinates have decimals,
  which turns a YES into IN PLACES. Leave a little to spare.
- **A real lull can delay a YES,** if it's brief enough to be taken for a stray reading.
- **A noisy instrument's levels come late.** The smoothed speed lags by about half of `smoothing`, and
  a jump waits up to `confirm_within` besides. On ground that moves more than a jump between
  readings, every reading waits. Levels go out late too, and a new smoothed marker takes `smoothing`
  longer to be judged.
- **Frequent, noisy readings make the date come and go,** unless you set `rise_spacing`, which then
  overlooks dips between the readings that it counts. A smoothed marker's date can still do so. While
  it's only rising, scatter in its plain speed can withhold a date, or give one to a single slip.
- **A bad reading can put the dates late,** since it stays in the speeds, the levels and the fits until
  it's corrected in the file. Adding a second row for its time doesn't correct it.
- **A new name's reading that's dated too early takes over from that date,** until it's corrected. `u`
  lists the history that's lost, but not that row.
- **Replacing saved/warnings.json can lose a lit warning** at the next start, since the running program
  doesn't notice what a restore or a sync tool does to it. If it's emptied, that start is refused.
- **On a slow link, `a` can acknowledge a warning that's still on its way,** since a warning counts as
  shown once it's been sent.

### False alarms
- **A reset that isn't recorded counts as movement,** unless it's a large step uphill. So does one
  whose row has the wrong date or a misspelled marker, or is under an old name after the new one has
  taken over. The screen reports such a row unless its date is just wrongly in the past. If markers
  are the first column, a damaged row may be put down to one whose name is the end of that cell.
- **One bad reading can light the highest level,** as a reading of 0 does.
- **A stray reading can make a brief rise a YES.** It's seen through only if there was even creep before
  it, and the speed came back to that. So it isn't if it's one of a marker's first readings, comes
  among storms or with other bad ones, runs straight into the rise on a smoothed marker that's seldom
  read, or comes days after a step to a new steady speed. Storms that overlap can give a false YES too.
- **Wild readings are found one at a time.** Two in a row that agree count as movement, and can light
  a level or be taken for a reset. Nor is one found if it's the first of a file or next to a recorded
  reset, or if the ground moves a third as far between readings as it's out. A good reading next to
  a bad one can be blamed in its place. If a wild reading is used before the next one comes, its level
  lasts until there's a newer speed, so on a stuck instrument it stays lit.
- **Scatter can light a level** just after a start or a long gap with a reset, when there's little to
  average. Smoothed speeds that wander by more than `noise_mm_per_day` can make a step to a new steady
  speed look like acceleration.
- **Still ground can be taken for a stuck instrument,** until a new value or a reset, if it stops dead
  from a level or comes straight after a bad reading at one. So can an instrument that's too coarse to
  change within `silent_after`. A higher level that a stuck instrument's first repeats lit stays lit.

### Nuisances
- **A marker is never calm if every gap is an outage,** as with weekly surveys and the default
  `silent_after`. Give it a longer one.
- **A level may need acknowledging again after a rename,** if there's a long gap there, the two names'
  rows overlap, or the marker's rules change too. So may one whose old name was left out of site.json
  for a run, which drops what was saved under it.
- **Scatter beyond `noise_mm_per_day` can freeze the screen** for a minute or more at each new row, if
  readings are frequent and `speed_window` is short. Raise either of those rules.

## What's proved
The proofs begin with each marker's rows, once they've been parsed, and end with the values that the
screen is drawn from. They hold for any rows and any clock, but don't rule out a crash.
src/promises.stet has the main ones.

**That a failing slope is found, and never gets a NO, isn't proved.** It's only tested, on simulated
ground and not on records of real slides, and the limits above give cases where it doesn't hold.

A *step* is the movement from one reading to the next. A speed is *full* if at least half of its
window was measured, and otherwise *partial*. A marker's *last level* is the one that stays lit once
its warnings are acknowledged.

- **Movement.** Each step is the difference of two of the marker's own readings, with no recorded
  reset or large step uphill between them. No other step is left out, and none is counted twice or
  before its time. The only readings that may be skipped are exact repeats that last `silent_after`
  and, with `scatter_mm`, wild ones, copies of the next row and one that's held back. Ground that
  stands still has a speed of zero and raises no warning, whatever its instrument is reset to, if
  the reset is recorded with the right marker and time.
  *Only tested:* parsing the rows, giving each to its marker, and finding a reset in a damaged one.
- **Earlier names.** When two names' rows are joined, no newer reading or reset is lost, and an older
  reading is kept just if it comes before all the newer ones. No movement is seen across the join.
  *Only tested:* that all of a marker's names are joined in order, that the join adds no reset
  anywhere else, and that a name that's used twice is refused.
- **Wild readings and waiting.** No wild reading counts once the next row has come, and readings that
  only grow lose none as wild. Only a latest reading that's a jump is held back, and never once it's
  `confirm_within` old. There's no calm or NO meanwhile, or while the plain and smoothed speeds
  differ by more than the allowance.
  *Only tested:* that a jump is held back at all, that nothing else unsettles a marker, and that a row
  that's written twice doesn't confirm itself.
- **Speeds.** A plain speed is the average of the marker's steps over its window, or over the latest
  step if that's longer. A partial one spreads them over half a window. Smoothed speeds are just as
  "Noisy instruments" says.
  *Only tested:* the time at which a speed is plotted.
- **Dates.** A marker has dates only if its speed rose at each of the last `rising_readings`
  readings, spaced by any `rise_spacing`. Only full speeds count, or smoothed ones if it's smoothed.
  Unless it's accelerating, its full plain speeds must have risen in the same way.
  *Only tested:* the fits, the dates themselves, and that a failing slope gets any.
- **Levels.** Once a speed reaches a level, that level or a higher one is shown until a later, full
  speed is measured. Only a full speed that's newer than any before it lowers the last level, so
  silence, a reset, a lost file or a change of the clock can't. It then drops to the highest level
  that this speed, or a partial one since, has reached. If the instrument was found stuck at that
  reading, it also keeps the last level from before it. A smoothed marker's levels are just as
  "Noisy instruments" says, so a plain speed that's past a level by the allowance always lights it.
- **Silence.** A marker is never calm, and the answer is never NO, unless that marker has a reading
  from the last `silent_after`, and its full speeds since any outage span `sustained_after`.
  The answer is NO just if every marker has a recent full speed, isn't unsettled, and was found to
  be steady, slowing or a rain response. A marker whose latest rows were skipped as repeats is SILENT.
  *Only tested:* that repeats are skipped just if they begin at a level, which reading it's then stuck
  at, and so that it keeps its level. Also that a value in `no_reading_mm` isn't a reading.
- **Warnings.** A warning is raised each time that a speed comes up to a level, and never without a
  speed at that level. Only `a` puts one out, for one marker, and only if it was noted as being on the
  screen at that key. Each change is saved before the next frame is drawn, or the failure is noted. A
  marker starts with the warnings that were loaded under any of its names, lit unless they were
  acknowledged under one, and with the highest of their last levels.
  *Only tested:* that the saved file reads back after a restart, a kill or a power cut, that `a`
  goes to the selected marker, and noting what was on the screen when it was pressed.
  As the limits say, the file may not hold what was saved if something else writes over it, and an
  acknowledged level can be raised again after a rename.
- **States.** A marker is ACCELERATING or paused only if its speed has at some time taken
  `sustained_after` or longer to climb, downhill, from one value to a higher one, staying between
  them. An ACCELERATING marker is moving downhill, and a paused one hasn't stopped doing so for a
  whole `speed_window`. A marker whose speeds have all been within `noise_mm_per_day` of each other
  is steady, once it's no longer too new. None is slowing or a rain response if its speed is uphill
  by more than twice that noise. Rain changes no state, except from slowing to rain response.
  *Only tested:* that the climb is recent and more than scatter, where it began, when a state ends,
  and what bad readings and storms do to it.
- **Groups.** They're just the chains of neighbors that move together, going by the states that were
  found. The answer is YES just if two markers of one group are accelerating, and it's about just
  those markers. A silent one counts if it was accelerating when it was last measured.
  *Only tested:* the distance between two markers.

Each marker is held to its own rules. Working those out from its kind, and refusing a bad kind, is
only tested. So are the rain's totals, the notices, the list under `u`, that saved/ is made again,
and all that turns these values into words and charts. One test plays readings, resets, batches and
restarts against the real movement of the ground.

## Time and memory
Two years of ten-minute readings from 30 markers load in about a second, and take about 430 MB, or
some 40 more if they're smoothed, and 100 more if they're all under earlier names. Coarse, smoothed
instruments take longer if their repeats keep outlasting `silent_after`: 3 to 6 seconds for as many
readings, with that at 30 minutes.

## The code
| In src/ | What it does |
|-|-|
| site, feed, movement, rain | Read the three files |
| movement_row, damaged | Read one row of movement.csv, and guess whose resets a damaged one tells of |
| history, renaming | Put a marker's rows in order, and join those under its names |
| wild | Leaves out wild readings, and holds back a jump |
| stuck, kept | Leave out the repeats of an instrument that has stuck, going by the readings that are kept |
| outage | Finds the long gaps after which a marker is too new again |
| track, speed | Turn readings into steps without resets, and steps into speeds |
| smoothing | Averages speeds again, and gives the speed that levels go by |
| estimates | Gives a marker's speeds in each form: plain, for levels and for the trend |
| trend, onset, rise, ongoing | Find the state and the onset. trend.stet begins with a map |
| forecast | Fits the dates |
| lamp, watch | Keep one marker's warnings, and all else that's known of it |
| groups, monitor | Put the markers together |
| promises | State the main rules in terms of the rows, for the prover |
| sight | Knows which warnings were on the screen when a key was pressed |
| folder, main | Reach the disk, the clock and the terminal |
| view, detail, plots, chart, notices, words, styles | Draw the screen |
| sample/ | Makes up a hillside |
