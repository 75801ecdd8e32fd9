# Is the Slope Accelerating

A landslide monitor for the terminal. It follows growing files of marker movement and rainfall, and
tells steady creep and brief responses to rain from sustained acceleration that neighbors share. It
plots 1/speed, finds where a trend began, fits it over up to four spans and shows the range of dates
at which those lines reach zero. The team's warning levels stay lit until they're acknowledged.

The dates are where straight lines point. Their range is the spread of the fits, and not a
confidence interval: a slope can fail outside it.

## Try it

    stet build src/main.stet -o tmp/slope
    stet build src/sample/main.stet -o tmp/sample
    tmp/sample tmp/hill     # makes up a hillside whose readings end now
    tmp/slope tmp/hill

```
Made-up hillside above the coast road: is it accelerating?       8 Jan 21:33 UTC
YES. Sustained acceleration is shared by Scarp 1, Scarp 2, Scarp 3.
Projected failure: 12 Jan 09:38 to 14 Jan 09:07.
 Watch 4   Alert 1   Close road 0   ! 5 to acknowledge  1 silent
Marker  Level   State         mm/day Group    Age Projected
Scarp 1 ! Alert ACCELERATING    9.53     1 33 min 12 Jan                       ┃
Scarp 2 ! Watch ACCELERATING    7.08     1 33 min 12 Jan to 13 Jan             ┃
Scarp 3 ! Watch ACCELERATING    4.12     1 33 min 14 Jan                       ┃
Gully 1 ! Watch rain response   1.30     2 33 min                              ┃
Gully 2 -       rain response   1.00     2 33 min
Wall 1  calm    steady          0.78     3 33 min
╭ Scarp 1: 1/speed, days per mm ───────────────────────────────────────────────╮
│Reached Alert on 7 Jan 21:00. Acceleration began on 25 Dec 2026 05:00.        │
│                         onset                                  now           │
│  0.564┤⣄⠤⡀      ⡀⢄⣀⣀⣀⣀⡀⡀  ┊                                     ┊         ┊  │
│       │  ⠈⢢⡠⣀⠤⠎⠉⠈     ⠈⠈⠙⠑⠑⠒⠦⠤⠤⢤⣀⡀                              ┊         ┊  │
│       │                   ┊      ⠈⠉⠉⠒⠒⠒⠢⠤⢄⣀⣀⡀                   ┊         ┊  │
│       │                   ┊                 ⠈⠉⠑⠒⠒⠦⠤⠤⢄⣀⡀         ┊         ┊  │
│       │                   ┊                           ⠈⠉⠑⠒⠢⠤⠤⠤⣀⡀┊         ┊  │
│  0.000┤                   ┊                                     ⠉⠉⠉⠒⠒⠢⠤⠤⣀⣀⡀  │
│  28 mm│  ▄▆                                             ▂█                   │
│        └17 Dec 2026    └23 Dec 2026    └30 Dec 2026    └5 Jan                │
│last 14 d → 12 Jan 12:07, R² 1.00     last 10 d → 12 Jan 10:56, R² 1.00       │
│last 7 d → 12 Jan 09:38, R² 0.99      last 3 d → 12 Jan 15:51, R² 0.98        │
╰──────────────────────────────────────────────────────────────────────────────╯
a acknowledge  n next !  c chart  + in  - out  q quit
```

| Key | What it does |
|-|-|
| ↑ ↓ | Selects a marker |
| a | Acknowledges its warnings, which are marked `!`. The level that it's at now stays lit |
| n | Goes to the next marker with a `!` |
| c | Changes the chart: 1/speed, speed, or movement with resets taken out. Rain runs beneath |
| + - | Shows less or more time |
| u | Lists the rows that couldn't be used, if there are any |
| q | Quits |

| State | Meaning |
|-|-|
| steady | The speed isn't changing. It's also `calm` if no level is lit |
| rising | It has risen, but not yet for long, or in one swing after another that it hasn't come back from |
| ACCELERATING | It has gone on rising for `sustained_after` |
| paused | It has lately leveled off or fallen from that, as after a storm or a bad reading, but hasn't stayed all the way down for `speed_window` |
| rain response | It rose briefly around rain, and has turned |
| slowing | Any other fall |
| uphill | It would be slowing or a rain response, but is moving uphill by more than twice `noise_mm_per_day`. Check which way the instrument counts |
| too new | It would be steady, slowing, uphill or a rain response, but its full speeds don't yet span `sustained_after` |
| no speed | Too little has been measured since a start or a reset |
| SILENT | No reading has come for `silent_after`. Exact repeats of a reading at a level count as missing once they've lasted that long, and a notice names the marker as possibly stuck |

A marker that's uphill or too new still lights levels, but has no date and isn't calm or grouped.
Like one that's silent or has no speed, it turns a NO into UNKNOWN, which gives the reason for each.

## The folder
The program checks the two CSV files every second, and writes only in `saved/`, where it keeps the
warnings. Columns are found by name, and rows may come in any order. Keep the earlier rows in the
files, since trends are found from them. A link that leads out of the folder isn't followed.

**movement.csv** has what each instrument shows, in mm that grow downhill. Write `reset` on the first
reading after an instrument is reset, or on a row with no mm at the time that it happened.

    time,marker,mm,event
    2027-01-08T06:00:00Z,Scarp 1,212.40,
    2027-01-08T12:00:00Z,Scarp 1,0.00,reset

**rain.csv** has the rain since the row before.

    time,mm
    2027-01-08T06:00:00Z,3.2

**site.json** is read at the start. Levels go from slowest to fastest.

    {
      "name": "Coast road",
      "markers": [{"name": "Scarp 1", "east_m": 0, "north_m": 120}],
      "levels": [{"name": "Watch", "mm_per_day": 3}, {"name": "Close road", "mm_per_day": 25}],
      "rules": {"rising_readings": 4, "silent_after": "12h"}
    }

Every rule is optional. The defaults suit an extensometer that's read every few hours, so set them
for your own instruments, and `noise_mm_per_day` above all. Write times in hours and minutes, as in
`"168h"` or `"1h30m"`.

| Rule | Default | Meaning |
|-|-|-|
| rising_readings | 4 | A date needs the speed to have risen at this many readings in a row, up to the latest |
| rise_spacing | none | Counts those rises over readings at least this far apart. Try `"6h"` if they come every few minutes |
| speed_window | "24h" | Speed is the average over this long |
| sustained_after | "96h" | A rise this long is acceleration. It has to be at least two windows |
| silent_after | "12h" | A marker is silent after this long with no reading |
| noise_mm_per_day | 0.2 | A change of speed up to this, or up to 5%, is scatter. A clear change is twice that |
| reset_drop_mm | 10 | A step this far uphill is taken for a reset |
| no_reading_mm | [-9999] | What your loggers write in place of a reading. Such rows are listed as not used, so a dead instrument goes silent |
| rain_mm, rain_lag | 10, "48h" | This much rain, within this long of a rise's start, can explain it |
| neighbor_m | 50 | Markers this close are neighbors |

## Limits
Where the readings can't settle the truth, the program keeps to a simple rule, and can be wrong.

- **Wet seasons.** When storms come days apart and move the ground many times faster than its creep,
  a swing that's undone isn't counted as rising. So such a slope can fail while the answer is TOO
  EARLY TO TELL, with no date below the highest level, and it can get a NO as a storm dies away.
  Storms that overlap can give a false YES.
- **Frequent, noisy readings** make the date come and go, unless you set `rise_spacing`, which then
  overlooks dips between the readings that it counts.
- **Resets.** An unmarked one can't be told from a slip, so unless it's a large step uphill it
  counts as movement. So does one whose row has the wrong date or a misspelled marker, until it's
  corrected. The screen reports that row if it's in the future or its marker isn't listed.
- **Bad readings.** Ones that hold the speed down for `speed_window` look like ground that has
  slowed, and can give a NO. So can a single one in the first days of a rise, before it's known for
  acceleration, which then has to be sustained all over again. A bad reading stays in the speeds,
  the levels and the fits until it's corrected in the file, and can put the dates late.
- **A new file.** The wait is only from the first full speed to the latest, whatever gaps lie
  between. A trend from before the file began is forgotten, and has to be found again.
- **A stuck instrument.** Until its repeats have lasted `silent_after` they're ordinary readings, so
  for that long it can lose its level, be calm or give a NO. The level then comes back, and a higher
  one that those repeats lit stays lit. One that sticks below the lowest level, flickers in its last
  digit, or is still stuck after its run is ended by a reset, looks like ground that has stopped. So
  does one whose file is started afresh. Ground that really stops dead from a level, or an
  instrument too coarse to change within `silent_after`, is taken for stuck until a new value or a
  reset.
- **An instrument that's wired backward** never gives a YES or a date, and gets a NO whenever its
  speed is steady, even in what would be a pause. Ground that really heaves looks the same as one.

## What's proved
The proofs begin with each marker's rows, once they've been parsed, and end with the values that the
screen is drawn from. They hold at every frame, for any rows and any clock, and cover the work that's
skipped when nothing has changed. They don't rule out a crash. src/promises.stet has the main ones.

- **Movement.** Every step is the difference of two successive rows of that marker's own, with no
  recorded reset or large jump uphill between them. Only exact repeats that last `silent_after` may
  be passed over. No other step is left out, and none is counted twice or before its time. Ground
  that stands still has no speed and lights no warning, whatever its instrument is reset to, if the
  reset is recorded with the right marker and time. Parsing the rows, giving each to its marker, and
  finding a reset in a damaged one, is only tested.
- **Speeds.** Each is the average of that marker's steps over its window, and is partial just if less
  than half of the window was measured. The time at which it's plotted is only tested.
- **Dates.** A marker has dates only if its speed rose at each of the last `rising_readings` readings
  that have a full speed. With `rise_spacing`, those are the latest, the last one that's at least
  that long before it, and so on back. The fits, the dates themselves, and that a failing slope gets
  any, are only tested.
- **Levels.** Once a speed reaches a level, that or a higher one is shown until a later, full speed
  is measured, however the readings were batched. Only a full speed that's newer than any the lamp
  has seen lowers a last level, so silence, a reset, a lost file or a change of the clock can't. That
  speed does bring it down, to the highest level that it or a partial speed since has reached.
- **Silence.** A marker is never calm, and the answer is never "NO", without a reading of that
  marker's from the last `silent_after`. Nor is either said until that marker's first and latest
  full speeds are `sustained_after` apart. It's "NO" just if every marker has a recent full speed,
  and has been found to be steady, slowing or a rain response. A marker whose latest rows were
  passed over as repeats is SILENT. That those are just the repeats at a level, that it has the
  level at which it stuck, and that a logger's stand-in isn't a reading, are only tested.
- **Warnings.** Each time that a speed comes up to a level, a warning is raised, and none is raised
  without a speed at its level. No readings and no passing of time put it out. Only `a` does, and for
  one marker. Before a frame is drawn, every lamp has been saved or the failure has been noted, and
  each marker starts with the lamp that was loaded for it. That the saved file reads back after a
  restart, a kill or a power cut, and that `a` goes to the selected marker, is only tested.
- **States.** Nothing is called ACCELERATING or paused unless its speed took at least
  `sustained_after` to climb, downhill, from one value to a higher one, staying between them. An
  ACCELERATING marker is moving downhill, and a paused one hasn't stopped doing so for a whole
  `speed_window`. A marker whose speeds are all within the noise of each other is steady, once it's
  no longer too new. None is slowing or a rain response if its speed is uphill by more than twice
  the noise. What rain.csv says changes no state, except from slowing to rain response. That real
  acceleration is found, where it began, when a state ends, that one bad reading doesn't end it, and
  that storms neither hide acceleration nor pass for it, are only tested.
- **Groups.** They're just the chains of neighbors that move together, going by the states that were
  found. The answer is "YES" just if two markers of one group are accelerating, and it's about just
  those markers. The distance between two markers is only tested.

Also only tested are the rain's totals, the notices, that saved/ is made again, and all that turns
these values into words and charts. One test plays readings, resets, batches and restarts against
the real movement of the ground. All the ground in the tests is simulated, and none is from records
of real slides. Two years of ten-minute readings from 30 markers load in about a second, and take
about 430 MB.

## The code
| In src/ | What it does |
|-|-|
| site, feed, movement, rain | Read the three files |
| stuck | Leaves out the repeats of an instrument that has stuck |
| track, speed | Turn readings into steps without resets, and steps into speeds |
| trend, forecast | Find the state and the onset, and fit the dates |
| lamp, watch | Keep one marker's warnings, and all else that's known of it |
| groups, monitor | Put the markers together |
| promises | State the main rules in terms of the rows, for the prover |
| folder, main | Reach the disk, the clock and the terminal |
| view, detail, plots, chart, notices, words, styles | Draw the screen |
| sample/ | Makes up a hillside |
