# Is the Slope Accelerating

A landslide monitor for the terminal. It follows growing files of marker movement and rainfall, and
tells steady creep and brief responses to rain from sustained acceleration that neighbors share. It
plots 1/speed, finds where a trend began, fits it over up to four spans and shows the range of dates
at which those lines reach zero. The team's warning levels stay lit until they're acknowledged.

The dates are where straight lines point. Their range is the spread of the fits, and not a
confidence interval: a slope can fail outside it.

## Try it

    stet build src/main.stet -o tmp/slope
    stet build src/sample/main.stet -o tmp/sample
    tmp/sample tmp/hill     # makes up a hillside whose readings end now
    tmp/slope tmp/hill

```
Made-up hillside above the coast road: is it accelerating?       8 Jan 21:33 UTC
YES. Sustained acceleration is shared by Scarp 1, Scarp 2, Scarp 3.
Projected failure: 12 Jan 09:38 to 14 Jan 09:07.
 Watch 4   Alert 1   Close road 0   ! 5 to acknowledge  1 silent
Marker  Level   State         mm/day Group    Age Projected
Scarp 1 ! Alert ACCELERATING    9.53     1 33 min 12 Jan                       ┃
Scarp 2 ! Watch ACCELERATING    7.08     1 33 min 12 Jan to 13 Jan             ┃
Scarp 3 ! Watch ACCELERATING    4.12     1 33 min 14 Jan                       ┃
Gully 1 ! Watch rain response   1.30     2 33 min                              ┃
Gully 2 -       rain response   1.00     2 33 min
Wall 1  calm    steady          0.78     3 33 min
╭ Scarp 1: 1/speed, days per mm ───────────────────────────────────────────────╮
│Reached Alert on 7 Jan 21:00. Acceleration began on 25 Dec 2026 05:00.        │
│                         onset                                  now           │
│  0.564┤⣄⠤⡀      ⡀⢄⣀⣀⣀⣀⡀⡀  ┊                                     ┊         ┊  │
│       │  ⠈⢢⡠⣀⠤⠎⠉⠈     ⠈⠈⠙⠑⠑⠒⠦⠤⠤⢤⣀⡀                              ┊         ┊  │
│       │                   ┊      ⠈⠉⠉⠒⠒⠒⠢⠤⢄⣀⣀⡀                   ┊         ┊  │
│       │                   ┊                 ⠈⠉⠑⠒⠒⠦⠤⠤⢄⣀⡀         ┊         ┊  │
│       │                   ┊                           ⠈⠉⠑⠒⠢⠤⠤⠤⣀⡀┊         ┊  │
│  0.000┤                   ┊                                     ⠉⠉⠉⠒⠒⠢⠤⠤⣀⣀⡀  │
│  28 mm│  ▄▆                                             ▂█                   │
│        └17 Dec 2026    └23 Dec 2026    └30 Dec 2026    └5 Jan                │
│last 14 d → 12 Jan 12:07, R² 1.00     last 10 d → 12 Jan 10:56, R² 1.00       │
│last 7 d → 12 Jan 09:38, R² 0.99      last 3 d → 12 Jan 15:51, R² 0.98        │
╰──────────────────────────────────────────────────────────────────────────────╯
a acknowledge  n next !  c chart  + in  - out  q quit
```

| Key | What it does |
|-|-|
| ↑ ↓ | Selects a marker |
| a | Acknowledges its warnings, which are marked `!`. The level that it's at now stays lit |
| n | Goes to the next marker with a `!` |
| c | Changes the chart: 1/speed, speed, or movement with resets taken out. Rain runs beneath |
| + - | Shows less or more time |
| u | Lists the rows that couldn't be used, if there are any |
| q | Quits |

| State | Meaning |
|-|-|
| steady | The speed isn't changing. It's also `calm` if no level is lit |
| rising | It has risen, but not yet for long |
| ACCELERATING | It has gone on rising for `sustained_after` |
| paused | It has lately fallen part of the way back from that, as after a storm |
| rain response | It rose briefly around rain, and has turned |
| slowing | Any other fall |
| no speed | Too little has been measured since a start or a reset |
| SILENT | No reading has come for `silent_after` |

## The folder
The program checks the two CSV files every second, and writes only in `saved/`, where it keeps the
warnings. Columns are found by name, and rows may come in any order.

**movement.csv** has what each instrument shows, in mm that grow downhill. Write `reset` on the first
reading after an instrument is reset, or on a row with no mm at the time that it happened.

    time,marker,mm,event
    2027-01-08T06:00:00Z,Scarp 1,212.40,
    2027-01-08T12:00:00Z,Scarp 1,0.00,reset

**rain.csv** has the rain since the row before.

    time,mm
    2027-01-08T06:00:00Z,3.2

**site.json** is read at the start. Levels go from slowest to fastest.

    {
      "name": "Coast road",
      "markers": [{"name": "Scarp 1", "east_m": 0, "north_m": 120}],
      "levels": [{"name": "Watch", "mm_per_day": 3}, {"name": "Close road", "mm_per_day": 25}],
      "rules": {"rising_readings": 4, "silent_after": "12h"}
    }

Every rule is optional. The defaults suit an extensometer that's read every few hours, so set them
for your own instruments, and `noise_mm_per_day` above all. Write times in hours and minutes, as in
`"168h"` or `"1h30m"`.

| Rule | Default | Meaning |
|-|-|-|
| rising_readings | 4 | A date needs the speed to have risen at this many readings in a row, up to the latest |
| rise_spacing | none | Counts those rises over readings at least this far apart. Try `"6h"` if they come every few minutes |
| speed_window | "24h" | Speed is the average over this long |
| sustained_after | "96h" | A rise this long is acceleration. It has to be at least two windows |
| silent_after | "12h" | A marker is silent after this long with no reading |
| noise_mm_per_day | 0.2 | A change of speed up to this, or up to 5%, is scatter. A clear change is twice that |
| reset_drop_mm | 10 | A step this far uphill is taken for a reset |
| rain_mm, rain_lag | 10, "48h" | This much rain, within this long of a rise's start, can explain it |
| neighbor_m | 50 | Markers this close are neighbors |

## What's proved
- A marker has dates only if its speed rose at each of the last `rising_readings` readings that have
  a full speed. Working out the speeds is only tested, and so is which readings `rise_spacing` picks.
- Every step of movement lies between two successive readings with no reset between them, and no
  other step is left out. Ground that stands still shows no step, whatever its instrument is reset
  to. Reading the resets from the file is only tested.
- A silent marker is never given as calm, and the answer is never "NO" while any marker is silent or
  has been found to be speeding up. A marker's last level is shown, or a higher one, however late it
  is, and only a newer, full speed lowers it.
- Each time that a speed comes up to a level, a warning is raised. No readings and no passing of time
  put it out, and acknowledging one marker changes no other. That the lamp is given every speed,
  and that it's still lit after a restart or a power cut, is only tested.

The rest is only tested, on simulated ground and not on records of real slides: the states, the
onset, the fits, the groups, the files and the screen. Two years of ten-minute readings from 30
markers load in about a second, and take about 430 MB.

## The code
| In src/ | What it does |
|-|-|
| site, feed, movement, rain | Read the three files |
| track, speed | Turn readings into steps without resets, and steps into speeds |
| trend, forecast | Find the state and the onset, and fit the dates |
| lamp, watch | Keep one marker's warnings, and all else that's known of it |
| groups, monitor | Put the markers together |
| folder, main | Reach the disk, the clock and the terminal |
| view, detail, plots, chart, notices, words, styles | Draw the screen |
| sample/ | Makes up a hillside |
