// The team's description of their hillside: its markers, their warning levels and their rules.
import json { Json }
import system
import time { NanoDuration }

pub type Millimeters = Decimal(3)
pub type MmPerDay = Decimal(3)

pub type Name = Text
  where not it.is_empty() and it == it.trim(), "can't be empty, or begin or end with a space"

type Period = NanoDuration where it.ns >= 60_000_000_000, "must be at least 1m"
type Distance = Millimeters where it > 0, "must be above 0"
type Threshold = MmPerDay where it > 0, "must be above 0"
type Noise = MmPerDay where 0 < it <= 1_000_000, "must be above 0, and at most a kilometer a day"
type Meters = F64 where it >= 0.0, "can't be negative"

// Two rises take three speeds, which are the fewest that can disagree with a straight line.
pub type RiseCount = Size where it >= 2, "must be at least 2"

pub data Marker {
  name: Name,
  east_m: F64,
  north_m: F64,
  instrument: Text? = none,
  formerly: List<Name> = [],  // oldest first
}

pub fn Marker.names(self) -> List<Name> { @formerly + [@name] }

// A marker is at this level when it moves this fast, or faster.
pub data Level { name: Name, mm_per_day: Threshold }

// README.md says what each of these does.
pub data Rules {
  rising_readings: RiseCount = 4,
  rise_spacing: Period? = none,
  speed_window: Period = NanoDuration.of(24h),
  sustained_after: Period = NanoDuration.of(96h),
  silent_after: Period = NanoDuration.of(12h),
  noise_mm_per_day: Noise = 0.2,
  reset_drop_mm: Distance = 10,
  no_reading_mm: List<Millimeters> = [-9999],
  rain_mm: Distance = 10,
  rain_lag: Period = NanoDuration.of(48h),
  neighbor_m: Meters = 50.0,
  scatter_mm: Distance? = none,
  smoothing: Period? = none,
  confirm_within: Period? = none,
}
  where outlasts_averaging(sustained_after, speed_window, smoothing),
    "sustained_after must be at least twice the sum of speed_window and any smoothing",
    scatter_mm is not none or (smoothing is none and confirm_within is none),
    "smoothing and confirm_within each need scatter_mm"

// Averaging stretches any sudden change of speed over a window and the smoothing, which mustn't
// look sustained.
fn outlasts_averaging(sustained_after: Period, speed_window: Period, smoothing: Period?) -> Bool {
  sustained_after.ns / 2 - speed_window.ns >= (smoothing?.ns else 0)
}

pub fn Rules.spacing(self) -> Duration? { @rise_spacing.map(period => period.duration()) }

// The rules that a kind of instrument sets for itself.
pub data Kind {
  rising_readings: RiseCount? = none,
  rise_spacing: Period? = none,
  speed_window: Period? = none,
  sustained_after: Period? = none,
  silent_after: Period? = none,
  noise_mm_per_day: Noise? = none,
  reset_drop_mm: Distance? = none,
  no_reading_mm: List<Millimeters>? = none,
  rain_mm: Distance? = none,
  rain_lag: Period? = none,
  neighbor_m: Meters? = none,  // only read so that it can be refused with a reason
  scatter_mm: Distance? = none,
  smoothing: Period? = none,
  confirm_within: Period? = none,
}

pub data BadKind { kind: Text, reason: LogLine }

BadKind is Shown {
  fn text(self) -> LogLine { "the kind of instrument {@kind} {@reason}" }
}

pub data ReusedName { name: Name }

ReusedName is Shown {
  fn text(self) -> LogLine {
    "the earlier name {@name} is listed twice, or is a marker's name"
  }
}

pub data Site {
  name: Name,
  markers: Markers,
  levels: Levels,
  rules: Rules = Rules {},
  instruments: Map<Text, Kind> = Map(),
}

// Rule by rule, these are the kind's, or else the site's.
fn Site.rules_of_kind(self, name: Str) -> Rules {
  kind = @instruments.get(name) else fail BadKind { kind: name, reason: "isn't in instruments" }
  if kind.neighbor_m is not none {
    fail BadKind { kind: name, reason: "can't set neighbor_m, which is the whole site's" }
  }

  scatter_mm = kind.scatter_mm else @rules.scatter_mm
  smoothing = kind.smoothing else @rules.smoothing
  confirm_within = kind.confirm_within else @rules.confirm_within
  if scatter_mm is none and (smoothing is not none or confirm_within is not none) {
    fail BadKind { kind: name, reason: "needs scatter_mm to have smoothing or confirm_within" }
  }

  speed_window = kind.speed_window else @rules.speed_window
  sustained_after = kind.sustained_after else @rules.sustained_after
  if not outlasts_averaging(sustained_after, speed_window, smoothing) {
    fail BadKind {
      kind: name,
      reason: "needs a sustained_after of at least twice the sum of speed_window and any smoothing",
    }
  }

  Rules {
    rising_readings: kind.rising_readings else @rules.rising_readings,
    rise_spacing: kind.rise_spacing else @rules.rise_spacing,
    speed_window,
    sustained_after,
    silent_after: kind.silent_after else @rules.silent_after,
    noise_mm_per_day: kind.noise_mm_per_day else @rules.noise_mm_per_day,
    reset_drop_mm: kind.reset_drop_mm else @rules.reset_drop_mm,
    no_reading_mm: kind.no_reading_mm else @rules.no_reading_mm,
    rain_mm: kind.rain_mm else @rules.rain_mm,
    rain_lag: kind.rain_lag else @rules.rain_lag,
    neighbor_m: @rules.neighbor_m,
    scatter_mm,
    smoothing,
    confirm_within,
  }
}

// The rules that one of the site's markers is judged by.
pub fn Site.rules_of(self, marker: Marker) -> Rules {
  kind = marker.instrument else return @rules
  @rules_of_kind(kind) catch _ { panic("every kind was checked when site.json was read") }
}

type Markers = List<Marker>
  where are_distinct(it.map(marker => marker.name)),
    "must list at least one marker, and no name twice"

type Levels = List<Level>
  where are_distinct(it.map(level => level.name)) and are_ascending(it),
    "must list at least one level, from slowest to fastest, and no name twice"

pub Level is Json
pub Site is Json

fn are_distinct(names: [Name]) -> Bool { not names.is_empty() and Set.of(names).size == names.size }

fn are_ascending(levels: [Level]) -> Bool {
  every i in 1..levels.size { levels[i - 1].mm_per_day < levels[i].mm_per_day }
}

// A row is known only by its name, so with one that's used twice it could count twice.
fn refuse_reused_names(markers: [Marker]) {
  var taken = Set.of(markers.map(marker => marker.name))
  for marker in markers {
    for name in marker.formerly {
      if taken.has(name) { fail ReusedName { name } }
      taken.add(name)
    }
  }
}

// A misspelled rule is refused, since it would otherwise quietly take its default.
pub fn Site.from_json(contents: [u8]) -> Site {
  site = json.decode_strict<Site>(contents, accepts_non_finite: false) catch e {
    // Its own message would have a * for the kind's name.
    if e.path.starts_with("instruments") {
      fail e.with_logged_path("{system.unquoted_line(e.path)}")
    }

    fail e
  }

  for kind in site.instruments.keys() + site.markers.filter_map(marker => marker.instrument) {
    _ = site.rules_of_kind(kind)
  }

  refuse_reused_names(site.markers)
  site
}
