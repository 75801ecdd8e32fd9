// The team's description of their hillside: its markers, their warning levels and their rules.
import json { Json }
import time { NanoDuration }

pub type Millimeters = Decimal(3)
pub type MmPerDay = Decimal(3)

pub type Name = Text
  where not it.is_empty() and it == it.trim(), "can't be empty, or begin or end with a space"

type Period = NanoDuration where it.ns >= 60_000_000_000, "must be at least 1m"
type Distance = Millimeters where it > 0, "must be above 0"
type Threshold = MmPerDay where it > 0, "must be above 0"
type Noise = MmPerDay where 0 < it <= 1_000_000, "must be above 0, and at most a kilometer a day"
type Meters = F64 where it >= 0.0, "can't be negative"

// Two rises take three speeds, which are the fewest that can disagree with a straight line.
pub type RiseCount = Size where it >= 2, "must be at least 2"

pub data Marker { name: Name, east_m: F64, north_m: F64 }

// A marker is at this level when it moves this fast, or faster.
pub data Level { name: Name, mm_per_day: Threshold }

// README.md says what each of these does.
pub data Rules {
  rising_readings: RiseCount = 4,
  rise_spacing: Period? = none,
  speed_window: Period = NanoDuration.of(24h),
  sustained_after: Period = NanoDuration.of(96h),
  silent_after: Period = NanoDuration.of(12h),
  noise_mm_per_day: Noise = 0.2,
  reset_drop_mm: Distance = 10,
  no_reading_mm: List<Millimeters> = [-9999],
  rain_mm: Distance = 10,
  rain_lag: Period = NanoDuration.of(48h),
  neighbor_m: Meters = 50.0,
}
  // Averaging stretches any sudden change of speed over one window, which mustn't look sustained.
  where sustained_after.ns / 2 >= speed_window.ns,
    "sustained_after must be at least twice speed_window"

pub fn Rules.spacing(self) -> Duration? { @rise_spacing.map(period => period.duration()) }

pub data Site { name: Name, markers: Markers, levels: Levels, rules: Rules = Rules {} }

type Markers = List<Marker>
  where are_distinct(it.map(marker => marker.name)),
    "must list at least one marker, and no name twice"

type Levels = List<Level>
  where are_distinct(it.map(level => level.name)) and are_ascending(it),
    "must list at least one level, from slowest to fastest, and no name twice"

pub Level is Json
pub Site is Json

fn are_distinct(names: [Name]) -> Bool { not names.is_empty() and Set.of(names).size == names.size }

fn are_ascending(levels: [Level]) -> Bool {
  every i in 1..levels.size { levels[i - 1].mm_per_day < levels[i].mm_per_day }
}

// A misspelled rule is refused, since it would otherwise quietly take its default.
pub fn Site.from_json(contents: [u8]) -> Site {
  json.decode_strict<Site>(contents, accepts_non_finite: false)
}
