// How the screen puts things. All times are in UTC.
import time
import unicode
import ./forecast { DateRange }
import ./groups { Verdict }
import ./monitor { Monitor }
import ./site { MmPerDay }
import ./speed { Speed }
import ./watch { Condition, Watch }

const most_names = 4

// Such as "8 Jan", with the year too if it isn't this one.
pub fn date(moment: Moment, now: Moment) -> Text {
  day = time.date(moment)
  year = if day.year == time.date(now).year { "" } else { " {day.year}" }
  "{day.day} {time.month_names[day.month - 1].first_bytes(3)}{year}"
}

pub fn date_and_time(moment: Moment, now: Moment) -> Text {
  clock = time.time_of_day(moment)
  "{date(moment, now)} {clock.hour.zero_pad(2)}:{clock.minute.zero_pad(2)}"
}

fn from_to(first: Str, last: Str) -> Text {
  if first == last { first } else { "{first} to {last}" }
}

pub fn days_of(range: DateRange, now: Moment) -> Text {
  from_to(date(range.earliest, now), date(range.latest, now))
}

pub fn times_of(range: DateRange, now: Moment) -> Text {
  text = from_to(date_and_time(range.earliest, now), date_and_time(range.latest, now))
  if range.earliest <= now { "{text}, already due" } else { text }
}

pub fn age(span: Duration) -> Text {
  if span < 2h {
    "{span / 1m} min"
  } else if span < 48h {
    "{span / 1h} h"
  } else {
    "{span / 24h} d"
  }
}

// Rounds toward zero, so that a speed never seems to be at a level that it hasn't reached.
pub fn speed(value: MmPerDay) -> Text { (F64(value.units / 10) / 100.0).to_fixed(2) }

// A partial speed is only a bound.
pub fn speed_or_bound(measured: Speed) -> Text {
  bound = if not measured.is_partial { "" } else if measured.mm_per_day < 0 { "≤" } else { "≥" }
  "{bound}{speed(measured.mm_per_day)}"
}

pub table condition(state: Condition) -> Str {
  :silent                   => "SILENT"
  :unmeasured               => "no speed"
  :measured(:steady)        => "steady"
  :measured(:rising)        => "rising"
  :measured(:accelerating)  => "ACCELERATING"
  :measured(:paused)        => "paused"
  :measured(:rain_response) => "rain response"
  :measured(:slowing)       => "slowing"
  :measured(:too_new)       => "too new"
  :measured(:uphill)        => "uphill"
}

// Takes out the middle, since names often differ only at one end.
pub fn shortened(name: Str, columns: Size) -> Text {
  if unicode.display_width(name) <= columns { return name }

  start = unicode.truncate(name, columns.ceil_div(2))
  start + unicode.truncate_start(name, columns - unicode.display_width(start), "")
}

pub fn names(monitor: Monitor, markers: [Size]) -> Text {
  listed = markers.first_items(most_names).map(at => monitor.watches[at].marker.name).join(", ")
  if markers.size > most_names { "{listed} and {markers.size - most_names} more" } else { listed }
}

pub fn dates_of(monitor: Monitor, markers: [Size]) -> DateRange? {
  DateRange.covering(markers.filter_map(at => monitor.watches[at].dates()))
}

// Why a marker withholds the all clear.
table Doubt | opening: Str {
  no_speed  | "There's no recent speed from"
  too_new   | "The readings are too new to judge at"
  uphill    | "Movement is uphill at"
  held_back | "A jump is waiting to be confirmed at"
  lagging   | "The plain and smoothed speeds disagree at"
}

fn doubt(watch: Watch, now: Moment) -> Doubt? {
  match watch.condition(now) {
    :silent | :unmeasured => :no_speed
    :measured(:too_new) => :too_new
    :measured(:uphill) => :uphill
    :measured(_) if watch.held_at is not none => :held_back
    :measured(_) if watch.is_unsettled() => :lagging
    :measured(_) => none
  }
}

// A sentence for each reason, which names the markers that it's true of.
fn reasons(monitor: Monitor, markers: [Size]) -> Text {
  sentences = Doubt.all.filter_map(reason => {
    named = markers.filter(at => { doubt(monitor.watches[at], monitor.now) == reason })

    if named.is_empty() { none } else { "{reason.opening} {names(monitor, named)}." }
  })

  sentences.join(" ")
}

// The answer to "Is the slope accelerating?", and any dates that go with it.
pub fn verdict(monitor: Monitor, answer: Verdict) -> List<Text> {
  (opening, markers) = match answer {
    :shared(markers) => ("YES. Sustained acceleration is shared by", markers)
    :isolated(markers) => ("IN PLACES. No neighbor shares the acceleration of", markers)
    :too_early(markers) => ("TOO EARLY TO TELL. Speed has risen at", markers)
    // Only a marker that's speeding up has dates, so these two come with none.
    :unknown(markers) => return ["UNKNOWN. {reasons(monitor, markers)}"]
    :not_accelerating => return ["NO. Every marker is reporting, and none is speeding up."]
  }

  var lines: List<Text> = ["{opening} {names(monitor, markers)}."]
  if dates_of(monitor, markers) is some(range) {
    lines.push("Projected failure: {times_of(range, monitor.now)}.")
  }

  // A marker that the answer isn't about may be the first to fail.
  dated = groups.indexes_where(monitor.watches, watch => watch.dates() is not none)
  others = dated.filter(at => not markers.has(at))
  if dates_of(monitor, others) is some(range) {
    lines.push("Projected failure at {names(monitor, others)}: {times_of(range, monitor.now)}.")
  }

  lines
}
