// The panel on the selected marker: what it's doing and why, its chart, and its fits.
import extra/term_ui as ui
import ./forecast { Fit }
import ./monitor { Monitor }
import ./plots { Plot, Zoom }
import ./styles
import ./watch { Watch }
import ./words

const columns_per_fit = 38

pub fn show(monitor: Monitor, selected: Size, plot: Plot, zoom: Zoom) {
  watch = monitor.watches[selected]
  ui.panel("{watch.marker.name}: {plot.title}", height: :fill, () => {
    ui.text(sentences(watch, monitor).join(" "))
    ui.canvas((edit frame) => if plot.chart(watch, monitor, zoom) is some(chart) {
      chart.draw(edit frame, monitor.falls, monitor.now)
    })

    list_fits(watch.fitted_lines(), monitor.now)
  })
}

fn sentences(watch: Watch, monitor: Monitor) -> List<Text> {
  warning = watch.lamp.worst_unacknowledged().map(worst => {
    "Reached {worst.level.name} on {words.date_and_time(worst.began, monitor.now)}."
  })

  [
    warning,
    contact(watch, monitor),
    held_back(watch, monitor.now),
    movement(watch, monitor.now),
    why_no_date(watch),
    former_names(watch),
    watch.marker.instrument.map(kind => "Instrument: {kind}."),
    plain_speed(watch),
  ].filter_map(sentence => sentence)
}

fn contact(watch: Watch, monitor: Monitor) -> Text? {
  last = watch.last_read_at else return "There are no readings."
  match watch.condition(monitor.now) {
    :silent if monitor.seems_stuck(watch) =>
      "Possibly stuck, as its value hasn't changed since {words.date_and_time(last, monitor.now)}."
    :silent => "Silent since {words.date_and_time(last, monitor.now)}."
    :unmeasured => "Too little has been measured since a start or a reset."
    :measured(_) => none
  }
}

fn held_back(watch: Watch, now: Moment) -> Text? {
  "The reading of {words.date_and_time(try watch.held_at, now)} is a jump, and is held back."
}

// These are true of the last speeds that were measured, however long ago that was.
fn movement(watch: Watch, now: Moment) -> Text? {
  found = try watch.trend
  since = words.date_and_time(watch.speeds[found.began].centered_at, now)
  cause = if found.follows_rain { ", around rain" } else { "" }
  match found.behavior {
    :steady => "Its last speeds were steady."
    :rising => "A rise began on {since}{cause}, and isn't yet sustained."
    :accelerating => "Acceleration began on {since}{cause}."
    :paused => "Acceleration began on {since}{cause}. It has eased, and may resume."
    :rain_response => "A brief rise began on {since}{cause}, and has turned."
    :slowing => "It began to slow on {since}."
    :too_new if watch.back_at is some(back) => "It's too new to judge, as it only came back from an outage on {words.date_and_time(back, now)}."
    :too_new => "It's too new to judge, as its speeds only go back to {since}."
    :uphill => "Its last speed was uphill. Check which way the instrument counts."
  }
}

fn why_no_date(watch: Watch) -> Text? {
  match try watch.projection {
    :too_few_rises(count) => "No date: speed has risen at {count} of the {watch.rules.rising_readings} readings in a row that it takes."
    :too_few_plain_rises(count) => "No date: plain speed has risen at {count} of the {watch.rules.rising_readings} readings in a row that it takes."
    :no_line_falls => "No date: no fitted line falls to zero."
    :dated(_, _) => none
  }
}

fn former_names(watch: Watch) -> Text? {
  if watch.marker.formerly.is_empty() { return none }
  "Formerly {watch.marker.formerly.join(", ")}."
}

fn plain_speed(watch: Watch) -> Text? {
  if watch.rules.smoothing is none { return none }
  "Plain speed: {words.speed_or_bound(try watch.latest_plain)} mm/day."
}

// Two to a row, each in the color of its line on the chart.
fn list_fits(fits: [Fit], now: Moment) {
  for first in 0..fits.size by 2 {
    ui.row(
      () => for index in first..min(first + 2, fits.size) {
        fit = fits[index]
        date = fit.zero_at().map(at => words.date_and_time(at, now)) else "no date"
        text = "last {words.age(fit.to - fit.from)} → {date}, R² {fit.r_squared.to_fixed(2)}"
        ui.label(text, style: styles.of_fit(index), width: :fixed(columns_per_fit))
      }
    )
  }
}
