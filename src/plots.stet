// Chooses what a marker's charts show.
import sorted
import extra/tui { Style }
import ./chart { Chart, Mark, Point, Series }
import ./forecast { Fit, per_day }
import ./monitor { Monitor }
import ./site { Site }
import ./styles
import ./watch { Watch }

pub table Plot  | title: Str {
  inverse_speed | "1/speed, days per mm"
  speed         | "speed, mm per day"
  movement      | "movement, mm"
}

pub fn Plot.next(self) -> Plot { Plot.all[(Int(self) + 1) % Plot.all.size] }

// Each step in halves the time that's shown, and each step out doubles it.
pub const most_zoom = 8
pub type Zoom = Int where -most_zoom <= it <= most_zoom

const usual_history = 24h * 30

// The times at a chart's edges.
data Span { from: Moment, to: Moment }

// It shows the whole of a rise with some of what came before, and reaches on to the present and the
// projected dates, unless they'd squeeze the readings into less than half of the width.
fn span(watch: Watch, zoom: Zoom, now: Moment) -> Span? {
  last = try watch.last_read_at
  history = if watch.is_speeding_up() and watch.onset() is some(onset) {
    max((last - onset) * 3 / 2, 1h)
  } else {
    usual_history
  }

  zoomed = if zoom >= 0 { history / (1 << zoom) } else { history * (1 << -zoom) }
  end = min(max(now, watch.dates()?.latest else now), last + zoomed)
  Span { from: last - zoomed, to: end + zoomed / 25 }
}

fn speed_points(watch: Watch, from: Moment) -> List<Point> {
  watch.speeds[watch.speeds.partition_point(speed => speed.centered_at < from)..].map(
    speed => Point { at: speed.centered_at, value: per_day(speed.mm_per_day) }
  )
}

// The line is drawn from its first speed until it reaches zero.
fn fit_series(fit: Fit, index: Size) -> Series {
  ends = [fit.from, max(fit.zero_at() else fit.to, fit.to)]
  points = ends.map(at => Point { at, value: fit.value_at(at) })
  Series { points, style: styles.of_fit(index), is_line: true }
}

// A speed near zero has a huge reciprocal, so the scale follows the median, and not the largest.
fn inverse_speed_chart(watch: Watch, shown: Span, marks: List<Mark>) -> Chart {
  points = speed_points(watch, shown.from).map(point => {
    Point { ..point, value: if point.value > 0.0 { 1.0 / point.value } else { F64.infinity() } }
  })

  finite = points.map(point => point.value).filter(value => value < F64.infinity())
  top = if sorted.quantiles(finite, [0.5, 1.0]) is some([median, most]) {
    min(2.0 * median, most)
  } else {
    1.0
  }

  var series = List<Series>()
  for index, fit in watch.fitted_lines() { series.push(fit_series(fit, index)) }
  series.push(Series { points, style: Style { bold: true } })
  Chart { from: shown.from, to: shown.to, low: 0.0, high: 1.1 * top, series, marks }
}

// Scales a chart to hold zero and all of its points.
fn chart_around(
  points: List<Point>,
  guides: List<Series>,
  shown: Span,
  marks: List<Mark>,
) -> Chart {
  values = points.map(point => point.value) + [0.0]
  low = values.min() else panic("zero is there")
  high = values.max() else panic("zero is there")
  series = guides + [Series { points, style: Style { bold: true } }]
  Chart {
    from: shown.from,
    to: shown.to,
    low,
    high: high + max((high - low) / 10.0, 0.01),
    series,
    marks,
  }
}

fn speed_chart(watch: Watch, shown: Span, marks: List<Mark>, site: Site) -> Chart {
  levels = site.levels.map(level => Series {
    points: [shown.from, shown.to].map(at => Point { at, value: per_day(level.mm_per_day) }),
    style: styles.of_level(level, site, false),
    is_line: true,
  })

  chart_around(speed_points(watch, shown.from), levels, shown, marks)
}

// Movement is counted from the chart's left edge. Steps that don't meet have a reset between them.
fn movement_chart(watch: Watch, shown: Span, take marks: List<Mark>) -> Chart {
  var points = List<Point>(), microns = 0
  for step in watch.steps[watch.steps.partition_point(step => step.to < shown.from)..] {
    if points.last() is some(before) and before.at < step.from {
      marks.push(Mark { at: step.from, label: "reset", style: styles.missing })
    }

    microns += step.distance.units
    points.push(Point { at: step.to, value: F64(microns) / 1000.0 })
  }

  chart_around(points, [], shown, marks)
}

// Returns none if the marker has no readings.
pub fn Plot.chart(self, watch: Watch, monitor: Monitor, zoom: Zoom) -> Chart? {
  shown = try span(watch, zoom, monitor.now)
  var marks: List<Mark> = [Mark { at: monitor.now, label: "now", style: styles.muted }]
  if watch.onset() is some(at) {
    marks.push(Mark { at, label: "onset", style: styles.rising })
  }

  if watch.dates() is some(range) {
    marks += [range.earliest, range.latest].map(at => Mark { at, label: "", style: styles.danger })
  }

  match self {
    :inverse_speed => inverse_speed_chart(watch, shown, marks)
    :speed => speed_chart(watch, shown, marks, monitor.site)
    :movement => movement_chart(watch, shown, marks)
  }
}
