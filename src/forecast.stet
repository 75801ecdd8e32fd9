// The inverse velocity method: fits lines to 1/speed, and finds when each of them reaches zero.
import time
import ./site { MmPerDay, RiseCount }
import ./speed { Speed }

// The spans that are fitted, in quarters of the trend. Each of them ends at the latest reading.
const span_quarters = [4, 3, 2, 1]

// A line through 1/speed, in days per mm, against the days since `to`.
pub data Fit {
  from: Moment,
  to: Moment,
  count: Size,
  value_at_end: F64,
  change_per_day: F64,
  r_squared: F64,
}

pub data DateRange { earliest: Moment, latest: Moment }

pub type Projection =
  | too_few_rises(Size)
  | too_few_plain_rises(Size)  // The smoothed speed has risen enough, but that doesn't settle it.
  | no_line_falls
  | dated(DateRange, List<Fit>)

pub fn days(span: Duration) -> F64 { span.float_seconds() / 86_400.0 }

pub fn per_day(speed: MmPerDay) -> F64 { F64(speed.units) / 1000.0 }

pub fn Fit.value_at(self, moment: Moment) -> F64 {
  @value_at_end + @change_per_day * days(moment - @to)
}

// Returns none unless the line falls to zero on a date that can be written.
pub fn Fit.zero_at(self) -> Moment? {
  if @change_per_day >= 0.0 { return none }
  moment = @to + try Duration.from_float_seconds(-@value_at_end / @change_per_day * 86_400.0)
  if moment.ms() <= time.max_millis { moment } else { none }
}

pub fn DateRange.covering(ranges: [DateRange]) -> DateRange? {
  DateRange {
    earliest: try ranges.map(range => range.earliest).min(),
    latest: try ranges.map(range => range.latest).max(),
  }
}

// The speed rose at each of the last `count` readings.
pub spec fn has_risen(speeds: [Speed], count: Int) -> Bool {
  count < speeds.size and every i in 1..speeds.size {
    if i >= speeds.size - count { speeds[i - 1].mm_per_day < speeds[i].mm_per_day }
  }
}

// The speeds that rises are counted over. That's all of them, unless the team has set a spacing.
// Then it's the latest, the last one that's at least that long before it, and so on back.
pub spec fn counted(speeds: [Speed], spacing: Duration?) -> [Speed] {
  // No speed is made up, and none are closer together than the team allows.
  claim result.last() == speeds.last() and every speed in result { speeds.has(speed) }
  claim if spacing is some(gap) {
    every i in 1..result.size { result[i].read_at - result[i - 1].read_at >= gap }
  }

  gap = spacing else return speeds
  latest = speeds.last() else return []
  earlier = speeds[..speeds.size - 1]
  at = earlier.find_last_where(speed => latest.read_at - speed.read_at >= gap) else return [latest]
  counted(speeds[..at + 1], spacing) + [latest]
}

// Readings a few minutes apart differ mostly by scatter, so they'd seldom rise several times in a
// row.
pub fn spaced(speeds: [Speed], spacing: Duration?) -> List<Speed> {
  claim result == counted(speeds, spacing)
  claim if spacing is none { result == speeds }
  claim result.last() == speeds.last()

  gap = spacing else return copy speeds
  var kept = List<Speed>()
  spec var last_kept = speeds.size
  for at, speed in reverse speeds {
    invariant at <= last_kept <= speeds.size and kept.is_empty() == (at == speeds.size)
    invariant if kept.last() is some(later) {
      last_kept < speeds.size
        and later == speeds[last_kept]
        and kept[0] == speeds[speeds.size - 1]
        and (every skipped in at..last_kept { later.read_at - speeds[skipped].read_at < gap })
        and counted(speeds, spacing)
          == counted(speeds[..last_kept + 1], spacing) + kept[..kept.size - 1].reversed()
    }

    if kept.last() is some(later) and later.read_at - speed.read_at < gap { continue }
    kept.push(speed)
    spec last_kept = at
  }

  kept.reversed()
}

fn count_rises(speeds: [Speed]) -> Size {
  require not speeds.is_empty()

  claim has_risen(speeds, result) and not has_risen(speeds, result + 1)

  var first = speeds.size - 1
  while first > 0 and speeds[first - 1].mm_per_day < speeds[first].mm_per_day { first -= 1 }
  speeds.size - 1 - first
}

// Least squares, with each miss weighed against the size of its value. Otherwise the huge, noisy
// reciprocals of the first slow readings would decide the date.
fn fit_line(span: [Speed]) -> Fit {
  to = span[span.size - 1].centered_at
  points = span.map(speed => {
    rate = per_day(speed.mm_per_day)
    (days(speed.centered_at - to), 1.0 / rate, rate * rate)
  })

  total = points.sum(((_, _, weight)) => weight)
  mean_x = points.sum(((x, _, weight)) => weight * x) / total
  mean_y = points.sum(((_, y, weight)) => weight * y) / total
  xx = points.sum(((x, _, weight)) => weight * (x - mean_x).powi(2))
  yy = points.sum(((_, y, weight)) => weight * (y - mean_y).powi(2))
  xy = points.sum(((x, y, weight)) => weight * (x - mean_x) * (y - mean_y))
  Fit {
    from: span[0].centered_at,
    to,
    count: span.size,
    value_at_end: mean_y - xy / xx * mean_x,
    change_per_day: xy / xx,
    r_squared: xy * xy / (xx * yy),
  }
}

// Every span has at least the required rises in it, so a short trend may give just one.
fn fit_spans(trend: [Speed], required: RiseCount) -> List<Fit> {
  // Only a speed downhill has a reciprocal that can fall to zero.
  moving = trend[((trend.find_last_where(speed => speed.mm_per_day <= 0) else -1) + 1)..]
  if moving.size <= required { return [] }

  end = moving[moving.size - 1].centered_at
  var starts = span_quarters.map(quarters => {
    since = end - (end - moving[0].centered_at) * quarters / 4
    min(moving.partition_point(speed => speed.centered_at < since), moving.size - 1 - required)
  })

  starts.dedup()
  starts.map(start => fit_line(moving[start..]))
}

// Projects the trend that began at the index `began`.
pub fn project(
  speeds: [Speed],
  began: Size,
  required: RiseCount,
  spacing: Duration? = none,
) -> Projection {
  require began < speeds.size

  claim (result is :too_few_rises(_)) == (not has_risen(counted(speeds, spacing), required))
  claim result is not :too_few_plain_rises(_)

  rises = count_rises(spaced(speeds, spacing))
  if rises < required { return :too_few_rises(rises) }

  fits = fit_spans(speeds[min(began, speeds.size - 1 - required)..], required)
  dates = fits.filter_map(fit => fit.zero_at().map(at => DateRange { earliest: at, latest: at }))
  :dated(DateRange.covering(dates) else return :no_line_falls, fits)
}

// Projects a rise that isn't yet sustained. Smoothing spreads one slip over many rises, which such
// a rise can't be told from, so the full `plain` speeds have to have risen too.
pub fn project_young(
  speeds: [Speed],
  plain: [Speed],
  began: Size,
  required: RiseCount,
  spacing: Duration?,
) -> Projection {
  require began < speeds.size

  claim (result is :too_few_rises(_)) == (not has_risen(counted(speeds, spacing), required))
  claim (result is :too_few_plain_rises(_))
    == (has_risen(counted(speeds, spacing), required)
      and not has_risen(counted(plain, spacing), required))

  projection = project(speeds, began, required, spacing)
  if projection is :too_few_rises(_) { return projection }

  plain_rises = count_rises(spaced(plain, spacing))
  if plain_rises < required { :too_few_plain_rises(plain_rises) } else { projection }
}
