// Averages a noisy instrument's plain speeds, without letting that hide a sudden slip.
import ./lamp
import ./site { Level, MmPerDay, Rules }
import ./speed { Speed, seconds_per_day }

// What a plain speed counts for in the mean that's taken at this time.
spec fn weight(speed: Speed, at: Moment, span: Duration) -> Int {
  if not speed.is_partial and at - speed.read_at < span { 1 } else { 0 }
}

spec fn microns_in(speed: Speed, at: Moment, span: Duration) -> Int {
  if not speed.is_partial and at - speed.read_at < span { speed.mm_per_day.units } else { 0 }
}

// It's the mean of the full speeds that were read with the last of these, or less than `span`
// before. There's none if the last is partial, or if no full one was read as long ago as that.
spec fn is_mean(mean: Speed?, plain: [Speed], span: Duration) -> Bool {
  latest = plain.last() else return false
  is_due = not latest.is_partial and any first in plain {
    not first.is_partial and latest.read_at - first.read_at >= span
  }

  count = plain.sum(speed => weight(speed, latest.read_at, span))
  found = mean else return not is_due
  is_due
    and found.read_at == latest.read_at
    and not found.is_partial
    and count > 0
    and found.mm_per_day.units
      == plain.sum(speed => microns_in(speed, latest.read_at, span)) / count
}

pub spec fn are_means_of(means: [Speed?], plain: [Speed], span: Duration) -> Bool {
  means.size == plain.size
    and every at in 0..plain.size { is_mean(means[at], plain[..at + 1], span) }
}

// Sums over some full speeds: of their microns a day, and of the seconds at which they're plotted.
data Totals { count: Int = 0, microns: i128 = 0, seconds: i128 = 0 }

fn Totals.add(edit self, speed: Speed, sign: Int = 1) {
  if speed.is_partial { return }

  @count += sign
  @microns += sign * i128(speed.mm_per_day.units)
  @seconds += sign * i128(speed.centered_at.seconds())
}

fn Totals.mean(self, read_at: Moment) -> Speed {
  Speed {
    read_at,
    centered_at: Moment.from_seconds(Int(@seconds / @count)),
    mm_per_day: MmPerDay.units(Int(@microns / @count)),
  }
}

spec fn count_of(speed: Speed) -> Int {
  if speed.is_partial { 0 } else { 1 }
}

spec fn microns_of(speed: Speed) -> Int {
  if speed.is_partial { 0 } else { speed.mm_per_day.units }
}

spec fn Totals.adds_up(self, plain: [Speed]) -> Bool {
  @count == plain.sum(speed => count_of(speed))
    and @microns == plain.sum(speed => microns_of(speed))
}

// The speeds before `oldest` are too old for the mean at this time, and the rest aren't.
proof fn span_sums(plain: [Speed], oldest: Int, at: Moment, span: Duration) {
  require 0 <= oldest <= plain.size
  require every i in 0..plain.size { (at - plain[i].read_at < span) == (i >= oldest) }

  claim plain.sum(speed => weight(speed, at, span)) == plain[oldest..].sum(speed => count_of(speed))
  claim plain.sum(speed => microns_in(speed, at, span))
    == plain[oldest..].sum(speed => microns_of(speed))
}

// Returns the smoothed speed at each plain one, where it has one.
pub fn means(plain: [Speed], span: Duration) -> List<Speed?> {
  require span > 0s
  proved require speed.are_in_order(plain)

  claim are_means_of(result, plain, span)

  first_full = plain.first_where(speed => not speed.is_partial)
  var found = List<Speed?>(), oldest = 0, totals = Totals {}
  for latest, speed in plain {
    invariant found.size == latest and 0 <= oldest <= max(latest - 1, 0)
    invariant every at in 0..latest { is_mean(found[at], plain[..at + 1], span) }
    invariant totals.adds_up(plain[oldest..latest])

    totals.add(speed)
    while speed.read_at - plain[oldest].read_at >= span {
      invariant 0 <= oldest <= latest and totals.adds_up(plain[oldest..latest + 1])
      invariant oldest == 0 or speed.read_at - plain[oldest - 1].read_at >= span

      totals.add(plain[oldest], sign: -1)
      oldest += 1
    }

    proof span_sums(plain[..latest + 1], oldest, speed.read_at, span)
    is_due =
      not speed.is_partial and first_full is some(first) and speed.read_at - first.read_at >= span
    found.push(if is_due { totals.mean(speed.read_at) } else { none })
  }

  found
}

// The most that scatter can add to a full plain speed, in microns a day.
pub spec fn allowed(rules: Rules) -> Int {
  2 * (rules.scatter_mm?.units else 0) * 86_400 / rules.speed_window.duration().seconds()
}

fn allowance(rules: Rules) -> i128 {
  claim result == allowed(rules)

  2 * i128(rules.scatter_mm?.units else 0) * seconds_per_day
    / rules.speed_window.duration().seconds()
}

// Scatter can't explain the difference, so the smoothed speed is lagging behind a real change.
pub fn disagree(plain: Speed, mean: Speed, rules: Rules) -> Bool {
  (plain.mm_per_day - mean.mm_per_day).abs().units > allowance(rules)
}

// The plain speed is past the level by the allowance or more, in either direction.
pub spec fn is_well_past(plain: Speed, level: Level, rules: Rules) -> Bool {
  max(plain.mm_per_day.units, -plain.mm_per_day.units) >= level.mm_per_day.units + allowed(rules)
}

// `judged` is at just the levels that a smoothed marker is at, and can lower one just if there's a
// smoothed speed.
pub spec fn stands_for(judged: Speed, plain: Speed, mean: Speed?, rules: Rules) -> Bool {
  judged.read_at == plain.read_at and judged.is_partial == (mean is none) and every level: Level {
    lamp.is_at(judged, level)
      == (is_well_past(plain, level, rules) or (mean is some(found) and lamp.is_at(found, level)))
  }
}

// The speed that levels go by: the smoothed one, or what the allowance leaves of the plain one if
// that's more. With no smoothed speed it's only a floor.
pub fn for_levels(plain: Speed, mean: Speed?, rules: Rules) -> Speed {
  claim stands_for(result, plain, mean, rules)

  smoothed: MmPerDay = mean?.mm_per_day else 0
  excess = plain.mm_per_day.abs().units - allowance(rules)
  Speed {
    ..plain,
    mm_per_day: if excess > smoothed.abs().units {
      MmPerDay.units(Int(excess) * plain.mm_per_day.units.sign())
    } else {
      smoothed
    },
    is_partial: mean is none,
  }
}

pub spec fn all_stand_for(judged: [Speed], plain: [Speed], means: [Speed?], rules: Rules) -> Bool {
  judged.size == plain.size
    and means.size == plain.size
    and every at in 0..plain.size { stands_for(judged[at], plain[at], means[at], rules) }
}

pub fn all_for_levels(plain: [Speed], means: [Speed?], rules: Rules) -> List<Speed> {
  require means.size == plain.size

  claim all_stand_for(result, plain, means, rules)

  List.filled_by(plain.size, at => for_levels(plain[at], means[at], rules))
}

pub proof fn no_speed_reaches_nothing(
  judged: [Speed],
  plain: [Speed],
  means: [Speed?],
  span: Duration,
  rules: Rules,
) {
  require are_means_of(means, plain, span), all_stand_for(judged, plain, means, rules)
  require every speed in plain { speed.mm_per_day == 0 }

  claim every level: Level {
    every speed in judged { not lamp.is_at(speed, level) }
  }
}

// Smoothed speeds begin no sooner than full plain ones, and end no later.
pub proof fn means_span_no_more(means: [Speed?], plain: [Speed], span: Duration) {
  require are_means_of(means, plain, span), speed.are_in_order(plain)

  spec full = plain.filter(one => not one.is_partial)
  claim every found in means.filter_map(mean => mean) {
    full.first() is some(first)
      and full.last() is some(last)
      and first.read_at <= found.read_at <= last.read_at
  }
}
