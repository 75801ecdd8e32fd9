// All that's known about one marker, and what may be said of it at a given time.
import ./estimates { Estimates }
import ./forecast { DateRange, Fit, Projection, counted }
import ./lamp { Lamp, Warning }
import ./outage
import ./rain { Rainfall }
import ./site { Level, Marker, Rules }
import ./smoothing
import ./speed { Speed }
import ./stuck { Heard }
import ./track { Reading, Step }
import ./trend { Behavior, Trend }
import ./wild { Sifted }

pub type Watch {
  pub readonly marker: Marker,
  pub readonly rules: Rules,
  pub readonly lamp: Lamp,
  pub readonly last_read_at: Moment? = none,
  // Its rows since then only repeat that one's value, and don't count.
  pub readonly is_stuck: Bool = false,
  // When the readings that count resumed, after its latest outage.
  pub readonly back_at: Moment? = none,
  pub readonly wild_at: List<Moment> = [],
  // Its latest reading is a jump that waits to be confirmed, and doesn't count yet.
  pub readonly held_at: Moment? = none,
  pub readonly steps: List<Step> = [],
  pub readonly plain_speeds: ProofOnly<List<Speed>> = proof_only([]),
  pub readonly means: ProofOnly<List<Speed?>> = proof_only([]),
  pub readonly lamp_speeds: ProofOnly<List<Speed>> = proof_only([]),
  pub readonly stuck_at: ProofOnly<List<Moment>> = proof_only([]),
  pub readonly latest_plain: Speed? = none,
  // From here on, speeds are smoothed if its rules say so.
  pub readonly latest_speed: Speed? = none,
  // The speeds that aren't partial. The trend's `began` is an index into these.
  pub readonly speeds: List<Speed> = [],
  pub readonly trend: Trend? = none,
  pub readonly projection: Projection? = none,
}
  claim @latest_plain == @plain_speeds.last()
  claim if @rules.smoothing is none {
    @speeds == @plain_speeds.filter(speed => not speed.is_partial)
      and @latest_speed == @latest_plain
      and @lamp_speeds == @plain_speeds
  } else {
    @speeds == @means.filter_map(mean => mean) and @latest_speed == (@means.last() else none)
  }

  claim if @trend is some(found) { found.began < @speeds.size } else { @speeds.is_empty() }

pub type Condition =
  | silent
  | unmeasured  // It reports, but has no recent full speed, as after a start or repeated resets.
  | measured(Behavior)

pub fn Watch.new(marker: Marker, rules: Rules, lamp: Lamp) -> Watch {
  Watch { marker, rules, lamp }
}

// Its steps and its last contact are those of these readings, apart from wild ones, one that's
// held back and long runs of repeats.
pub spec fn Watch.follows(self, readings: [Reading]) -> Bool {
  are_unbroken = every step in @steps { stuck.has_no_mark(step, readings) }
  track.are_in_order(@steps) and are_unbroken and any sifted: Sifted, heard: Heard {
    sifted.is_from(readings, @rules)
      and @held_at == sifted.held_at
      and heard.is_from(sifted.readings, @rules)
      and @last_read_at == heard.readings.last()?.at
      and @is_stuck == heard.is_stuck
      and @stuck_at == heard.stuck_at
      and outage.ends_last_outage(@back_at, heard.readings, @rules)
      and track.are_steps_of(@steps, heard.readings, @rules.reset_drop_mm)
  }
}

// Its speeds are those of its steps, its lamp has been given them all, and its dates are earned.
pub spec fn Watch.is_sound(self, levels: [Level]) -> Bool {
  has_risen = forecast.has_risen(counted(@speeds, @rules.spacing()), @rules.rising_readings)
  full = @plain_speeds.filter(speed => not speed.is_partial)
  is_borne_out = @trend?.behavior is some(:accelerating)
    or forecast.has_risen(counted(full, @rules.spacing()), @rules.rising_readings)
  speed.are_speeds_of(@plain_speeds, @steps, @rules.speed_window.duration())
    and speed.are_in_order(@plain_speeds)
    and (if @rules.smoothing is some(span) {
      smoothing.are_means_of(@means, @plain_speeds, span.duration())
        and smoothing.all_stand_for(@lamp_speeds, @plain_speeds, @means, @rules)
    })
    and @lamp.covers(@lamp_speeds, levels, @stuck_at)
    and not @lamp.is_outdated_by(@lamp_speeds)
    and (if @trend is some(found) { found.describes(@speeds, @rules, @back_at) })
    and match @projection {
      some(:dated(_, _) | :no_line_falls) => has_risen and is_borne_out
      some(:too_few_rises(_)) => not has_risen
      some(:too_few_plain_rises(_)) => has_risen and not is_borne_out
      none => @trend?.behavior is not some(:accelerating)
    }
}

// It's the same marker, and its lamp has changed only as its speeds allow.
pub spec fn Watch.carries_on(self, before: Watch, levels: [Level]) -> Bool {
  identical(@marker, before.marker)
    and identical(@rules, before.rules)
    and @lamp.carries_on(before.lamp, @lamp_speeds, levels, @stuck_at)
}

// Starts over from all of the marker's readings, in order of time. Only the lamp carries on.
pub fn Watch.assess(
  edit self,
  take readings: List<Reading>,
  falls: [Rainfall],
  levels: [Level],
  now: Moment,
) {
  proved require track.are_sorted(readings)

  claim @follows(old readings) and @is_sound(levels) and @carries_on(old self, levels)
  claim not @is_overdue(now)
  claim @speeds.is_empty() or @trend == trend.classify(@speeds, falls, @rules, @back_at)

  sifted = wild.sift(readings, now, @rules)
  (@wild_at, @held_at) = (copy sifted.wild, sifted.held_at)
  heard = stuck.without_repeats(sifted.readings, @rules, levels)
  (@last_read_at, @is_stuck) = (heard.readings.last()?.at, heard.is_stuck)
  @back_at = outage.end_of_last_outage(heard.readings, @rules)
  @steps = track.steps(heard.readings, @rules.reset_drop_mm)
  proof stuck.skips_no_mark(heard, sifted.readings, @steps, @rules)
  proof wild.skips_no_mark(sifted, old readings, @steps, @rules)

  estimates = Estimates(@steps, @rules)
  @lamp.observe(estimates.for_levels(), levels, heard.stuck_at)
  (@plain_speeds, @means) = (proof_only(estimates.plain), proof_only(estimates.means()))
  (@lamp_speeds, @stuck_at) = (proof_only(estimates.for_levels()), proof_only(heard.stuck_at))
  (@latest_plain, @latest_speed) = (estimates.plain.last(), estimates.latest())
  @speeds = estimates.for_trend()

  @trend = if @speeds.is_empty() { none } else { trend.classify(@speeds, falls, @rules, @back_at) }
  @projection = if @trend is some(found) {
    project(found, @speeds, estimates, @rules, levels)
  } else {
    none
  }
}

// A young rise is usually a response to rain, and gets no date. But a slope can fail sooner than
// `sustained_after`, so at the team's highest level there's no waiting to see.
fn project(
  found: Trend,
  speeds: [Speed],
  estimates: Estimates,
  rules: Rules,
  levels: [Level],
) -> Projection? {
  (required, spacing) = (rules.rising_readings, rules.spacing())
  match found.behavior {
    :accelerating => forecast.project(speeds, found.began, required, spacing)
    :rising if is_at_top(estimates.for_levels(), levels) =>
      forecast.project_young(speeds, estimates.full_plain(), found.began, required, spacing)
    :rising | :steady | :paused | :rain_response | :slowing | :too_new | :uphill => none
  }
}

// The last full speed is at the highest level, downhill.
fn is_at_top(speeds: [Speed], levels: [Level]) -> Bool {
  speeds.last_where(speed => not speed.is_partial) is some(latest)
    and levels.all(level => latest.mm_per_day >= level.mm_per_day)
}

// The reading that was held back has waited long enough, so it's time to assess it again.
pub fn Watch.is_overdue(self, now: Moment) -> Bool {
  @held_at is some(at) and not wild.may_wait(at, now, @rules)
}

pub spec fn Watch.differs_only_in_lamp(self, other: Watch) -> Bool {
  identical(self, Watch { ..other, lamp: @lamp })
}

pub fn Watch.acknowledge(edit self, seen: Set<Warning>) {
  claim @lamp.has_put_out(seen, old @lamp) and @lamp.last_level == old @lamp.last_level
  claim @differs_only_in_lamp(old self)
  claim every levels: List<Level> {
    if (old self).is_sound(levels) { @is_sound(levels) }
  }

  @lamp.acknowledge(seen)
}

pub fn Watch.dates(self) -> DateRange? {
  if @projection is some(:dated(range, _)) { range } else { none }
}

// The lines that the dates come from.
pub fn Watch.fitted_lines(self) -> List<Fit> {
  claim if @dates() is none { result.is_empty() }

  if @projection is some(:dated(_, fits)) { fits } else { [] }
}

pub fn Watch.is_speeding_up(self) -> Bool {
  claim result == (@trend?.behavior is some(:rising | :accelerating | :paused))

  @trend is some(found) and trend.is_speeding_up(found.behavior)
}

// When the rise or the fall that's going on began.
pub fn Watch.onset(self) -> Moment? {
  found = try @trend
  if found.behavior is :steady | :too_new | :uphill {
    none
  } else {
    @speeds[found.began].centered_at
  }
}

// A reading that's held back leaves the state as it was when that came, until it's old itself.
spec fn Watch.counts_as_recent(self, at: Moment, now: Moment) -> Bool {
  limit = @rules.silent_after.duration()
  if @held_at is some(held) {
    held - at <= limit and now - held <= limit
  } else {
    now - at <= limit
  }
}

// A reading has come in within the time that the team allows, and the instrument isn't stuck.
pub spec fn Watch.is_reporting(self, now: Moment) -> Bool {
  not @is_stuck and @last_read_at is some(at) and @counts_as_recent(at, now)
}

pub spec fn Watch.has_recent_speed(self, now: Moment) -> Bool {
  @latest_speed is some(latest) and not latest.is_partial and @counts_as_recent(latest.read_at, now)
}

pub fn Watch.condition(self, now: Moment) -> Condition {
  claim (result is :silent) == (not @is_reporting(now))
  claim (result is :measured(_)) == (@is_reporting(now) and @has_recent_speed(now))
  claim if result is :measured(behavior) { @trend?.behavior == behavior }

  limit = @rules.silent_after.duration()
  as_of = @held_at else now
  last = @last_read_at else return :silent
  if @is_stuck or as_of - last > limit or now - as_of > limit { return :silent }

  latest = @latest_speed else return :unmeasured
  if latest.is_partial or as_of - latest.read_at > limit { return :unmeasured }
  :measured(@trend?.behavior else return :unmeasured)
}

// It may be moving in a way that its state doesn't show yet.
pub fn Watch.is_unsettled(self) -> Bool {
  @held_at is not none
    or (@latest_plain is some(plain)
      and @latest_speed is some(mean)
      and smoothing.disagree(plain, mean, @rules))
}

// What stands in the level's place on the screen.
pub type Signal = lit(Level) | calm | unlit

pub fn Watch.signal(self, now: Moment) -> Signal {
  claim if result is :calm { @is_reporting(now) and @lamp.unacknowledged.is_empty() }

  claim (result is :calm)
    == (@lamp.level() is none and @condition(now) is :measured(:steady) and not @is_unsettled())

  // However late it is, the last level or a higher one is shown.
  claim if @lamp.last_level is some(last) {
    result is :lit(shown) and shown.mm_per_day >= last.mm_per_day
  }

  claim every warning in @lamp.unacknowledged {
    result is :lit(shown) and shown.mm_per_day >= warning.level.mm_per_day
  }

  if @lamp.level() is some(level) { return :lit(level) }
  if @condition(now) is :measured(:steady) and not @is_unsettled() { :calm } else { :unlit }
}
