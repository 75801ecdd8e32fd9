// Tells steady creep and brief responses to rain from sustained acceleration, and finds where a
// trend began.
import ./rain { Rainfall }
import ./site { MmPerDay, Rules }
import ./speed { Speed }

// Each look back takes in days of speeds, so those that come minutes apart don't all get one.
const most_looks = 100

// However far apart they are, this many speeds are recent. One bad reading spoils two, and it takes
// a few more for a rise to show again.
const least_recent = 7

// Creep is even if at most a quarter of its speeds stray. One bad reading can lift two of them.
const least_even = 8

pub type Behavior =
  | steady
  | rising  // faster than it was, but it's too early to tell why
  | accelerating  // a sustained rise
  | paused  // a sustained rise has lately eased, and the speed hasn't stayed down
  | rain_response  // rose briefly after rain, and has fallen back since
  | slowing  // any other fall
  | too_new  // no rise is seen, but one could have been missed in so short a time
  | uphill  // a fall to clearly below zero, which is a rise if the instrument counts backward

// `began` is the index of the speed at which the rise or the fall set in, and otherwise 0.
pub data Trend { behavior: Behavior, began: Size, follows_rain: Bool = false }

table Direction | sign: Int {
  faster        | 1
  slower        | -1
}

// How far the speed went in this direction.
fn Direction.gain(self, from: MmPerDay, to: MmPerDay) -> MmPerDay { (to - from) * @sign }

// A change of up to this much is scatter.
fn margin(speed: MmPerDay, rules: Rules) -> MmPerDay {
  max(rules.noise_mm_per_day, speed.abs().div(20, :down))
}

// One test serves both directions. With two, a marker could fall between them as it turned, and be
// called steady at its fastest.
fn Direction.is_clear(self, from: MmPerDay, to: MmPerDay, rules: Rules) -> Bool {
  @gain(from, to) > 2 * max(margin(from, rules), margin(to, rules))
}

// Walks back from the last speed for as long as that keeps undoing a change in this direction, and
// returns the index of the furthest speed that it met. It bears with a lull of `sustained_after`,
// so that neither scatter nor a shower in the middle of a trend is taken for its start.
fn find_origin(speeds: [Speed], direction: Direction, rules: Rules) -> Size {
  last = speeds.size - 1
  var origin = last, headway = last
  for at, speed in reverse speeds {
    lull = speeds[headway].centered_at - speed.centered_at
    if lull > rules.sustained_after.duration() and headway - at > 2 { break }

    // Anything clearly beyond the last speed belongs to an earlier swing.
    if direction.is_clear(speeds[last].mm_per_day, speed.mm_per_day, rules) { break }

    reached = speeds[headway].mm_per_day
    if direction.gain(speed.mm_per_day, reached) > margin(reached, rules) { headway = at }
    if direction.gain(speed.mm_per_day, speeds[origin].mm_per_day) > 0 { origin = at }
  }

  origin
}

// The speeds over the time that leads up to the last of these.
fn lead_up(speeds: [Speed], rules: Rules) -> [Speed] {
  since = speeds[speeds.size - 1].centered_at - rules.sustained_after.duration()
  speeds[speeds.partition_point(speed => speed.centered_at < since)..]
}

fn median(speeds: [Speed]) -> MmPerDay {
  speeds.map(speed => speed.mm_per_day).sorted()[speeds.size / 2]
}

// If the speeds end in a clear change in this direction, returns the last index before it at which
// the speed was still at its usual value.
fn find_onset(speeds: [Speed], direction: Direction, rules: Rules) -> Size? {
  origin = find_origin(speeds, direction, rules)
  start = speeds[origin].mm_per_day
  if not direction.is_clear(start, speeds[speeds.size - 1].mm_per_day, rules) { return none }

  // After an earlier swing, the usual speed says nothing about where this one started from.
  scatter = margin(start, rules)
  usual = median(lead_up(speeds[..origin + 1], rules)).clamp(start - scatter, start + scatter)
  last_at(usual, speeds, direction, scatter) else origin
}

// The last index at which the speed was at its usual value. Half of all steady speeds are above the
// median, so without some slack, a run of them would put the onset days early.
fn last_at(usual: MmPerDay, speeds: [Speed], direction: Direction, scatter: MmPerDay) -> Size? {
  slack = scatter.div(8, :down)
  speeds.find_last_where(speed => direction.gain(usual, speed.mm_per_day) <= slack)
}

// From the speed at `from` to the one at `to` took at least `sustained_after`, and all that time
// the speed stayed downhill, above the first and below the second.
spec fn rises_slowly(speeds: [Speed], from: Int, to: Int, rules: Rules) -> Bool {
  0 <= from < to < speeds.size
    and speeds[to].centered_at - speeds[from].centered_at >= rules.sustained_after.duration()
    and speeds[from].mm_per_day < speeds[to].mm_per_day
    and speeds[from + 1].mm_per_day > 0
    and every at in from + 1..to {
      speeds[from].mm_per_day < speeds[at].mm_per_day < speeds[to].mm_per_day
    }
}

pub spec fn has_long_rise(speeds: [Speed], began: Int, rules: Rules) -> Bool {
  any from in began..speeds.size {
    any to in from..speeds.size { rises_slowly(speeds, from, to, rules) }
  }
}

// The part of `sustained_after` that falls to each of the required readings.
fn share(rules: Rules) -> Duration {
  rules.sustained_after.duration() / rules.rising_readings + 1us
}

// A rise from an uphill speed is only the ground coming to rest, until it passes zero.
fn downhill(speed: Speed) -> MmPerDay { max(speed.mm_per_day, 0) }

// The fastest speed that's still near the foot of a rise.
fn near(foot: MmPerDay, rules: Rules) -> MmPerDay { foot + margin(foot, rules) }

// A rise is timed from when it last was near its foot until it first came near its top, so that
// neither scatter before a brief rise nor a new steady speed after one makes it look long.
fn is_sustained(rise: [Speed], foot: MmPerDay, rules: Rules) -> Bool {
  require foot >= downhill(rise[0])

  claim if result {
    rise[rise.size - 1].mm_per_day > 0 and has_long_rise(rise, 0, rules)
  }

  if rise[rise.size - 1].mm_per_day <= 0 { return false }

  near_foot = near(foot, rules)
  departure = rise.find_last_where(speed => speed.mm_per_day <= near_foot) else panic("it's near")
  top = rise.map(speed => speed.mm_per_day).max() else panic("a rise has speeds")
  near_top = top - margin(top, rules)
  arrival = rise.find_where(speed => speed.mm_per_day >= near_top) else panic("it's near")

  // No one gap counts for more than its share, or an outage would stand in for days of watching.
  // Nor does a swing that was clearly undone, or two storms would pass for one long rise.
  var watched = 0s, trough = top, watched_since_trough = 0s, is_in_swing = false
  for at in reverse departure..arrival {
    invariant watched <= rise[arrival].centered_at - rise[at].centered_at

    watched += min(rise[at + 1].centered_at - rise[at].centered_at, share(rules))
    speed = rise[at].mm_per_day
    if Direction.slower.is_clear(speed, trough, rules) { is_in_swing = true }
    if speed <= trough {
      if is_in_swing { watched = min(watched, watched_since_trough + share(rules)) }
      (trough, watched_since_trough, is_in_swing) = (speed, watched, false)
    }
  }

  watched >= rules.sustained_after.duration()
}

// Rain explains a rise if enough fell shortly before it, or as it got going.
fn follows_rain(onset: Speed, falls: [Rainfall], rules: Rules) -> Bool {
  lag = rules.rain_lag.duration()
  rain.total(falls, onset.centered_at - lag, onset.read_at + lag) >= rules.rain_mm
}

// The last speed is downhill, or those since one that was have lasted less than a window.
spec fn is_lately_downhill(speeds: [Speed], rules: Rules) -> Bool {
  any at in 0..speeds.size {
    speeds[at].mm_per_day > 0
      and (at == speeds.size - 1
        or speeds[speeds.size - 1].read_at - speeds[at + 1].read_at < rules.speed_window.duration())
  }
}

// The first speed since any outage and the latest were read at least `sustained_after` apart.
spec fn are_enough(speeds: [Speed], rules: Rules, back_at: Moment?) -> Bool {
  speeds.first_where(speed => speed.read_at >= (back_at else speed.read_at)) is some(first)
    and speeds[speeds.size - 1].read_at - first.read_at >= rules.sustained_after.duration()
}

spec fn ends_uphill(speeds: [Speed], rules: Rules) -> Bool {
  speeds.last() is some(last) and last.mm_per_day.units < -2 * rules.noise_mm_per_day.units
}

// Nothing is called acceleration, or a pause in it, unless it has had a long rise downhill since
// it's said to begin. Only a pause can be moving uphill, and not for long. Nothing reassuring is
// said on too few speeds, or of a fall that ends uphill.
pub spec fn Trend.fits(self, speeds: [Speed], rules: Rules, back_at: Moment?) -> Bool {
  has_waited = are_enough(speeds, rules, back_at)
  @began < speeds.size and match @behavior {
    :accelerating => speeds[speeds.size - 1].mm_per_day > 0 and has_long_rise(speeds, @began, rules)
    :paused => is_lately_downhill(speeds, rules) and has_long_rise(speeds, @began, rules)
    :steady => has_waited
    :rain_response | :slowing => has_waited and not ends_uphill(speeds, rules)
    :uphill => has_waited and ends_uphill(speeds, rules)
    :too_new => not has_waited
    :rising => true
  }
}

spec fn is_within_noise(speeds: [Speed], rules: Rules) -> Bool {
  every a in speeds {
    every b in speeds {
      a.mm_per_day.units - b.mm_per_day.units <= rules.noise_mm_per_day.units
    }
  }
}

// The speed of the creep from which these speeds set out, if that was even but for a stray reading.
fn even_creep(speeds: [Speed], rules: Rules) -> MmPerDay? {
  before = speeds[..find_origin(speeds, :faster, rules) + 1]
  creep = before.last_items(max(lead_up(before, rules).size, least_even))
  usual = median(creep)
  strays = creep.count(speed => (speed.mm_per_day - usual).abs() > margin(usual, rules))
  if 4 * strays <= creep.size { usual } else { none }
}

// If the speed at `at` is in a dip in even creep that one stray reading could have left, returns
// the speed of that creep. Such a reading pulls on the speeds for less than a window and any
// smoothing.
fn creep_around_dip(speeds: [Speed], at: Size, rules: Rules) -> MmPerDay? {
  pull = rules.speed_window.duration() + (rules.smoothing?.duration() else 0s)
  before = speeds[..at].find_last_where(speed => speeds[at].read_at - speed.read_at >= pull) else 0
  creep = try even_creep(speeds[..before + 1], rules)
  if near(downhill(speeds[at]), rules) >= creep { return none }

  first = (try speeds[..at].find_last_where(speed => near(downhill(speed), rules) >= creep)) + 1
  last = at + (try speeds[at..].find_where(speed => near(downhill(speed), rules) >= creep)) - 1
  if speeds[last].read_at - speeds[first].read_at < pull { creep } else { none }
}

// The rise that the speeds end in, if there is one.
fn rise(speeds: [Speed], rules: Rules) -> Trend? {
  claim if result is some(found) { found.behavior is :rising | :accelerating }
  claim if result is some(found) { found.fits(speeds, rules, none) }
  claim if is_within_noise(speeds, rules) { result is none }

  began = try find_onset(speeds, :faster, rules)
  if not is_sustained(speeds[began..], downhill(speeds[began]), rules) {
    return Trend { behavior: :rising, began }
  }

  // Coming back out of a dip isn't part of a rise, and nor is the even creep that may follow.
  if creep_around_dip(speeds, began, rules) is some(creep)
      and not is_sustained(speeds[began..], creep, rules) {
    return Trend {
      behavior: :rising,
      began: last_at(creep, speeds, :faster, margin(creep, rules)) else began,
    }
  }

  Trend { behavior: :accelerating, began }
}

// Where the recent past begins. That's twice `sustained_after` ago, or if the speed beneath its
// swings has been climbing, that long before it last stood still.
fn find_recent(speeds: [Speed], rules: Rules) -> Size {
  var headway = speeds[speeds.size - 1]
  for at, speed in reverse speeds {
    if headway.centered_at - speed.centered_at > 2 * rules.sustained_after.duration() {
      return at + 1
    }

    if Direction.faster.is_clear(speed.mm_per_day, headway.mm_per_day, rules) { headway = speed }
  }

  0
}

// The index of the fastest speed in each such stretch of time, from the latest back to `first`.
fn find_peaks(speeds: [Speed], first: Size, stretch: Duration) -> List<Size> {
  claim every peak in result { peak < speeds.size }

  var peaks = List<Size>(), until = speeds[speeds.size - 1].centered_at
  for at in reverse first..speeds.size {
    if edit peaks.last() is some(peak) and until - speeds[at].centered_at < stretch {
      if speeds[at].mm_per_day > speeds[peak].mm_per_day { peak = at }
    } else {
      peaks.push(at)
      until = speeds[at].centered_at
    }
  }

  peaks
}

// The speed is clearly above that at the foot of a rise. Any other is down.
fn is_up(speed: Speed, foot: Speed, rules: Rules) -> Bool {
  Direction.faster.is_clear(downhill(foot), speed.mm_per_day, rules)
}

// The speeds begin up, and never stay down for a window. That's timed from the first that's down,
// so it takes two of them, and longer than one bad reading can pull on the speeds.
fn holds_up(speeds: [Speed], foot: Speed, rules: Rules) -> Bool {
  require not speeds.is_empty()

  claim if result { is_lately_downhill(speeds, rules) }

  if not is_up(speeds[0], foot, rules) { return false }

  var last_up = 0
  for at, speed in speeds {
    invariant 0 <= last_up <= max(at - 1, 0) and speeds[last_up].mm_per_day > 0

    if is_up(speed, foot, rules) {
      last_up = at
    } else if speed.read_at - speeds[last_up + 1].read_at >= rules.speed_window.duration() {
      return false
    }
  }

  true
}

// What has become of acceleration that no fall has ended. A rise out of a pause carries on the
// trend from before it, and needn't prove itself again.
fn carry_on(began: Size, speeds: [Speed], rules: Rules) -> Trend {
  is_rising = is_up(speeds[speeds.size - 1], speeds[began], rules)
    and find_onset(speeds, :faster, rules) is not none
  Trend { behavior: if is_rising { :accelerating } else { :paused }, began }
}

// A recent rise that the speed hasn't come back from: a sustained one, or else the earliest.
// Storms on an accelerating slope leave falls and lulls behind them while it goes on beneath, so
// this looks past any number of those.
fn standing_rise(speeds: [Speed], rules: Rules) -> Trend? {
  claim if result is some(found) { found.behavior is :rising | :accelerating | :paused }
  claim if result is some(found) { found.fits(speeds, rules, none) }
  claim if is_within_noise(speeds, rules) { result is none }

  var earliest: Trend? = none
  for peak in find_peaks(speeds, find_recent(speeds, rules), share(rules)) {
    found = rise(speeds[..peak + 1], rules) else continue
    foot = speeds[found.began]
    if found.behavior is :accelerating {
      if holds_up(speeds[peak..], foot, rules) { return carry_on(found.began, speeds, rules) }
    } else if speeds[peak..].all(speed => is_up(speed, foot, rules)) {
      earliest = found
    }
  }

  earliest
}

// Acceleration that was sustained at any speed of the last `sustained_after`, or of the last few,
// and that no fall has ended. While it's only just sustained, scatter decides at which speeds, so
// one peak a share won't do.
fn lately_sustained(speeds: [Speed], rules: Rules) -> Trend? {
  claim if result is some(found) { found.behavior is :accelerating | :paused }
  claim if result is some(found) { found.fits(speeds, rules, none) }
  claim if is_within_noise(speeds, rules) { result is none }

  span = rules.sustained_after.duration()
  since = speeds[speeds.size - 1].centered_at - span
  first =
    min(speeds.partition_point(speed => speed.centered_at < since), speeds.size - least_recent)
  for peak in find_peaks(speeds, max(first, 0), span / most_looks) {
    if rise(speeds[..peak + 1], rules) is some(found)
        and found.behavior is :accelerating
        and holds_up(speeds[peak..], speeds[found.began], rules) {
      return carry_on(found.began, speeds, rules)
    }
  }

  none
}

// If the speeds end in a rise, or in one that isn't known to be over, returns that.
fn ongoing_rise(speeds: [Speed], rules: Rules) -> Trend? {
  claim if result is some(found) { found.behavior is :rising | :accelerating | :paused }
  claim if result is some(found) { found.fits(speeds, rules, none) }
  claim if is_within_noise(speeds, rules) { result is none }

  latest = rise(speeds, rules)
  if latest?.behavior == :accelerating { return latest }

  earlier = standing_rise(speeds, rules)
  if earlier?.behavior is some(:accelerating | :paused) { return earlier }
  if (lately_sustained(speeds, rules) else latest) is some(found) { return found }

  standing = try earlier

  // One swing after another can hide acceleration, so only a brief rise is over once it turns or
  // levels off.
  last = speeds[speeds.size - 1].mm_per_day
  turn = find_onset(speeds, :slower, rules) else try speeds.find_last_where(
    speed => Direction.faster.is_clear(speed.mm_per_day, last, rules)
  )
  took = speeds[turn].centered_at - speeds[standing.began].centered_at
  if took >= rules.sustained_after.duration() { standing } else { none }
}

// The speed drops clearly here, below all those of the window before, and comes up again within a
// window, or still may. One bad reading leaves such a dip: at once if it's low, and a window later
// if it's high.
fn is_dip(speeds: [Speed], at: Size, rules: Rules) -> Bool {
  require 0 < at < speeds.size

  (dip, window) = (speeds[at], rules.speed_window.duration())
  if not Direction.slower.is_clear(speeds[at - 1].mm_per_day, dip.mm_per_day, rules) {
    return false
  }

  as_low = speeds[..at].find_last_where(
    speed => speed.mm_per_day <= dip.mm_per_day or dip.read_at - speed.read_at > window
  )
  if as_low is some(earlier) and dip.read_at - speeds[earlier].read_at <= window { return false }

  for later in speeds[at..] {
    if Direction.faster.is_clear(dip.mm_per_day, later.mm_per_day, rules) { return true }
    if later.read_at - dip.read_at >= window { return false }
  }

  true
}

// The ongoing rise, or one that a recent dip broke into and didn't end. Looking back from the last
// speed would take that dip for the foot of a new rise.
fn rise_through_dips(speeds: [Speed], rules: Rules) -> Trend? {
  claim if result is some(found) { found.behavior is :rising | :accelerating | :paused }
  claim if result is some(found) { found.fits(speeds, rules, none) }
  claim if is_within_noise(speeds, rules) { result is none }

  var unproven: Trend? = none
  first = min(find_recent(speeds, rules), speeds.size - least_recent)
  for at in max(first, 1)..speeds.size {
    if not is_dip(speeds, at, rules) { continue }
    before = ongoing_rise(speeds[..at], rules) else continue
    foot = speeds[before.began]
    if not holds_up(speeds[at - 1..], foot, rules) { continue }
    if before.behavior is not :rising { return carry_on(before.began, speeds, rules) }

    // But for a dip to its foot, a rise this long might have been known for acceleration by now.
    age = speeds[speeds.size - 1].centered_at - foot.centered_at
    if age >= rules.sustained_after.duration() and not is_up(speeds[at], foot, rules) {
      unproven = before
    }
  }

  ongoing_rise(speeds, rules) else unproven
}

// Only a rise that has already turned can be called a response to rain.
fn fall(speeds: [Speed], falls: [Rainfall], rules: Rules) -> Trend? {
  claim if result is some(found) { found.behavior is :rain_response | :slowing }
  claim if result is some(found) { found.began < speeds.size }

  turn = try find_onset(speeds, :slower, rules)
  if rise(speeds[..turn + 1], rules) is some(before)
      and before.behavior is :rising
      and follows_rain(speeds[before.began], falls, rules) {
    return Trend { behavior: :rain_response, began: before.began, follows_rain: true }
  }

  Trend { behavior: :slowing, began: turn }
}

// Describes what the speeds are doing at their end. They have to be in order of time. `back_at` is
// when the marker's latest outage ended, if it has had one.
pub fn classify(
  speeds: [Speed],
  falls: [Rainfall],
  rules: Rules,
  back_at: Moment? = none,
) -> Trend {
  require not speeds.is_empty()

  claim result.fits(speeds, rules, back_at)

  // Creep whose speeds all lie within the noise of each other is steady, at any speed.
  claim if is_within_noise(speeds, rules) {
    result.behavior == if are_enough(speeds, rules, back_at) { Behavior.steady } else { :too_new }
  }

  if rise_through_dips(speeds, rules) is some(found) {
    return Trend { ..found, follows_rain: follows_rain(speeds[found.began], falls, rules) }
  }

  last = speeds[speeds.size - 1]
  first = speeds.first_where(speed => speed.read_at >= (back_at else speed.read_at))
  if last.read_at - (first else last).read_at < rules.sustained_after.duration() {
    return Trend { behavior: :too_new, began: 0 }
  }

  fallen = fall(speeds, falls, rules) else return Trend { behavior: :steady, began: 0 }
  if last.mm_per_day < -2 * rules.noise_mm_per_day {
    Trend { behavior: :uphill, began: 0 }
  } else {
    fallen
  }
}

// Rain can only turn "slowing" into "rain response", so it never hides a rise or moves its onset.
pub proof fn rain_hides_nothing(
  speeds: [Speed],
  wet: [Rainfall],
  dry: [Rainfall],
  rules: Rules,
  back_at: Moment?,
) {
  require not speeds.is_empty()

  claim if classify(speeds, dry, rules, back_at) returns a
      and classify(speeds, wet, rules, back_at) returns b {
    (a.behavior == b.behavior and a.began == b.began)
      or (a.behavior is :slowing | :rain_response and b.behavior is :slowing | :rain_response)
  }
}

// The marker is in a rise that hasn't been seen to end.
pub table is_speeding_up(behavior: Behavior) -> Bool {
  :rising or :accelerating or :paused                          => true
  :steady or :rain_response or :slowing or :too_new or :uphill => false
}
