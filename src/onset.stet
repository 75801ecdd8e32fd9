// Tells a clear change of speed from scatter, and finds where it began.
part of trend

table Direction | sign: Int {
  faster        | 1
  slower        | -1
}

// How far the speed went in this direction.
fn Direction.gain(self, from: MmPerDay, to: MmPerDay) -> MmPerDay { (to - from) * @sign }

// A change of up to this much is scatter.
fn margin(speed: MmPerDay, rules: Rules) -> MmPerDay {
  max(rules.noise_mm_per_day, speed.abs().div(20, :down))
}

// One test serves both directions. With two, a marker could fall between them as it turned, and be
// called steady at its fastest.
fn Direction.is_clear(self, from: MmPerDay, to: MmPerDay, rules: Rules) -> Bool {
  @gain(from, to) > 2 * max(margin(from, rules), margin(to, rules))
}

// Walks back from the last speed for as long as that keeps undoing a change in this direction, and
// returns the index of the furthest speed that it met. It bears with a lull of `sustained_after`,
// so that neither scatter nor a shower in the middle of a trend is taken for its start.
fn find_origin(speeds: [Speed], direction: Direction, rules: Rules) -> Size {
  last = speeds.size - 1
  var origin = last, headway = last
  for at, speed in reverse speeds {
    lull = speeds[headway].centered_at - speed.centered_at
    if lull > rules.sustained_after.duration() and headway - at > 2 { break }

    // Anything clearly beyond the last speed belongs to an earlier swing.
    if direction.is_clear(speeds[last].mm_per_day, speed.mm_per_day, rules) { break }

    reached = speeds[headway].mm_per_day
    if direction.gain(speed.mm_per_day, reached) > margin(reached, rules) { headway = at }
    if direction.gain(speed.mm_per_day, speeds[origin].mm_per_day) > 0 { origin = at }
  }

  origin
}

// The speeds over the time that leads up to the last of these.
fn lead_up(speeds: [Speed], rules: Rules) -> [Speed] {
  since = speeds[speeds.size - 1].centered_at - rules.sustained_after.duration()
  speeds[speeds.partition_point(speed => speed.centered_at < since)..]
}

fn median(speeds: [Speed]) -> MmPerDay {
  speeds.map(speed => speed.mm_per_day).sorted()[speeds.size / 2]
}

// If the speeds end in a clear change in this direction, returns the last index before it at which
// the speed was still at its usual value.
fn find_onset(speeds: [Speed], direction: Direction, rules: Rules) -> Size? {
  origin = find_origin(speeds, direction, rules)
  start = speeds[origin].mm_per_day
  if not direction.is_clear(start, speeds[speeds.size - 1].mm_per_day, rules) { return none }

  // After an earlier swing, the usual speed says nothing about where this one started from.
  scatter = margin(start, rules)
  usual = median(lead_up(speeds[..origin + 1], rules)).clamp(start - scatter, start + scatter)
  last_at(usual, speeds, direction, scatter) else origin
}

// The last index at which the speed was at its usual value. Half of all steady speeds are above the
// median, so without some slack, a run of them would put the onset days early.
fn last_at(usual: MmPerDay, speeds: [Speed], direction: Direction, scatter: MmPerDay) -> Size? {
  slack = scatter.div(8, :down)
  speeds.find_last_where(speed => direction.gain(usual, speed.mm_per_day) <= slack)
}
