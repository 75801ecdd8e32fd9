// One marker's warning lamp. It's the only state that can't be worked out from the readings again.
import json { Json }
import ./site { Level, MmPerDay }
import ./speed { Speed, are_in_order }

// A spell at or above a level. It's known by when it began, so reading the same file again doesn't
// light it again, while a spell in readings that arrive late still does.
pub data Warning { level: Level, began: Moment }

pub type Lamp {
  pub readonly unacknowledged: Set<Warning> = Set(),
  pub readonly acknowledged: Set<Warning> = Set(),
  // The highest level since the last full speed, counting that one, and when the latest speed was
  // read. They outlast the readings themselves.
  pub readonly last_level: Level? = none,
  pub readonly last_read_at: Moment? = none,
}

pub Lamp is Json

pub fn Lamp.new() -> Lamp { Lamp {} }

// Orders levels by their speeds, which also works for one that the team has since renamed.
pub fn severity(level: Level?) -> MmPerDay { level?.mm_per_day else 0 }

// Either direction counts, so an instrument that's wired backward still warns.
pub spec fn is_at(speed: Speed, level: Level) -> Bool {
  speed.mm_per_day >= level.mm_per_day or speed.mm_per_day <= -level.mm_per_day
}

pub fn reaches(speed: Speed, level: Level) -> Bool {
  claim result == is_at(speed, level)

  speed.mm_per_day.abs() >= level.mm_per_day
}

spec fn begins_spell(speeds: [Speed], at: Int, level: Level) -> Bool {
  0 <= at < speeds.size
    and is_at(speeds[at], level)
    and (at == 0 or not is_at(speeds[at - 1], level))
}

// Any speed at a level is part of a spell.
pub proof fn has_spell(speeds: [Speed], at: Size, level: Level) {
  require at < speeds.size, is_at(speeds[at], level)

  claim any first in 0..=at { begins_spell(speeds, first, level) }

  if not begins_spell(speeds, at, level) { has_spell(speeds, at - 1, level) }
}

// A speed came up to this level, and no full speed has been measured since.
pub spec fn stands_at(speeds: [Speed], level: Level) -> Bool {
  any at in 0..speeds.size {
    is_at(speeds[at], level) and every later in at + 1..speeds.size { speeds[later].is_partial }
  }
}

// If the instrument stuck at the reading of the last full speed, these are the speeds before that.
spec fn before_sticking(speeds: [Speed], stuck_at: [Moment]) -> [Speed] {
  at = speeds.find_last_where(speed => not speed.is_partial) else return []
  if stuck_at.has(speeds[at].read_at) { speeds[..at] } else { [] }
}

// The level stands, or did until the instrument stuck.
spec fn is_held(speeds: [Speed], level: Level, stuck_at: [Moment]) -> Bool {
  stands_at(speeds, level) or stands_at(before_sticking(speeds, stuck_at), level)
}

pub spec fn Lamp.knows(self, warning: Warning) -> Bool {
  @unacknowledged.has(warning) or @acknowledged.has(warning)
}

// The highest level that's still waiting to be acknowledged, and its latest spell.
pub fn Lamp.worst_unacknowledged(self) -> Warning? {
  claim every warning in @unacknowledged {
    result is some(worst) and worst.level.mm_per_day >= warning.level.mm_per_day
  }

  claim if result is some(worst) { @unacknowledged.has(worst) }

  @unacknowledged.keys().max_by(warning => (warning.level.mm_per_day, warning.began))
}

// The level that's lit.
pub fn Lamp.level(self) -> Level? {
  claim severity(result) >= severity(@last_level)
  claim every warning in @unacknowledged { severity(result) >= warning.level.mm_per_day }
  claim if @unacknowledged.is_empty() { result == @last_level }

  waiting = @worst_unacknowledged()?.level
  if severity(waiting) > severity(@last_level) { waiting } else { @last_level }
}

// Puts out just the warnings that were `seen`. The marker's last level stays lit.
pub fn Lamp.acknowledge(edit self, seen: Set<Warning>) {
  claim @has_put_out(seen, old self)
  claim @last_level == old @last_level and @last_read_at == old @last_read_at

  @acknowledged.add_all(@unacknowledged.intersection(seen))
  @unacknowledged = @unacknowledged.difference(seen)
}

// Of the warnings that were lit before, those that were seen are acknowledged and the rest still
// lit.
pub spec fn Lamp.has_put_out(self, seen: Set<Warning>, before: Lamp) -> Bool {
  every warning: Warning {
    @unacknowledged.has(warning) == (before.unacknowledged.has(warning) and not seen.has(warning))
      and @acknowledged.has(warning)
        == (before.acknowledged.has(warning)
          or (before.unacknowledged.has(warning) and seen.has(warning)))
  }
}

// It has just the warnings of these lamps, of which those are lit that none of them acknowledged.
// Its last level and its latest speed's time are the highest of theirs.
pub spec fn Lamp.combines(self, lamps: [Lamp]) -> Bool {
  has_warnings = every warning: Warning {
    @knows(warning) == (any lamp in lamps { lamp.knows(warning) })
      and @acknowledged.has(warning) == (any lamp in lamps { lamp.acknowledged.has(warning) })
      and (if @unacknowledged.has(warning) { lamps.size == 1 or not @acknowledged.has(warning) })
  }

  has_warnings
    and (every lamp in lamps { severity(@last_level) >= severity(lamp.last_level) })
    and (@last_level is none or any lamp in lamps { lamp.last_level == @last_level })
    and @last_read_at == lamps.filter_map(lamp => lamp.last_read_at).max()
}

// Makes one lamp of those that were saved under a marker's names. It has several if the team
// watched its old and new instruments side by side.
pub fn Lamp.combining(lamps: [Lamp]) -> Lamp {
  claim result.combines(lamps)
  claim if lamps is [only] { identical(result, only) }

  if lamps is [only] { return only }

  var raised = Set<Warning>(), acknowledged = Set<Warning>()
  for done, lamp in lamps {
    invariant every warning: Warning {
      raised.has(warning) == (any earlier in lamps[..done] { earlier.unacknowledged.has(warning) })
        and acknowledged.has(warning)
          == (any earlier in lamps[..done] { earlier.acknowledged.has(warning) })
    }

    raised.add_all(lamp.unacknowledged)
    acknowledged.add_all(lamp.acknowledged)
  }

  Lamp {
    unacknowledged: raised.difference(acknowledged),
    acknowledged,
    last_level: lamps.filter_map(lamp => lamp.last_level).max_by(level => level.mm_per_day),
    last_read_at: lamps.filter_map(lamp => lamp.last_read_at).max(),
  }
}

// The lamp shows all that these speeds call for.
pub spec fn Lamp.covers(self, speeds: [Speed], levels: [Level], stuck_at: [Moment]) -> Bool {
  @knows_spells(speeds, levels) and every level in levels {
    if is_held(speeds, level, stuck_at) { severity(@last_level) >= level.mm_per_day }
  }
}

// Each time that the speed came up to a level, that was lit, though it may have been acknowledged.
spec fn Lamp.knows_spells(self, speeds: [Speed], levels: [Level]) -> Bool {
  every level in levels {
    every at in 0..speeds.size {
      if begins_spell(speeds, at, level) { @knows(Warning { level, began: speeds[at].read_at }) }
    }
  }
}

// The last full speed of these was read after all that the lamp has been given.
pub spec fn Lamp.is_outdated_by(self, speeds: [Speed]) -> Bool {
  speeds.find_last_where(speed => not speed.is_partial) is some(at)
    and not (@last_read_at is some(before) and speeds[at].read_at <= before)
}

spec fn is_due(warning: Warning, speeds: [Speed], levels: [Level]) -> Bool {
  levels.has(warning.level) and any speed in speeds {
    speed.read_at == warning.began and is_at(speed, warning.level)
  }
}

// All that these speeds may do to a lamp.
pub spec fn Lamp.carries_on(
  self,
  before: Lamp,
  speeds: [Speed],
  levels: [Level],
  stuck_at: [Moment],
) -> Bool {
  // No readings put a warning out, and none is lit without a speed that's at its level.
  keeps_warnings = identical(@acknowledged, before.acknowledged)
    and (every warning in before.unacknowledged { @unacknowledged.has(warning) })
    and every warning in @unacknowledged {
      before.unacknowledged.has(warning) or is_due(warning, speeds, levels)
    }

  // Only a newer, full speed lowers the last level, and it leaves no more than the speeds call for.
  is_outdated = before.is_outdated_by(speeds)
  keeps_warnings
    and (is_outdated or severity(@last_level) >= severity(before.last_level))
    and if @last_level is some(level) {
      (levels.has(level) and is_held(speeds, level, stuck_at))
        or (level == before.last_level and not is_outdated)
    }
}

// Nothing in the last level comes from other speeds than these. With `covers`, that leaves just one
// level that it can be.
spec fn Lamp.follows_only(self, speeds: [Speed], stuck_at: [Moment]) -> Bool {
  @last_read_at == speeds.last()?.read_at
    and if @last_level is some(level) { is_held(speeds, level, stuck_at) }
}

// Takes in all of a marker's speeds, in order of time. `stuck_at` has the times of any readings
// that its instrument stuck at.
pub fn Lamp.observe(edit self, speeds: [Speed], levels: [Level], stuck_at: [Moment] = []) {
  claim @covers(speeds, levels, stuck_at)
  claim @carries_on(old self, speeds, levels, stuck_at)
  claim if are_in_order(speeds) { not @is_outdated_by(speeds) }

  // It makes no difference how many of these speeds the lamp had been given already.
  claim every seen in 0..=speeds.size {
    if are_in_order(speeds) and (old self).follows_only(speeds[..seen], stuck_at) {
      @follows_only(speeds, stuck_at)
    }
  }

  claim match speeds.last() {
    some(latest) => @last_read_at == max(latest.read_at, (old @last_read_at) else latest.read_at)
    none => @last_read_at == old @last_read_at
  }

  for level in levels { @light_spells(speeds, level) }

  latest = speeds.last() else return
  last_full = speeds.find_last_where(speed => not speed.is_partial)
  reached = held_level(speeds, levels, stuck_at)
  if severity(reached) > severity(@last_level) or (last_full is some(at) and @is_news(speeds[at])) {
    @last_level = reached
  }

  if @is_news(latest) { @last_read_at = latest.read_at }
}

fn Lamp.light_spells(edit self, speeds: [Speed], level: Level) {
  claim identical(self, Lamp { ..old self, unacknowledged: @unacknowledged })
  claim every warning in old @unacknowledged { @unacknowledged.has(warning) }
  claim every at in 0..speeds.size {
    if begins_spell(speeds, at, level) { @knows(Warning { level, began: speeds[at].read_at }) }
  }

  claim every warning in @unacknowledged {
    (old @unacknowledged).has(warning) or is_due(warning, speeds, [level])
  }

  for at, speed in speeds {
    if reaches(speed, level) and (at == 0 or not reaches(speeds[at - 1], level)) {
      warning = Warning { level, began: speed.read_at }
      if not @acknowledged.has(warning) { @unacknowledged.add(warning) }
    }
  }
}

// The step at which an instrument stuck may have been cut short. It says nothing of the ground, so
// it can't lower the level.
fn held_level(speeds: [Speed], levels: [Level], stuck_at: [Moment]) -> Level? {
  claim if result is some(level) { levels.has(level) and is_held(speeds, level, stuck_at) }
  claim every level in levels {
    if is_held(speeds, level, stuck_at) { severity(result) >= level.mm_per_day }
  }

  standing = standing_level(speeds, levels)
  last_full = speeds.find_last_where(speed => not speed.is_partial) else return standing
  if not stuck_at.has(speeds[last_full].read_at) { return standing }

  before = standing_level(speeds[..last_full], levels)
  if severity(before) > severity(standing) { before } else { standing }
}

// The last level that these speeds leave. Partial ones after the last full one mustn't hide it.
pub fn standing_level(speeds: [Speed], levels: [Level]) -> Level? {
  claim if result is some(level) { levels.has(level) and stands_at(speeds, level) }
  claim every level in levels {
    if stands_at(speeds, level) { severity(result) >= level.mm_per_day }
  }

  highest_level(speeds[(speeds.find_last_where(speed => not speed.is_partial) else 0)..], levels)
}

fn highest_level(speeds: [Speed], levels: [Level]) -> Level? {
  claim if result is some(level) {
    levels.has(level) and any speed in speeds { is_at(speed, level) }
  }

  claim every level in levels {
    every speed in speeds {
      if is_at(speed, level) { severity(result) >= level.mm_per_day }
    }
  }

  levels
    .filter(level => speeds.any(speed => reaches(speed, level)))
    .max_by(level => level.mm_per_day)
}

fn Lamp.is_news(self, speed: Speed) -> Bool {
  claim result == (@last_read_at is none or (@last_read_at is some(at) and at < speed.read_at))

  speed.read_at > (@last_read_at else return true)
}
