// One marker's warning lamp. It's the only state that can't be worked out from the readings again.
import json { Json }
import ./site { Level, MmPerDay }
import ./speed { Speed }

// A spell at or above a level. It's known by when it began, so reading the same file again doesn't
// light it again, while a spell in readings that arrive late still does.
pub data Warning { level: Level, began: Moment }

pub type Lamp {
  pub readonly unacknowledged: Set<Warning> = Set(),
  pub readonly acknowledged: Set<Warning> = Set(),
  // The level of the latest speed, and when that was read. They outlast the readings themselves.
  pub readonly last_level: Level? = none,
  pub readonly last_read_at: Moment? = none,
}

pub Lamp is Json

pub fn Lamp.new() -> Lamp { Lamp {} }

// Orders levels by their speeds, which also works for one that the team has since renamed.
pub fn severity(level: Level?) -> MmPerDay { level?.mm_per_day else 0 }

// Either direction counts, so an instrument that's wired backward still warns.
fn reaches(speed: Speed, level: Level) -> Bool {
  claim result == (speed.mm_per_day >= level.mm_per_day or speed.mm_per_day <= -level.mm_per_day)

  speed.mm_per_day.abs() >= level.mm_per_day
}

spec fn begins_spell(speeds: [Speed], at: Int, level: Level) -> Bool {
  0 <= at < speeds.size
    and reaches(speeds[at], level)
    and (at == 0 or not reaches(speeds[at - 1], level))
}

pub spec fn Lamp.knows(self, warning: Warning) -> Bool {
  @unacknowledged.has(warning) or @acknowledged.has(warning)
}

// The highest level that's still waiting to be acknowledged, and its latest spell.
pub fn Lamp.worst_unacknowledged(self) -> Warning? {
  claim every warning in @unacknowledged {
    result is some(worst) and worst.level.mm_per_day >= warning.level.mm_per_day
  }

  claim if result is some(worst) { @unacknowledged.has(worst) }

  @unacknowledged.keys().max_by(warning => (warning.level.mm_per_day, warning.began))
}

// The level that's lit.
pub fn Lamp.level(self) -> Level? {
  claim severity(result) >= severity(@last_level)
  claim every warning in @unacknowledged { severity(result) >= warning.level.mm_per_day }
  claim if @unacknowledged.is_empty() { result == @last_level }

  waiting = @worst_unacknowledged()?.level
  if severity(waiting) > severity(@last_level) { waiting } else { @last_level }
}

// The lamp then follows the marker's last level, so it stays lit for as long as that does.
pub fn Lamp.acknowledge(edit self) {
  claim @unacknowledged.is_empty()
  claim @last_level == old @last_level and @last_read_at == old @last_read_at
  claim every warning: Warning { @acknowledged.has(warning) == (old self).knows(warning) }

  @acknowledged.add_all(@unacknowledged)
  @unacknowledged = Set()
}

// Takes in all of a marker's speeds, in order of time.
pub fn Lamp.observe(edit self, speeds: [Speed], levels: [Level]) {
  // Each time that the speed comes up to a level, that's lit, unless it's been acknowledged.
  claim every level in levels {
    every at in 0..speeds.size {
      if begins_spell(speeds, at, level) { @knows(Warning { level, began: speeds[at].read_at }) }
    }
  }

  // No readings put a warning out.
  claim every warning in old @unacknowledged { @unacknowledged.has(warning) }
  claim identical(@acknowledged, old @acknowledged)

  // The last level is as high as the latest speed, and only a newer, full measurement lowers it.
  claim if speeds.last() is some(latest) {
    every level in levels {
      if reaches(latest, level) { severity(@last_level) >= level.mm_per_day }
    }
  }

  claim if severity(@last_level) < severity(old @last_level) {
    speeds.last() is some(latest) and not latest.is_partial and (old self).is_news(latest)
  }

  claim match speeds.last() {
    some(latest) => @last_read_at == max(latest.read_at, (old @last_read_at) else latest.read_at)
    none => @last_read_at == old @last_read_at
  }

  for level in levels {
    for at, speed in speeds {
      if reaches(speed, level) and (at == 0 or not reaches(speeds[at - 1], level)) {
        warning = Warning { level, began: speed.read_at }
        if not @acknowledged.has(warning) { @unacknowledged.add(warning) }
      }
    }
  }

  if speeds.last() is some(latest) { @follow(latest, levels) }
}

fn Lamp.is_news(self, speed: Speed) -> Bool {
  claim result == (@last_read_at is none or (@last_read_at is some(at) and at < speed.read_at))

  speed.read_at > (@last_read_at else return true)
}

fn Lamp.follow(edit self, latest: Speed, levels: [Level]) {
  reached = levels.filter(level => reaches(latest, level)).max_by(level => level.mm_per_day)
  is_news = @is_news(latest)
  if severity(reached) > severity(@last_level) or (is_news and not latest.is_partial) {
    @last_level = reached
  }

  if is_news { @last_read_at = latest.read_at }
}
