import ./helpers { hour }

const levels = [Level { name: "Watch", mm_per_day: 5 }, Level { name: "Alarm", mm_per_day: 50 }]

// Speeds in mm a day, each with the hour at which it was read.
fn speeds(values: [(Int, Int)]) -> List<Speed> {
  values.map(((at, value)) => Speed {
    read_at: hour(at),
    centered_at: hour(at),
    mm_per_day: MmPerDay.units(value * 1000),
  })
}

fn Lamp.shown(self) -> Text { "{@level()?.name else "off"}" }

fn Lamp.acknowledge_all(edit self) { @acknowledge(@unacknowledged) }

fn Lamp.after(edit self, values: [(Int, Int)]) -> Text {
  @observe(speeds(values), levels)
  @shown()
}

test "a level is lit at exactly its speed, in either direction" {
  (value, expected) = each((4, "off"), (5, "Watch"), (49, "Watch"), (50, "Alarm"), (-50, "Alarm"))
  var lamp = Lamp.new()
  expect lamp.after([(0, value)]) == expected
}

test "a warning that has passed stays lit until it's acknowledged, and then stays out" {
  var lamp = Lamp.new()
  expect lamp.after([(0, 1), (1, 60), (2, 1)]) == "Alarm"
  lamp.acknowledge_all()
  expect lamp.after([(0, 1), (1, 60), (2, 1), (3, 1)]) == "off"
}

test "an acknowledged warning stays lit while it lasts, and a higher one is new" {
  var lamp = Lamp.new()
  _ = lamp.after([(0, 6)])
  lamp.acknowledge_all()
  expect lamp.after([(0, 6), (1, 7)]) == "Watch" and lamp.unacknowledged.is_empty()
  expect lamp.after([(0, 6), (1, 7), (2, 60)]) == "Alarm"
  expect lamp.worst_unacknowledged() == Warning { level: levels[1], began: hour(2) }
}

test "a spell in readings that arrive late is lit" {
  var lamp = Lamp.new()
  _ = lamp.after([(0, 6), (1, 1), (9, 1)])
  lamp.acknowledge_all()
  expect lamp.after([(0, 6), (1, 1), (4, 6), (9, 1)]) == "Watch"
}

test "the last level outlasts a file that's emptied or rolled back" {
  var lamp = Lamp.new()
  _ = lamp.after([(0, 1), (1, 60)])
  lamp.acknowledge_all()
  expect lamp.after([]) == "Alarm" and lamp.after([(0, 1)]) == "Alarm"
  expect lamp.after([(0, 1), (1, 60), (2, 1)]) == "off"
}

test "a partial speed can't lower a level" {
  var lamp = Lamp.new()
  _ = lamp.after([(0, 60)])
  lamp.acknowledge_all()
  lamp.observe(speeds([(1, 0)]).map(speed => Speed { ..speed, is_partial: true }), levels)
  expect lamp.shown() == "Alarm"
}

test "the lamp shows the fastest speed since it was last acknowledged" (events: List<i8?>) {
  var lamp = Lamp.new(), values = List<(Int, Int)>(), latest = 0, fastest = 0
  var standing = 0  // The lowest speed since then. Spells up to it have been acknowledged.
  for event in events {
    if event is some(value) {
      values.push((values.size, Int(value)))
      latest = Int(value).abs()
      standing = min(standing, latest)
      if levels.any(level => standing * 1000 < level.mm_per_day.units <= latest * 1000) {
        fastest = max(fastest, latest)
      }
    } else {
      lamp.acknowledge_all()
      (fastest, standing) = (0, latest)
    }

    shown = max(fastest, latest)
    expect lamp.after(values)
      == if shown >= 50 { "Alarm" } else if shown >= 5 { "Watch" } else { "off" }
  }
}

// One speed an hour, each with whether it's partial.
fn hourly(values: [(Int, Bool)]) -> List<Speed> {
  List.filled_by(values.size, at => Speed {
    read_at: hour(at),
    centered_at: hour(at),
    mm_per_day: MmPerDay.units(values[at].0 * 1000),
    is_partial: values[at].1,
  })
}

test "a partial speed doesn't displace a speed that came along with it" {
  var lamp = Lamp.new()
  lamp.observe(hourly([(1, false), (60, each(false, true)), (2, true)]), levels)
  expect lamp.last_level == levels[1]
}

test "a full speed lowers the level, though a partial one came along after it" {
  var lamp = Lamp.new()
  lamp.observe(hourly([(60, false)]), levels)
  lamp.observe(hourly([(60, false), (6, false), (2, true)]), levels)
  expect lamp.last_level == levels[0]
}

test "a newer partial speed doesn't let a corrected full one lower the level" {
  var lamp = Lamp.new()
  lamp.observe(hourly([(60, false)]), levels)
  lamp.observe(hourly([(1, false), (2, true)]), levels)
  expect lamp.last_level == levels[1]
}

test "the speed at which an instrument stuck can't lower the level, and the next full one can" {
  var lamp = Lamp.new()
  lamp.observe(hourly([(60, false), (6, false)]), levels, stuck_at: [hour(1)])
  expect lamp.last_level == levels[1]

  lamp.observe(hourly([(60, false), (6, false), (1, false)]), levels, stuck_at: [hour(1)])
  expect lamp.last_level is none
}

test "the last level is the same however the speeds are batched" (values: List<(i8, Bool, Bool)>) {
  all_speeds = hourly(values.map(((value, is_partial, _)) => (Int(value), is_partial)))
  var lamp = Lamp.new(), held = 0
  for at, (value, is_partial, ends_batch) in values {
    held = max(Int(value).abs(), if is_partial { held } else { 0 })
    if ends_batch or at == values.size - 1 {
      lamp.observe(all_speeds[..at + 1], levels)
      expect severity(lamp.last_level) == if held >= 50 { 50 } else if held >= 5 { 5 } else { 0 }
    }
  }
}

test "combined lamps light what none acknowledged, and hold the highest level for a newer speed" {
  var older = Lamp.new(), newer = Lamp.new()
  _ = older.after([(0, 60)])
  older.acknowledge_all()
  _ = newer.after([(0, 6), (1, 1), (2, 6), (3, 1)])

  var both = Lamp.combining(each([older, newer], [newer, older]))
  expect both.unacknowledged.keys() == [Warning { level: levels[0], began: hour(2) }]
  both.acknowledge_all()
  expect both.after([(3, 1)]) == "Alarm" and both.after([(3, 1), (4, 1)]) == "off"
}
