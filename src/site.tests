const one_marker = `{"name":"A","east_m":0,"north_m":0}`
const one_level = `{"name":"Watch","mm_per_day":2.5}`

fn site_with(markers: Str = one_marker, levels: Str = one_level, rules: Str = "") -> Site {
  Site.from_json(
    "\{\"name\":\"Hill\",\"markers\":[{markers}],\"levels\":[{levels}],\"rules\":\{{rules}}}"
  )
}

test "a rule that's left out takes its default" {
  site = site_with(rules: `"silent_after":"90m"`)
  expect site.rules.silent_after.duration() == 90m and site.rules.rising_readings == 4
  expect site.levels == [Level { name: "Watch", mm_per_day: 2.5 }]
}

test "a rule that's misspelled or makes no sense is refused" {
  rule = each(
    `"silent_afterr":"90m"`,
    `"rising_readings":1`,
    `"speed_window":"0s"`,
    `"speed_window":"49h"`,
    `"noise_mm_per_day":0`,
    `"noise_mm_per_day":9000000000000000`,
    `"neighbor_m":-1`,
  )
  expect site_with(rules: rule) fails json.Error { .. }
}

test "markers need names of their own" {
  markers = each("", "{one_marker},{one_marker}", one_marker.replace("A", " A"))
  expect site_with(markers: markers) fails json.Error { .. }
}

test "levels go from slowest to fastest" {
  levels = each(
    "",
    one_level + `,{"name":"Alert","mm_per_day":2.5}`,
    one_level + `,{"name":"Watch","mm_per_day":9}`,
  )
  expect site_with(levels: levels) fails json.Error { .. }
}

test "rises are spaced as the team wrote, and otherwise not at all" {
  expect site_with(rules: `"rise_spacing":"6h"`).rules.spacing() == 6h
  expect site_with().rules.spacing() is none
}

test "the team's stand-in values replace the usual one" {
  expect site_with().rules.no_reading_mm == [-9999]
  expect site_with(rules: `"no_reading_mm":[7999,-99.9]`).rules.no_reading_mm == [7999, -99.9]
}
