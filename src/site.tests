const one_marker = `{"name":"A","east_m":0,"north_m":0}`
const one_level = `{"name":"Watch","mm_per_day":2.5}`

fn site_with(markers: Str = one_marker, levels: Str = one_level, rules: Str = "") -> Site {
  Site.from_json(
    "\{\"name\":\"Hill\",\"markers\":[{markers}],\"levels\":[{levels}],\"rules\":\{{rules}}}"
  )
}

test "a rule that's left out takes its default" {
  site = site_with(rules: `"silent_after":"90m"`)
  expect site.rules.silent_after.duration() == 90m and site.rules.rising_readings == 4
  expect site.levels == [Level { name: "Watch", mm_per_day: 2.5 }]
}

test "a rule that's misspelled or makes no sense is refused" {
  rule = each(
    `"silent_afterr":"90m"`,
    `"rising_readings":1`,
    `"speed_window":"0s"`,
    `"speed_window":"49h"`,
    `"noise_mm_per_day":0`,
    `"noise_mm_per_day":9000000000000000`,
    `"neighbor_m":-1`,
    `"scatter_mm":0`,
    `"smoothing":"2h"`,
    `"scatter_mm":3,"smoothing":"24h1s"`,
    `"scatter_mm":3,"smoothing":"2500000h","speed_window":"2500000h"`,
    `"confirm_within":"2h"`,
  )
  expect site_with(rules: rule) fails json.Error { .. }
}

test "markers need names of their own" {
  markers = each("", "{one_marker},{one_marker}", one_marker.replace("A", " A"))
  expect site_with(markers: markers) fails json.Error { .. }
}

test "levels go from slowest to fastest" {
  levels = each(
    "",
    one_level + `,{"name":"Alert","mm_per_day":2.5}`,
    one_level + `,{"name":"Watch","mm_per_day":9}`,
  )
  expect site_with(levels: levels) fails json.Error { .. }
}

test "rises are spaced as the team wrote, and otherwise not at all" {
  expect site_with(rules: `"rise_spacing":"6h"`).rules.spacing() == 6h
  expect site_with().rules.spacing() is none
}

test "the team's stand-in values replace the usual one" {
  expect site_with().rules.no_reading_mm == [-9999]
  expect site_with(rules: `"no_reading_mm":[7999,-99.9]`).rules.no_reading_mm == [7999, -99.9]
}

fn site_with_prism(prism: Str, rules: Str = "", named: Str = "prism") -> Site {
  marker = one_marker.replace("}", ",\"instrument\":\"{named}\"}")
  Site.from_json(
    "\{\"name\":\"Hill\",\"markers\":[{marker},{one_marker.replace("A", "B")}],"
      + "\"levels\":[{one_level}],\"rules\":\{{rules}},\"instruments\":\{\"prism\":\{{prism}}}}"
  )
}

// Two values for each rule that a kind may set, neither of them its default.
const choices: List<(Text, Text, Text)> = [
  ("rising_readings", "5", "6"),
  ("rise_spacing", `"1h"`, `"2h"`),
  ("speed_window", `"3h"`, `"4h"`),
  ("sustained_after", `"100h"`, `"200h"`),
  ("silent_after", `"5h"`, `"6h"`),
  ("noise_mm_per_day", "0.5", "0.7"),
  ("reset_drop_mm", "20", "30"),
  ("no_reading_mm", "[7999]", "[]"),
  ("rain_mm", "40", "50"),
  ("rain_lag", `"7h"`, `"8h"`),
  ("scatter_mm", "1", "3"),
  ("smoothing", `"11h"`, `"12h"`),
  ("confirm_within", `"9h"`, `"10h"`),
]

test "rule by rule, a marker follows its kind, then the site, then the default" (
  is_set: [(Bool, Bool); 13],
) {
  var of_site: List<Text> = [`"neighbor_m":70`], of_kind = List<Text>(), expected = copy of_site
  for at, (rule, site_value, kind_value) in choices {
    (by_site, by_kind) = is_set[at]
    if by_site { of_site.push("\"{rule}\":{site_value}") }
    if by_kind { of_kind.push("\"{rule}\":{kind_value}") }
    if by_site or by_kind {
      expected.push("\"{rule}\":{if by_kind { kind_value } else { site_value }}")
    }
  }

  // The site's rules have to make sense by themselves, and so do the kind's once they're filled in.
  lacks_scatter = [of_site, expected].map(rules => {
    text = rules.join(",")
    not text.contains("scatter_mm")
      and (text.contains("smoothing") or text.contains("confirm_within"))
  })

  if lacks_scatter[0] {
    expect site_with_prism(of_kind.join(","), of_site.join(",")) fails json.Error { .. }
    return
  }

  if lacks_scatter[1] {
    expect site_with_prism(of_kind.join(","), of_site.join(",")) fails BadKind { kind: "prism", .. }
    return
  }

  site = site_with_prism(of_kind.join(","), of_site.join(","))
  expect site.rules_of(site.markers[0]) == site_with(rules: expected.join(",")).rules
  expect site.rules_of(site.markers[1]) == site_with(rules: of_site.join(",")).rules
}

test "a kind is checked against the site's rules, even if no marker names it" {
  expect site_with_prism(`"speed_window":"49h"`, `"sustained_after":"98h"`).instruments.size == 1
  expect site_with_prism(`"sustained_after":"50h"`, `"speed_window":"26h"`) fails BadKind {
    kind: "prism",
    ..,
  }

  unused =
    json.encode(site_with()).replace(`"instruments":{}`, `"instruments":{"gps":{"neighbor_m":9}}`)
  expect Site.from_json(unused) fails BadKind { kind: "gps", .. }
}

test "an empty list of earlier names is the same as none, and each has to be a name" {
  expect site_with(one_marker.replace("}", `,"formerly":[]}`)).markers == site_with().markers
  expect site_with(one_marker.replace("}", `,"formerly":["B "]}`)) fails json.Error { .. }
}
