// Groups neighbors that move together, and answers the question for the slope as a whole.
import graph
import ./site { Marker, MmPerDay, Rules }
import ./watch { Watch }

// Two or more markers, by their indexes, each of which moves together with a neighbor among them.
pub type Group = List<Size>

type Motion = speeding_up(from: Moment, to: Moment) | falling_back | creeping(MmPerDay)

// A marker that was speeding up still counts once it's silent, since the slide may have taken it.
fn motion(watch: Watch, now: Moment) -> Motion? {
  latest = try watch.speeds.last()
  is_current = watch.condition(now) is :measured(_)
  match try watch.trend?.behavior {
    :rising | :accelerating | :paused => :speeding_up(try watch.onset(), latest.read_at)
    :rain_response | :slowing if is_current => :falling_back
    :steady if is_current and latest.mm_per_day > watch.rules.noise_mm_per_day =>
      :creeping(latest.mm_per_day)
    else => none
  }
}

fn Motion.matches(self, other: Motion) -> Bool {
  match self {
    :speeding_up(from, to) => other is :speeding_up(start, end) and from <= end and start <= to
    :falling_back => other is :falling_back
    :creeping(speed) => other is :creeping(beside) and max(speed, beside) <= 2 * min(speed, beside)
  }
}

fn are_neighbors(a: Marker, b: Marker, rules: Rules) -> Bool {
  (a.east_m - b.east_m).hypot(a.north_m - b.north_m) <= rules.neighbor_m
}

// Both are speeding up over the same time, both are falling back, or both creep faster than
// their own noise and within a factor of two.
spec fn move_together(a: Watch, b: Watch, now: Moment) -> Bool {
  (some(a_trend), some(b_trend)) = (a.trend, b.trend) else return false
  (some(a_last), some(b_last)) = (a.speeds.last(), b.speeds.last()) else return false
  if a.is_speeding_up() and b.is_speeding_up() {
    return a.speeds[a_trend.began].centered_at <= b_last.read_at
      and b.speeds[b_trend.began].centered_at <= a_last.read_at
  }

  are_current = a.is_reporting(now)
    and a.has_recent_speed(now)
    and b.is_reporting(now)
    and b.has_recent_speed(now)
  slower = min(a_last.mm_per_day, b_last.mm_per_day)
  are_current and match (a_trend.behavior, b_trend.behavior) {
    (:rain_response | :slowing, :rain_response | :slowing) => true
    (:steady, :steady) => a_last.mm_per_day > a.rules.noise_mm_per_day
      and b_last.mm_per_day > b.rules.noise_mm_per_day
      and max(a_last.mm_per_day, b_last.mm_per_day).units <= 2 * slower.units
    else => false
  }
}

// The markers at these two indexes are neighbors that move together.
pub spec fn are_linked(watches: [Watch], a: Int, b: Int, now: Moment, rules: Rules) -> Bool {
  opaque
  0 <= b < a < watches.size
    and are_neighbors(watches[a].marker, watches[b].marker, rules)
    and move_together(watches[a], watches[b], now)
}

// No link leads from a marker in `side` to one outside it.
spec fn is_cut_off(side: [Int], watches: [Watch], now: Moment, rules: Rules) -> Bool {
  every a in 0..watches.size {
    every b in 0..a {
      if are_linked(watches, a, b, now, rules) { side.has(a) == side.has(b) }
    }
  }
}

// Each lists two or more of `count` markers, and no marker is listed twice.
pub spec fn are_separate(groups: [Group], count: Int) -> Bool {
  every i, group in groups {
    group.size >= 2
      and (every at in group { at < count })
      and (every k in 0..group.size {
        every j in 0..k { group[j] < group[k] }
      })
      and every j in 0..i {
        every at in group { not groups[j].has(at) }
      }
  }
}

// A group is a chain: it can't be split without parting two neighbors that move together. And any
// two of those are in one group.
pub spec fn are_groups_of(groups: [Group], watches: [Watch], now: Moment, rules: Rules) -> Bool {
  are_chains = every side: List<Int> {
    if is_cut_off(side, watches, now, rules) {
      every group in groups {
        every a in group {
          every b in group { side.has(a) == side.has(b) }
        }
      }
    }
  }

  are_whole = every a in 0..watches.size {
    every b in 0..a {
      if are_linked(watches, a, b, now, rules) {
        any group in groups { group.has(a) and group.has(b) }
      }
    }
  }

  are_separate(groups, watches.size) and are_chains and are_whole
}

// A marker with no link could be split from the rest of its group.
pub proof fn has_link(
  groups: [Group],
  watches: [Watch],
  now: Moment,
  rules: Rules,
  group: Group,
  at: Size,
) {
  require are_groups_of(groups, watches, now, rules), groups.has(group), group.has(at)

  claim any other in group {
    are_linked(watches, max(at, other), min(at, other), now, rules)
  }

  prove not is_cut_off([at], watches, now, rules) by { prove group[0] != group[1] }
}

// Groups don't depend on the lamps.
pub proof fn lamps_part_nothing(
  groups: [Group],
  before: [Watch],
  after: [Watch],
  now: Moment,
  rules: Rules,
) {
  require are_groups_of(groups, before, now, rules), before.size == after.size
  require every at in 0..after.size { after[at].differs_only_in_lamp(before[at]) }

  claim are_groups_of(groups, after, now, rules)

  prove every a in 0..after.size {
    every b in 0..a {
      are_linked(before, a, b, now, rules) == are_linked(after, a, b, now, rules)
    }
  }
}

// Returns the groups in the order of their first markers. `rules` are the site's, which say who is
// a neighbor.
pub fn find(watches: [Watch], now: Moment, rules: Rules) -> List<Group> {
  claim are_groups_of(result, watches, now, rules)

  gather(roots(watches, now, rules))
}

// Returns a number for each marker, which it shares with those of its group.
fn roots(watches: [Watch], now: Moment, rules: Rules) -> List<Size> {
  claim result.size == watches.size
  claim every a in 0..watches.size {
    every b in 0..a {
      if are_linked(watches, a, b, now, rules) { result[a] == result[b] }
    }
  }

  claim every side: List<Int> {
    if is_cut_off(side, watches, now, rules) {
      every at in 0..watches.size { side.has(at) == side.has(result[at]) }
    }
  }

  motions = watches.map(watch => motion(watch, now))
  var joined = graph.UnionFind.new()
  for a, watch in watches {
    for b in 0..a {
      invariant joins_only_links(joined, watches, now, rules)
      invariant every x in 0..a { joins_links_of(joined, x, x, watches, now, rules) }
      invariant joins_links_of(joined, a, b, watches, now, rules)

      is_linked = motions[a] is some(mine)
        and motions[b] is some(theirs)
        and mine.matches(theirs)
        and are_neighbors(watch.marker, watches[b].marker, rules)
      prove is_linked == are_linked(watches, a, b, now, rules)
      if is_linked { _ = joined.union(a, b) }
    }
  }

  var found = List<Size>()
  spec settled = joined
  for at in 0..watches.size {
    invariant every k: Int { joined.smallest_in_set(k) == settled.smallest_in_set(k) }
    invariant found.size == at and every k in 0..at { found[k] == settled.smallest_in_set(k) }

    found.push(joined.find(at))
  }

  found
}

spec fn joins_only_links(
  joined: graph.UnionFind,
  watches: [Watch],
  now: Moment,
  rules: Rules,
) -> Bool {
  every side: List<Int> {
    if is_cut_off(side, watches, now, rules) {
      every at in 0..watches.size { side.has(at) == side.has(joined.smallest_in_set(at)) }
    }
  }
}

spec fn joins_links_of(
  joined: graph.UnionFind,
  a: Int,
  until: Int,
  watches: [Watch],
  now: Moment,
  rules: Rules,
) -> Bool {
  every b in 0..until {
    if are_linked(watches, a, b, now, rules) {
      joined.smallest_in_set(a) == joined.smallest_in_set(b)
    }
  }
}

// Lists the indexes that have the same root, wherever there are two or more.
fn gather(roots: [Size]) -> List<Group> {
  claim are_separate(result, roots.size)
  claim every group in result {
    every a in group {
      every b in group { roots[a] == roots[b] }
    }
  }

  claim every a in 0..roots.size {
    every b in 0..a {
      if roots[a] == roots[b] {
        any group in result { group.has(a) and group.has(b) }
      }
    }
  }

  var by_root = Map<Size, Group>()
  for at, root in roots {
    invariant every key, group in by_root {
      (every member in group { member < at and roots[member] == key })
        and every k in 0..group.size {
          every j in 0..k { group[j] < group[k] }
        }
    }

    invariant every done in 0..at { by_root.get(roots[done]) is some(group) and group.has(done) }

    by_root.get_or_insert(root, []).push(at)
  }

  by_root.values().filter(group => group.size >= 2)
}

// From the most urgent to the least. Each case lists the markers that it's about.
pub type Verdict =
  | shared(List<Size>)     // sustained acceleration, at two or more markers of one group
  | isolated(List<Size>)   // sustained acceleration that no neighbor shares
  | too_early(List<Size>)  // a rise that's not yet sustained, or has paused
  // markers that are silent, have no speed, or are too new, uphill or unsettled
  | unknown(List<Size>)
  | not_accelerating

fn is_accelerating(watch: Watch) -> Bool { watch.trend?.behavior == :accelerating }

pub fn indexes_where(watches: [Watch], test: fn(Watch) -> Bool) -> List<Size> {
  claim result.is_empty() == every watch in watches { not test(watch) }

  var found = List<Size>()
  for at, watch in watches {
    if test(watch) { found.push(at) }
  }

  found
}

// This marker is accelerating, and so is another of its group.
pub spec fn shares_acceleration(at: Int, watches: [Watch], groups: [Group]) -> Bool {
  any group in groups {
    any other in group {
      group.has(at) and other != at and accelerates(at, watches) and accelerates(other, watches)
    }
  }
}

spec fn accelerates(at: Int, watches: [Watch]) -> Bool {
  0 <= at < watches.size and watches[at].trend?.behavior is some(:accelerating)
}

// "YES" names just the markers that share acceleration, and is the answer if there are any.
pub spec fn is_yes_right(answer: Verdict, watches: [Watch], groups: [Group]) -> Bool {
  :shared(named) = answer
    else return every at in 0..watches.size { not shares_acceleration(at, watches, groups) }
  named.size > 0
    and (every at in named { shares_acceleration(at, watches, groups) })
    and every at in 0..watches.size {
      if shares_acceleration(at, watches, groups) { named.has(at) }
    }
}

// The slope is given the all clear just if every marker is reporting, is settled, and is known not
// to be speeding up.
pub spec fn is_all_clear(watches: [Watch], now: Moment) -> Bool {
  every watch in watches {
    watch.is_reporting(now)
      and watch.has_recent_speed(now)
      and not watch.is_unsettled()
      and watch.trend?.behavior is some(:steady | :rain_response | :slowing)
  }
}

// Returns the accelerating markers of a group, unless there's just one.
fn sharers(group: Group, watches: [Watch]) -> List<Size> {
  proved require every k in 0..group.size {
    every j in 0..k { group[j] < group[k] }
  }

  claim every at in result {
    group.has(at)
      and accelerates(at, watches)
      and any other in group { other != at and accelerates(other, watches) }
  }

  claim every at in group {
    every other in group {
      if other != at and accelerates(at, watches) and accelerates(other, watches) { result.has(at) }
    }
  }

  members = group.filter(at => is_accelerating(watches[at]))
  prove if members.size >= 2 { members[0] != members[1] }
  if members.size >= 2 { members } else { [] }
}

pub fn verdict(watches: [Watch], groups: [Group], now: Moment) -> Verdict {
  proved require are_separate(groups, watches.size)

  claim is_yes_right(result, watches, groups)
  claim (result is :not_accelerating) == is_all_clear(watches, now)

  // Acceleration is never left out of the answer.
  claim (result is :shared(_) | :isolated(_))
    == any at in 0..watches.size { accelerates(at, watches) }

  var shared = List<Size>()
  for done, group in groups {
    invariant every at in 0..watches.size {
      if shares_acceleration(at, watches, groups[..done]) { shared.has(at) }
    }

    shared += sharers(group, watches)
  }

  if not shared.is_empty() { return :shared(shared) }

  accelerating = indexes_where(watches, is_accelerating)
  if not accelerating.is_empty() { return :isolated(accelerating) }

  rising = indexes_where(watches, watch => watch.is_speeding_up())
  if not rising.is_empty() { return :too_early(rising) }

  in_doubt = indexes_where(watches, watch => {
    watch.is_unsettled()
      or watch.condition(now) is not :measured(:steady | :rain_response | :slowing)
  })

  if in_doubt.is_empty() { :not_accelerating } else { :unknown(in_doubt) }
}
