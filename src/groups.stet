// Groups neighbors that move together, and answers the question for the slope as a whole.
import graph
import ./site { Marker, MmPerDay, Rules }
import ./watch { Watch }

// Two or more markers, by their indexes, each of which moves together with a neighbor among them.
pub type Group = List<Size>

type Motion = speeding_up(from: Moment, to: Moment) | falling_back | creeping(MmPerDay)

// A marker that was speeding up still counts once it's silent, since the slide may have taken it.
fn motion(watch: Watch, now: Moment, rules: Rules) -> Motion? {
  latest = try watch.speeds.last()
  is_current = watch.condition(now, rules) is :measured(_)
  match try watch.trend?.behavior {
    :rising | :accelerating | :paused => :speeding_up(try watch.onset(), latest.read_at)
    :rain_response | :slowing if is_current => :falling_back
    :steady if is_current and latest.mm_per_day > rules.noise_mm_per_day =>
      :creeping(latest.mm_per_day)
    else => none
  }
}

fn Motion.matches(self, other: Motion) -> Bool {
  match self {
    :speeding_up(from, to) => other is :speeding_up(start, end) and from <= end and start <= to
    :falling_back => other is :falling_back
    :creeping(speed) => other is :creeping(beside) and max(speed, beside) <= 2 * min(speed, beside)
  }
}

fn are_neighbors(a: Marker, b: Marker, rules: Rules) -> Bool {
  (a.east_m - b.east_m).hypot(a.north_m - b.north_m) <= rules.neighbor_m
}

// Returns the groups in the order of their first markers.
pub fn find(watches: [Watch], now: Moment, rules: Rules) -> List<Group> {
  motions = watches.map(watch => motion(watch, now, rules))
  var joined = graph.UnionFind.new()
  for a, watch in watches {
    mine = motions[a] else continue
    for b in 0..a {
      if motions[b] is some(theirs)
          and mine.matches(theirs)
          and are_neighbors(watch.marker, watches[b].marker, rules) {
        _ = joined.union(a, b)
      }
    }
  }

  var by_root = Map<Size, Group>()
  for at in 0..watches.size { by_root.get_or_insert(joined.find(at), []).push(at) }
  by_root.values().filter(group => group.size >= 2)
}

// From the most urgent to the least. Each case lists the markers that it's about.
pub type Verdict =
  | shared(List<Size>)     // sustained acceleration, at two or more markers of one group
  | isolated(List<Size>)   // sustained acceleration that no neighbor shares
  | too_early(List<Size>)  // a rise that's not yet sustained, or has paused
  | unknown(List<Size>)    // markers that are silent or have no speed
  | not_accelerating

fn is_accelerating(watch: Watch) -> Bool { watch.trend?.behavior == :accelerating }

fn indexes_where(watches: [Watch], test: fn(Watch) -> Bool) -> List<Size> {
  claim result.is_empty() == every watch in watches { not test(watch) }

  var found = List<Size>()
  for at, watch in watches {
    if test(watch) { found.push(at) }
  }

  found
}

pub fn verdict(watches: [Watch], groups: [Group], now: Moment, rules: Rules) -> Verdict {
  // The slope is never given the all clear while one marker is silent, or speeding up.
  claim if result is :not_accelerating {
    every watch in watches {
      watch.is_reporting(now, rules) and not watch.is_speeding_up()
    }
  }

  shared = groups
    .map(group => group.filter(at => is_accelerating(watches[at])))
    .filter(members => members.size >= 2)
  if not shared.is_empty() { return :shared(shared.flat_map(members => members)) }

  accelerating = indexes_where(watches, is_accelerating)
  if not accelerating.is_empty() { return :isolated(accelerating) }

  rising = indexes_where(watches, watch => watch.is_speeding_up())
  if not rising.is_empty() { return :too_early(rising) }

  unheard = indexes_where(watches, watch => watch.condition(now, rules) is not :measured(_))
  if unheard.is_empty() { :not_accelerating } else { :unknown(unheard) }
}
