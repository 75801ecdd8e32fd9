import ./helpers { day, failing_on_day_40, pulse, simulated_readings, test_site }
import ./lamp { Lamp }
import ./rain { Rainfall }

type Ground =
  | still
  | creep
  | fast_creep
  | rained_on
  | just_rising
  | failing
  | failed_long_ago
  | lost

// A marker as it stands on day 36.
fn watch_on(ground: Ground, marker: Marker) -> Watch {
  days = match ground {
    :failed_long_ago => 16
    :lost => 35
    else => 36
  }

  readings = simulated_readings(days, ground_speed: at => match ground {
    :still => 0.0
    :creep | :lost => 1.0
    :fast_creep => 2.5
    :rained_on => 1.0 + pulse(at, 33.0, 6.0)
    :just_rising => 1.0 + pulse(at, 35.0, 6.0)
    :failing => failing_on_day_40(at)
    :failed_long_ago => failing_on_day_40(at + 20.0)
  })

  var watch = Watch.new(marker, Rules {}, Lamp.new())
  watch.assess(readings, [Rainfall { at: day(33), depth: 40 }], test_site().levels, day(36))
  watch
}

// A, B and C are a chain of neighbors, and D is far away.
fn slope(grounds: [Ground; 4]) -> (List<Group>, Verdict) {
  watches = List.filled_by(4, at => watch_on(grounds[at], test_site().markers[at]))
  groups = find(watches, day(36), Rules {})
  (groups, verdict(watches, groups, day(36)))
}

test "acceleration is shared along a chain of neighbors, and no further" {
  expect slope([:failing, :failing, :failing, :failing]) == ([[0, 1, 2]], :shared([0, 1, 2]))
  expect slope([:failing, :creep, :failing, :failing]) == ([], :isolated([0, 2, 3]))
}

test "a neighbor that has only begun to rise is grouped, but doesn't make it shared" {
  expect slope([:failing, :just_rising, :still, :still]) == ([[0, 1]], :isolated([0]))
  expect slope([:just_rising, :just_rising, :still, :lost]) == ([[0, 1]], :too_early([0, 1]))
}

test "creep and responses to rain are grouped, and aren't acceleration" {
  expect slope([:creep, :creep, :fast_creep, :creep]) == ([[0, 1]], :not_accelerating)
  expect slope([:creep, :rained_on, :rained_on, :still]) == ([[1, 2]], :not_accelerating)
  expect slope([:still, :still, :still, :still]) == ([], :not_accelerating)
}

test "one silent marker withholds the all clear" {
  expect slope([:creep, :lost, :creep, :creep]) == ([], :unknown([1]))
}

test "a marker that's lost while accelerating stays in its group" {
  watches = List.filled_by(2, at => watch_on(:failing, test_site().markers[at]))
  expect find(watches, day(50), Rules {}) == [[0, 1]]
}

test "acceleration at different times isn't shared" {
  expect slope([:failed_long_ago, :failing, :still, :still]) == ([], :isolated([0, 1]))
}

type Place = Int where 0 <= it <= 15

test "groups are just the chains of neighbors" (places: [(Place, Place); 6]) {
  markers = places.map(((x, y)) => Marker { name: "M", east_m: F64(x * 10), north_m: F64(y * 10) })
  groups = find(markers.map(marker => watch_on(:creep, marker)), day(36), Rules {})
  for start in 0..6 {
    var reached: List<Size> = [start]
    for _ in 0..6 {
      for other, (x, y) in places {
        if reached.any(at => (places[at].0 - x).pow(2) + (places[at].1 - y).pow(2) <= 25) {
          reached.push_unique(other)
        }
      }
    }

    expect groups.filter(group => group.has(start))
      == if reached.size == 1 { [] } else { [reached.sorted()] }
  }
}

test "neighbors are as close as the team says, in a straight line" (
  a: (i8, i8),
  b: (i8, i8),
  limit: u8,
) {
  markers = [a, b].map(((x, y)) => Marker { name: "M", east_m: F64(x), north_m: F64(y) })
  squared = (Int(a.0) - b.0).pow(2) + (Int(a.1) - b.1).pow(2)
  expect are_neighbors(markers[0], markers[1], Rules { neighbor_m: F64(limit) })
    == (squared <= Int(limit).pow(2))
}
