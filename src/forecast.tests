import ./helpers { day, failing_on_day_40, simulated_speeds }
import ./site { Rules }
import ./trend

fn daily(values: [Int]) -> List<Speed> {
  List.filled_by(values.size, at => Speed {
    read_at: day(at),
    centered_at: day(at),
    mm_per_day: MmPerDay.units(values[at] * 1000),
  })
}

test "a straight line of reciprocals points to its own zero over every span" {
  // These are 2520 / (9 - day).
  :dated(range, fits) = project(daily([280, 315, 360, 420, 504, 630, 840, 1260, 2520]), 0, 2)
    else panic("there's no date")
  expect fits.map(fit => fit.count) == [9, 7, 5, 3]
  expect (range.earliest - day(9)).abs() < 1s and (range.latest - day(9)).abs() < 1s
  expect fits.all(fit => fit.r_squared > 0.999_999)
}

test "one rise too few, a tie or a dip gives no date" {
  expect project(daily([5, 1, 2, 3, 4]), 1, 4) == :too_few_rises(3)
  expect project(daily([1, 2, 3, 4]), 0, 4) == :too_few_rises(3)
  expect project(daily([1, 2, 3, 4, 5, 5]), 0, 4) == :too_few_rises(0)
  expect project(daily([1, 2, 3, 4, 5, 4, 9]), 0, 4) == :too_few_rises(1)
  expect project(daily([1, 2, 3, 4, 5]), 0, 4) is :dated(_, _)
}

test "a marker that's only just moving downhill gives no date" {
  expect project(daily([-5, -4, -3, -2, -1]), 0, 4) == :no_line_falls
  expect project(daily([-1, 0, 1, 2, 3]), 0, 4) == :no_line_falls
}

test "noisy readings of a failing slope point to the right day" (seed: u8) {
  speeds = simulated_speeds(36, 6, 0.02, seed, failing_on_day_40)
  began = trend.classify(speeds, [], Rules {}).began
  :dated(range, fits) = project(speeds, began, 4) else panic("there's no date")
  expect fits.size == 4 and day(39) < range.earliest <= range.latest < day(41)
}

test "a trend that bends gives a range, with its latest part the soonest" {
  :dated(range, fits) =
    project(daily([10, 11, 12, 13, 14, 16, 20, 30, 90]), 0, 2) else panic("there's no date")
  expect fits[0].zero_at() == range.latest and fits[3].zero_at() == range.earliest
  expect range.latest - range.earliest > 2h
}

test "any dates cover their lines, and come after their spans begin" (values: List<i8>) {
  if values.is_empty() { return }
  if project(daily(values.map(value => Int(value))), 0, 2) is :dated(range, fits) {
    for fit in fits {
      if fit.zero_at() is some(at) {
        expect range.earliest <= at <= range.latest and at > fit.from
      }
    }
  }
}

test "with a spacing, rises are counted over readings that far apart, back from the latest" {
  speeds = daily([9, 1, 5, 2, 9, 3, 4])
  expect spaced(speeds, 48h) == [speeds[0], speeds[2], speeds[4], speeds[6]]
  expect project(speeds, 0, 2, 48h) == :too_few_rises(0)
  expect project(speeds, 0, 2, 48h + 1s) == :too_few_rises(1)
  expect project(daily([1, 9, 2, 1, 4]), 0, 2, 48h) is not :too_few_rises(_)
}

test "a spacing keeps the date through frequent, noisy readings" {
  speeds = simulated_speeds(36, 1, 0.02, 1, failing_on_day_40)
  counts = List.filled_by(48, back => speeds.size - back)
  expect counts.any(count => project(speeds[..count], 480, 4) is :too_few_rises(_))
  expect counts.all(count => project(speeds[..count], 480, 4, 6h) is :dated(_, _))
}
