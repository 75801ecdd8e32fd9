import time { NanoDuration }
import ./helpers { hour }

type Hours = Int where 1 <= it <= 30

fn speed_of(mm_per_day: MmPerDay, is_partial: Bool = false) -> Speed {
  Speed { read_at: hour(0), centered_at: hour(0), mm_per_day, is_partial }
}

test "means match a count that starts afresh at each speed" (
  rows: List<(Hours, i16, u8, Bool)>,
  span: Hours,
) {
  var plain = List<Speed>(), expected = List<Speed?>(), at = hour(0)
  for (wait, microns, lag, is_partial) in rows {
    at += 1h * wait
    plain.push(Speed {
      read_at: at,
      centered_at: at - 1m * lag,
      mm_per_day: MmPerDay.units(microns),
      is_partial,
    })

    full = plain.filter(one => not one.is_partial)
    recent = full.filter(one => one.read_at > at - 1h * span)
    expected.push(
      if is_partial or recent.size == full.size {
        none
      } else {
        Speed {
          read_at: at,
          centered_at: Moment.from_seconds(
            recent.sum(one => one.centered_at.seconds()) / recent.size
          ),
          mm_per_day: MmPerDay.units(recent.sum(one => one.mm_per_day.units) / recent.size),
        }
      }
    )
  }

  expect means(plain, 1h * span) == expected
}

const watch_level = Level { name: "Watch", mm_per_day: 3 }

test "a plain speed counts once it's past a level by twice the scatter per window" {
  (window, enough) = each((24h, MmPerDay.units(9000)), (12h, MmPerDay.units(15_000)))
  rules = Rules { scatter_mm: 3, speed_window: NanoDuration.of(window) }
  (sign, mean) = (each(1, -1), each(speed_of(0.5), none))
  is_partial = mean is none and each(true, false)
  expect lamp.reaches(for_levels(speed_of(enough * sign, is_partial), mean, rules), watch_level)
  expect not lamp.reaches(
    for_levels(speed_of((enough - 0.001) * sign, is_partial), mean, rules),
    watch_level,
  )
}

test "a smoothed speed counts as it is, however large the scatter" {
  rules = Rules { scatter_mm: each(3, 9_000_000_000_000_000) }
  expect lamp.reaches(for_levels(speed_of(0), speed_of(each(3, -3)), rules), watch_level)
  expect not lamp.reaches(for_levels(speed_of(8), speed_of(2.999), rules), watch_level)
}
