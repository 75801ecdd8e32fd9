// A marker's speeds, in each of the forms that are needed. Whether they're smoothed is settled
// here.
import ./site { Rules }
import ./smoothing
import ./speed { Speed }
import ./track { Step }

pub type Estimates { pub readonly plain: List<Speed>, smoothed: Smoothed? }

// Each list has an item for each plain speed.
data Smoothed { means: List<Speed?>, for_levels: List<Speed> }

pub spec fn Estimates.means(self) -> [Speed?] {
  if @smoothed is some(smoothed) { smoothed.means } else { [] }
}

pub fn Estimates.new(steps: [Step], rules: Rules) -> Estimates {
  proved require track.are_in_order(steps)

  plain = speed.speeds(steps, rules.speed_window.duration())
  span = rules.smoothing else return Estimates { plain, smoothed: none }
  means = smoothing.means(plain, span.duration())
  for_levels = smoothing.all_for_levels(plain, means, rules)
  Estimates { plain, smoothed: Smoothed { means, for_levels } }
}

// The speeds that levels go by, one for each step.
pub fn Estimates.for_levels(self) -> [Speed] {
  if @smoothed is some(smoothed) { smoothed.for_levels } else { @plain }
}

// The speeds that states, dates and groups go by. None of them is partial.
pub fn Estimates.for_trend(self) -> List<Speed> {
  if @smoothed is some(smoothed) { smoothed.means.filter_map(mean => mean) } else { @full_plain() }
}

pub fn Estimates.full_plain(self) -> List<Speed> { @plain.filter(speed => not speed.is_partial) }

// The speed at the latest step, which is the one that the table shows.
pub fn Estimates.latest(self) -> Speed? {
  if @smoothed is some(smoothed) { smoothed.means.last() else none } else { @plain.last() }
}
