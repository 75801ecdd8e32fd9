// Finds the long gaps in a marker's readings. Nothing tells what the ground did in one, so the
// marker has to be watched afresh before it can be calm.
import ./site { Rules }
import ./track { Reading }

pub spec fn is_outage(from: Moment, to: Moment, rules: Rules) -> Bool {
  to - from > rules.silent_after.duration() and to - from > rules.sustained_after.duration() / 2
}

// An outage ended at this time, and there has been none since. With no time, there's none at all.
pub spec fn ends_last_outage(back_at: Moment?, readings: [Reading], rules: Rules) -> Bool {
  is_last = every i in 1..readings.size {
    if is_outage(readings[i - 1].at, readings[i].at, rules) {
      back_at is some(back) and readings[i].at <= back
    }
  }

  is_last
    and if back_at is some(back) {
      any i in 1..readings.size {
        readings[i].at == back and is_outage(readings[i - 1].at, back, rules)
      }
    }
}

// Returns the time of the first reading after the latest outage.
pub fn end_of_last_outage(readings: [Reading], rules: Rules) -> Moment? {
  proved require track.are_sorted(readings)

  claim ends_last_outage(result, readings, rules)

  longest = max(rules.silent_after.duration(), rules.sustained_after.duration() / 2)
  for at in reverse 1..readings.size {
    if readings[at].at - readings[at - 1].at > longest { return readings[at].at }
  }

  none
}
