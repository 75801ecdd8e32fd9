// What several files of tests share.

// The start of 2027, plus some hours.
pub fn hour(count: Int) -> Moment { Moment.from_seconds(1_798_761_600) + 1h * count }
