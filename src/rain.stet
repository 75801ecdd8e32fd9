// The rain gauge's record, as rain.csv gives it.
import ./feed { Feed, Refusal, Row }
import ./site { Millimeters }

// No gauge collects 10 m between two readings.
pub type Depth = Millimeters where 0 <= it <= 10_000

// The rain that fell since the reading before.
pub data Rainfall { at: Moment, depth: Depth }

pub type RainLog { pub readonly feed: Feed, falls: List<Rainfall> = [] }

pub fn RainLog.new() -> RainLog { RainLog { feed: Feed.new() } }

// Takes in the whole file as it is now.
pub fn RainLog.read(edit self, contents: [u8]) {
  if not @feed.is_continued_by(contents) { self = RainLog.new() }
  @feed.read(contents, ["time", "mm"], row => @falls.push(parse_row(row)))
}

fn parse_row(row: Row) -> Rainfall {
  [time, mm] = row.cells else panic("two columns were asked for")
  if row.damage is not none { fail Refusal.damaged }

  Rainfall {
    at: feed.parse_time(time) else fail Refusal.bad_time,
    depth: Depth.of(feed.parse_millimeters(mm)) else fail Refusal.out_of_range,
  }
}

// Of several rows for one time, the last counts, so that rain that's sent twice doesn't fall twice.
pub fn RainLog.in_order(self) -> List<Rainfall> {
  var falls = @falls.reversed()
  falls.sort_by(fall => fall.at)
  falls.dedup_by(fall => fall.at)
  falls
}

// Returns the rain that was recorded after `from`, up to `to`. `falls` has to be in order of time.
pub fn total(falls: [Rainfall], from: Moment, to: Moment) -> Millimeters {
  until_end = falls[..falls.partition_point(fall => fall.at <= to)]
  until_end[until_end.partition_point(fall => fall.at <= from)..].sum(fall => fall.depth)
}
