// The rain gauge's record.
import ./site { Millimeters }

// No gauge collects 10 m between two readings.
pub type Depth = Millimeters where 0 <= it <= 10_000

// The rain that fell since the reading before.
pub data Rainfall { at: Moment, depth: Depth }

// Returns the rain that was recorded after `from`, up to `to`. `falls` has to be in order of time.
pub fn total(falls: [Rainfall], from: Moment, to: Moment) -> Millimeters {
  until_end = falls[..falls.partition_point(fall => fall.at <= to)]
  Millimeters.units(
    until_end[until_end.partition_point(fall => fall.at <= from)..].sum(fall => fall.depth.units)
  )
}
