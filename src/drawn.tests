// What the tests with generated inputs draw their readings from.
import ./helpers { hour }
import ./site { Millimeters }
import ./track { Reading }

// Half of the window is 12 hours, so after a reset these give both partial speeds and full ones.
pub table Wait | hours: Int {
  brief        | 1
  half_window  | 12
  long         | 30
}

pub table Pace | microns_per_hour: Int {
  still        | 0
  creep        | 40
  watch        | 125
  alarm        | 2500
}

pub type Move = Int where 1 <= it <= 9_000

// Adds a reading that comes so long after the last, and is so many microns further on.
pub fn with_step(
  readings: [Reading],
  wait: Duration,
  microns: Int,
  is_reset: Bool = false,
) -> List<Reading> {
  last = readings[readings.size - 1]
  position = last.position + Millimeters.units(microns)
  readings + [Reading { at: last.at + wait, position, is_reset }]
}

// Each of these is the wait for a reading, how many microns it grows by, and if it's a reset.
pub fn growing(rows: [(Wait, Move, Bool)]) -> List<Reading> {
  var readings: List<Reading> = [Reading { at: hour(0), position: 0 }]
  for (wait, microns, is_reset) in rows {
    readings = with_step(readings, 1h * wait.hours, microns, is_reset)
  }

  readings
}
