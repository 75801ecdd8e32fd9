// Draws values against time in Braille dots, with a strip of rain and a row of dates beneath.
import extra/tui { Frame, Style }
import ./rain { Rainfall }
import ./styles
import ./words

// A point whose value is above the chart is marked at its top edge.
pub data Point { at: Moment, value: F64 }

// `is_line` joins two points with a straight line, which is cut off at the chart's edges.
pub data Series { points: List<Point>, style: Style, is_line: Bool = false }

// An upright line at a time, with a label above it.
pub data Mark { at: Moment, label: Text, style: Style }

// Later series are drawn over earlier ones. A mark's label is left out if it would touch an earlier
// one's.
pub data Chart {
  from: Moment,
  to: Moment,
  low: F64,
  high: F64,
  series: List<Series>,
  marks: List<Mark>,
} where from < to and low < high

const axis_columns = 8
const columns_per_date = 16
const rain_bars = ["▁", "▂", "▃", "▄", "▅", "▆", "▇", "█"]

// A cell is two dots wide and four high. These are their bits in a Braille character.
const dot_bits: [[u32; 4]; 2] = [[0x01, 0x02, 0x04, 0x40], [0x08, 0x10, 0x20, 0x80]]
const blank_braille: u32 = 0x2800

// The cells inside the axes. A cell has one color, so it shows only the last series to touch it.
data Area { chart: read Chart, columns: Int, rows: Int }

fn Area.dot_column(self, at: Moment) -> Int? {
  if at < @chart.from or at > @chart.to { return none }
  share = (at - @chart.from).float_seconds() / (@chart.to - @chart.from).float_seconds()
  (share * F64(2 * @columns)).to_int_clamped(0, 2 * @columns - 1)
}

fn Area.dot_row(self, value: F64) -> Int? {
  if not (@chart.low <= value <= @chart.high) { return none }
  share = (@chart.high - value) / (@chart.high - @chart.low)
  (share * F64(4 * @rows)).to_int_clamped(0, 4 * @rows - 1)
}

// The time at the left edge of a column of dots.
fn Area.time_at(self, dot_column: Int) -> Moment {
  @chart.from + (@chart.to - @chart.from) / (2 * @columns) * dot_column
}

// One point for each column of dots that the line crosses.
fn Area.trace(self, ends: [Point]) -> List<Point> {
  [first, last] = ends else panic("a line has two ends")
  per_second = (last.value - first.value) / (last.at - first.at).float_seconds()
  List
    .filled_by(2 * @columns, dot => @time_at(dot) + (@time_at(1) - @chart.from) / 2)
    .filter(at => first.at <= at <= last.at)
    .map(at => Point { at, value: first.value + per_second * (at - first.at).float_seconds() })
    .filter(point => point.value <= @chart.high)
}

fn Area.draw_points(self, edit frame: Frame, points: [Point], style: Style) {
  var cells = List.filled(@columns * @rows, u32(0)), is_above = List.filled(@columns, false)
  for point in points {
    x = @dot_column(point.at) else continue
    if point.value > @chart.high { is_above[x / 2] = true }
    y = @dot_row(point.value) else continue
    cells[y / 4 * @columns + x / 2] |= dot_bits[x % 2][y % 4]
  }

  for column, above in is_above {
    if above { frame.put(axis_columns + column, 0, "^", styles.muted) }
  }

  for at, bits in cells {
    if bits == 0 { continue }
    glyph = Char.of(blank_braille + bits) else panic("it's in the Braille block")
    frame.put(axis_columns + at % @columns, at / @columns, "{glyph}", style)
  }
}

fn Area.draw_marks(self, edit frame: Frame, edit labels: Frame) {
  var taken = List<(Int, Int)>()  // where each label starts and ends
  for mark in @chart.marks {
    column = (@dot_column(mark.at) else continue) / 2
    for row in 0..@rows { frame.put(axis_columns + column, row, "┊", mark.style) }

    width = tui.display_width(mark.label)
    start = axis_columns + min(column - width / 2, @columns - width)
    if width > 0 and taken.all(((from, to)) => start + width < from or to < start) {
      labels.put(start, 0, mark.label, mark.style)
      taken.push((start, start + width))
    }
  }
}

fn Area.draw_scale(self, edit frame: Frame) {
  for row in 0..@rows { frame.put(axis_columns - 1, row, "│", styles.muted) }
  for (row, value) in [(0, @chart.high), (@rows - 1, @chart.low)] {
    label = value.to_fixed(if value.abs() < 1.0 { 3 } else if value.abs() < 100.0 { 2 } else { 0 })
    frame.put(0, row, "{label.pad_start(axis_columns - 1)}┤", styles.muted)
  }
}

// The label gives the depth that the tallest bar stands for.
fn Area.draw_rain(self, edit frame: Frame, falls: [Rainfall]) {
  depths = List.filled_by(@columns, column => {
    rain.total(falls, @time_at(2 * column), @time_at(2 * column + 2)).units
  })

  deepest = depths.max() else return
  label = "{deepest.ceil_div(1000)} mm"
  frame.put(0, @rows, "{label.pad_start(axis_columns - 1)}│", styles.rain)
  for column, depth in depths {
    if depth == 0 { continue }
    bar = rain_bars[(depth * rain_bars.size).ceil_div(deepest) - 1]
    frame.put(axis_columns + column, @rows, bar, styles.rain)
  }
}

fn Area.draw_dates(self, edit frame: Frame, now: Moment) {
  shows_times = @time_at(2 * columns_per_date) - @chart.from < 48h
  for column in 0..@columns by columns_per_date {
    at = @time_at(2 * column)
    label = "└{if shows_times { words.date_and_time(at, now) } else { words.date(at, now) }}"
    if column + label.char_count() <= @columns {
      frame.put(axis_columns + column, @rows + 1, label, styles.muted)
    }
  }
}

// The labels of the marks take the first row, and the rain and the dates take the last two.
pub fn Chart.draw(self, edit frame: Frame, falls: [Rainfall], now: Moment) {
  area = Area { chart: self, columns: frame.columns - axis_columns, rows: frame.rows - 3 }
  if area.columns < 2 or area.rows < 2 {
    return frame.put(0, 0, "There's no room for the chart.", styles.muted)
  }

  var body = Frame.new((frame.columns, frame.rows - 1))
  area.draw_scale(edit body)
  area.draw_rain(edit body, falls)
  area.draw_dates(edit body, now)
  area.draw_marks(edit body, edit frame)
  for series in @series {
    points = if series.is_line { area.trace(series.points) } else { series.points }
    area.draw_points(edit body, points, series.style)
  }

  frame.put_frame(0, 1, body)
}
