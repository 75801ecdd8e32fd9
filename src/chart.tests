import ./helpers { day }

fn drawn(series: List<Series>, marks: List<Mark> = [], falls: [Rainfall] = []) -> List<Text> {
  var frame = Frame.new((18, 5))
  chart = Chart { from: day(0), to: day(10), low: 0.0, high: 8.0, series, marks }
  chart.draw(edit frame, falls, day(0))
  frame.text().lines().map(line => copy line)
}

fn point(at: Int, value: F64) -> Point { Point { at: day(at), value } }

test "points, a mark and the rain share one time axis" {
  points = [point(-1, 4.0), point(0, 8.0), point(2, 9.0), point(5, 2.5), point(10, 0.0)]
  marks = [Mark { at: day(5), label: "now", style: Style {} }]
  falls = [Rainfall { at: day(5) + 1h, depth: 8 }, Rainfall { at: day(6) + 1h, depth: 1 }]
  expect drawn([Series { points, style: Style {} }], marks, falls) == [
    "            now",
    "   8.00┤⠁ ^  ┊",
    "  0.000┤     ⠂   ⢀",
    "   8 mm│     █▁",
    "        └1 Jan",
  ]
}

test "a line is cut off at the chart's edges" {
  line = Series { points: [point(-5, 28.0), point(9, 0.0)], style: Style {}, is_line: true }
  expect drawn([line])[1..3] == ["   8.00┤     ⠑⢄", "  0.000┤       ⠑⢄"]
}

test "onset doesn't run into now" {
  marks = [
    Mark { at: day(8), label: "now", style: Style {} },
    Mark { at: day(5), label: "onset", style: Style {} },
  ]
  expect drawn([], marks)[0].trim() == "now"
}

type Hours = Int where 0 <= it <= 240

test "wherever the marks fall, the first is labeled, and each label is whole and on its own" (
  times: [Hours; 5],
) {
  labels = ["now", "onset", "", "reset", "reset"]
  marks = List.filled_by(5, at => Mark {
    at: day(0) + 1h * times[at],
    label: labels[at],
    style: Style {},
  })

  shown = drawn([], marks)[0]
  expect shown.words().has("now") and shown.words().all(word => labels.has(word))

  // A label that has room isn't left out.
  if (times[0] - times[1]).abs() >= 200 { expect shown.words().has("onset") }
}
