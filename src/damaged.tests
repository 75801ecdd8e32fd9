import time
import ./harness { Screen }
import ./helpers { creep, day, hour, movement_csv, pair_site }
import ./movement { MovementLog, contents_of, line_of }
import ./track

// Some are the ends of others, and of the times, numbers and notes on a line.
table Label | text: Str {
  short     | "P1"
  longer    | "SP1"
  words     | "Upper P1"
  digit     | "1"
  digits    | "11"
  zone      | "Z"
}

type Flaw = extra_cell | note_about(Label) | stray_quote | after_torn_row(Label, kept_cells: u8)

// Every marker slips 60 mm across the line. The row of a reset is written onto a torn one that has
// lost some whole cells, and so ends in the last that it kept.
test "a damaged line resets just the markers whose rows are on it" (
  reset: Label,
  flaw: Flaw,
  zero: Label,
) {
  (is_swapped, when) = (each(false, true), time.format(hour(1)))
  mm = if zero is :digit | :digits { zero.text } else { "0.1" }
  row = line_of(when, reset.text, "{mm},reset", is_swapped)
  var line = "", torn: Label? = none
  match flaw {
    :extra_cell => line = "{row},new wire"
    :note_about(other) => line = "{row},new wire like {other.text}"
    :stray_quote => line = "\"{row}"
    :after_torn_row(other, kept_cells) => {
      cells = line_of(when, other.text, "7.25,", is_swapped).split(',').map(cell => copy cell)
      (line, torn) = (cells[..3 + kept_cells % 2].join(",") + row, other)
    }
  }

  var contents = "{line_of("time", "marker", "mm,event", is_swapped)}\n"
  for at in [0, 2] {
    for label in Label.all {
      contents.add("{line_of(time.format(hour(at)), label.text, "{30 * at}", is_swapped)}\n")
    }

    if at == 0 { contents.add("{line}\n") }
  }

  var log = MovementLog.new(Label.all.map(label => ([copy label.text], [])))
  log.read(contents)
  expect log.feed.refused.size == 1
  for label in Label.all {
    // "7.2511" may be 7.25 and the marker 11, or 7.251 and the marker 1.
    is_in_doubt = is_swapped and line.contains("7.2511,") and label is :digit
    is_reset = label == reset or label == torn or is_in_doubt
    moves = track.steps(log.readings(label.text), 10).map(step => step.distance.units)
    expect (label, moves) == (label, if is_reset { [] } else { [60_000] })
  }
}

test "a reset on the end of a torn row is honored though its time is mistyped too" {
  name = each("A", "1")
  var log = MovementLog.new([([name], []), (["B"], [])])
  log.read(
    "marker,time,mm,event\n{name},{hour(0)},0\nB,{hour(1)},7.2{name},noon,500,reset\n{name},{hour(2)},500\n"
  )
  expect track.steps(log.readings(name), 10).is_empty()
}

test "a reset row with its cells out of place isn't one for a marker that's named like its mm" {
  var log = MovementLog.new([(["1"], []), (["11"], [])])
  log.read(contents_of([
    "0,1,0",
    each("1,11,1,,reset", "1,11,0,1,reset", "1,11,1,1,reset"),
    "2,1,60",
  ]))
  expect track.steps(log.readings("1"), 10).size == 1
}

test "a damaged reset row doesn't hide a slip at a marker whose name is the end of its own" {
  (slipped, reset) = each(("P1", "SP1"), ("Scarp 1", "Upper Scarp 1"), ("1", "11"), ("P1", "Q2"))
  earlier = copy creep()[..160]
  rows = movement_csv([(slipped, earlier), (reset, earlier)])
    + "{day(40) - 3h},{reset},0,reset,new wire\n{day(40)},{slipped},160,\n{day(40)},{reset},0.06,\n"

  var screen = Screen(rows, day(40) + 1m, pair_site(slipped, reset))
  text = screen.prose()
  expect text.contains("TOO EARLY TO TELL.") and text.contains("1 not used.")
  expect text.contains(" {slipped} ! Close rising 60.48 ")
    and text.contains(" {reset} calm steady 0.48 ")
}
