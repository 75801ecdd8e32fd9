// These also cover what feed.stet does for both files.
import ./feed { Refused }
import ./helpers { hour }

fn log_of(contents: [u8]) -> RainLog {
  var log = RainLog.new()
  log.read(contents)
  log
}

test "rows are put in order, and a repeated time counts once" {
  falls = log_of(
    "time,mm\n2027-01-01T02:00:00Z,1\n2027-01-01T02:00:00+01:00,4\n2027-01-01T02:00:00Z,2\n"
  ).in_order()
  expect falls == [Rainfall { at: hour(1), depth: 4 }, Rainfall { at: hour(2), depth: 2 }]
  expect total(falls, hour(0), hour(2)) == 6 and total(falls, hour(1), hour(2)) == 2
}

test "a spreadsheet's file is read" {
  log = log_of("\u{feff}MM,Gauge, Time\r\n\r\n\"1.23456\",\"top, east\",2027-01-01T01:00:00.5Z\r\n")
  expect log.in_order() == [Rainfall { at: hour(1), depth: 1.235 }] and log.feed.refused.is_empty()
}

test "a bad row is listed, and costs only its own line" {
  (row, reason) = each(
    ("yesterday,1", Refusal.bad_time),
    ("2027-01-01T00:00:00Z", Refusal.bad_number),
    ("2027-01-01T00:00:00Z,NaN", Refusal.bad_number),
    ("2027-01-01T00:00:00Z,-1", Refusal.out_of_range),
    ("2027-01-01T00:00:00Z,1e300", Refusal.out_of_range),
    ("2027-01-01T00:00:00Z,1,5", Refusal.damaged),
    ("2027-01-01T00:00:00Z,\"1", Refusal.damaged),
  )
  log = log_of("time,mm\n\n{row}\n2027-01-01T01:00:00Z,3\n")
  expect log.feed.refused == [Refused { line_number: 3, reason }]
  expect log.in_order() == [Rainfall { at: hour(1), depth: 3 }]
}

test "a bad header is listed once, and no row is guessed at" {
  log = log_of("{each("time,inches", "time,mm,mm")}\n2027-01-01T01:00:00Z,3\n")
  expect log.feed.refused == [Refused { line_number: 1, reason: :bad_header }]
  expect log.in_order().is_empty()
}

test "a line that's still being written waits" {
  var log = log_of("time,mm\n2027-01-01T01:00:00Z,1")
  expect log.in_order().is_empty() and log.feed.has_unfinished_line
  log.read("time,mm\n2027-01-01T01:00:00Z,12\n")
  expect log.in_order()[0].depth == 12 and not log.feed.has_unfinished_line
}

test "a file that's edited is read again" {
  var log = log_of("time,mm\n2027-01-01T01:00:00Z,x\n2027-01-01T02:00:00Z,1\n")
  log.read("time,mm\n2027-01-01T01:00:00Z,7\n2027-01-01T02:00:00Z,1\n")
  expect total(log.in_order(), hour(0), hour(9)) == 8 and log.feed.refused.is_empty()
}

test "a file reads the same whole or as it grows and shrinks" (
  junk: List<List<u8>>,
  cuts: List<u8>,
) {
  var contents = copy "time,mm\n".bytes
  for at, bytes in junk { contents += concat([bytes, "2027-01-01T00:00:00Z,{at}\n"]) }

  var log = RainLog.new()
  for cut in cuts { log.read(contents[..contents.size * cut / 255]) }
  log.read(contents)
  whole = log_of(contents)
  expect log.falls == whole.falls and log.feed.refused == whole.feed.refused
}

test "a byte-order mark doesn't spoil a row, wherever the file was when it came" {
  log = log_of("\u{feff}time,mm\n\u{feff}2027-01-01T01:00:00Z,3\n\u{feff}\n")
  expect log.in_order() == [Rainfall { at: hour(1), depth: 3 }] and log.feed.refused.is_empty()
}
