import system { FakeDisk }
import tasks

const site_json = `{"name":"Hill","markers":[{"name":"A","east_m":0,"north_m":0}],`
  + `"levels":[{"name":"Watch","mm_per_day":5}]}`

fn disk_with_site() -> FakeDisk {
  var disk = FakeDisk.new()
  disk.write_file("hill/site.json", site_json)
  disk
}

with Fs, Disk, FileInfo, FileControl = disk_with_site()

// A's readings, a day apart, from the start of a time that's long past.
fn write_movement(positions: [Int]) {
  var text = "time,marker,mm,event\n"
  for days, position in positions { text.add("{Moment.epoch() + 24h * days},A,{position}\n") }
  Fs.write_file("hill/movement.csv", text)
}

test "a file is followed as it appears, grows, vanishes and comes back" {
  run_as_written()
  var (files, monitor) = open("hill")
  files.refresh(edit monitor)
  expect files.movement.problem is some(problem) and problem.contains("movement.csv")

  write_movement([0, 1])
  files.refresh(edit monitor)
  write_movement([0, 1, 2])
  files.refresh(edit monitor)
  expect files.movement.problem is none and monitor.watches[0].speeds.size == 2

  io.rename("hill/movement.csv", "hill/away.csv")
  files.refresh(edit monitor)
  expect files.movement.problem is not none and monitor.watches[0].speeds.size == 2

  io.rename("hill/away.csv", "hill/movement.csv")
  files.refresh(edit monitor)
  expect files.movement.problem is none
}

test "a correction that leaves the file's size the same is read" {
  var (files, monitor) = open("hill")
  write_movement([0, 1])
  files.refresh(edit monitor)
  _ = tasks.sleep(1s)
  write_movement([0, 7])
  files.refresh(edit monitor)
  expect monitor.watches[0].lamp.level()?.name == "Watch"
}

test "each file that can't be read is reported" {
  var (files, monitor) = open("hill")
  files.refresh(edit monitor)
  [movement, rain] = files.problems() else panic("both are missing")
  expect movement.contains("movement.csv") and rain.contains("rain.csv")
}

test "the site's own folder isn't made again if it's moved away" {
  var (files, monitor) = open("hill")
  files.refresh(edit monitor)
  io.rename("hill", "away")
  files.refresh(edit monitor)
  expect files.save_problem is not none and not io.exists("hill")

  io.rename("away", "hill")
  files.refresh(edit monitor)
  expect files.save_problem is none
}
