import system { FakeDisk }
import ../folder

with Fs, Disk, FileInfo, FileControl = FakeDisk.new()

test "the sample shows each kind of marker" {
  run_as_written()
  write_site("hill", Clock.now().round_down(1h))
  var (files, monitor) = folder.open("hill")
  files.refresh(edit monitor)
  expect monitor.movement.feed.refused.is_empty() and monitor.rain.feed.refused.is_empty()
  expect monitor.verdict() == :shared([0, 1, 2, 8])
    and monitor.groups == [[0, 1, 2, 8], [3, 4], [5, 6]]
  expect monitor.watches[3].trend?.behavior == :rain_response
  expect monitor.watches[7].condition(monitor.now) is :silent
  expect monitor.watches[8].wild_at.size == 1 and monitor.watches[8].dates() is not none
}

test "a real site isn't overwritten" {
  run_as_written()
  Fs.write_file("hill/site.json", "ours")
  expect write_site("hill", Clock.now()) fails io.Error { reason: :exists, .. }
  expect Fs.files["hill/site.json"] == "ours"
}
