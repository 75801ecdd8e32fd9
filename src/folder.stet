// Keeps a Monitor in step with the files in the site's folder.
import io
import ./monitor { Monitor }
import ./site { Site }

// A file that someone else writes. `problem` says why it couldn't be read at the last try.
pub type Source { path: Path, read_as: io.Stat? = none, pub readonly problem: Text? = none }

pub type Folder { pub readonly movement: Source, pub readonly rain: Source }

pub data Unusable { message: LogLine }

pub fn open(path: Path) -> (Folder, Monitor) {
  site = Site.from_json(io.read("{path}/site.json")) catch e {
    fail Unusable { message: "can't use site.json: {e}" }
  }

  folder = Folder {
    movement: Source { path: "{path}/movement.csv" },
    rain: Source { path: "{path}/rain.csv" },
  }

  (folder, Monitor.new(site))
}

// Returns the file's contents if they may have changed.
fn Source.poll(edit self) -> List<u8>? {
  @read_if_changed() catch e {
    (@problem, @read_as) = (e.unquoted(), none)
    none
  }
}

fn Source.read_if_changed(edit self) -> List<u8>? {
  file = io.open(@path)
  stat = file.stat()
  if stat == @read_as { return none }

  // `io.read` starts again whenever the file grows, which a busy logger could keep up forever.
  var contents = List<u8>()
  file.read_with(chunk => contents.extend(chunk))
  (@problem, @read_as) = (none, stat)
  contents
}

// If a file can't be read, what it held before still stands, and its markers go silent in time.
pub fn Folder.refresh(edit self, edit monitor: Monitor) {
  if @movement.poll() is some(contents) { monitor.read_movement(contents) }
  if @rain.poll() is some(contents) { monitor.read_rain(contents) }
  monitor.advance(Clock.now())
}
