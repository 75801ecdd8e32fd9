// Keeps a Monitor in step with the files in the site's folder.
import file_details
import io
import json { Json }
import ./lamp { Lamp }
import ./monitor { Monitor, starts_from }
import ./site { Site }

// A file that someone else writes. `problem` says why it couldn't be read at the last try.
type Source { path: Path, read_as: io.Stat? = none, problem: Text? = none }

// What saved/warnings.json holds.
data Saved { lamps: Map<Text, Lamp> }

Saved is Json { is_saved = true }

pub type Folder {
  movement: Source,
  rain: Source,
  // Says why the lamps on the screen aren't the ones on the disk.
  pub readonly save_problem: Text? = none,
  saved_folder: Path,
  saved_path: Path,
  saved: Saved,
  // Two copies of the program would overwrite each other's acknowledgments.
  lock: io.Lock,
}

pub data Unusable { message: LogLine }

pub fn open(path: Path) -> (Folder, Monitor) {
  // Each marker starts with the lamps that were loaded for its names.
  claim if succeeds {
    every watch in result.1.watches { starts_from(watch, result.0.saved.lamps) }
  }

  site = Site.from_json(read_file("{path}/site.json")) catch e {
    fail Unusable { message: "can't use site.json: {e}" }
  }

  saved_folder: Path = "{path}/saved/"
  lock = take_lock(saved_folder)
  saved_path: Path = "{path}/saved/warnings.json"
  saved = load(saved_path) catch e {
    fail Unusable { message: "can't use saved/warnings.json, which may hold lit warnings: {e}" }
  }

  for name, lamp in saved.lamps {
    is_listed = site.markers.any(marker => marker.names().any(own => own == name))
    if not lamp.unacknowledged.is_empty() and not is_listed {
      fail Unusable {
        message: "{name} has a warning lit. Put it back in site.json, and acknowledge that first",
      }
    }
  }

  monitor = Monitor.new(site, saved.lamps)
  movement = Source { path: "{path}/movement.csv" }
  rain = Source { path: "{path}/rain.csv" }
  (Folder { movement, rain, saved_folder, saved_path, saved, lock }, monitor)
}

fn take_lock(saved_folder: Path) -> io.Lock {
  {
    // Only this folder is made, since the site's may have been moved or unmounted.
    file_details.make_folder(saved_folder, 0o777) catch io.Error { reason: :exists, .. } {
      io.sync_parent(saved_folder)
    }

    io.lock(saved_folder, 0s)
  } catch e {
    if e.reason is :busy {
      fail Unusable { message: "another copy is watching this folder" }
    }

    fail Unusable { message: "can't keep warnings in this folder: {e}" }
  }
}

// `io.read` and `io.open` would wait forever on a named pipe.
fn read_file(path: Path) -> List<u8> { file_details.open_regular_file(path).read_all() }

fn load(path: Path) -> Saved {
  contents = read_file(path) catch io.Error { reason: :missing, .. } {
    return Saved { lamps: Map() }
  }

  json.decode_saved<Saved>(contents)
}

// Returns the file's contents if they may have changed.
fn Source.poll(edit self) -> List<u8>? {
  @read_if_changed() catch e {
    (@problem, @read_as) = (e.unquoted(), none)
    none
  }
}

fn Source.read_if_changed(edit self) -> List<u8>? {
  file = file_details.open_regular_file(@path)
  stat = file.stat()
  if stat == @read_as { return none }

  // `io.read` starts again whenever the file grows, which a busy logger could keep up forever.
  var contents = List<u8>()
  file.read_with(chunk => contents.extend(chunk))
  (@problem, @read_as) = (none, stat)
  contents
}

// If a file can't be read, what it held before still stands, and its markers go silent in time.
pub fn Folder.refresh(edit self, edit monitor: Monitor) {
  claim monitor.is_current() and last Clock.now returned time and monitor.now == time
  claim monitor.carries_on(old monitor)
  claim @save_problem is not none or @has_saved(monitor)

  if @movement.poll() is some(contents) { monitor.read_movement(contents) }
  if @rain.poll() is some(contents) { monitor.read_rain(contents) }
  monitor.advance(Clock.now())
  @save(monitor)
}

// Every marker's lamp is in what was last loaded or saved.
pub spec fn Folder.has_saved(self, monitor: Monitor) -> Bool {
  every watch in monitor.watches { @saved.lamps.get(watch.marker.name) == watch.lamp }
}

// The lock is on the folder itself, so it keeps nobody out once that's deleted or replaced.
fn Folder.has_lock(self) -> Bool {
  there = file_details.metadata(@saved_folder, follow: true) else return false
  there.is_same_file(file_details.metadata_of(@lock.file))
}

// The watch goes on through a full disk, so a failure is only noted, and the next call tries again.
pub fn Folder.save(edit self, monitor: Monitor) {
  claim @save_problem is not none or @has_saved(monitor)

  // Nothing counts as saved, and no problem as over, until it's safely on the disk.
  claim (identical(@saved, old @saved) and (@save_problem is not none or old @save_problem is none))
    or any io.save(path, contents, durable) returned _ {
      path == @saved_path and durable and contents == json.encode(@saved).bytes
    }

  is_unchanged = monitor.watches.all(watch => @saved.lamps.get(watch.marker.name) == watch.lamp)
  latest = {
    has_lock = @has_lock()
    if is_unchanged and @save_problem is none and has_lock and io.exists(@saved_path) { return }
    if not has_lock { @lock = take_lock(@saved_folder) }

    saved = Saved { lamps: Map.of(monitor.watches, watch => (watch.marker.name, watch.lamp)) }
    io.save(@saved_path, json.encode(saved))
    saved
  } catch e {
    @save_problem = match e {
      io.Error(failure) => failure.unquoted()
      Unusable(refusal) => "{refusal.message}"
    }

    return
  }

  (@saved, @save_problem) = (latest, none)
}

pub fn Folder.problems(self) -> List<Text> {
  [
    @save_problem.map(problem => "Warnings aren't being saved: {problem}"),
    @movement.problem.map(problem => "Can't read {problem}"),
    @rain.problem.map(problem => "Can't read {problem}"),
  ].filter_map(line => line)
}
