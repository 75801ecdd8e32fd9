// Knows which warnings were on the screen when a key was pressed. Keys wait in the terminal while
// the files are being read, so that may not be the screen that was drawn last.
import screen_io { ScreenIo }
import tasks
import ./lamp { Warning }

// The unacknowledged warnings of the markers whose rows can be seen, by the markers' indexes.
pub type InView = Map<Size, Set<Warning>>

const bytes_per_read = 4096

data Typed { bytes: List<u8>, in_view: InView }

pub type Frames {
  next: InView = Map(),
  on_screen: InView = Map(),
  // Keys that were typed before the frame that's on the screen, and haven't been handled yet.
  typed_ahead: Deque<Typed> = Deque(),
  at_keys: InView = Map(),
}

pub shared port Sight = Frames { prepare, seen, hold_keys, show_next, next_keys }

pub fn Frames.new() -> Frames { Frames {} }

// Says what the next frame will show.
fn Frames.prepare(edit self, take in_view: InView) { @next = in_view }

// What was on the screen when the keys that are being handled were pressed.
fn Frames.seen(self) -> InView { @at_keys }

fn Frames.hold_keys(edit self, take bytes: List<u8>) {
  @typed_ahead.push_back(Typed { bytes, in_view: @on_screen })
}

fn Frames.show_next(edit self) { @on_screen = @next }

// Returns none if the next keys are still to be read from the terminal.
fn Frames.next_keys(edit self, max_bytes: Size) -> List<u8>? {
  edit typed = @typed_ahead.first() else {
    @at_keys = @on_screen
    return none
  }

  @at_keys = typed.in_view
  rest = typed.bytes.split_off(min(max_bytes, typed.bytes.size))
  bytes = replace(edit typed.bytes, rest)
  if typed.bytes.is_empty() { _ = @typed_ahead.pop_front() }
  bytes
}

// Stands between the widgets and the terminal, and sets aside what has been typed before each
// frame.
pub data Witness {}

pub Witness is ScreenIo {
  forward size, palette, is_full_screen, hold, release, write, wait_for_resize, suspend

  fn draw(self, text: Str) -> ScreenIo.draw {
    while read_waiting() is some(bytes) { Sight.hold_keys(bytes) }
    drawn = ScreenIo.draw(text)
    if drawn is :done { Sight.show_next() }
    drawn
  }

  fn read(self, max_bytes: Size) -> ScreenIo.read {
    :bytes(Sight.next_keys(max_bytes) else return ScreenIo.read(max_bytes))
  }
}

// In a race the read always gets its turn. Under a time limit, it wouldn't on a busy machine.
fn read_waiting() -> List<u8>? {
  (_, read) = tasks.race(() => tasks.sleep(1ms), () => ScreenIo.read(bytes_per_read))
  if read is :bytes(bytes) { bytes } else { none }
}
