// A terminal can stop taking output, as it does when a connection freezes. The usual provider waits
// for it even after a signal, which would use up the time that there is to keep unsaved work.
import screen_io { ScreenIo }
import tasks

// How long a frame that's half drawn has to finish, once the program has been told to stop.
const patience = 500ms

pub data ImpatientScreen {}

pub ImpatientScreen is ScreenIo {
  forward size, palette, is_full_screen, hold, release, read, wait_for_resize, suspend

  fn draw(self, text: Str) -> ScreenIo.draw {
    match Stdout.write_unbuffered(text, patience.ms()) {
      :canceled => :canceled
      :timed_out => :timed_out
      // The next read notices a signal, or a terminal that has gone.
      :done | :torn(_) | :failed(_) | :malformed => :done
    }
  }

  // After a signal this would only switch the terminal's modes off, which full_screen does too.
  fn write(self, text: Str) {
    if not tasks.is_canceled() { ScreenIo.write(text) }
  }
}
