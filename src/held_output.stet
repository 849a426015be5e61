// Lets the work be saved before the terminal is put back.
//
// As the event loop ends, it calls `ScreenIo.write`, which stops the whole program until the
// terminal has taken the text. A stalled one may never do that.
import screen_io { ScreenIo }

// Stands between the event loop and the terminal, and keeps what's written for the next `flush`.
pub data DeferringScreen {}

pub DeferringScreen is ScreenIo {
  forward size, palette, is_full_screen, hold, release, read, wait_for_resize

  fn write(self, text: Str) { Unsent.add(text) }

  fn draw(self, text: Str) -> ScreenIo.draw {
    flush()
    ScreenIo.draw(text)
  }

  fn suspend(self) -> ScreenIo.suspend {
    flush()
    ScreenIo.suspend()
  }
}

pub fn flush() {
  text = Unsent.take_all()
  if not text.is_empty() { ScreenIo.write(text) }
}

// The text that's waiting for the terminal. It can't be a field of the screen, since tasks share
// it, and a shared value's methods can't wait as `draw` does.
pub shared port Unsent = TextBuffer { add, take_all }

pub data TextBuffer { text: Text = "" }

pub fn TextBuffer.add(edit self, text: Str) { @text.add(text) }
pub fn TextBuffer.take_all(edit self) -> Text { replace(edit @text, "") }
