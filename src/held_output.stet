// Lets the work be saved before the terminal is put back.
//
// As the event loop ends, it calls `ScreenIo.write`, which stops the whole program until the
// terminal has taken the text. A stalled one may never do that, so `Holding` keeps it for later.
import screen_io { ScreenIo }

pub shared port Held = Output { add, take_all }

pub data Output { text: Text = "" }

pub fn Output.add(edit self, text: Str) { @text.add(text) }
pub fn Output.take_all(edit self) -> Text { replace(edit @text, "") }

pub fn flush() {
  text = Held.take_all()
  if not text.is_empty() { ScreenIo.write(text) }
}

pub data Holding {}

pub Holding is ScreenIo {
  forward size, palette, is_full_screen, hold, release, read, wait_for_resize

  fn write(self, text: Str) { Held.add(text) }

  fn draw(self, text: Str) -> ScreenIo.draw {
    flush()
    ScreenIo.draw(text)
  }

  fn suspend(self) -> ScreenIo.suspend {
    flush()
    ScreenIo.suspend()
  }
}
