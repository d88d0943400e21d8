// A terminal sends Alt-Esc as two Escs, and term_ui reads them as two keys, the first of which
// would close a dialog. It gets every other Alt key right.
import screen_io { ScreenIo }

// How the terminals that can tell keys apart send Alt-Esc, which term_ui does understand.
const alt_escape = "\x1b[27;3u"

// Passes on what the terminal sends, but for two Escs that arrive together with nothing after them.
pub data Reader {}

pub Reader is ScreenIo {
  forward size, palette, is_full_screen, hold, release, draw, write, wait_for_resize, suspend

  fn read(self, max_bytes: Size) -> ScreenIo.read {
    match ScreenIo.read(max_bytes) {
      :bytes(bytes) if bytes.strip_suffix("\x1b\x1b") is some(earlier) =>
        :bytes(concat([earlier, alt_escape]))
      other => other
    }
  }
}
