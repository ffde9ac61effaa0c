// A terminal sends Alt with a key as Esc and that key. extra/term_ui reads it so for every key but
// Esc itself, where it finds two of them, and would cancel.
import screen_io { ScreenIo }

// The screen around it, but with Alt-Esc taken out of what's typed.
pub data WithoutAltEscape {}

pub WithoutAltEscape is ScreenIo {
  forward size, palette, is_full_screen, hold, release, draw, write, wait_for_resize, suspend

  fn read(self, max_bytes: Size) -> ScreenIo.read {
    loop {
      answer = ScreenIo.read(max_bytes)
      :bytes(typed) = answer else return answer
      kept = without_alt_escape(typed)
      if not kept.is_empty() { return :bytes(kept) }
    }
  }
}

// Two Escs before another key may also be Esc and then Alt with that key, so the second one stays.
fn without_alt_escape(typed: [u8]) -> List<u8> {
  var kept = List<u8>()
  for at, byte in typed {
    match typed[at..] {
      ['\x1b', '\x1b'] => break
      // Some terminals send Alt with an arrow this way.
      ['\x1b', '\x1b', '[' | 'O', ..] => kept.push(byte)
      ['\x1b', '\x1b', ..] => {}
      else => kept.push(byte)
    }
  }

  kept
}

expect without_alt_escape("a\x1b") == "a\x1b".bytes
expect without_alt_escape("a\x1b\x1b\x1b") == "a".bytes
expect without_alt_escape("\x1b\x1bx") == "\x1bx".bytes
expect without_alt_escape("\x1b\x1b[3~") == "\x1b\x1b[3~".bytes
