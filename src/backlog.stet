// A terminal can stop taking output, as when an ssh link hangs. The library's own writes then block
// every task, so that no signal is noticed and nothing is saved. Here they go into a backlog, and
// the only wait for the terminal is one that a signal can cancel.
import screen_io { ScreenIo }
import system { Stdout }
import terminal { Screen }
import unix { InputMode, Terminal }

pub shared port Backlog = Unsent { add, bytes, mark_sent }

pub data Unsent { waiting: List<u8> = [] }

fn Unsent.add(edit self, data: [u8]) { @waiting.extend(data) }
fn Unsent.bytes(self) -> List<u8> { @waiting }
fn Unsent.mark_sent(edit self, size: Size) { @waiting.remove_range(0, size) }

// Waits for the terminal to take the backlog, and returns false if that's canceled.
fn send() -> Bool {
  bytes = Backlog.bytes()
  sent = match Stdout.write_unbuffered(bytes, 0) {
    // A terminal that has closed is noticed when it's read.
    :done | :failed(_) => bytes.size
    :torn(size) => size
    :timed_out | :canceled | :malformed => return false
  }

  Backlog.mark_sent(sent)
  sent == bytes.size
}

fn write_blocking() {
  bytes = Backlog.bytes()
  Stdout.write(bytes)
  _ = Stdout.flush()
  Backlog.mark_sent(bytes.size)
}

data BackloggedStdout {}

BackloggedStdout is Stdout {
  forward flush, write_unbuffered

  fn write(self, data: [u8]) { Backlog.add(data) }
}

// The shell has to get its screen back before the program stops.
data FlushAtStop {}

FlushAtStop is Terminal {
  forward is_terminal, size, set_exit_sequence, redirect_output, restore_output

  fn set_input_mode(self, mode: InputMode) -> Terminal.set_input_mode {
    if mode is :stopped { write_blocking() }
    Terminal.set_input_mode(mode)
  }
}

// The screen around it, which has to be `screen.io()`, but with its output in the backlog.
pub data BackloggedScreen { screen: Screen }

pub BackloggedScreen is ScreenIo {
  forward size, palette, is_full_screen, hold, release, read

  fn write(self, text: Str) { Backlog.add(text) }

  // What isn't sent now is sent later, so the frame always counts as drawn.
  fn draw(self, text: Str) -> ScreenIo.draw {
    Backlog.add(text)
    _ = send()
    :done
  }

  // After SIGCONT, this writes to take the screen back.
  fn wait_for_resize(self) -> ScreenIo.wait_for_resize {
    with Stdout = BackloggedStdout {} {
      if @screen.wait_for_resize() { :resized } else { :canceled }
    }
  }

  // This has to write before it stops, so it first waits to see that the terminal takes output.
  fn suspend(self) -> ScreenIo.suspend {
    if not send() { return :canceled }
    with Terminal = FlushAtStop {} { suspend_with_backlog(@screen) }
  }
}

fn suspend_with_backlog(screen: Screen) -> ScreenIo.suspend {
  with Stdout = BackloggedStdout {} {
    screen.suspend() catch _ { return :unavailable }
  }

  :resumed
}

// Writes what's left, even in a canceled task. This may block for ever, so it comes last.
pub fn write_out() {
  if not send() { write_blocking() }
}
