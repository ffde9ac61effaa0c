// What a key costs. Nearly all of its time goes on passes of the view, so these tests count those,
// which gives the same answer on any machine.
import sockets { FakeSignals }
import system { FakeDisk }
import unix { FakeTerminal }
import ./app { App }
import ./sketches { shop }

with Signals = FakeSignals.new(), Terminal = FakeTerminal.new()
with Fs, Disk, FileInfo, FileControl = FakeDisk.new()

const test_paths = Paths { diagram: "d.json", document: "d.routing.txt", name: "d" }

data CountedEditor { state: State, session: ui.Session }

fn CountedEditor.new() -> CountedEditor {
  CountedEditor {
    state: State { app: App.new("d.json", shop()), file: :not_created },
    session: ui.Session.new((80, 24)),
  }
}

// Runs the editor on the events that are waiting, and returns how many passes that took.
fn CountedEditor.run(edit self) -> Int {
  var passes = 0
  sockets.receive_signals(ending_signals, signals => {
    _ = @session.render((edit provider) => with ui.View = edit provider {
      passes += 1
      run_pass(test_paths, edit @state, signals)
    })
  })

  passes
}

// Returns how many more passes the waiting events take than a frame with none does.
fn CountedEditor.extra_passes(edit self) -> Int { @run() - @run() }

test "a cursor key, or a letter of an unmarked paste, takes four passes" {
  (first, key) = each(("", "l"), ("t", "x"))
  var editor = CountedEditor()
  editor.session.send_keys(first)
  _ = editor.run()
  editor.session.send_keys(key.repeat(10))
  expect editor.extra_passes() == 4 * 10
}

// No handler takes this key, so it's offered to them all. That's a pass for the editor's own, one
// for the one in `keys.handle`, and one for the frame.
test "on any screen, a key that does nothing takes three passes" (choices: List<u8>) {
  var editor = CountedEditor()
  editor.session.send_keys(each("", "m", "a", "\t", "t", "?", "s", "s\r", "]", "x"))
  _ = editor.run()
  for choice in choices.first_items(8) {
    events = editor.session.active_events()
    editor.session.send_event(events[choice % events.size])
    _ = editor.run()
    if editor.session.has_quit() { return }
  }

  // Any key clears a notice, and the picture may need a pass to grow into its row.
  editor.state.app.notice = none
  _ = editor.run()

  editor.session.send_event(:key(:function(12), :plain))
  expect editor.extra_passes() == 3
}
