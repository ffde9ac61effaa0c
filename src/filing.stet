// Saves, exports, reloads and rescues the editor's diagram, and tells the user how that went. It's
// editor.stet that decides when.
import io
import ./app { App }
import ./diagram { Diagram }
import ./files { OpenFile, Paths }
import ./promises
import ./saved

pub data State { app: App, file: OpenFile }

pub fn open(paths: Paths) -> State {
  (file, diagram) = files.open(paths.diagram)
  State { app: App.new(paths.diagram.display(), diagram), file }
}

// The diagram on the screen isn't in its own file, and this says why.
pub data NotSaved { message: Text }

pub NotSaved is Shown {
  fn text(self) -> Text { @message }
}

fn save(paths: Paths, edit state: State) {
  state.file.save(paths.diagram, state.app.sheet.diagram)
  state.app.mark_saved()
}

// If this fails, editing goes on, and the diagram is still marked as unsaved.
pub fn save_or_warn(paths: Paths, edit state: State) {
  save(paths, edit state) catch e { state.app.save_problem = "{e}" }
}

pub fn export_or_warn(paths: Paths, edit state: State) {
  state.file.export(paths, state.app.sheet.diagram) catch e {
    hint = if e is files.Failure(:changed_elsewhere) { " (R reloads it)" } else { "" }
    return state.app.warn("Not exported: {e}{hint}")
  }

  // The count comes first, since a long path would push it off the screen.
  sheet = state.app.sheet
  count: Text = if sheet.diagram.promise_count() > 0 {
    "{promises.summary(sheet.verdicts)}. "
  } else {
    ""
  }

  state.app.inform("{count}Exported to {paths.document.display()}")
}

fn reload(paths: Paths, edit state: State) {
  // **No file is replaced or removed.**
  claim never uses files except [files.read, io.save_new]
  claim if fails { identical(state, old state) }
  claim if succeeds {
    last files.reopen(path) returned opened
      and identical(path, paths.diagram)
      and state.app.sheet.diagram == opened.1
  }

  // Nothing is left for the next save to write over what was just read.
  claim if succeeds { not state.app.is_unsaved and state.app.save_problem is none }

  // **No work is lost.** An unsaved diagram is still on the screen, or has been rescued.
  spec mine = (old state).app.sheet.diagram
  claim if (old state).app.is_unsaved and state.app.sheet.diagram != mine {
    last files.rescue(_, rescued, _) returned _ and rescued == mine
  }

  (file, diagram) = files.reopen(paths.diagram)
  if diagram == state.app.sheet.diagram {
    state.app.inform("Already up to date")
  } else {
    var message = "Reloaded"
    if state.app.is_unsaved {
      path = files.rescue(paths.name, state.app.sheet.diagram, reserved: paths.document) catch e {
        fail NotSaved { message: "can't rescue the unsaved diagram: {e.reason}" }
      }

      message += ". The unsaved diagram is in {path.display()}"
    }

    state.app.reload(diagram)
    state.app.inform(message, wraps: true)
  }

  state.file = file
  state.app.mark_saved()
}

pub fn reload_or_warn(paths: Paths, edit state: State) {
  reload(paths, edit state) catch e {
    // The path is left out, since it's the diagram's own.
    reason: Text = match e {
      io.Error(unread) => "{unread.reason}"
      else => "{e}"
    }

    state.app.warn("Not reloaded: {reason}", wraps: true)
  }
}

// Says why the last save failed, and where the diagram went instead.
pub type LastSave = done | rescued(message: Text) | unwritten(message: Text)

pub fn save_or_rescue(paths: Paths, edit state: State) -> LastSave {
  if not state.app.is_unsaved { return :done }

  save(paths, edit state) catch unsaved {
    path = files.rescue(paths.name, state.app.sheet.diagram) catch unrescued {
      return :unwritten("can't save the diagram ({unsaved}) or rescue it ({unrescued})")
    }

    return :rescued("can't save the diagram ({unsaved}), so it's in {path.display()}")
  }

  :done
}

// Fails unless the diagram's own file is up to date.
pub fn LastSave.report(self, diagram: Diagram) {
  match self {
    :done => {}
    :rescued(message) => fail NotSaved { message }
    :unwritten(message) => {
      Console.print(saved.encode(diagram))
      fail NotSaved { message: "{message}, so it's printed above" }
    }
  }
}
