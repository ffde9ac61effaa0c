// Leaving the editor, with the last save, and the rescue if that fails.
import io
import random
import unix
import server/scenarios { HostProcess, main_host, read_file, wait, write_file }
import ../saved
import ../sketches { promised_shop, shop }
import ./machine {
  add_queue, all_files, example_file, example_with, open, open_with_conflict, press, quit,
  relabeled_file, saved_diagram, some_edits, type_separately, with_example, with_files,
}

test "q quits, and Ctrl-C isn't a success" with scenarios {
  with_example(() => {
    for (key, exit_code) in [("q", 0), ("\x03", 130)] {
      app = open("d.json")
      app.type_text(key)
      expect app.wait_for_exit(10s) == exit_code
    }
  })
}

test "the terminal is put back after SIGTERM" with scenarios {
  with_example(() => {
    app = open("d.json")
    app.signal(:term)
    expect app.wait_for_exit(10s) == 143 and app.terminal_output().contains("\x1b[?1049l")
  })
}

test "a signal that doesn't end other programs doesn't end the editor" with scenarios {
  with_example(() => {
    app = open("d.json")
    for kind in [unix.SignalKind.winch, :cont, :chld] { app.signal(kind) }
    wait(1s)
    expect quit(app) == 0
  })
}

// ── The last save ──

test "a change is saved before Ctrl-Z suspends the editor" with scenarios {
  with_example(() => {
    app = open("d.json")
    app.type_text("juone\r\x1a")
    wait(1s)
    expect saved_diagram("d.json").nodes.size == 7
  })
}

test "a change is saved though Ctrl-C comes in the same write as its Enter" with scenarios {
  with_example(() => {
    app = open("d.json")
    press(app, "jjjuspare", "queue: spare")
    app.type_text("\r\x03")
    expect app.wait_for_exit(10s) == 130 and saved_diagram("d.json") == example_with("spare")
    expect all_files().keys() == ["d.json"]
  })
}

type Leaving = typed(Text) | signal(unix.SignalKind)

fn leave(app: HostProcess, way: Leaving) {
  match way {
    :typed(keys) => type_separately(app, keys)
    :signal(kind) => app.signal(kind)
  }
}

const ways_to_leave: List<Leaving> = [
  :typed("\x1bq"),
  :typed("\x03"),
  :typed("\x1a"),
  :signal(:hup),
  :signal(:int),
  :signal(:term),
]

// These leave a page, a question, a move or a new arrow open.
const unfinished_steps: List<Text> = ["", "?", "\r", "m", "a"]

test "however and whenever I leave, the file is what it would be had I waited" (seed: u64)
    with scenarios {
  set_time_limit(120s)
  way = each(ways_to_leave)
  with_example(() => {
    var rng = random.new(seed), keys = ""
    for _ in 0..=rng.below(3) { keys += some_edits[rng.below(some_edits.size)] }
    keys += unfinished_steps[rng.below(unfinished_steps.size)]
    write_file("patient.json", example_file)
    open("patient.json").type_text(keys)

    app = open("d.json")
    before = app.terminal_output()
    app.type_text(keys)

    // A signal drops the keys that are still waiting. Their frame, if any, shows that none is.
    if way is :signal(_) {
      for _ in 0..100 {
        if app.terminal_output() == before { wait(1ms) }
      }
    }

    wait(Duration.from_ms(1 + rng.below(300)))
    leave(app, way)
    wait(1s)
    expect saved_diagram("d.json") == saved_diagram("patient.json")
  })
}

// ── The rescue ──

test "a change that can't be saved is rescued at a hangup" with scenarios {
  with_example(() => {
    app = open_with_conflict()
    app.signal(:hup)
    expect app.wait_for_exit(10s) == 129 and read_file("d.json") == relabeled_file()
    expect read_file("d.rescue.json") == saved.encode(example_with("spare"))
    press(open("d.rescue.json"), "jjj", "spare gets")
  })
}

test "promises that can't be saved are rescued, without one that's still being edited"
    with scenarios {
  with_example(() => {
    write_file("d.json", saved.encode(shop()))
    app = open("d.json")
    write_file("d.json", relabeled_file())
    press(app, "sC\r5", "Not saved")
    app.signal(:hup)
    expect app.wait_for_exit(10s) == 129 and saved_diagram("d.rescue.json") == promised_shop()
  })
}

test "with nothing unsaved there's no rescue, though the file has changed" with scenarios {
  with_example(() => {
    app = open("d.json")
    write_file("d.json", relabeled_file())
    press(app, " ", "▸ shop")
    expect quit(app) == 0 and read_file("d.rescue.json") is none
  })
}

test "a diagram in another folder is rescued to the working folder" with scenarios {
  with_files([("docs/d.json", example_file)], () => {
    app = open("docs/d.json")
    write_file("docs/d.json", relabeled_file())
    press(app, add_queue("spare"), "Not saved")
    expect quit(app) == 2 and saved_diagram("d.rescue.json") == example_with("spare")
  })
}

test "a rescue file's name keeps any ending but .json" with scenarios {
  with_files([("docs/plan.v2", example_file)], () => {
    app = open("docs/plan.v2")
    write_file("docs/plan.v2", relabeled_file())
    app.type_text(add_queue("spare"))
    expect quit(app) == 2 and saved_diagram("plan.v2.rescue.json") == example_with("spare")
  })
}

// Returns what the program printed once it had left the full screen.
fn last_words(app: HostProcess) -> Text {
  (_, some(rest)) = app.terminal_output().cut_text("\x1b[?1049l") else panic("it hasn't left")
  rest.replace("\r\n", "\n").trim()
}

test "a rescue says why the save failed and names its file, and prints no JSON" with scenarios {
  with_example(() => {
    write_file("d.rescue.json", "an earlier rescue")
    app = open_with_conflict()
    expect quit(app) == 2 and read_file("d.rescue.json") == "an earlier rescue"
    expect saved_diagram("d.2.rescue.json") == example_with("spare")
    expect last_words(app)
      == "routemap: can't save the diagram (another program has changed the file), "
        + "so it's in ./d.2.rescue.json"
  })
}

test "if neither file can be written, the JSON is printed and nothing is left" with scenarios {
  room = each(0, 100)
  with_example(() => {
    app = open("d.json")
    before = all_files()
    main_host().edit_disk(disk => disk.free_bytes = room)
    press(app, add_queue("spare"), "Not saved")
    expect quit(app) == 2
    expect last_words(app).starts_with(saved.encode(example_with("spare")))
    expect all_files() == before
  })
}

// Each has the exit status that it gives when the last save fails.
const ways_to_end: List<(Leaving, Int)> = [
  (:typed("q"), 2),
  (:typed("\x03"), 2),
  (:signal(:hup), 129),
  (:signal(:int), 130),
  (:signal(:quit), 131),
  (:signal(:usr1), 138),
  (:signal(:term), 143),
  (:signal(:xcpu), 152),
]

type Obstacle = nothing | changed_elsewhere | denied

test "however it ends, my diagram is in its file or the first free rescue file, and no other changes"
    with scenarios {
  set_time_limit(120s)
  (way, exit_code) = each(ways_to_end)
  obstacle = each(Obstacle.all)
  names = ["d.json", "d.rescue.json", "d.2.rescue.json", "d.3.rescue.json"]
  (taken, first_free) = each(("", 1), ("1", 2), ("2", 1), ("12", 3))
  with_example(() => {
    app = open("d.json")
    for at, name in names {
      if taken.contains("{at}") { write_file(name, "an earlier rescue") }
    }

    if obstacle is :changed_elsewhere { write_file("d.json", relabeled_file()) }
    var expected = names.map(name => read_file(name))
    expected[if obstacle is :nothing { 0 } else { first_free }] =
      saved.encode(example_with("spare"))

    if obstacle is :denied { main_host().edit_disk(disk => disk.denied = ["d.json"]) }
    press(app, add_queue("spare"), "spare gets")
    leave(app, way)
    ending = app.wait_for_exit(10s)
    main_host().edit_disk(disk => disk.denied = [])
    expect names.map(name => read_file(name)) == expected
    if obstacle != :nothing or way is :signal(_) { expect ending == exit_code }
  })
}

test "editors that are rescued at once each get a file of their own" with scenarios {
  with_example(() => {
    apps = [open("d.json"), open("d.json")]
    write_file("d.json", relabeled_file())
    for at, app in apps { press(app, add_queue("from {at}"), "Not saved") }

    scenarios.set_disk_fault(:slow(100ms))
    for app in apps { app.signal(:hup) }
    for app in apps { expect app.wait_for_exit(10s) == 129 }
    rescued = [saved_diagram("d.rescue.json"), saved_diagram("d.2.rescue.json")]
    for at in 0..2 { expect rescued.has(example_with("from {at}")) }
  })
}

test "a hangup leaves time for a rescue, though another program's save is stuck" with scenarios {
  delay = each(0ms, 1s)
  with_example(() => {
    app = open("d.json")
    main_host()
      .run_function(
        () => io.save_with("d.json", add => {
          add(relabeled_file())
          press(app, add_queue("spare"), "spare gets")
          wait(delay)
          app.signal(:hup)
          expect app.wait_for_exit(10s) == 129
        }) catch e {
          panic("{e}")
        }
      )

    expect saved_diagram("d.rescue.json") == example_with("spare")
  })
}

test "a second signal doesn't cut the last save or the rescue short" with scenarios {
  (kind, exit_code) = each((unix.SignalKind.int, 130), (:term, 143), (:hup, 129))
  with_example(() => {
    app = open_with_conflict()
    scenarios.set_disk_fault(:slow(500ms))
    for _ in 0..2 {
      app.signal(kind)
      wait(300ms)
    }

    expect app.wait_for_exit(10s) == exit_code
    expect saved_diagram("d.rescue.json") == example_with("spare")
  })
}

test "whatever fails, a rescue file is whole or absent, and one that's named is there"
    with scenarios {
  with_example(() => {
    write_file("d.rescue.json", "an earlier rescue")
    app = open_with_conflict()
    _ = simulate(() => quit(app))
    expect read_file("d.json") == relabeled_file()
    expect read_file("d.rescue.json") == "an earlier rescue"
    if read_file("d.2.rescue.json") is not none or app.terminal_output().contains("it's in") {
      expect saved_diagram("d.2.rescue.json") == example_with("spare")
    }
  })
}
