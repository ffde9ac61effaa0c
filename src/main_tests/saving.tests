// Saving the diagram to its own file while the editor is open.
import random
import tasks
import server/scenarios {
  CommandResult, becomes_true, main_host, read_file, run_command, wait, write_file,
}
import ../diagram { Diagram }
import ../file_model { FileModel }
import ../report
import ../saved
import ../sketches { promised_shop, sketch }
import ./machine {
  add_queue, all_files, example, example_file, example_with, open, press, quit, relabeled_file,
  remove_file, saved_diagram, screen, with_example, with_files,
}

test "just looking writes nothing" with scenarios {
  with_example(() => {
    by_hand = `{"boxes": [], "arrows": []}`
    write_file("hand.json", by_hand)
    expect quit(open("hand.json")) == 0 and read_file("hand.json") == by_hand
    expect quit(open("new.json")) == 0 and read_file("new.json") is none
  })
}

test "entering a name, topics, a place or a label as it was is no edit" with scenarios {
  one_line = example_file.replace("\n", "")
  with_files([("d.json", one_line)], () => {
    app = open("d.json")
    press(app, "\r\r" + "t\r" + "m\r" + "\t\r\r" + "z", "there's nothing to undo")
    expect quit(app) == 0 and read_file("d.json") == one_line and all_files().size == 1
  })
}

test "the Delete key removes a promise, an arrow or a box, as x does" with scenarios {
  delete = each("\x1b[3~", "x")
  with_example(() => {
    app = open("d.json")
    press(app, "sC{delete}", "3 promises: 3 kept, 0 broken")
    app.type_text("s\t{delete}ll{delete}")
    expect quit(app) == 0

    left = saved_diagram("d.json")
    expect left.nodes.size == 5 and left.node_named("billing") is none
    expect left.arrows.map(arrow => "{arrow.label}")
      == ["order.*", "order.eu.*", "*.eu.paid", "(fallback)", "refund.*.*", "(fallback)"]
    expect left.nodes[0].promises.map((topic, _) => "{topic}")
      == ["order.eu.paid", "order.eu", "login"]
  })
}

test "a topic that a file lists twice has one row, and looking leaves the file alone"
    with scenarios {
  with_example(() => {
    by_hand = saved.encode(sketch(["publisher p 0 0 t u again", "queue q 1 0", "p > q *"]))
      .replace("again", "t")
    write_file("twice.json", by_hand)
    app = open("twice.json")
    press(app, "t\re", "Exported to")
    expect quit(app) == 0 and read_file("twice.json") == by_hand

    document = read_file("twice.routing.txt") else panic("it's missing")
    expect document.ends_with("""
      Publisher  Topic  Outcome    Copies  Where
      ─────────  ─────  ───────    ──────  ─────
      p          t      delivered  1       q
      p          u      delivered  1       q

      2 samples: 2 delivered, 0 duplicated, 0 dropped, 0 in a loop

      What each queue gets

      Queue  Topic  Publisher  Copies
      ─────  ─────  ─────────  ──────
      q      t      p          1
      q      u      p          1

      """)
  })
}

test "promises are saved like any edit, and undoing them leaves the file as it was" with scenarios {
  with_example(() => {
    app = open("d.json")
    for key in ["sC", "z", "y"] {
      app.type_text(key)
      wait(1s)
      if key == "z" {
        expect read_file("d.json") == example_file
      } else {
        expect saved_diagram("d.json").nodes[0] == promised_shop().nodes[0]
      }
    }

    expect run_command("d.json --export") == CommandResult {}
    expect run_command("d.json --check") == CommandResult {}
  })
}

test "a change is saved at a hangup, and soon enough for a kill a second later" with scenarios {
  with_example(() => {
    first = open("d.json")
    press(first, "juone\r", "one gets")
    first.signal(:hup)
    expect first.wait_for_exit(10s) == 129 and saved_diagram("d.json").nodes.size == 7

    second = open("d.json")
    press(second, "jjutwo\r", "two gets")
    wait(1s)
    second.signal(:kill)
    expect saved_diagram("d.json").nodes.size == 8
  })
}

// ── The disk fails ──

test "a full disk is reported, and the save is made once there's room" with scenarios {
  with_example(() => {
    app = open("d.json")
    main_host().edit_disk(disk => disk.free_bytes = 0)
    press(app, "julate\r", "Not saved")
    press(app, "e", "Not exported")
    expect saved_diagram("d.json") == example()

    main_host().edit_disk(disk => disk.free_bytes = 1 << 30)
    expect becomes_true(10s, () => not screen(app).contains("Not saved"))
    expect saved_diagram("d.json").nodes.size == 7
    expect quit(app) == 0 and read_file("d.rescue.json") is none
  })
}

test "whatever fails, the file holds a whole diagram, and a clean exit means it's the last"
    with scenarios {
  with_example(() => {
    app = open("d.json")
    exit_code = simulate(() => {
      app.type_text("juone\r")
      wait(1s)
      app.type_text("jutwo\rq")
      app.wait_for_exit(1m)
    })

    size = saved_diagram("d.json").nodes.size
    expect if exit_code == 0 { size == 8 } else { 6 <= size <= 8 }
  })
}

test "a save that's written and then fails is still mine to replace" with scenarios {
  name = each("d.json", "new.json")
  with_example(() => {
    app = open(name)

    // The first sync is of the contents, and the second of the rename.
    main_host().edit_disk(disk => disk.syncs_before_failure = 1)
    press(app, "juone\r", "Not saved")
    expect saved_diagram(name).node_named("one") is not none

    press(app, "jutwo\r", "two gets")
    main_host().edit_disk(disk => disk.syncs_before_failure = none)
    expect quit(app) == 0 and saved_diagram(name).node_named("two") is not none
  })
}

test "an edit that a full disk kept out of the file is theirs, if they then save it"
    with scenarios {
  with_example(() => {
    app = open("d.json")
    main_host().edit_disk(disk => disk.free_bytes = 0)
    press(app, add_queue("spare"), "Not saved")
    press(app, "juother\r", "other gets")
    main_host().edit_disk(disk => disk.free_bytes = 1 << 30)
    write_file("d.json", saved.encode(example_with("spare")))
    wait(1s)
    expect quit(app) == 2 and saved_diagram("d.json") == example_with("spare")
  })
}

// ── Another program changes the file ──

test "of two editors that change one file at once, one saves, and the other rescues its diagram"
    with scenarios {
  with_example(() => {
    apps = [open("d.json"), open("d.json")]
    exit_codes = tasks.map_index(2, at => {
      apps[at].type_text(add_queue("from {at}"))
      wait(1s)
      quit(apps[at])
    })

    (winner, loser) = if exit_codes[0] == 0 { (0, 1) } else { (1, 0) }
    expect exit_codes[winner] == 0 and exit_codes[loser] == 2
    expect saved_diagram("d.json").nodes[6].name == "from {winner}"
    expect apps[loser].terminal_output().contains("Not saved: another program has changed the file")
    expect saved_diagram("d.rescue.json") == example_with("from {loser}")
  })
}

test "an editor that's been refused doesn't undo the same edit in another" with scenarios {
  with_example(() => {
    refused = open("d.json")
    other = open("d.json")
    for (app, keys) in [
      (other, "llx"),
      (other, "jx"),
      (refused, "llx"),
      (refused, "z"),
      (other, "z"),
    ] {
      app.type_text(keys)
      wait(1s)
    }

    expect screen(refused).contains("Not saved")
    press(refused, "e", "Not exported")
    theirs = saved_diagram("d.json")
    expect theirs.node_named("europe") is not none and theirs.node_named("billing") is none
    expect quit(other) == 0 and quit(refused) == 2 and saved_diagram("d.json") == theirs
    expect saved_diagram("d.rescue.json") == example()
  })
}

test "an unsaved queue isn't lost while the file is away for a second" with scenarios {
  with_example(() => {
    app = open("d.json")
    write_file("d.json", relabeled_file())
    press(app, add_queue("spare"), "Not saved")
    remove_file("d.json")
    wait(1s)
    expect read_file("d.json") is none

    write_file("d.json", relabeled_file())
    press(app, "R", "Reloaded. The unsaved diagram is in ./d.rescue.json")
    expect saved_diagram("d.rescue.json") == example_with("spare")
    expect read_file("d.json") == relabeled_file()
  })
}

test "if the file comes back as it was, saving and e work again by themselves" with scenarios {
  with_example(() => {
    app = open("d.json")
    remove_file("d.json")
    press(app, add_queue("spare"), "Not saved")
    write_file("d.json", example_file)
    expect becomes_true(1s, () => not screen(app).contains("Not saved"))
    expect saved_diagram("d.json") == example_with("spare")

    press(app, "e", "Exported to")
    expect quit(app) == 0 and read_file("d.rescue.json") is none
  })
}

// Returns the file of a diagram that has just one queue, or is empty if there's no name.
fn one_queue(name: Str) -> Text {
  saved.encode(if name.is_empty() { Diagram.new() } else { sketch(["queue {name} 0 0"]) })
}

fn set_outside(edit model: FileModel, contents: Text?) {
  if contents is some(text) { write_file("d.json", text) } else { remove_file("d.json") }
  model.on_disk = contents
}

// Both sides choose from the same three diagrams, so that they often make the same edit.
type FileStep = rename | delete | export | reload | overwrite | remove | put_back

test "whatever another program does, the editor only saves over and exports its own version" (
  seed: u64,
) with scenarios {
  set_time_limit(120s)
  is_new = each(false, true)
  with_files([], () => {
    var rng = random.new(seed), rescued = List<Text>()
    if not is_new { write_file("d.json", one_queue("")) }
    var model = FileModel.open(read_file("d.json"), one_queue(""))
    app = open("d.json")
    for _ in 0..30 {
      name = ["a", "b"][rng.below(2)]
      write_file("d.routing.txt", "as it was")
      var document = Text("as it was")
      match FileStep.all[rng.below(FileStep.all.size)] {
        :rename => {
          app.type_text(if model.shown == one_queue("") { "u{name}\r" } else { "\r\x15{name}\r" })
          model.change(one_queue(name))
        }
        :delete => {
          app.type_text("x")
          model.change(one_queue(""))
        }
        :export => {
          app.type_text("e")
          if model.export() { document = report.document(saved.decode(model.shown)) }
        }
        :reload => {
          app.type_text("R")
          if model.reload() is some(text) { rescued.push(text) }
        }
        :overwrite => set_outside(edit model, one_queue(["", "a", "b"][rng.below(3)]))
        :remove => set_outside(edit model, none)
        :put_back => set_outside(edit model, model.own)
      }

      wait(1s)
      model.settle()
      expect read_file("d.json") == model.on_disk and read_file("d.routing.txt") == document
      expect screen(app).contains("Not saved") == model.is_unsaved
    }

    if model.is_unsaved { rescued.push(model.shown) }
    expect quit(app) == if model.is_unsaved { 2 } else { 0 }
    expect read_file("d.json") == model.on_disk
    rescue_files = all_files().keys().filter(path => path.ends_with(".rescue.json"))
    expect rescue_files.filter_map(path => read_file(path)).sorted() == rescued.sorted()
  })
}
