// Reloading the diagram with `R`.
import random
import sim
import tasks
import server/scenarios { CommandResult, main_host, read_file, run_command, wait, write_file }
import ../diagram { Place }
import ../report
import ../saved
import ../sketches { add_promise, tangle, with_promises }
import ../topics
import ./machine {
  add_queue, all_files, example, example_file, example_with, open, open_with_conflict, press, quit,
  relabeled, relabeled_file, remove_file, saved_diagram, screen, some_edits, type_separately,
  with_example, with_files,
}

test "R shows what another program wrote, and e works again" with scenarios {
  with_example(() => {
    app = open("d.json")
    write_file("d.json", relabeled_file())
    wait(5s)
    press(app, "e", "Not exported: another program has changed the file (R reloads it)")
    expect screen(app).contains("order.*.paid")

    press(app, "R", "Reloaded")
    expect screen(app).contains("shop: order.us.paid   ► unsorted")
    expect all_files().keys() == ["d.json"]

    press(app, "e", "Exported to")
    expect read_file("d.routing.txt") is some(text) and text.contains("billing   (no sample)")
    expect run_command("d.json --check") == CommandResult {}
    expect quit(app) == 0 and read_file("d.json") == relabeled_file()
  })
}

test "R keeps the lit sample and the cursor's place, and undo starts afresh" with scenarios {
  with_example(() => {
    app = open("d.json")
    press(app, "   ljj", "retry gets")
    var theirs = example()
    theirs.remove_node(5)
    theirs.set_samples(0, topics.parse_list("signup") + theirs.nodes[0].samples.reversed())
    write_file("d.json", saved.encode(theirs))

    press(app, "R", "Reloaded")
    expect screen(app).contains("▸ shop: order.eu        ✗ dropped at orders")
    expect screen(app).contains("└ dropped ┘")
    expect screen(app).contains("6 samples: 2 delivered, 1 duplicated, 4 dropped, 0 in a loop")

    press(app, "uspare\r", "spare gets")
    wait(1s)
    expect saved_diagram("d.json").node_at(Place { column: 1, row: 2 }) == 5
    press(app, "zz", "nothing to undo")
    expect quit(app) == 0 and saved_diagram("d.json") == theirs
  })
}

test "R leaves the picture where I've scrolled it" with scenarios {
  with_example(() => {
    app = open("d.json")
    app.type_text("JL")
    write_file("d.json", relabeled_file())
    press(app, "R", "Reloaded")
    expect not screen(app).contains("│ shop")
    press(app, "h", "│ shop")
    expect screen(app).contains("order.*.payed")
  })
}

test "R keeps the light through my edit and theirs, and doesn't rescue what I'd saved"
    with scenarios {
  with_example(() => {
    app = open("d.json")
    press(app, "]]", "▸ shop: order.eu.paid")
    app.type_text("llx")
    wait(1s)
    expect saved_diagram("d.json").node_named("billing") is none

    write_file("d.json", relabeled_file())
    press(app, "R", "Reloaded")
    expect screen(app).contains("▸ shop: order.eu.paid")
    expect quit(app) == 0 and read_file("d.json") == relabeled_file() and all_files().size == 1
  })
}

test "R puts out the light of a publisher that's renamed, and judges the file's promises"
    with scenarios {
  with_example(() => {
    app = open("d.json")
    press(app, " ", "▸ shop: order.us.paid")
    var theirs = example()
    theirs.rename(0, "store")
    add_promise(edit theirs, "store", "order.eu.paid", "billing 1 europe 1")
    add_promise(edit theirs, "store", "login", "")
    write_file("d.json", saved.encode(theirs))

    press(app, "R", "Reloaded")
    expect not screen(app).contains("▸") and screen(app).contains("1 promise broken")
    press(app, "n", "▸ store: order.eu.paid")
  })
}

test "R keeps undo and redo just when the file holds the same diagram" with scenarios {
  with_example(() => {
    app = open("d.json")
    press(app, "ll\r\x15invoices\rxz", "invoices gets")
    wait(1s)
    one_line = example_file.replace("billing", "invoices").replace("\n", "")
    write_file("d.json", one_line)
    press(app, "R", "Already up to date")
    wait(1s)
    expect read_file("d.json") == one_line

    press(app, "y", "Add a box here")
    press(app, "zz", "billing gets")
    wait(1s)
    expect read_file("d.json") == example_file and not screen(app).contains("Not saved")

    press(app, "y", "invoices gets")
    wait(1s)
    write_file("d.json", relabeled_file())
    press(app, "Rz", "nothing to undo")
    press(app, "y", "nothing to redo")
  })
}

test "after R, the sheet, the pages and the export are those of a fresh start" (seed: u64)
    with scenarios {
  set_time_limit(120s)

  // Otherwise my write could land between a save's last check and its rename, where none can see
  // it.
  sim.set_max_delay(0ms)
  with_files([], () => {
    var rng = random.new(seed)
    mine = with_promises(tangle(seed, 8), seed)
    theirs = if rng.below(4) == 0 { mine } else { with_promises(tangle(~seed, 8), seed) }
    write_file("d.json", saved.encode(mine))
    app = open("d.json")
    for _ in 0..rng.below(3) { app.type_text(some_edits[rng.below(some_edits.size)]) }
    type_separately(app, "\x1b ")
    wait(Duration.from_ms(rng.below(400)))

    by_hand = saved.encode(theirs).replace("\n", " ")
    write_file("d.json", by_hand)
    exported = read_file("d.routing.txt")
    app.type_text("R")
    wait(1s)
    expect read_file("d.json") == by_hand and read_file("d.routing.txt") == exported
    press(app, "e", "Exported to")
    expect read_file("d.routing.txt") == report.document(theirs)

    // The first keys put out the light, and take both cursors and viewports to the corner.
    fresh = open("d.json")
    for keys in ["\x1b{"hk".repeat(6)}{"HK".repeat(6)}", "v", "\x1bs"] {
      type_separately(app, keys)
      type_separately(fresh, keys)
      wait(1s)
      expect screen(app) == screen(fresh)
    }
  })
}

test "R says why it can't reload, and changes nothing" with scenarios {
  with_example(() => {
    app = open("d.json")
    before = screen(app)
    write_file("d.json", "<<<<<<< HEAD")
    press(app, "R", "Not reloaded: that file isn't a diagram: ")
    press(app, "e", "Not exported")

    main_host().edit_disk(disk => disk.denied = ["d.json"])
    press(app, "R", "Not reloaded: access is denied")
    main_host().edit_disk(disk => disk.denied = [])

    remove_file("d.json")
    press(app, "R", "Not reloaded: no such file")
    press(app, "h", "shop sends")
    wait(1s)
    expect screen(app) == before and all_files().is_empty()

    write_file("d.json", relabeled_file())
    press(app, "R", "Reloaded")
  })
}

test "R's messages wrap, so that a mistake's place and a rescue file's name are whole"
    with scenarios {
  with_example(() => {
    name = "the-routing-of-orders-and-refunds-in-europe"
    app = open("{name}.json")
    write_file("{name}.json", relabeled_file().replace(`"arrows"`, "<<<<<<< HEAD"))
    press(app, "uspare\rR", "Not reloaded")
    reason = run_command("{name}.json --check").stderr.trim_prefix("routemap: ").trim()
    expect reason.size > 80 and screen(app).replace("\n", " ").contains(reason)

    write_file("{name}.json", relabeled_file())
    press(app, "R", "./{name}.rescue.json")
  })
}

test "R is a letter in a name, and does nothing wherever e does nothing" with scenarios {
  with_example(() => {
    app = open("d.json")
    write_file("d.json", relabeled_file())
    for doing in ["\r", "s", "s\r", "?", "v", "m", "a", "\t"] {
      app.type_text(doing)
      wait(1s)
      before = screen(app)
      app.type_text("R")
      wait(1s)
      expect screen(app) == before.replace("Name: shop", "Name: shopR")

      type_separately(app, "\x1b\x1b")
      expect screen(app).contains("order.*.paid")
    }
  })
}

// ── The diagram that `R` would replace is unsaved ──

test "R rescues a diagram that isn't saved, and then saving works again" with scenarios {
  with_example(() => {
    write_file("d.rescue.json", "an earlier rescue")
    app = open_with_conflict()
    press(app, "R", "Reloaded. The unsaved diagram is in ./d.2.rescue.json")
    wait(1s)
    expect not screen(app).contains("Not saved") and read_file("d.json") == relabeled_file()
    expect saved_diagram("d.2.rescue.json") == example_with("spare")

    press(app, "ulater\r", "later gets")
    expect quit(app) == 0 and all_files().size == 3
    expect read_file("d.rescue.json") == "an earlier rescue"
    expect read_file("d.json") == relabeled(saved.encode(example_with("later")))
  })
}

test "R neither saves nor loses a change that's waiting for its save" with scenarios {
  on_disk = each(example_file, relabeled_file())
  with_example(() => {
    app = open("d.json")
    write_file("d.json", on_disk)
    press(app, add_queue("spare") + "R", "Reloaded. The unsaved diagram is in ./d.rescue.json")
    expect quit(app) == 0 and read_file("d.json") == on_disk
    expect saved_diagram("d.rescue.json") == example_with("spare")
  })
}

test "if the file already holds my unsaved diagram, R ends the warning and writes nothing"
    with scenarios {
  with_example(() => {
    app = open_with_conflict()
    write_file("d.json", saved.encode(example_with("spare")).replace("\n", ""))
    before = all_files()
    press(app, "R", "Already up to date")
    expect not screen(app).contains("Not saved")
    expect quit(app) == 0 and all_files() == before
  })
}

test "if R is refused, my diagram is still unsaved, and is rescued on the way out" with scenarios {
  with_example(() => {
    app = open_with_conflict()
    main_host().edit_disk(disk => disk.free_bytes = 0)
    press(app, "R", "Not reloaded: can't rescue the unsaved diagram: ")
    main_host().edit_disk(disk => disk.free_bytes = 1 << 30)
    wait(1s)
    expect read_file("d.json") == relabeled_file()

    write_file("d.json", "<<<<<<< HEAD")
    press(app, "R", "Not reloaded: that file isn't a diagram")
    expect screen(app).contains("Not saved") and all_files().size == 1
    press(app, "zy", "spare gets")
    expect quit(app) == 2 and saved_diagram("d.rescue.json") == example_with("spare")
  })
}

test "R doesn't rescue my diagram to where e would replace it" with scenarios {
  with_example(() => {
    app = open("d.json --out d.rescue.json")
    write_file("d.json", relabeled_file())
    press(app, add_queue("spare") + "R", "Reloaded")
    expect read_file("d.rescue.json") is none
    press(app, "e", "Exported to")
    expect saved_diagram("d.2.rescue.json") == example_with("spare")
  })
}

test "whatever fails, R leaves their file alone, and only reloads once mine is rescued"
    with scenarios {
  with_example(() => {
    // Unlike a label, a queue's name is in the list of samples, and can't be scrolled away.
    theirs = example_file.replace("billing", "invoices")
    app = open_with_conflict(theirs)
    simulate(() => {
      app.type_text("R")
      wait(200ms)
    })

    expect read_file("d.json") == theirs
    if app.terminal_output().contains("invoices") {
      expect saved_diagram("d.rescue.json") == example_with("spare")
    }
  })
}

test "two editors that edit and reload at once end up alike, and neither loses its change"
    with scenarios {
  delay = each(0ms, 250ms, 1s)
  with_example(() => {
    apps = [open("d.json"), open("d.json")]
    _ = tasks.map_index(2, at => {
      apps[at].type_text(add_queue("from {at}"))
      wait(delay)
      apps[at].type_text("R")
      wait(1s)
      at
    })

    kept = all_files().map((_, contents) => saved.decode(contents))
    for at, app in apps {
      expect kept.has(example_with("from {at}"))

      // The other may have saved just after this one reloaded.
      press(app, "Re", "Exported to")
      expect run_command("d.json --check") == CommandResult {} and quit(app) == 0
    }
  })
}
