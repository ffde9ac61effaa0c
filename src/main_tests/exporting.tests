// Exporting, by --export and by `e`.
import file_details
import random
import server/scenarios {
  CommandResult, check_all_or_nothing, main_host, read_file, run_command, wait, write_file,
}
import ../report
import ../saved
import ../sketches { promised_shop, sketch, tangle, with_promises }
import ./machine {
  add_queue, all_files, example, example_file, example_with, open, press, quit, relabeled,
  relabeled_file, remove_file, saved_diagram, screen, with_example, with_files,
}

test "--export writes the document, under the diagram's name unless it's given one" with scenarios {
  with_example(() => {
    expect run_command("d.json --export") == CommandResult {}
    expect run_command("d.json --export --out doc.txt") == CommandResult {}
    expect read_file("d.routing.txt") == report.document(example())
    expect read_file("doc.txt") == report.document(example())
  })
}

test "a diagram in another folder is exported to the working folder" with scenarios {
  with_files([("docs/d.json", example_file)], () => {
    expect run_command("docs/d.json --export") == CommandResult {}
    expect read_file("d.routing.txt") == report.document(example())
  })
}

test "the export's name leaves out the diagram's folder and one .json, and no more" with scenarios {
  with_files([("docs/plan.v2", example_file), ("a.json.json", example_file)], () => {
    for (arguments, document) in [
      ("docs/plan.v2 --export", "plan.v2.routing.txt"),
      ("a.json.json --export", "a.json.routing.txt"),
      ("a.json.json --export -o o.txt", "o.txt"),
    ] {
      expect run_command(arguments) == CommandResult {}
      expect read_file(document) == report.document(example())
    }
  })
}

test "an export through a link into another folder is refused, but --out can name the real file"
    with scenarios {
  with_files([("d.json", example_file), ("docs/r.txt", "old\n")], () => {
    main_host().run_function(() => {
      file_details.make_symlink("docs/r.txt", "d.routing.txt") catch e { panic("{e}") }
    })

    refused = run_command("d.json --export")
    expect refused.exit_code == 2 and refused.stderr.contains("d.routing.txt")
    expect read_file("docs/r.txt") == "old\n"

    expect run_command("d.json --export --out docs/r.txt") == CommandResult {}
    expect read_file("docs/r.txt") == report.document(example())
    main_host().run_function(() => {
      expect file_details.link_target("d.routing.txt") == "docs/r.txt".bytes
    })
  })
}

test "whatever fails, the document is whole or isn't there" with scenarios {
  with_example(() => check_all_or_nothing("d.json --export"))
}

test "e writes the document though promises are broken, and says how many" with scenarios {
  with_example(() => {
    write_file("d.json", saved.encode(promised_shop()))
    app = open("d.json")
    press(app, "e", "4 promises: 4 kept, 0 broken. Exported to ./d.routing.txt")
    press(app, "\r\x15store\rll\r\x15invoices\r", "invoices gets")
    wait(1s)
    expect run_command("d.json --check").exit_code == 1

    press(app, "xe", "4 promises: 2 kept, 2 broken. Exported to ./d.routing.txt")
    expect quit(app) == 0
    expect read_file("d.routing.txt") == report.document(saved_diagram("d.json"))
  })
}

// ── An export never replaces a diagram ──

test "an export can't overwrite the diagram" with scenarios {
  with_example(() => {
    expect run_command("d.json --export --out ./d.json") == CommandResult {
      exit_code: 2,
      stderr: "routemap: the export would overwrite the diagram\n",
    }

    expect read_file("d.json") == example_file
  })
}

test "an export can't take the place of a diagram that hasn't been saved yet" with scenarios {
  with_example(() => {
    app = open("new.json --out ./new.json")
    press(app, "e", "Not exported: the export would overwrite the diagram")
    press(app, "ulog\r", "log gets")
    expect quit(app) == 0 and saved_diagram("new.json") == sketch(["queue log 0 0"])
  })
}

const is_diagram_reason = "the export would overwrite another diagram"

test "--out doesn't replace another diagram, whatever its name" with scenarios {
  other = each("e.json", "e.txt")
  mine = each(example_file, relabeled(saved.encode(promised_shop())))
  with_files([("d.json", mine), (other, relabeled_file())], () => {
    before = all_files()
    expect run_command("d.json --export --out {other}")
      == CommandResult { exit_code: 2, stderr: "routemap: {is_diagram_reason}\n" }

    app = open("d.json --out {other}")
    press(app, "e", "Not exported: {is_diagram_reason}")
    expect quit(app) == 0 and all_files() == before
  })
}

test "an export doesn't replace a file that it can't read, which may be a diagram" with scenarios {
  with_example(() => {
    write_file("e.json", example_file)
    main_host().run_function(() => file_details.chmod("e.json", 0o200) catch e { panic("{e}") })

    expect run_command("d.json --export --out e.json").exit_code == 2
    expect all_files()["e.json"] == example_file.bytes
  })
}

// Returns a diagram's file as it was saved, or after some change that may or may not damage it.
fn reworked(file: Str, edit rng: random.Rng) -> Text {
  match rng.below(8) {
    0 => file
    1 => file.replace("\n", "")
    2 => "\u{feff}" + file.replace("\n", "\r\n")
    3 => " \t\r\n".repeat(rng.below(5000)) + file
    4 => file.first_bytes(rng.below(file.size))
    5 => file.replace(`"arrows"`, `"arrow"`)
    6 => report.document(example())
    else => ""
  }
}

test "an export replaces a file just when that doesn't open as a diagram" (seed: u64)
    with scenarios {
  set_time_limit(120s)
  (target, options) = each(
    ("d.routing.txt", ""),
    ("e.json", " --out e.json"),
    ("docs/e", " --out docs/e"),
    ("e.json", " --out link"),
  )
  with_example(() => {
    main_host()
      .run_function(() => file_details.make_symlink("e.json", "link") catch e { panic("{e}") })

    var rng = random.new(seed)
    contents = reworked(saved.encode(with_promises(tangle(seed, 8), seed)), edit rng)
    write_file(target, contents)
    opens = run_command("{target} --export --out /dev/null").exit_code != 2
    expected = if opens { copy contents } else { report.document(example()) }

    expect run_command("d.json --export{options}").exit_code == if opens { 2 } else { 0 }
    expect read_file(target) == expected

    write_file(target, contents)
    press(open("d.json{options}"), "e", if opens { "Not exported" } else { "Exported to" })
    expect read_file(target) == expected
  })
}

// ── `e` only exports the diagram that's in the file ──

test "e doesn't put an old diagram back in the document after a pull" with scenarios {
  with_example(() => {
    app = open("d.json")
    write_file("d.json", relabeled_file())
    expect run_command("d.json --export") == CommandResult {}
    app.type_text("e")
    wait(1s)
    expect run_command("d.json --check") == CommandResult {}
    expect screen(app).contains("Not exported: another program has changed the file")
  })
}

test "once the file has been moved, e leaves a newer export alone, and an edit is rescued"
    with scenarios {
  with_example(() => {
    app = open("d.json")
    remove_file("d.json")
    write_file("docs/d.json", relabeled_file())
    expect run_command("docs/d.json --export") == CommandResult {}
    press(app, "R", "Not reloaded")
    press(app, "e", "Not exported: another program has moved or removed the file")
    expect run_command("docs/d.json --check") == CommandResult {}

    press(app, add_queue("spare"), "Not saved: another program has moved or removed the file")
    expect quit(app) == 2 and read_file("d.json") is none
    expect saved_diagram("d.rescue.json") == example_with("spare")
  })
}

test "e on a mistyped path empties no export, but works straight after a first edit"
    with scenarios {
  with_files([("docs/d.json", example_file)], () => {
    expect run_command("docs/d.json --export") == CommandResult {}
    before = all_files()
    mistyped = open("d.json")
    press(mistyped, "e", "Not exported: the diagram has no file yet")
    expect quit(mistyped) == 0 and all_files() == before

    app = open("new.json")
    press(app, "ulog\re", "Exported to")
    expect quit(app) == 0 and saved_diagram("new.json") == sketch(["queue log 0 0"])
    expect run_command("new.json --check") == CommandResult {}
  })
}

test "whoever has changed the diagram, e puts the document in step or leaves it alone" (seed: u64)
    with scenarios {
  set_time_limit(120s)
  with_example(() => {
    var rng = random.new(seed), is_changed_elsewhere = false
    name = if rng.below(2) == 0 { "d" } else { "new" }
    app = open("{name}.json")
    for step in 0..3 {
      match rng.below(4) {
        0 => app.type_text("jumine {step}\r")
        1 => app.type_text("z")
        2 => {
          write_file("{name}.json", saved.encode(sketch(["queue theirs{step} 0 0"])))
          is_changed_elsewhere = true
        }
        else => {}
      }

      write_file("{name}.routing.txt", "as it was")
      app.type_text("e")
      wait(1s)
      (document, message) = if read_file("{name}.json") is some(text) and not is_changed_elsewhere {
        (report.document(saved.decode(text)), "Exported to")
      } else {
        (Text("as it was"), "Not exported")
      }

      expect read_file("{name}.routing.txt") == document and screen(app).contains(message)
    }
  })
}
