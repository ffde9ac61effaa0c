// The command line and its exit statuses. main_tests/ has main's other tests, a file for each
// subject.
import server/scenarios { CommandResult, read_file, run_command, start_command, write_file }
import ./report
import ./saved
import ./sketches { add_promise, promised_shop, sketch }
import ./main_tests/machine {
  all_files, example, example_file, open, press, quit, relabeled, relabeled_file, remove_file,
  saved_diagram, with_example, with_files,
}

test "a new diagram is drawn, saved and exported" with scenarios {
  with_example(() => {
    app = open("new.json")
    press(app, "pweb\rhit.home\rlulog\rhal\rhit.*\re", "Exported to ./new.routing.txt")
    expect quit(app) == 0
    expect saved_diagram("new.json")
      == sketch(["publisher web 0 0 hit.home", "queue log 1 0", "web > log hit.*"])
    expect run_command("new.json --check") == CommandResult {}
  })
}

test "README.md's walk from a first diagram to a check goes as it says" with scenarios {
  (right, left) = ("\x1b[C", "\x1b[D")
  with_files([], () => {
    first = open("mine.json")
    press(first, "pweb\rhit.home miss\r{right}ulog\r{left}a{right}\rhit.*\r]]", "▸ web: miss")
    press(first, "sCse", "2 promises: 2 kept, 0 broken. Exported to ./mine.routing.txt")
    expect quit(first) == 0 and run_command("mine.json --check") == CommandResult {}
    expect read_file("mine.routing.txt") is some(document) and document.starts_with("""
      ╭publisher╮          ╔queue════╗
      │ web     ├─ hit.* ─►║ log     ║
      ╰─────────╯          ╚═════════╝
      """)

    second = open("mine.json")
    press(second, "\t\r\x15hits.*\re", "Exported to")
    expect quit(second) == 0
      and run_command("mine.json --check")
        == CommandResult { exit_code: 3, stderr: "broken: web: hit.home: log promised 1, gets 0\n" }
  })
}

test "it says so if there's no terminal" with scenarios {
  with_example(() => {
    result = run_command("d.json")
    expect result.exit_code == 2 and result.stderr.contains("can't use the terminal")
  })
}

test "--check passes until the diagram changes" with scenarios {
  with_example(() => {
    expect run_command("d.json --check").exit_code == 2
    expect run_command("d.json --export") == CommandResult {}
    expect run_command("d.json --check") == CommandResult {}

    write_file("d.routing.txt", report.document(example()).replace("\n", "\r\n"))
    expect run_command("d.json --check") == CommandResult {}

    write_file("d.json", example_file.replace("login", "logout"))
    stale = run_command("d.json --check")
    expect stale.exit_code == 1 and stale.stderr.contains("isn't in step")
  })
}

test "--check compares another diagram as it does any file" with scenarios {
  with_example(() => {
    write_file("e.json", relabeled_file())
    expect run_command("d.json --check --out e.json").exit_code == 1
  })
}

const payed_lines = """
  broken: shop: order.us.paid: billing promised 1, gets 0
  broken: shop: order.us.paid: unsorted promised 0, gets 1
  broken: shop: order.eu.paid: billing promised 1, gets 0

  """

test "a broken promise exits with 3, which outranks 1 and not 2" with scenarios {
  with_example(() => {
    write_file("d.json", saved.encode(promised_shop()))
    expect run_command("d.json --export") == CommandResult {}
    expect run_command("d.json --check") == CommandResult {}

    write_file("d.json", relabeled(saved.encode(promised_shop())))
    for option in ["--check", "--export", "--check"] {
      expect run_command("d.json {option}") == CommandResult { exit_code: 3, stderr: payed_lines }
    }

    document = read_file("d.routing.txt") else panic("it's missing")
    expect document.ends_with("\n4 promises: 2 kept, 2 broken\n")

    remove_file("d.routing.txt")
    for command in ["d.json --check", "d.json --export --out d.json"] {
      failed = run_command(command)
      expect failed.exit_code == 2 and not failed.stderr.contains("broken")
    }
  })
}

test "a broken row's line has its names whole, and a loop has one too" with scenarios {
  with_example(() => {
    var diagram = example()
    add_promise(edit diagram, "shop", "refund.eu.due", "{"q".repeat(9000)} 2")
    diagram.rename(0, `the "注" \ shop`)
    write_file("d.json", saved.encode(diagram))
    lead = `broken: the "注" \ shop: refund.eu.due:`
    expect run_command("d.json --export") == CommandResult {
      exit_code: 3,
      stderr: "{lead} {"q".repeat(9000)} promised 2, gets 0\n{lead} (a loop) promised 0, gets endless\n",
    }
  })
}

test "a diagram that's missing or wrong isn't exported" with scenarios {
  with_example(() => {
    write_file("bad.json", example_file.replace(`"to": "billing"`, `"to": "bills"`))
    expect run_command("bad.json --export") == CommandResult {
      exit_code: 2,
      stderr: "routemap: that file isn't a diagram: arrows[2]: no box is named \"bills\"\n",
    }

    expect run_command("missing.json --export").exit_code == 2
    expect run_command("d.json --export --check").exit_code == 2
    expect read_file("bad.routing.txt") is none and read_file("missing.routing.txt") is none
  })
}

test "a file that isn't a diagram is left alone" with scenarios {
  with_example(() => {
    write_file("list.txt", "milk")
    expect start_command("list.txt", has_terminal: true).wait_for_exit(10s) == 2
    expect read_file("list.txt") == "milk"
  })
}

test "a file with a bad promise is refused by every command, and nothing is written"
    with scenarios {
  (box, bad) = each(
    ("shop", `{"logout": {}}`),
    ("shop", `{"login": {"billing": 0}}`),
    ("shop", `{"login": {"billing": 1000}}`),
    ("shop", `{"login": {"billing": 1.5}}`),
    ("shop", `{"login": {"": 1}}`),
    ("shop", `{"login": {"billing": 1, "billing": 1}}`),
    ("shop", `{"login": {}, "login": {}}`),
    ("orders", `{"login": {}}`),
  )
  with_example(() => {
    name = "\"name\": \"{box}\""
    write_file("d.json", example_file.replace(name, "{name}, \"promises\": {bad}"))
    write_file("d.routing.txt", report.document(example()))
    before = all_files()
    for options in ["--export", "--export --out new.txt", "--check"] {
      refused = run_command("d.json {options}")
      expect refused.exit_code == 2 and refused.stderr.contains("isn't a diagram: ")
    }

    app = start_command("d.json", has_terminal: true)
    expect app.wait_for_exit(10s) == 2 and app.terminal_output().contains("isn't a diagram: ")
    expect all_files() == before
  })
}
