// These tests run the real main on a simulated machine. Time is simulated, so waiting takes none.
import extra/tui
import server/scenarios {
  CommandResult, HostProcess, becomes_true, check_all_or_nothing, read_file, run_command,
  start_command, write_file,
}
import ./report
import ./saved
import ./sketches { shop }

fn with_shop(scene: fn()) {
  scenarios.run(main, autostart: false, files: [("shop.json", saved.encode(shop()))], scene)
}

fn screen(app: HostProcess) -> Text {
  var pane = tui.Pane.new(80, 24, 0)
  _ = pane.push(app.terminal_output().bytes)
  pane.frame(0).text()
}

// Types the keys, and waits for the screen to show the text.
fn press(app: HostProcess, keys: Str, expected: Str) {
  app.type_text(keys)
  expect becomes_true(10s, () => screen(app).contains(expected))
}

fn open(arguments: Str) -> HostProcess {
  app = start_command(arguments, has_terminal: true)
  press(app, "", "quit")
  app
}

test "--export writes the document, under the diagram's name unless it's given one" with scenarios {
  with_shop(() => {
    expect run_command("shop.json --export") == CommandResult {}
    expect run_command("shop.json --export --out doc.txt") == CommandResult {}
    expect read_file("shop.routing.txt") == report.document(shop())
    expect read_file("doc.txt") == report.document(shop())
  })
}

test "--check passes until the diagram changes" with scenarios {
  with_shop(() => {
    expect run_command("shop.json --check").exit_code == 2
    expect run_command("shop.json --export") == CommandResult {}
    expect run_command("shop.json --check") == CommandResult {}

    write_file("shop.routing.txt", report.document(shop()).replace("\n", "\r\n"))
    expect run_command("shop.json --check") == CommandResult {}

    write_file("shop.json", saved.encode(shop()).replace("login", "logout"))
    stale = run_command("shop.json --check")
    expect stale.exit_code == 1 and stale.stderr.contains("isn't in step")
  })
}

test "an export can't overwrite the diagram" with scenarios {
  with_shop(() => {
    expect run_command("shop.json --export --out ./shop.json") == CommandResult {
      exit_code: 2,
      stderr: "routemap: the export would overwrite the diagram\n",
    }

    expect read_file("shop.json") == saved.encode(shop())
  })
}

test "whatever fails, the document is whole or isn't there" with scenarios {
  with_shop(() => check_all_or_nothing("shop.json --export"))
}

test "a diagram that's missing or wrong isn't exported" with scenarios {
  with_shop(() => {
    write_file("bad.json", saved.encode(shop()).replace(`"to": "billing"`, `"to": "bills"`))
    expect run_command("bad.json --export") == CommandResult {
      exit_code: 2,
      stderr: "routemap: that file isn't a diagram: arrows[2]: no box is named \"bills\"\n",
    }

    expect run_command("missing.json --export").exit_code == 2
    expect run_command("shop.json --export --check").exit_code == 2
    expect read_file("bad.routing.txt") is none and read_file("missing.routing.txt") is none
  })
}

test "q quits, and Ctrl-C isn't a success" with scenarios {
  with_shop(() => {
    for (key, exit_code) in [("q", 0), ("\x03", 130)] {
      app = open("shop.json")
      app.type_text(key)
      expect app.wait_for_exit(10s) == exit_code
    }
  })
}

test "the terminal is put back after SIGTERM" with scenarios {
  with_shop(() => {
    app = open("shop.json")
    app.signal(:term)
    expect app.wait_for_exit(10s) == 143 and app.terminal_output().contains("\x1b[?1049l")
  })
}

test "it says so if there's no terminal" with scenarios {
  with_shop(() => {
    result = run_command("shop.json")
    expect result.exit_code == 2 and result.stderr.contains("can't use the terminal")
  })
}
