// Alt with a key, which a terminal sends as Esc and that key.
import server/scenarios { read_file, wait }
import ./machine { example, open, press, quit, saved_diagram, screen, with_example }

test "Alt-x deletes no box, and Alt-b doesn't turn my text into commands" with scenarios {
  with_example(() => {
    app = open("d.json")
    press(app, "\x1bxt invoice.due", "Sample topics:")
    app.type_text("\x1bbexport.")
    wait(1s)
    for text in ["Sample topics:", "invoice.due", "export."] { expect screen(app).contains(text) }
    expect read_file("d.routing.txt") is none

    press(app, "\x1b", "shop sends")
    expect quit(app) == 0 and saved_diagram("d.json") == example()
  })
}

// Returns what terminals send for Alt with each key.
fn alt_keys() -> List<Text> {
  var keys = List.filled_by(128, code => "\x1b{Char(u8(code))}") + ["\x1bé", "\x1b注"]
  for last in "ABCDFH".chars {
    keys += ["\x1b[1;3{last}", "\x1b\x1b[{last}", "\x1b\x1bO{last}"]
  }

  for number in 1..=6 { keys += ["\x1b[{number};3~", "\x1b\x1b[{number}~"] }
  keys
}

test "whatever I'm doing, Alt with any key changes nothing" with scenarios {
  set_time_limit(120s)
  doing = each("", "j", " ", "z", "t", "tx\x02\x02", "ju", "m", "al", "\t", "v", "?", "s", "s\r")
  with_example(() => {
    app = open("d.json")
    app.type_text(doing)
    wait(5s)
    before = app.terminal_output()
    for key in alt_keys() {
      app.type_text(key)
      wait(100ms)
      expect (key, app.terminal_output()[before.size..]) == (key, "")
    }

    expect saved_diagram("d.json") == example() and read_file("d.routing.txt") is none
  })
}

test "Esc and a key are Alt if they're within 50 ms, and otherwise two keys" with scenarios {
  (gap, boxes) = each((45ms, 6), (55ms, 5))
  with_example(() => {
    app = open("d.json")
    app.type_text("t\x1b")
    wait(gap)
    app.type_text("x")
    wait(1s)
    expect saved_diagram("d.json").nodes.size == boxes
  })
}
