// Editing boxes and arrows, with undo and redo.
import random
import ../diagram { Diagram }
import ../saved
import ../sketches { shop, sketch, tangle, with_promises }
import ../topics
import ../view { hop_time }
import ./edit_model { Edit, Model, edit_both }
import ./session { Editor, erase_line }

test "boxes are placed at the cursor, and a new publisher asks for its samples" {
  var editor = Editor(Diagram.new())
  _ = editor.press("p shop \ra.b, c\rlrquick\rljuq\r")
  expect editor.diagram() == sketch(["publisher shop 0 0 a.b c", "router quick 1 0", "queue q 2 1"])
  expect not editor.session.has_quit()
  expect editor.press("r").contains("move to an empty place")
}

test "a topic that's typed twice is one sample, at its first position" {
  var editor = Editor(Diagram.new())
  _ = editor.press("pp\rt u t\r")
  expect editor.diagram().nodes[0].samples == topics.parse_list("t u")
}

test "an answer that's refused stays to be corrected, and Esc drops it" {
  var editor = Editor(shop())
  screen = editor.press("jubilling\r")
  expect screen.contains("another box has that name\nName of the new queue: billing")
  expect not editor.press("2").contains("another box")
  expect editor.press("\x1bkt a..b\r").contains(`"a..b" needs a word`)
  _ = editor.press("\x1b")
  expect editor.diagram() == shop() and editor.app.past.is_empty()
}

test "a box can be renamed, moved and deleted" {
  var editor = Editor(sketch(["router a 0 0", "queue b 1 0", "a > b x"]))
  expect editor.press("\r{erase_line}c\rml\r").contains("another box is in that place")
  _ = editor.press("j\r")
  expect editor.diagram() == sketch(["router c 1 1", "queue b 1 0", "c > b x"])
  _ = editor.press("x")
  expect editor.diagram() == sketch(["queue b 1 0"])
}

test "an arrow is drawn from one box to another, and one with no label is a fallback" {
  var editor = Editor(sketch(["router a 0 0", "queue b 1 0"]))
  _ = editor.press("al\rx.*\rha\r\r")
  expect editor.diagram() == sketch(["router a 0 0", "queue b 1 0", "a > b x.*", "a > a else"])
}

test "an arrow needs two ends that can have one, and a valid label" {
  var editor = Editor(shop())
  expect editor.press("a\r").contains("can't end at a publisher")
  expect editor.press("j\r").contains("has to end at a box")
  expect editor.press("l\rorder.#\r").contains("the only wildcard is *")
  expect editor.press("\x1bla").contains("can't leave a queue")
  expect editor.press("\t").contains("no arrow leaves this box")
  expect editor.diagram() == shop()
}

test "Tab picks a box's arrows from the top down, and says what each carries" {
  var editor = Editor(shop())
  expect editor.press("l\t")
    .contains("order.*.paid to billing carries order.us.paid, order.eu.paid")
  for label in ["(fallback)", "order.eu.*", "*.eu.paid", "orders"] {
    _ = editor.press("\t")
    expect editor.highlighted().has(label)
  }
}

test "a picked arrow can be relabeled or deleted" {
  var editor = Editor(shop())
  expect editor.press("\t\r").contains("Label: *.*.*")
  expect editor.press("{erase_line}login\r\t").contains("login to orders carries login")
  _ = editor.press("x")
  expect editor.diagram().arrows == shop().arrows[1..]
}

test "undo and redo go back to where the change was, and a new edit ends redo" {
  var editor = Editor(shop())
  _ = editor.press("lxjjj")
  without_orders = editor.diagram()
  _ = editor.press("z")
  expect editor.diagram() == shop() and editor.highlighted().has("orders")
  expect editor.press("z").contains("nothing to undo")
  _ = editor.press("y")
  expect editor.diagram() == without_orders
  expect editor.press("zhxy").contains("nothing to redo")
}

const some_keys: List<Text> = [
  "h", "j", "k", "l", "l", "J", "L", "\r", "\r", "\t", "\x1b", "a", "m", "x", "z", "y", " ", "[",
  "t", "v", "?", "r", "ua\r", "pb\rb\r", "rc\r", "al\r*\r", "aj\r\r", "\tx", "s", "sC", "c", "n",
]

test "whatever is typed, the diagram can be saved, and undo gets back to the start" (
  choices: List<u8>,
) {
  set_time_limit(120s)
  var editor = Editor(shop())
  for choice in choices {
    editor.session.advance(hop_time)
    _ = editor.press(some_keys[choice % some_keys.size])
    expect saved.decode(saved.encode(editor.diagram())) == editor.diagram()
  }

  _ = editor.press("\x1b{"z".repeat(editor.app.past.size)}")
  expect editor.diagram() == shop()
}

test "a typed edit changes just what was picked, asks to be saved, and can be undone" (seed: u64) {
  set_time_limit(120s)
  var rng = random.new(seed), editor = Editor(with_promises(tangle(seed, 8), seed), (60, 12))
  var model = Model.of(editor.diagram())
  for fresh in 4..20 {
    before = model.sorted()
    editor.app.is_unsaved = false
    edit_both(edit model, edit editor, Edit.all[rng.below(Edit.all.size)], fresh, edit rng)
    after = model.sorted()
    expect Model.of(editor.diagram()).sorted() == after
    expect editor.app.is_unsaved == (after != before)
    if after == before { continue }

    for (key, expected) in [("z", before), ("y", after)] {
      editor.app.is_unsaved = false
      _ = editor.press(key)
      expect Model.of(editor.diagram()).sorted() == expected and editor.app.is_unsaved
    }
  }
}
