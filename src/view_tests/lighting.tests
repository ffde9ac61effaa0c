// Sending a sample, and which sample stays lit when the diagram changes.
import random
import ../sketches { shop, sketch, tangle }
import ../topics { Topic }
import ./edit_model { Edit, Model, edit_both }
import ./session { Editor, erase_line }

test "Space sends each sample in turn and lights its path, and Esc puts the light out" {
  var editor = Editor(shop())
  expect not editor.press(" ").contains("━")
  expect editor.send("").contains("┝━ order.*.paid ━")
  expect editor.send(" ").contains("╚ ×2 ═")
  expect editor.send(" ").contains("┝╍ (fallback) ╍")
  expect editor.send(" ").count("└ loop ─") == 2
  expect editor.send(" ").contains("╰ dropped ╯")
  expect editor.send(" ").contains("▸ shop: order.us.paid")
  expect editor.send("[.").contains("▸ shop: login")
  expect not editor.press("\x1b").contains("▸")
}

test "a loop that two arrows close is listed once, and both arrows light up" {
  var editor = Editor(sketch([
    "publisher p 0 0 t",
    "router a 1 0",
    "router b 2 0",
    "p > a t",
    "a > b t",
    "b > a t",
    "b > a *",
  ]))
  screen = editor.send(" ")
  expect screen.contains("▸ p: t   ↻ loop a → b → a\n")
  expect screen.count("┝━ t ━") == 3 and screen.count("┝━ * ━") == 1
  expect editor.press("v").contains("─────\np          t      in a loop  endless  a → b → a\n\n")
}

test "the lit sample follows an edit at once, and goes out if it's removed" {
  var editor = Editor(shop())
  _ = editor.send(" ")
  screen = editor.press("lx")
  expect screen.contains("╰ dropped ╯") and screen.contains("▸ shop: order.us.paid   ✗ dropped")
  expect not editor.press("ht{erase_line}other\r").contains("▸")
}

const two_shops: List<Str> = ["publisher eu 0 0 paid", "publisher us 0 1 paid due"]

test "the light doesn't jump to another publisher's sample" {
  var editor = Editor(sketch(two_shops))
  expect editor.send(" ").contains("▸ eu: paid")
  expect not editor.press("x").contains("▸")
}

test "the light stays on when a sample is added above it" {
  var editor = Editor(sketch(two_shops))
  expect editor.send("[").contains("▸ us: due")
  expect editor.press("t new\r").contains("▸ us: due")
}

test "a lit topic that's typed again is still one sample, and stays lit" {
  var editor = Editor(sketch(["publisher p 0 0 t u"]))
  _ = editor.send(" ")
  screen = editor.press("t{erase_line}u t t\r")
  expect screen.contains("2 samples") and screen.contains("▸ p: t")
  expect editor.press("luq\r ").contains("▸ p: u")
}

// Returns the lit sample's publisher and topic.
fn Editor.lit_sample(self) -> (Text, Topic)? {
  sample = @app.sheet.traces[(try @app.lit).sample].sample
  (@diagram().nodes[sample.publisher].name, sample.topic)
}

test "through any edit, undo and redo, the same sample is lit for as long as it's there" (
  seed: u64,
) {
  set_time_limit(120s)
  var rng = random.new(seed), editor = Editor(tangle(seed, 16), (60, 12))
  var model = Model.of(editor.diagram())
  for fresh in 4..12 {
    _ = editor.press("[".repeat(1 + rng.below(6)))
    (publisher, topic) = editor.lit_sample() else return
    before = copy model
    change = Edit.all[rng.below(Edit.all.size)]
    edit_both(edit model, edit editor, change, fresh, edit rng)

    // The model's boxes keep their positions through a rename, and their names through the rest.
    boxes = if change is :rename { before.boxes } else { model.boxes }
    at = boxes.find_where(box => box.name == publisher and box.samples.has(topic))
    after = at.map(found => (model.boxes[found].name, topic))
    expect editor.lit_sample() == after
    if after is none or model == before { continue }

    for (key, expected) in [("z", some((publisher, topic))), ("y", after)] {
      _ = editor.press(key)
      expect editor.lit_sample() == expected
    }
  }
}

test "a reload keeps the cursor, and the light just if a publisher of that name sends the topic" (
  seed: u64,
) {
  var rng = random.new(seed), editor = Editor(tangle(seed, 16), (60, 12))
  _ = editor.press("{"[".repeat(1 + rng.below(12))}{"lj".repeat(rng.below(3))}")
  (publisher, topic) = editor.lit_sample() else panic("nothing is lit")
  cursor = editor.app.cursor

  // A publisher may be renamed in its place, where an edit would keep its light on.
  var theirs = tangle(if rng.below(2) == 0 { seed } else { ~seed }, 16)
  for at, node in copy theirs.nodes {
    if rng.below(4) == 0 { theirs.rename(at, "renamed {at}") }
    if node.kind is :publisher {
      theirs.set_samples(at, node.samples[rng.below(3)..].reversed())
    }
  }

  editor.app.reload(theirs)
  is_sent = theirs.nodes.any(node => node.name == publisher and node.samples.has(topic))
  expect editor.lit_sample() == if is_sent { some((publisher, topic)) } else { none }
  expect editor.press("").contains("▸") == is_sent and editor.app.cursor == cursor

  // Its path is what sending it again would light.
  lit = copy editor.app.lit
  if is_sent { _ = editor.send(".") }
  expect editor.app.lit == lit
}
