// Promises, on the sheet and on their own page.
import random
import ../diagram { Diagram, Promise }
import ../promises
import ../saved
import ../sketches { promise_of, promised_shop, shop, sketch, tangle, with_promises }
import ../topics { Topic }
import ./session { Editor, erase_line, page_down }

// On the shop's sheet, these keys relabel order.*.paid, which breaks two promises.
const misspell_paid = "l\t\r{erase_line}order.*.payed\r"

fn wide_fan() -> Diagram {
  var lines: List<Text> = [
    "publisher p 0 0 {"t".repeat(70)}",
    "router dead_end 1 30",
    "p > dead_end *",
  ]
  for at in 0..30 {
    lines += ["queue {fan_queue(at)} 1 {at}", "p > {fan_queue(at)} *"]
  }

  sketch(lines.map(line => line[..]))
}

fn fan_queue(at: Int) -> Text { "{"q".repeat(18)}{at.zero_pad(2)}" }

// ── On the sheet ──

test "editing topics and deleting a publisher say how many promises they removed" {
  var editor = Editor(promised_shop())
  expect editor.press("t{erase_line}login order.eu.paid order.uk.paid login\r")
    .contains("2 promises were removed")
  expect editor.diagram().nodes[0].promises == Map.of_pairs([
    (Topic.parse("login"), promise_of("")),
    (Topic.parse("order.eu.paid"), promise_of("billing 1 europe 2")),
  ])

  _ = editor.press("z")
  expect editor.diagram() == promised_shop()
  expect editor.press("x").contains("4 promises were removed")
  expect not editor.press("zt more\r").contains("removed")
  expect not editor.press("llx").contains("removed")
  expect editor.press("hht{erase_line}login order.eu order.eu.paid\r")
    .contains("1 promise was removed")
}

test "the sheet says at once how many promises are broken, and n sends each in turn" {
  var editor = Editor(promised_shop())
  expect not editor.press("").lower_ascii().contains("broken")
  expect editor.press("n").contains("No promise is broken") and editor.app.lit is none

  screen = editor.press(misspell_paid)
  expect screen.contains("\n2 promises broken") and screen.count("BROKEN") == 2
  for topic in ["order.us.paid", "order.eu.paid", "order.us.paid"] {
    expect editor.press("n").contains("\nBROKEN ▸ shop: {topic} ") and editor.app.is_in_flight()
  }

  expect editor.press("  ").contains("\n       ▸ shop: order.eu ")
  expect editor.press("n").contains("▸ shop: order.us.paid")
  expect not editor.press("z").lower_ascii().contains("broken")
}

test "the count and the mark show on a narrow screen, whatever I'm doing on the sheet" {
  topic = "t".repeat(70)
  diagram = sketch(["publisher p 0 0 {topic}", "queue q 1 0", "p > q *", "p promises {topic}"])
  var editor = Editor(diagram, (each(20, 40, 80), each(8, 24)))
  editor.app.save_problem = "the disk is full"
  screen = editor.press(each("", "n", "t", "m", "a", "\t", "z"))
  expect screen.contains("\n1 promise broken") and screen.contains("\nBROKEN ")
  expect screen.contains("► q\n")
}

test "a deleted queue's name gets no copies, until a queue takes it" {
  var editor = Editor(promised_shop())
  expect not editor.press("\r{erase_line}store\rll\r{erase_line}invoices\r").contains("broken")
  expect editor.press("x").contains("2 promises broken")
  expect saved.decode(saved.encode(editor.diagram())) == editor.diagram()
  expect editor.press("j\r{erase_line}invoices\r")
    .contains("a promise would then have that name twice")
  expect editor.press("\x1bj\r{erase_line}invoices\r").contains("1 promise broken")
  expect promises.broken_lines(editor.diagram())
    == ["broken: store: order.eu.paid: invoices promised 1, gets 0"]
}

// ── On the page of promises ──

test "s lists every sample with its standing, and shows what differs for the picked one" {
  var editor = Editor(promised_shop())
  screen = editor.press(misspell_paid + "s" + each("j", "\x1b[B", "kjjk"))
  expect screen.contains("── 4 promises: 2 kept, 2 broken ─")
  expect screen.contains("""
      BROKEN      shop: order.us.paid
    ▸ BROKEN      shop: order.eu.paid
      kept        shop: order.eu
      no promise  shop: refund.eu.due
      kept        shop: login
    """)

  expect screen.contains("""
    shop: order.eu.paid

    What differs
    billing promised 1, gets 0

    Outcomes
    ► europe (2 copies)

    Promise
    1 copy to billing
    2 copies to europe
    """)

  expect editor.press("jjjjj").contains("✗ dropped at shop\n\nPromise\nno copy to any queue\n")
  expect editor.press("q").contains("╭publisher╮") and not editor.session.has_quit()
  expect editor.press("[s").contains("▸ kept        shop: login")
}

test "a sample's topic, outcomes and promise can all be read at 80 by 24" {
  var editor = Editor(wide_fan())
  _ = editor.press("sc")
  screens = editor.read_down(each(page_down, "J", "\x1b[1;2B"))
  expect screens.contains("t".repeat(70)) and screens.contains("✗ dropped at dead_end")
  for at in 0..30 {
    expect screens.contains("► {fan_queue(at)}") and screens.contains("1 copy to {fan_queue(at)}")
  }
}

test "a topic or a name that's larger than the screen wraps and scrolls" {
  (topic, queue) = ("{"t".repeat(3000)}注", "{"q".repeat(3000)}文")
  var editor = Editor(sketch(["publisher p 0 0 {topic} u", "queue {queue} 1 0", "p > {queue} *"]))
  _ = editor.press("s")
  screens = editor.read_down(page_down)
  expect screens.contains("注") and screens.contains("文")
  expect editor.press("j").contains("\np: u ")
}

test "C promises the samples that have no promise, as one step, and says how many" {
  var editor = Editor(shop())
  expect editor.press("sC").contains("4 promises made, 1 skipped")
  expect editor.diagram() == promised_shop() and editor.app.is_unsaved
  _ = editor.press("z")
  expect editor.diagram() == shop()
  _ = editor.press("y")
  expect editor.diagram() == promised_shop()

  _ = editor.press("\x1b" + misspell_paid)
  broken = editor.diagram()
  expect editor.press("sC").contains("0 promises made, 1 skipped")
  expect editor.diagram() == broken and editor.app.past.size == 2
}

test "c promises what the picked sample does now, and x removes just its promise" {
  var editor = Editor(promised_shop())
  expect editor.press(misspell_paid + "sjc").contains("▸ kept        shop: order.eu.paid")
  expect editor.diagram().nodes[0].promises[Topic.parse("order.eu.paid")] == promise_of("europe 2")
  expect editor.press("kx").contains("3 promises: 3 kept, 0 broken")
  expect editor.press("x").contains("this sample has no promise")
  expect editor.press("jjjc").contains("this sample goes round a loop")
  expect editor.app.past.size == 3
  _ = editor.press("zzz")
  expect editor.diagram() == promised_shop()
}

// p sends 27 times 37 copies of each sample to q, and one more of `over`. It drops 1000 of `lost`.
fn multiplier() -> Diagram {
  var lines: List<Text> = [
    "publisher p 0 0 most over lost",
    "router r 1 0",
    "queue q 2 0",
    "router x 2 1",
  ]
  lines += List.filled(27, Text("p > r *")) + List.filled(37, Text("r > q *"))
  lines += ["p > q over", "p > x lost"] + List.filled(37, Text("r > x lost"))
  sketch(lines.map(line => line[..]))
}

test "999 copies can be promised and 1000 can't, unless they're dropped" {
  var editor = Editor(multiplier())
  expect editor.press("sjc").contains("over 999 copies") and editor.app.past.is_empty()
  expect editor.press("C").contains("2 promises made, 1 skipped")
  expect editor.diagram().nodes[0].promises
    == Map.of(["most", "lost"], topic => (Topic.parse(topic), promise_of("q 999")))
}

test "on the page, the same sample stays picked through an undo, while it's there" {
  var editor = Editor(Diagram.new())
  _ = editor.press("pp\ra b\rt{erase_line}c a b\rsjj")
  expect editor.press("z").contains("▸ no promise  p: b")
  expect editor.press("z").contains("There's no sample")
  expect editor.press("cCxj\r").contains("There's no sample") and editor.diagram().nodes.size == 1
  expect editor.press("y").contains("▸ no promise  p: a")
}

// Returns each promise under its publisher's name and its topic.
fn all_promises(diagram: Diagram) -> Map<(Text, Topic), Promise> {
  Map.of_pairs(diagram.nodes.flat_map(node => {
    node.promises.map((topic, promise) => ((Text(node.name), topic), promise))
  }))
}

const page_edits: List<Text> = ["c", "x", "C", "\r\r", "\r2j1\r", "\rx\r", "\rl\x1b"]

test "a key on the page changes just the picked promise, or with C those that are missing" (
  seed: u64,
) {
  set_time_limit(120s)
  var rng = random.new(seed), editor = Editor(with_promises(tangle(seed, 8), seed), (60, 12))
  start = editor.app.sheet
  _ = editor.press("s")
  for _ in 0..6 {
    picked = rng.below(min(start.traces.size, 8))
    sample = start.traces[picked].sample
    own = (start.diagram.nodes[sample.publisher].name, sample.topic)
    keys = page_edits[rng.below(page_edits.size)]
    before = editor.diagram()
    _ = editor.press("\x1b[H{"j".repeat(picked)}{keys}")
    (had, has) = (all_promises(before), all_promises(editor.diagram()))
    expect editor.app.sheet.traces == start.traces
    expect if keys == "C" {
      has.filter((key, _) => had.has(key)) == had
    } else {
      has.filter((key, _) => key != own) == had.filter((key, _) => key != own)
    }

    // What c or C has just promised is kept, and only a loop makes them skip one of these.
    for at, trace in start.traces {
      key = (start.diagram.nodes[trace.sample.publisher].name, trace.sample.topic)
      if (keys == "c" and at == picked) or (keys == "C" and not had.has(key)) {
        expect if trace.walk.loops.is_empty() {
          has.has(key) and not editor.app.sheet.broken.has(at)
        } else {
          has.get(key) == had.get(key)
        }
      }
    }

    if has == had { continue }
    _ = editor.press("z")
    expect editor.diagram() == before
    _ = editor.press("y")
    expect all_promises(editor.diagram()) == has
  }
}

// ── Editing one promise ──

fn Editor.promise(self, topic: Str) -> Promise? {
  @diagram().nodes[0].promises.get(Topic.parse(topic))
}

test "Enter edits a promise, with no name to type, as one step" {
  var editor = Editor(shop())
  expect editor.press("sjjj\r\r").contains("▸ BROKEN      shop: refund.eu.due")
  expect editor.press("kk\r\x1b[C\x1b[B1").contains("""
    The promise for shop: order.eu.paid
      Promised  Gets      Queue
      1         1         billing
    ▸ 1         2         europe
      0         0         unsorted
    """)

  expect editor.press("\r").contains("What differs\neurope promised 1, gets 2\n")
  expect editor.promise("refund.eu.due") == promise_of("")
  expect editor.promise("order.eu.paid") == promise_of("billing 1 europe 1")
  expect editor.press("\r\r").contains("0 kept, 2 broken") and editor.app.past.size == 2
  expect editor.press("cjjx").contains("1 promise: 1 kept, 0 broken")
}

test "copies are typed or stepped, from 0 to 999" {
  for (keys, expected) in [
    ("999", "billing 999"),
    ("999l", "billing 999"),
    ("12\x7f3", "billing 13"),
    ("12jk3", "billing 3"),
    ("++-l", "billing 3"),
    ("hhh\x1b[D", ""),
    ("0", ""),
    ("xjjjj07", "unsorted 7"),
  ] {
    var editor = Editor(promised_shop())
    _ = editor.press("s\r{keys}\r")
    expect (keys, editor.promise("order.us.paid")) == (keys, some(promise_of(expected)))
  }

  var editor = Editor(shop())
  expect editor.press("s\r1000").contains("at most 999 copies")
}

test "a name that's no queue's can be taken out of a promise" {
  var editor = Editor(promised_shop())
  expect editor.press("llxsj\r").contains("▸ 1         no queue  billing")
  expect editor.press("x\r").contains("▸ kept        shop: order.eu.paid")
  expect editor.promise("order.eu.paid") == promise_of("europe 2")
  expect editor.promise("order.us.paid") == promise_of("billing 1")
}

test "with no queue, a sample can still be promised none" {
  var editor = Editor(sketch(["publisher p 0 0 t"]))
  expect editor.press("s\r1lxj").contains("There's no queue yet")
  expect editor.press("\r").contains("▸ kept        p: t")
}

test "long names that differ only at their ends can be told apart in the editor" {
  stem = "q".repeat(100)
  var editor = Editor(sketch(["publisher p 0 0 t", "queue {stem}注 1 0", "queue {stem}文 1 1"]))
  screen = editor.press("s\r")
  expect screen.contains("注") and screen.contains("文")
}

test "the last of 30 queues can be taken out, and Esc leaves the promise as it was" {
  var editor = Editor(wide_fan())
  take_out_last = "\r{each("j".repeat(40), "\x1b[F")}x"
  _ = editor.press("sc")
  promised = editor.diagram()
  expect editor.press(take_out_last).contains("▸ 0         1         {fan_queue(29)}")
  expect editor.press("\x1b").contains("▸ kept")
  expect editor.diagram() == promised and editor.app.past.size == 1

  expect editor.press(take_out_last + "\r").contains("\n{fan_queue(29)} promised 0, gets 1")
  expect editor.press("\x1b").contains("\nBROKEN   p: ttt")
}
