// The list of samples under the picture.
import random
import unicode
import ../diagram { Diagram }
import ../report
import ../sketches { shop, sketch }
import ../traces
import ./session { Editor }

test "the list says where each sample goes" {
  var editor = Editor(shop())
  screen = editor.press("")
  expect screen.contains("5 samples: 3 delivered, 1 duplicated, 1 dropped, 1 in a loop")
  expect screen.contains("shop: order.eu.paid   ► billing  ► europe (2 copies)")
  expect screen.contains("shop: refund.eu.due   ↻ loop orders → retry → orders")
  expect screen.contains("shop: login           ✗ dropped at shop")
}

test "the list scrolls to the sample that's lit" {
  var editor = Editor(sketch(["publisher p 0 0 a b c d e f g h"]))
  expect not editor.press("").contains("p: h") and editor.press("[").contains("▸ p: h")
}

test "a long topic is shortened, so that its outcome and its neighbor's show" {
  topic = "order.europe.warehouse.rotterdam.shipment.customs.declaration.rejected"
  var editor =
    Editor(sketch(["publisher checkout 0 0 login {topic}", "queue q 1 0", "checkout > q login"]))
  rows = editor.press("")
    .lines()
    .filter_map(line => line.strip_prefix("  checkout: ").map(row => Text(row)))
  expect rows[0].starts_with("login ") and rows[0].ends_with(" ► q")
  expect rows[1].starts_with("order.europe.") and rows[1].ends_with("…   ✗ dropped at checkout")
  expect editor.press("vl").contains(topic) and report.document(editor.diagram()).contains(topic)
}

// Returns the list's rows for the publisher p, each split where its outcomes start.
fn listed_rows(diagram: Diagram, columns: Int) -> List<(Text, Text)> {
  var editor = Editor(diagram, (columns, 24))
  editor.press("").lines().filter(line => line.starts_with("  p:")).map(line => {
    (sample, outcomes) = unicode.split_prefix_where(line, char => char is not '►' | '✗')
    (Text(sample), Text(outcomes))
  })
}

fn is_shortened(shown: Str, whole: Str) -> Bool {
  shown.trim_end().strip_suffix("…") is some(start) and whole.starts_with(start.trim_end())
}

test "at any width, outcomes are whole or have half the row, and what fits isn't cut" (seed: u64) {
  var rng = random.new(seed), topics = "", lines = List<Text>()
  letter = if rng.below(2) == 0 { "x" } else { "注" }
  for at in 0..=rng.below(5) {
    (topic, queue) = ("t{at}{letter.repeat(rng.below(70))}", "q{at}{letter.repeat(rng.below(40))}")
    topics += " {topic}"
    lines.push("queue {queue} 1 {at}")
    for _ in 0..rng.below(3) { lines.push("p > {queue} {topic}") }
  }

  lines.insert(0, "publisher p 0 0{topics}")
  diagram = sketch(lines.map(line => line[..]))
  columns = 20 + rng.below(180)
  (rows, whole_rows) = (listed_rows(diagram, columns), listed_rows(diagram, 300))
  expect rows.size == diagram.nodes[0].samples.size
  if whole_rows.all(row => unicode.display_width(row.0 + row.1) <= columns) {
    expect rows == whole_rows
  }

  for at, (sample, outcomes) in rows {
    (whole_sample, whole_outcomes) = whole_rows[at]
    has_half = 2 * unicode.display_width(sample) <= columns
    expect outcomes == whole_outcomes or (has_half and is_shortened(outcomes, whole_outcomes))
    expect sample.trim() == whole_sample.trim() or is_shortened(sample, whole_sample)
  }
}

test "in the list, one copy in a queue named \"q (2 copies)\" doesn't read as two in q" {
  var diagram = sketch(["publisher p 0 0 a", "queue q 1 0", "p > q a"])
  diagram.rename(1, "q (2 copies)")
  var editor = Editor(diagram)
  expect editor.press("").contains(`p: a   ► "q (2 copies)"`)
}

// Returns what the list says becomes of the first sample, whose topic has to be "a".
fn first_row(diagram: Diagram) -> Text {
  var editor = Editor(diagram, (120, 10))
  (_, some(rest)) = editor.press("").cut_text(": a ") else panic("it isn't listed")
  rest.cut('\n').0.trim()
}

fn first_fates(diagram: Diagram) -> List<(report.Outcome, Text)> {
  report.fates(diagram, traces.trace_all(diagram)[0]).map(fate => (fate.outcome, fate.place))
}

// Returns a diagram whose sample just stops at one box, which is named to imitate this row.
fn impostor(row: Str) -> Diagram? {
  for (lead, kind) in [("► ", "queue"), ("✗ dropped at ", "router")] {
    name = row.strip_prefix(lead) else continue
    var diagram = sketch(["publisher (p) 0 0 a", "{kind} box 1 0", "(p) > box a"])
    diagram.rename(1, name)
    return diagram
  }

  none
}

test "no name makes a sample's row in the list read as one with other fates" (seed: u64) {
  var rng = random.new(seed)
  var lines: List<Text> = ["publisher p 0 0 a"]
  for at in 0..=rng.below(3) {
    kind = if rng.below(2) == 0 { "queue" } else { "router" }
    lines.push("{kind} b{at} 1 {at}")
    for _ in 0..=rng.below(2) { lines.push("p > b{at} a") }
    if kind == "router" and rng.below(2) == 0 { lines.push("b{at} > b{at} a") }
  }

  var diagram = sketch(lines.map(line => line[..]))

  // The second impostor imitates however the first was shown.
  for _ in 0..2 {
    other = impostor(first_row(diagram)) else return
    expect (first_row(other) == first_row(diagram)) == (first_fates(other) == first_fates(diagram))
    diagram = other
  }
}
