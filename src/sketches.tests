// Short ways to make diagrams for tests.
import random
import ./diagram { Arrow, Diagram, Kind, Label, Place, Promise, Refusal }
import ./topics { Pattern, Topic }

fn label_of(text: Str) -> Label {
  if text == "else" { :fallback } else { :pattern(Pattern.parse(text)) }
}

// The text is "QUEUE COPIES…".
pub fn promise_of(text: Str) -> Promise {
  words = text.words().list()
  var promise = Promise()
  for at in 0..words.size by 2 {
    promise[words[at]] = words[at + 1].to_int() else panic("no copies")
  }

  promise
}

pub fn add_promise(edit diagram: Diagram, publisher: Str, topic: Str, promise: Str) {
  node = diagram.node_named(publisher) else panic("no such publisher")
  diagram.add_promises(node, Map.of_pairs([(Topic.parse(topic), promise_of(promise))]))
}

// Each line is "KIND NAME COLUMN ROW SAMPLE…" for a box, or "FROM > TO LABEL" for an arrow. The
// label "else" makes a fallback arrow. "PUBLISHER promises TOPIC QUEUE COPIES…" is a promise.
pub fn sketch(lines: [Str]) -> Diagram {
  var diagram = Diagram.new()
  for line in lines {
    words = line.words().list()
    if words[1] == ">" {
      from = diagram.node_named(words[0]) else panic("no such source")
      to = diagram.node_named(words[2]) else panic("no such target")
      diagram.add_arrow(Arrow { from, to, label: label_of(words[3]) })
    } else if words[1] == "promises" {
      add_promise(edit diagram, words[0], words[2], words[3..].join(" "))
    } else {
      kind = Kind.from_name(words[0]) else panic("no such kind")
      column = words[2].to_int() else panic("no column")
      row = words[3].to_int() else panic("no row")
      diagram.add_node(words[1], kind, Place { column, row })
      if kind is :publisher {
        diagram.set_samples(diagram.nodes.size - 1, topics.parse_list(words[4..].join(" ")))
      }
    }
  }

  diagram
}

// Its samples are delivered once, delivered twice, passed to a fallback, dropped and caught in a
// loop. It routes as examples/shop.json does, but isn't equal to it. Here retry is in row 1 and
// comes before unsorted, and there it's in row 2 and comes last.
pub fn shop() -> Diagram {
  sketch([
    "publisher shop 0 0 order.us.paid order.eu.paid order.eu refund.eu.due login",
    "router orders 1 0",
    "queue billing 2 0",
    "queue europe 2 1",
    "router retry 1 1",
    "queue unsorted 2 2",
    "shop > orders *.*.*",
    "shop > orders order.*",
    "orders > billing order.*.paid",
    "orders > europe order.eu.*",
    "orders > europe *.eu.paid",
    "orders > retry else",
    "retry > orders refund.*.*",
    "retry > unsorted else",
  ])
}

// Each sample that doesn't loop is promised what it does.
pub fn promised_shop() -> Diagram {
  var diagram = shop()
  add_promise(edit diagram, "shop", "login", "")
  add_promise(edit diagram, "shop", "order.eu", "unsorted 1")
  add_promise(edit diagram, "shop", "order.eu.paid", "europe 2 billing 1")
  add_promise(edit diagram, "shop", "order.us.paid", "billing 1")
  diagram
}

const few_labels: List<Text> = ["else", "else", "*", "*", "a", "b", "*.*", "a.*", "*.b", "a.b"]

// Returns a diagram of up to `size` boxes, close together and with few words, so that matches,
// loops and crossings are common.
pub fn tangle(seed: u64, size: Int) -> Diagram {
  var rng = random.new(seed), diagram = Diagram.new()
  for number in 0..=rng.below(size) {
    kind: Kind = if number == 0 {
      :publisher
    } else {
      match rng.below(6) {
        0 => :publisher
        1 | 2 => :queue
        else => :router
      }
    }

    name = "{kind.name[..1]}{number}{"-".repeat(rng.below(3) * 5)}"
    place = Place { column: rng.below(4), row: rng.below(4) }
    diagram.add_node(name, kind, place) catch Refusal.place_taken { continue }
    if kind is :publisher {
      diagram.set_samples(diagram.nodes.size - 1, topics.parse_list("a b a.b b.a a.b.a"))
    }
  }

  for _ in 0..rng.below(diagram.nodes.size * 5) {
    from = rng.below(diagram.nodes.size)
    to = rng.below(diagram.nodes.size)
    if diagram.nodes[from].kind is :queue or diagram.nodes[to].kind is :publisher { continue }
    diagram.add_arrow(Arrow { from, to, label: label_of(few_labels[rng.below(few_labels.size)]) })
  }

  diagram
}

// Each of these is allowed in a name and in a word.
pub const awkward_pieces: List<Text> = [
  // These are wide, or have several characters in one cell.
  "注文",
  "한",
  "😀",
  "👍🏽",
  "🇩🇪",
  "é",
  "e\u{301}",
  "क्षि",
  "กำ",
  "\u{1112}\u{1161}\u{11ab}",
  // These join whatever is next to them.
  "\u{301}",
  "\u{20e3}",
  "\u{93f}",
  "\u{1f3fd}",
  "\u{d4e}",
  // The picture and the tables are drawn with these.
  "│",
  "║",
  "╎",
  "├─",
  "─",
  "╌",
  "►",
  "┐",
  "┘",
  "╰",
  "┌router─┐",
  "(fallback)",
  "→",
  "\"",
  "\\",
  "x",
]

fn awkward_text(edit rng: random.Rng, gaps: [Str]) -> Text {
  var text = ""
  for at in 0..=rng.below(3) {
    if at > 0 { text += gaps[rng.below(gaps.size)] }
    text += awkward_pieces[rng.below(awkward_pieces.size)]
  }

  text
}

// Returns a tangle whose names and words are hard to draw, or to tell from what's drawn round them.
pub fn awkward_tangle(seed: u64, size: Int) -> Diagram {
  var rng = random.new(~seed), diagram = tangle(seed, size)
  for node in 0..diagram.nodes.size {
    diagram.rename(node, awkward_text(edit rng, ["", " ", "  ", " → "])) catch Refusal.name_taken {}
  }

  words = Map.of(["a", "b"], word => (Text(word), awkward_text(edit rng, [""])))
  for at, node in copy diagram.nodes {
    if node.kind != :publisher { continue }
    diagram.set_samples(at, node.samples.map(topic => Topic.parse(reworded("{topic}", words))))
  }

  for at, arrow in copy diagram.arrows {
    diagram.relabel(at, Label.parse(reworded("{arrow.label}", words)))
  }

  diagram
}

fn reworded(text: Str, words: Map<Text, Text>) -> Text {
  text.split('.').map(word => Text(words.get(word) else word)).join(".")
}

// Gives some samples a promise, or all or none. Those name queues, other boxes and a missing box.
pub fn with_promises(take diagram: Diagram, seed: u64) -> Diagram {
  var rng = random.new(seed +% 1), promised = diagram
  nodes = copy promised.nodes
  share = rng.below(9)
  for at, node in nodes {
    for topic in node.samples {
      if rng.below(8) >= share { continue }
      var promise = Promise()
      if rng.below(12) == 0 { promise["gone"] = 1 }
      for box in nodes {
        if rng.below(if box.kind is :queue { 3 } else { 30 }) == 0 {
          promise[box.name] = 1 + rng.below(3) / 2
        }
      }

      promised.add_promises(at, Map.of_pairs([(topic, promise)]))
    }
  }

  promised
}
