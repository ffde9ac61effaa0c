// A diagram as JSON. A file may have been edited by hand, so it's read into plain records, and then
// entered through the same edits as a user's.
import json { Json }
import ./diagram {
  Arrow, BadPromise, Coordinate, Diagram, Kind, Label, Node, Place, Promise, Refusal,
}
import ./topics { Topic }

data SavedBox {
  name: Text,
  kind: Kind,
  column: Coordinate,
  row: Coordinate,
  samples: List<Text>? = none,
  promises: Map<Text, Promise>? = none,
}

data SavedArrow { from: Text, to: Text, label: Text }
data SavedDiagram { boxes: List<SavedBox>, arrows: List<SavedArrow> }
SavedDiagram is Json { is_saved = true }

pub data Unreadable { reason: Text }

// Equal diagrams are saved alike, in whatever order their promises were made.
fn saved_promises(node: Node) -> Map<Text, Promise>? {
  if node.promises.is_empty() { return none }

  var promises = Map<Text, Promise>()
  for topic in node.samples {
    promise = node.promises.get(topic) else continue
    promises["{topic}"] = Map.of(promise.keys().sorted(), name => (name, promise[name]))
  }

  promises
}

pub fn encode(diagram: Diagram) -> Text {
  boxes = diagram.nodes.map(node => SavedBox {
    name: node.name,
    kind: node.kind,
    column: node.place.column,
    row: node.place.row,
    samples: if node.kind is :publisher { node.samples.map(topic => "{topic}") } else { none },
    promises: saved_promises(node),
  })

  arrows = diagram.arrows.map(arrow => SavedArrow {
    from: diagram.nodes[arrow.from].name,
    to: diagram.nodes[arrow.to].name,
    label: "{arrow.label}",
  })

  json.pretty(json.encode(SavedDiagram { boxes, arrows })) + "\n"
}

// An unknown field is refused, because the next save would drop it.
pub fn decode(bytes: [u8]) -> Diagram {
  saved = json.decode_strict<SavedDiagram>(bytes) catch e { fail Unreadable { reason: "{e}" } }
  var diagram = Diagram.new()
  for at, box in saved.boxes { entering("boxes[{at}]", () => add_box(edit diagram, box)) }
  for at, arrow in saved.arrows {
    entering("arrows[{at}]", () => add_arrow(edit diagram, arrow))
  }

  diagram
}

// Returns false if `decode` refuses all that starts with these bytes, which are at least three.
pub fn could_start(start: [u8]) -> Bool {
  (start.strip_prefix("\u{feff}") else start).trim_start() is [] | ['{', ..]
}

data UnknownBox { name: Text }

fn entering(item: Str, enter: fn() fails Refusal | BadPromise | topics.Invalid | UnknownBox) {
  enter() catch e {
    reason: Text = match e {
      Refusal(refusal) => refusal.message
      BadPromise(bad) => "{bad}"
      topics.Invalid(invalid) => "{invalid}"
      UnknownBox(unknown) => "no box is named \"{unknown.name}\""
    }

    fail Unreadable { reason: "{item}: {reason}" }
  }
}

fn add_box(edit diagram: Diagram, box: SavedBox) {
  diagram.add_node(box.name, box.kind, Place { column: box.column, row: box.row })
  if box.samples is some(samples) {
    diagram.set_samples(diagram.nodes.size - 1, samples.map(text => Topic.parse(text)))
  }

  if box.promises is some(promises) {
    parsed = promises.map((text, promise) => (Topic.parse(text), promise))
    diagram.add_promises(diagram.nodes.size - 1, Map.of_pairs(parsed))
  }
}

fn add_arrow(edit diagram: Diagram, arrow: SavedArrow) {
  from = diagram.node_named(arrow.from) else fail UnknownBox { name: arrow.from }
  to = diagram.node_named(arrow.to) else fail UnknownBox { name: arrow.to }
  diagram.add_arrow(Arrow { from, to, label: Label.parse(arrow.label) })
}
