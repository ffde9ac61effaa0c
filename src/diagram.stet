// The boxes and arrows of a diagram, and the edits that keep it whole. A box is called a node in
// the code, since Stet already has a Box.
import unicode
import ./topics { Pattern, Topic }

pub type Kind = publisher | router | queue

// The range only keeps the picture's arithmetic from overflowing.
pub type Coordinate = Int where 0 <= it < 1 << 32

// A place on the sheet, which has room for one box.
pub data Place { column: Coordinate, row: Coordinate }

pub const max_promised = 999
pub type Count = Int where 1 <= it <= max_promised

// The copies of a sample that each queue should get. It holds names, since it outlasts a queue
// that's deleted.
pub type Promise = Map<Text, Count>

pub data Node {
  name: Text,
  kind: Kind,
  place: Place,
  samples: List<Topic> = [],
  promises: Map<Topic, Promise> = Map(),
}

pub type Label = pattern(Pattern) | fallback

// `from` and `to` are positions in the diagram's list of nodes.
pub data Arrow { from: Size, to: Size, label: Label }

pub type Diagram { pub readonly nodes: List<Node> = [], pub readonly arrows: List<Arrow> = [] }
  // **No dangling arrows.** Each arrow joins two of the boxes.
  claim every arrow in @arrows { arrow.from < @nodes.size and arrow.to < @nodes.size }
  // No arrow leaves a queue or enters a publisher.
  claim every arrow in @arrows {
    @nodes[arrow.from].kind != :queue and @nodes[arrow.to].kind != :publisher
  }
  // A name in a table means one box, and no box hides another.
  claim every i in 0..@nodes.size {
    every j in 0..@nodes.size {
      i == j or (@nodes[i].name != @nodes[j].name and @nodes[i].place != @nodes[j].place)
    }
  }
  claim every node in @nodes { node.kind == :publisher or node.samples.is_empty() }
  // No publisher has the same sample twice.
  claim every node in @nodes { node.samples.all_distinct(topic => topic) }
  // Each promise belongs to one of its box's samples.
  claim every node in @nodes {
    every topic, _ in node.promises { node.samples.has(topic) }
  }

pub table Refusal | message: Str {
  blank_name      | "a box needs a name"
  bad_name        | "a name can only have visible characters, with spaces between them"
  name_taken      | "another box has that name"
  promised_twice  | "a promise would then have that name twice"
  place_taken     | "another box is in that place"
  not_a_publisher | "only a publisher has sample topics"
  out_of_queue    | "an arrow can't leave a queue"
  into_publisher  | "an arrow can't end at a publisher"
}

pub type BadPromise = not_a_publisher | not_sent(Topic) | bad_name(Text)

pub BadPromise is Shown {
  fn text(self) -> Text {
    match self {
      :not_a_publisher => "only a publisher has promises"
      :not_sent(topic) => "\"{topic}\" has a promise, but the box doesn't send it"
      :bad_name(name) => "a promise has \"{name}\", which can't be a queue's name"
    }
  }
}

const fallback_text = "(fallback)"

pub fn Label.parse(text: Str) -> Label {
  if text == fallback_text { :fallback } else { :pattern(Pattern.parse(text)) }
}

pub Label is Shown {
  fn text(self) -> Text {
    match self {
      :pattern(pattern) => "{pattern}"
      :fallback => fallback_text
    }
  }
}

pub fn Diagram.new() -> Diagram { Diagram {} }

pub fn Diagram.node_at(self, place: Place) -> Size? {
  claim every at, node in @nodes { (result == some(at)) == (node.place == place) }

  @nodes.find_where(node => node.place == place)
}

pub fn Diagram.node_named(self, name: Str) -> Size? {
  claim every at, node in @nodes { (result == some(at)) == (node.name == name) }

  @nodes.find_where(node => node.name == name)
}

// Returns the arrows that leave this box.
pub fn Diagram.exits(self, node: Size) -> List<Size> {
  var exits = List<Size>()
  for at, arrow in @arrows {
    if arrow.from == node { exits.push(at) }
  }

  exits
}

pub fn Diagram.promise_count(self) -> Int { @nodes.sum(node => node.promises.size) }

fn name_problem(name: Str) -> Refusal? {
  if unicode.trim(name).is_empty() { return :blank_name }
  if unicode.trim(name) != name or not topics.is_drawable(name) { return :bad_name }
  none
}

pub fn Diagram.add_node(edit self, name: Str, kind: Kind, place: Place) {
  claim @arrows == old @arrows
  claim @nodes == if succeeds { old @nodes + [Node { name, kind, place }] } else { old @nodes }
  claim succeeds
    == (name_problem(name) is none
      and every other in old @nodes { other.name != name and other.place != place })

  if name_problem(name) is some(refusal) { fail refusal }
  if @node_named(name) is not none { fail Refusal.name_taken }
  if @node_at(place) is not none { fail Refusal.place_taken }
  @nodes.push(Node { name, kind, place })
}

// The second promise is the first, with `to` in place of `from`.
spec fn is_renamed(before: Promise, after: Promise, from: Str, to: Str) -> Bool {
  every name: Text {
    after.get(name)
      == if name == to and before.has(from) {
        before.get(from)
      } else if name == from {
        none
      } else {
        before.get(name)
      }
  }
}

// The box has promises for the same samples as before, and each differs only by the new name.
spec fn follows_rename(before: Node, after: Node, from: Str, to: Str) -> Bool {
  after == Node { ..before, promises: after.promises } and every topic: Topic {
    match before.promises.get(topic) {
      some(promise) => after.promises.get(topic) is some(now) and is_renamed(promise, now, from, to)
      none => not after.promises.has(topic)
    }
  }
}

fn rename_queue(promise: Promise, from: Str, to: Str) -> Promise {
  claim is_renamed(promise, result, from, to)

  var renamed = copy promise
  if renamed.swap_remove(from) is some(copies) { renamed[to] = copies }
  renamed
}

fn Node.rename_in_promises(edit self, from: Str, to: Str) {
  claim follows_rename(old self, self, from, to)

  var renamed = Map<Topic, Promise>()
  for topic, promise in @promises {
    invariant every other: Topic {
      if @promises.get(other) is some(before) and not _rest.has(other) {
        renamed.get(other) is some(after) and is_renamed(before, after, from, to)
      } else {
        not renamed.has(other)
      }
    }

    renamed[topic] = rename_queue(promise, from, to)
  }

  @promises = renamed
}

fn Diagram.has_promise_with_both(self, one: Str, other: Str) -> Bool {
  claim result == any node in @nodes {
    any _, promise in node.promises { promise.has(one) and promise.has(other) }
  }

  @nodes.any(node => node.promises.any((_, promise) => promise.has(one) and promise.has(other)))
}

// A queue is renamed in every promise too.
pub fn Diagram.rename(edit self, node: Size, name: Str) {
  require node < @nodes.size

  spec box = (old @nodes)[node]
  spec renamed = (old @nodes).with_item_at(node, Node { ..box, name })
  spec renames_a_queue = box.kind == :queue and box.name != name
  claim @arrows == old @arrows
  claim if fails {
    @nodes == old @nodes
  } else if renames_a_queue {
    @nodes.size == renamed.size
      and every at, after in @nodes { follows_rename(renamed[at], after, box.name, name) }
  } else {
    @nodes == renamed
  }

  claim succeeds
    == (name_problem(name) is none
      and (every at, other in old @nodes { at == node or other.name != name })
      and not (renames_a_queue and (old self).has_promise_with_both(box.name, name)))

  if name_problem(name) is some(refusal) { fail refusal }
  if @node_named(name) is some(other) and other != node { fail Refusal.name_taken }

  old_name = copy @nodes[node].name
  if @nodes[node].kind is :queue and old_name != name {
    if @has_promise_with_both(old_name, name) { fail Refusal.promised_twice }
    for edit each_node in @nodes { each_node.rename_in_promises(old_name, name) }
  }

  @nodes[node].name = name
}

pub fn Diagram.move(edit self, node: Size, place: Place) {
  require node < @nodes.size

  spec moved = (old @nodes).with_item_at(node, Node { ..(old @nodes)[node], place })
  claim @arrows == old @arrows
  claim @nodes == if succeeds { moved } else { old @nodes }
  claim succeeds == every at, other in old @nodes { at == node or other.place != place }

  if @node_at(place) is some(other) and other != node { fail Refusal.place_taken }
  @nodes[node].place = place
}

// A topic that's listed twice is one sample, at its first position. One that stays keeps its
// promise.
pub fn Diagram.set_samples(edit self, node: Size, samples: [Topic]) {
  require node < @nodes.size

  spec before = (old @nodes)[node]
  spec listed = Node { ..before, samples: Set.of(samples).keys() }
  claim @arrows == old @arrows
  claim if fails { @nodes == old @nodes }
  claim if succeeds {
    same_but_for_promises((old @nodes).with_item_at(node, listed), @nodes, node)
  }

  claim succeeds == (before.kind == :publisher)
  claim every topic: Topic {
    @nodes[node].promises.get(topic)
      == if samples.has(topic) { before.promises.get(topic) } else { none }
  }

  if @nodes[node].kind != :publisher { fail Refusal.not_a_publisher }
  sent = Set.of(samples)
  @nodes[node].samples = sent.keys()
  @nodes[node].promises.retain((topic, _) => sent.has(topic))
}

// The boxes are the same, except perhaps for this one's promises.
spec fn same_but_for_promises(before: [Node], after: [Node], node: Size) -> Bool {
  node < before.size
    and after.size == before.size
    and after == before.with_item_at(node, Node { ..before[node], promises: after[node].promises })
}

spec fn has_valid_names(promise: Promise) -> Bool {
  every name, _ in promise { name_problem(name) is none }
}

spec fn can_have(node: Node, promises: Map<Topic, Promise>) -> Bool {
  node.kind == :publisher
    and every topic, promise in promises { node.samples.has(topic) and has_valid_names(promise) }
}

fn check_names(promise: Promise) {
  claim succeeds == has_valid_names(promise)

  for name, _ in promise {
    if name_problem(name) is not none { fail BadPromise.bad_name(name) }
  }
}

fn Node.check_promises(self, promises: Map<Topic, Promise>) {
  claim succeeds == can_have(self, promises)

  if @kind != :publisher { fail BadPromise.not_a_publisher }
  sent = Set.of(@samples)
  for topic, promise in promises {
    if not sent.has(topic) { fail BadPromise.not_sent(topic) }
    check_names(promise)
  }
}

fn put_all(edit held: Map<Topic, Promise>, added: Map<Topic, Promise>) {
  claim every topic: Topic {
    held.get(topic) == if added.has(topic) { added.get(topic) } else { (old held).get(topic) }
  }

  for topic, promise in added {
    invariant every other: Topic {
      held.get(other)
        == if added.has(other) and not _rest.has(other) {
          added.get(other)
        } else {
          (old held).get(other)
        }
    }

    held[topic] = promise
  }
}

// Gives some of a publisher's samples these promises, in place of any that they have.
pub fn Diagram.add_promises(edit self, node: Size, promises: Map<Topic, Promise>) {
  require node < @nodes.size

  spec before = (old @nodes)[node]
  claim @arrows == old @arrows and same_but_for_promises(old @nodes, @nodes, node)
  claim every topic: Topic {
    @nodes[node].promises.get(topic)
      == if succeeds and promises.has(topic) {
        promises.get(topic)
      } else {
        before.promises.get(topic)
      }
  }

  claim succeeds == can_have(before, promises)

  @nodes[node].check_promises(promises)
  put_all(edit @nodes[node].promises, promises)
}

pub fn Diagram.remove_promise(edit self, node: Size, topic: Topic) {
  require node < @nodes.size

  spec before = (old @nodes)[node].promises
  claim @arrows == old @arrows and same_but_for_promises(old @nodes, @nodes, node)
  claim every other: Topic {
    @nodes[node].promises.get(other) == if other == topic { none } else { before.get(other) }
  }

  @nodes[node].promises.swap_remove(topic)
}

fn touches(arrow: Arrow, node: Size) -> Bool { arrow.from == node or arrow.to == node }

// Removes a box and its arrows.
pub fn Diagram.remove_node(edit self, node: Size) {
  require node < @nodes.size

  spec kept = (old @arrows).filter(arrow => arrow.from != node and arrow.to != node)
  claim @nodes == (old @nodes).without(node)

  // **The other arrows stay.** They join the same boxes as before, though those are renumbered.
  claim @arrows.size == kept.size and every at, arrow in @arrows {
    arrow.label == kept[at].label
      and @nodes[arrow.from] == (old @nodes)[kept[at].from]
      and @nodes[arrow.to] == (old @nodes)[kept[at].to]
  }

  @arrows = @arrows.filter(arrow => not touches(arrow, node)).map(arrow => Arrow {
    from: if arrow.from > node { arrow.from - 1 } else { arrow.from },
    to: if arrow.to > node { arrow.to - 1 } else { arrow.to },
    label: arrow.label,
  })

  @nodes.remove(node)
}

pub fn Diagram.check_source(self, node: Size) {
  if @nodes[node].kind == :queue { fail Refusal.out_of_queue }
}

pub fn Diagram.check_target(self, node: Size) {
  if @nodes[node].kind == :publisher { fail Refusal.into_publisher }
}

pub fn Diagram.add_arrow(edit self, take arrow: Arrow) {
  require arrow.from < @nodes.size, arrow.to < @nodes.size

  claim @nodes == old @nodes
  claim @arrows == if succeeds { old @arrows + [old arrow] } else { old @arrows }
  claim succeeds
    == (@nodes[(old arrow).from].kind != :queue and @nodes[(old arrow).to].kind != :publisher)

  @check_source(arrow.from)
  @check_target(arrow.to)
  @arrows.push(arrow)
}

pub fn Diagram.relabel(edit self, arrow: Size, take label: Label) {
  require arrow < @arrows.size

  claim @nodes == old @nodes
  claim @arrows
    == (old @arrows).with_item_at(arrow, Arrow { ..(old @arrows)[arrow], label: old label })

  @arrows[arrow].label = label
}

pub fn Diagram.remove_arrow(edit self, arrow: Size) {
  require arrow < @arrows.size

  claim @nodes == old @nodes
  claim @arrows == (old @arrows).without(arrow)

  @arrows.remove(arrow)
}
