// Compares where a sample goes with what was promised for it.
import ./copies { Copies }
import ./diagram { Count, Diagram, Node, Promise, max_promised }
import ./topics { Topic }
import ./traces { Sample, Trace, is_traced, trace_all }

// The box gets just the copies that are promised to its name, which may be none.
spec fn gets_its_share(diagram: Diagram, trace: Trace, promise: Promise, node: Int) -> Bool {
  diagram.nodes.get(node) is some(box)
    and trace.copies.get(node) is some(:exactly(count))
    and count.value() == if promise.get(box.name) is some(promised) { promised } else { 0 }
}

// **Kept.** The sample meets no loop, each queue gets just what it's promised, and each name in the
// promise is a queue's.
pub spec fn keeps(diagram: Diagram, trace: Trace, promise: Promise) -> Bool {
  trace.walk.loops.is_empty()
    and (every at, node in diagram.nodes {
      if node.kind == :queue { gets_its_share(diagram, trace, promise, at) }
    })
    and every name, _ in promise {
      any node in diagram.nodes { node.kind == :queue and node.name == name }
    }
}

// A row of the table of promises.
pub data Row { queue: Text, promised: Size, gets: Copies }

pub fn Row.is_ok(self) -> Bool {
  claim result == (@gets is :exactly(count) and count.value() == @promised)

  @gets is :exactly(count) and count.to_u64() == u64(@promised)
}

pub fn Row.result(self) -> Str {
  if @is_ok() { "ok" } else { "BROKEN" }
}

pub Row is Shown {
  fn text(self) -> Text { "{@queue} promised {@promised}, gets {@gets}" }
}

// The map has these queues' names with the copies that they get, and nothing else.
spec fn lists_queues(
  arrived: Map<Text, Copies>,
  diagram: Diagram,
  trace: Trace,
  queues: [Size],
) -> Bool {
  (every at, node in diagram.nodes {
    arrived.get(node.name) == if queues.has(at) { trace.copies.get(at) } else { none }
  })
    and every name, _ in arrived {
      any node in diagram.nodes { node.name == name }
    }
}

// Returns the copies that get to each queue that the sample reaches.
pub fn arrivals(diagram: Diagram, trace: Trace) -> Map<Text, Copies> {
  claim lists_queues(result, diagram, trace, trace.deliveries)

  var arrived = Map<Text, Copies>()
  for done, queue in trace.deliveries {
    invariant lists_queues(arrived, diagram, trace, trace.deliveries[..done])

    arrived[diagram.nodes[queue].name] = trace.copies[queue]
  }

  arrived
}

// Each name got just the copies that it's promised, and no other name got any.
spec fn agrees(promise: Promise, arrived: Map<Text, Copies>) -> Bool {
  every name: Text { gets_what_is_promised(promise, arrived, name) }
}

spec fn gets_what_is_promised(promise: Promise, arrived: Map<Text, Copies>, name: Str) -> Bool {
  match arrived.get(name) {
    some(:exactly(count)) => count.value()
      == if promise.get(name) is some(promised) { promised } else { 0 }
    some(:endless) => false
    none => not promise.has(name)
  }
}

// Comparing by name comes to the same as comparing at each queue.
proof fn names_stand_for_queues(
  diagram: Diagram,
  trace: Trace,
  promise: Promise,
  arrived: Map<Text, Copies>,
) {
  require is_traced(diagram, trace), lists_queues(arrived, diagram, trace, trace.deliveries)

  claim keeps(diagram, trace, promise) == (trace.walk.loops.is_empty() and agrees(promise, arrived))

  prove every at, node in diagram.nodes {
    if node.kind == :queue {
      gets_its_share(diagram, trace, promise, at)
        == gets_what_is_promised(promise, arrived, node.name)
    } else {
      not arrived.has(node.name)
    }
  }
}

fn queue_row(promise: Promise, arrived: Map<Text, Copies>, queue: Str) -> Row {
  claim result.is_ok() == gets_what_is_promised(promise, arrived, queue)

  Row { queue, promised: promise.get(queue) else 0, gets: arrived.get(queue) else Copies.of(0) }
}

// Returns a row for each name that's promised or reached, in code point order.
fn queue_rows(promise: Promise, arrived: Map<Text, Copies>) -> List<Row> {
  claim result.all(row => row.is_ok()) == agrees(promise, arrived)

  names = Set.of(promise.keys() + arrived.keys()).keys().sorted()
  prove every name: Text { names.has(name) == (promise.has(name) or arrived.has(name)) }
  names.map(name => queue_row(promise, arrived, name))
}

// How one promise has fared.
pub data Verdict { rows: List<Row> }

pub fn Verdict.is_kept(self) -> Bool { @rows.all(row => row.is_ok()) }

fn compare(diagram: Diagram, trace: Trace, promise: Promise) -> Verdict {
  claim if is_traced(diagram, trace) { result.is_kept() == keeps(diagram, trace, promise) }

  arrived = arrivals(diagram, trace)
  prove if is_traced(diagram, trace) {
    keeps(diagram, trace, promise) == (trace.walk.loops.is_empty() and agrees(promise, arrived))
  } by {
    names_stand_for_queues(diagram, trace, promise, arrived)
  }

  var rows = queue_rows(promise, arrived)
  if not trace.walk.loops.is_empty() {
    rows.push(Row { queue: "(a loop)", promised: 0, gets: :endless })
  } else if rows.is_empty() {
    rows.push(Row { queue: "(no queue)", promised: 0, gets: Copies.of(0) })
  }

  Verdict { rows }
}

pub fn Verdict.differences(self) -> List<Row> { @rows.filter(row => not row.is_ok()) }

pub fn promise_for(diagram: Diagram, sample: Sample) -> read Promise? {
  diagram.nodes[sample.publisher].promises.get(sample.topic)
}

pub spec fn breaks_its_promise(diagram: Diagram, trace: Trace) -> Bool {
  diagram.nodes.get(trace.sample.publisher) is some(node)
    and node.promises.get(trace.sample.topic) is some(promise)
    and not keeps(diagram, trace, promise)
}

// Returns none if the sample has no promise.
pub fn judge(diagram: Diagram, trace: Trace) -> Verdict? {
  claim (result is not none)
    == diagram.nodes[trace.sample.publisher].promises.has(trace.sample.topic)
  claim if is_traced(diagram, trace) and result is some(verdict) {
    verdict.is_kept() == not breaks_its_promise(diagram, trace)
  }

  compare(diagram, trace, try promise_for(diagram, trace.sample))
}

// `with_noun` would put commas in this number, and the others in its line have none.
pub fn counted(count: Int) -> Text {
  if count == 1 { "1 promise" } else { "{count} promises" }
}

// Returns a line such as "4 promises: 3 kept, 1 broken".
pub fn summary(verdicts: [Verdict?]) -> Text {
  kept = verdicts.count(each => each is some(verdict) and verdict.is_kept())
  broken = verdicts.count(each => each is some(verdict) and not verdict.is_kept())
  "{counted(kept + broken)}: {kept} kept, {broken} broken"
}

// Returns a line for each BROKEN row.
pub fn broken_lines(diagram: Diagram) -> List<Text> {
  claim result.is_empty()
    == every trace in trace_all(diagram) { not breaks_its_promise(diagram, trace) }

  if diagram.promise_count() == 0 { return [] }

  var lines = List<Text>()
  for trace in trace_all(diagram) {
    verdict = judge(diagram, trace) else continue
    publisher = diagram.nodes[trace.sample.publisher].name
    for row in verdict.differences() {
      lines.push("broken: {publisher}: {trace.sample.topic}: {row}")
    }
  }

  lines
}

pub table Obstacle | message: Str {
  loops            | "goes round a loop"
  too_many_copies  | "brings a queue over {max_promised} copies"
}

spec fn can_be_promised(trace: Trace) -> Bool {
  trace.walk.loops.is_empty() and every queue in trace.deliveries {
    trace.copies.get(queue) is some(copies) and not copies.is_at_least(1000)
  }
}

// Returns the promise that says what the sample does now.
pub fn as_it_goes(diagram: Diagram, trace: Trace) -> Promise {
  claim if succeeds and is_traced(diagram, trace) { keeps(diagram, trace, result) }
  claim if is_traced(diagram, trace) { succeeds == can_be_promised(trace) }

  if not trace.walk.loops.is_empty() { fail Obstacle.loops }

  var promise = Promise()
  arrived = arrivals(diagram, trace)
  for name, copies in arrived {
    invariant every other: Text {
      if _rest.has(other) {
        not promise.has(other)
      } else {
        gets_what_is_promised(promise, arrived, other)
      }
    }

    promise[name] = as_count(copies) else fail Obstacle.too_many_copies
  }

  prove if is_traced(diagram, trace) { keeps(diagram, trace, promise) } by {
    names_stand_for_queues(diagram, trace, promise, arrived)
  }

  promise
}

fn as_count(copies: Copies) -> Count? {
  :exactly(count) = copies else return none
  Count.of(try count.to_u64())
}

// Each box still has every promise that it had.
spec fn has_promises_of(before: [Node], after: [Node]) -> Bool {
  after.size == before.size and every at, node in before {
    every topic, promise in node.promises { after[at].promises.get(topic) == some(promise) }
  }
}

spec fn are_all_new(made: Map<Size, Map<Topic, Promise>>, nodes: [Node]) -> Bool {
  every publisher, promises in made {
    nodes.get(publisher) is some(node)
      and every topic, _ in promises { not node.promises.has(topic) }
  }
}

// Promises what it does now for each of these samples that has no promise, and can be given one.
pub fn promise_the_rest(edit diagram: Diagram, traces: [Trace]) {
  // **Nothing is replaced.** So this can't hide a broken promise.
  claim diagram.arrows == (old diagram).arrows
    and has_promises_of((old diagram).nodes, diagram.nodes)

  // Each publisher's are added together, since that reads all of its samples.
  var made = Map<Size, Map<Topic, Promise>>()
  for trace in traces {
    invariant are_all_new(made, diagram.nodes)

    if promise_for(diagram, trace.sample) is not none { continue }
    promise = as_it_goes(diagram, trace) catch _ { continue }
    made.get_or_insert(trace.sample.publisher, Map())[trace.sample.topic] = promise
  }

  for publisher, promises in made {
    invariant diagram.arrows == (old diagram).arrows
      and has_promises_of((old diagram).nodes, diagram.nodes)

    diagram.add_promises(publisher, promises)
  }
}
