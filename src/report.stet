// The traces in words: each sample's fates, and the document that's exported.
import unicode
import ./diagram { Diagram }
import ./picture
import ./promises
import ./traces { Trace, is_traced, trace_all }
import ./walk { Loop, is_circle }

pub table Outcome | text: Str {
  delivered       | "delivered"
  duplicated      | "duplicated"
  dropped         | "dropped"
  looped          | "in a loop"
}

// One thing that happens to a sample. `place` is a queue, the box that drops it, or a loop.
pub data Fate { outcome: Outcome, place: Text, copies: Text }

pub fn delivery(diagram: Diagram, trace: Trace, queue: Size) -> Fate {
  copies = trace.copies[queue]
  Fate {
    outcome: if copies.is_several() { :duplicated } else { :delivered },
    place: diagram.nodes[queue].name,
    copies: "{copies}",
  }
}

// Quotes a name that could be misread in a line of text. "a → b" could be two boxes of a loop, two
// spaces could start another fate, and "q (2 copies)" could be a duplicate.
pub fn name_in_line(name: Str) -> Text {
  is_misleading =
    name.contains("→") or name.contains("  ") or name.ends_with(" copies)") or name.starts_with(`"`)
  if is_misleading { "\"{name.replace(`"`, `""`)}\"" } else { name }
}

// Returns the boxes round a loop, with the first one again at the end.
fn loop_boxes(diagram: Diagram, found: Loop) -> List<Size> {
  claim result.size == found.arrows.size + 1
  claim if is_circle(diagram.arrows, found.arrows) {
    every step, at in found.arrows {
      diagram.arrows[at].from == result[step] and diagram.arrows[at].to == result[step + 1]
    }
  }

  boxes = found.arrows.map(arrow => diagram.arrows[arrow].from)
  boxes + [boxes[0]]
}

fn loop_text(diagram: Diagram, found: Loop) -> Text {
  loop_boxes(diagram, found).map(node => name_in_line(diagram.nodes[node].name)).join(" → ")
}

// Parallel arrows close loops that read the same. Only the first of those is kept.
fn loop_texts(diagram: Diagram, loops: [Loop]) -> List<Text> {
  // **Each loop, once.** None is left out or made up, and no two read the same.
  claim every found in loops { result.has(loop_text(diagram, found)) }
  claim every text in result {
    any found in loops { text == loop_text(diagram, found) }
  }

  claim result.all_distinct(text => text)

  Set.of(loops.map(found => loop_text(diagram, found))).keys()
}

// These two texts are the box's name, and the number of copies that get there.
spec fn names_box(name: Str, count: Str, diagram: Diagram, trace: Trace, node: Size) -> Bool {
  diagram.nodes.get(node) is some(box)
    and trace.copies.get(node) is some(copies)
    and name == box.name
    and copies.is_written_as(count)
}

pub fn fates(diagram: Diagram, trace: Trace) -> List<Fate> {
  spec first_drop = trace.deliveries.size
  spec first_loop = first_drop + trace.drops.size
  spec listed_loops = loop_texts(diagram, trace.walk.loops)

  // **Each fate, and no other.** The deliveries are listed, then the drops, and then the loops.
  claim result.size == first_loop + listed_loops.size
  claim every at, queue in trace.deliveries {
    fate = result[at]
    names_box(fate.place, fate.copies, diagram, trace, queue)
      and fate.outcome == if trace.copies[queue].is_at_least(2) { :duplicated } else { :delivered }
  }

  claim every at, node in trace.drops {
    fate = result[first_drop + at]
    names_box(fate.place, fate.copies, diagram, trace, node) and fate.outcome == :dropped
  }

  claim every at, text in listed_loops {
    fate = result[first_loop + at]
    fate.outcome == :looped and fate.place == text and fate.copies == "endless"
  }

  // A reader who's told "delivered" can rely on a queue of that name getting just one copy.
  claim if is_traced(diagram, trace) {
    every fate in result {
      if fate.outcome == :delivered {
        fate.copies == "1"
          and any node in diagram.nodes { node.name == fate.place and node.kind == :queue }
      }
    }
  }

  deliveries = trace.deliveries.map(queue => delivery(diagram, trace, queue))
  drops = trace.drops.map(node => {
    Fate { outcome: :dropped, place: diagram.nodes[node].name, copies: "{trace.copies[node]}" }
  })

  loops = loop_texts(diagram, trace.walk.loops)
    .map(text => Fate { outcome: :looped, place: text, copies: "endless" })

  deliveries + drops + loops
}

spec fn arrives_twice(trace: Trace) -> Bool {
  any queue in trace.deliveries {
    trace.copies.get(queue) is some(copies) and copies.is_at_least(2)
  }
}

// Counts the samples that have each outcome. One sample can have several.
pub fn summary(traces: [Trace]) -> Text {
  claim result
    == "{traces.size.with_noun("sample", "samples")}: "
      + "{traces.count(trace => trace.deliveries.size > 0)} delivered, "
      + "{traces.count(trace => arrives_twice(trace))} duplicated, "
      + "{traces.count(trace => trace.drops.size > 0)} dropped, "
      + "{traces.count(trace => trace.walk.loops.size > 0)} in a loop"

  delivered = traces.count(trace => not trace.deliveries.is_empty())
  duplicated =
    traces.count(trace => trace.deliveries.any(queue => trace.copies[queue].is_several()))
  dropped = traces.count(trace => not trace.drops.is_empty())
  looped = traces.count(trace => not trace.walk.loops.is_empty())
  "{traces.size.with_noun("sample", "samples")}: {delivered} delivered, {duplicated} duplicated, "
    + "{dropped} dropped, {looped} in a loop"
}

fn ruled_table(headings: List<Text>, rows: [List<Text>]) -> Text {
  rules = headings.map(heading => "─".repeat(heading.size))
  unicode.format_table([headings, rules] + rows, [])
}

// These two cells name the trace's publisher and its topic.
spec fn names_sample(publisher: Str, topic: Str, diagram: Diagram, trace: Trace) -> Bool {
  diagram.nodes.get(trace.sample.publisher) is some(node)
    and publisher == node.name
    and topic == trace.sample.topic.words.join(".")
}

const sample_headings: List<Text> = ["Publisher", "Topic", "Outcome", "Copies", "Where"]

spec fn is_sample_row(row: [Text], diagram: Diagram, trace: Trace, fate: Fate) -> Bool {
  row is [publisher, topic, outcome, copies, place]
    and names_sample(publisher, topic, diagram, trace)
    and outcome == fate.outcome.text
    and copies == fate.copies
    and place == fate.place
}

// Returns one sample's rows in "Expected deliveries".
fn sample_rows(diagram: Diagram, trace: Trace) -> List<List<Text>> {
  spec expected = fates(diagram, trace)
  claim result.size == expected.size
  claim every at, row in result { is_sample_row(row, diagram, trace, expected[at]) }

  publisher = diagram.nodes[trace.sample.publisher].name
  var rows = List<List<Text>>()
  for fate in fates(diagram, trace) {
    rows.push([publisher, "{trace.sample.topic}", fate.outcome.text, fate.copies, fate.place])
  }

  rows
}

const queue_headings: List<Text> = ["Queue", "Topic", "Publisher", "Copies"]

spec fn is_queue_row(row: [Text], diagram: Diagram, trace: Trace, queue: Size) -> Bool {
  row is [name, topic, publisher, copies]
    and names_sample(publisher, topic, diagram, trace)
    and names_box(name, copies, diagram, trace, queue)
}

// Returns one box's rows in "What each queue gets".
fn queue_rows(diagram: Diagram, traces: [Trace], queue: Size) -> List<List<Text>> {
  require queue < diagram.nodes.size

  spec box = diagram.nodes[queue]
  spec arriving = traces.filter(trace => trace.deliveries.has(queue))
  claim if box.kind != :queue {
    result.is_empty()
  } else if arriving.is_empty() {
    result is [[name, note]] and name == box.name and note == "(no sample)"
  } else {
    result.size == arriving.size
      and every at, row in result { is_queue_row(row, diagram, arriving[at], queue) }
  }

  node = diagram.nodes[queue]
  if node.kind != :queue { return [] }

  var rows = List<List<Text>>()
  for at, trace in traces {
    spec so_far = traces[..at].filter(each => each.deliveries.has(queue))

    invariant rows.size == so_far.size
      and every i, row in rows { is_queue_row(row, diagram, so_far[i], queue) }

    if not trace.deliveries.has(queue) { continue }
    publisher = diagram.nodes[trace.sample.publisher].name
    rows.push([node.name, "{trace.sample.topic}", publisher, "{trace.copies[queue]}"])
  }

  if rows.is_empty() { rows.push([node.name, "(no sample)"]) }
  rows
}

const promise_headings: List<Text> = ["Publisher", "Topic", "Queue", "Promised", "Gets", "Result"]

// Returns nothing if there's no promise.
fn promise_table(diagram: Diagram, traces: [Trace]) -> Text {
  if diagram.promise_count() == 0 { return "" }

  verdicts = traces.map(trace => promises.judge(diagram, trace))
  var rows = List<List<Text>>()
  for at, trace in traces {
    verdict = verdicts[at] else continue
    publisher = diagram.nodes[trace.sample.publisher].name
    for row in verdict.rows {
      rows.push([
        publisher,
        "{trace.sample.topic}",
        row.queue,
        "{row.promised}",
        "{row.gets}",
        row.result(),
      ])
    }
  }

  "\nPromises\n\n{ruled_table(promise_headings, rows)}\n{promises.summary(verdicts)}\n"
}

pub fn tables(diagram: Diagram, traces: [Trace]) -> Text {
  by_sample = traces.flat_map(trace => sample_rows(diagram, trace))
  var by_queue = List<List<Text>>()
  for node in 0..diagram.nodes.size { by_queue += queue_rows(diagram, traces, node) }

  """
    Expected deliveries

    {ruled_table(sample_headings, by_sample)}
    {summary(traces)}

    What each queue gets

    {ruled_table(queue_headings, by_queue)}{promise_table(diagram, traces)}
    """
}

const key = """
  A * stands for exactly one word. A dashed arrow is followed only when no solid
  arrow from its box matches. Lines that cross don't join.
  """

// The picture and the tables are made together from the diagram alone, so they're always in step.
pub fn document(diagram: Diagram) -> Text {
  "{picture.as_text(diagram)}\n{key}\n\n{tables(diagram, trace_all(diagram))}"
}
