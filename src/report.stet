// The traces in words: each sample's fates, and the document that's exported.
import unicode
import ./diagram { Diagram }
import ./picture
import ./traces { Trace, trace_all }
import ./walk { Loop }

pub table Outcome | text: Str {
  delivered       | "delivered"
  duplicated      | "duplicated"
  dropped         | "dropped"
  looped          | "in a loop"
}

// One thing that happens to a sample. `place` is a queue, the box that drops it, or a loop.
pub data Fate { outcome: Outcome, place: Text, copies: Text }

pub fn delivery(diagram: Diagram, trace: Trace, queue: Size) -> Fate {
  copies = trace.copies[queue]
  Fate {
    outcome: if copies.is_several() { :duplicated } else { :delivered },
    place: diagram.nodes[queue].name,
    copies: "{copies}",
  }
}

fn loop_text(diagram: Diagram, found: Loop) -> Text {
  names = found.arrows.map(arrow => diagram.nodes[diagram.arrows[arrow].from].name)
  "{names.join(" → ")} → {names[0]}"
}

pub fn fates(diagram: Diagram, trace: Trace) -> List<Fate> {
  // Every delivery, drop and loop of the trace is listed.
  claim result.size == trace.deliveries.size + trace.drops.size + trace.walk.loops.size

  deliveries = trace.deliveries.map(queue => delivery(diagram, trace, queue))
  drops = trace.drops.map(node => {
    Fate { outcome: :dropped, place: diagram.nodes[node].name, copies: "{trace.copies[node]}" }
  })

  loops = trace.walk.loops.map(found => {
    Fate { outcome: :looped, place: loop_text(diagram, found), copies: "endless" }
  })

  deliveries + drops + loops
}

// Counts the samples that have each outcome. One sample can have several.
pub fn summary(traces: [Trace]) -> Text {
  delivered = traces.count(trace => not trace.deliveries.is_empty())
  duplicated =
    traces.count(trace => trace.deliveries.any(queue => trace.copies[queue].is_several()))
  dropped = traces.count(trace => not trace.drops.is_empty())
  looped = traces.count(trace => not trace.walk.loops.is_empty())
  "{traces.size.with_noun("sample", "samples")}: {delivered} delivered, {duplicated} duplicated, "
    + "{dropped} dropped, {looped} in a loop"
}

fn ruled_table(headings: List<Text>, rows: [List<Text>]) -> Text {
  rules = headings.map(heading => "─".repeat(heading.size))
  unicode.format_table([headings, rules] + rows, [])
}

fn sample_table(diagram: Diagram, traces: [Trace]) -> Text {
  var rows = List<List<Text>>()
  for trace in traces {
    publisher = diagram.nodes[trace.sample.publisher].name
    for fate in fates(diagram, trace) {
      rows.push([publisher, "{trace.sample.topic}", fate.outcome.text, fate.copies, fate.place])
    }
  }

  ruled_table(["Publisher", "Topic", "Outcome", "Copies", "Where"], rows)
}

fn queue_table(diagram: Diagram, traces: [Trace]) -> Text {
  var rows = List<List<Text>>()
  for queue, node in diagram.nodes {
    if node.kind != :queue { continue }
    rows_before = rows.size
    for trace in traces {
      if not trace.deliveries.has(queue) { continue }
      publisher = diagram.nodes[trace.sample.publisher].name
      rows.push([node.name, "{trace.sample.topic}", publisher, "{trace.copies[queue]}"])
    }

    if rows.size == rows_before { rows.push([node.name, "(no sample)"]) }
  }

  ruled_table(["Queue", "Topic", "Publisher", "Copies"], rows)
}

pub fn tables(diagram: Diagram, traces: [Trace]) -> Text {
  """
    Expected deliveries

    {sample_table(diagram, traces)}
    {summary(traces)}

    What each queue gets

    {queue_table(diagram, traces)}
    """
}

const key = """
  A * stands for exactly one word. A dashed arrow is followed only when no solid
  arrow from its box matches. Lines that cross don't join.
  """

// The picture and the tables are made together from the diagram alone, so they're always in step.
pub fn document(diagram: Diagram) -> Text {
  "{picture.as_text(diagram)}\n{key}\n\n{tables(diagram, trace_all(diagram))}"
}
