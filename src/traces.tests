import ./hop_model { model_exits, model_run }
import ./sketches { shop, sketch, tangle }

fn summary(diagram: Diagram, trace: Trace) -> Text {
  queues = trace.deliveries.map(queue => "{diagram.nodes[queue].name} {trace.copies[queue]}")
  drops = trace.drops.map(node => "dropped {diagram.nodes[node].name}")
  loops = trace.walk.loops.map(found => "loop {found.arrows}")
  "{trace.sample.topic}: {(queues + drops + loops).join(", ")}"
}

fn summaries(diagram: Diagram) -> List<Text> {
  trace_all(diagram).map(trace => summary(diagram, trace))
}

test "the shop's samples meet every fate" {
  expect summaries(shop()) == [
    "order.us.paid: billing 1",
    "order.eu.paid: billing 1, europe 2",
    "order.eu: unsorted 1",
    "refund.eu.due: loop [5, 6]",
    "login: dropped shop",
  ]
}

test "one sample can be delivered, dropped and caught at once" {
  diagram = sketch([
    "publisher p 0 0 x",
    "router stuck 1 0",
    "router spin 1 1",
    "queue q 1 2",
    "p > stuck x",
    "p > spin x",
    "p > q x",
    "spin > spin *",
  ])
  expect summaries(diagram) == ["x: q 1, dropped stuck, loop [3]"]
}

test "a fallback isn't followed because a matching arrow leads to a dead end" {
  diagram = sketch(["publisher p 0 0 x", "router r 1 0", "queue q 1 1", "p > r x", "p > q else"])
  expect summaries(diagram) == ["x: dropped r"]
}

test "each publisher sends just its own samples" {
  diagram = sketch(["publisher a 0 0 x", "publisher b 0 1 x y", "queue q 1 0", "b > q x"])
  expect summaries(diagram) == ["x: dropped a", "x: q 1", "y: dropped b"]
}

test "traces agree with messages that are moved hop by hop" (seed: u64) {
  diagram = tangle(seed, 9)
  for trace in trace_all(diagram) {
    topic = "{trace.sample.topic}"
    run = model_run(diagram, trace.sample.publisher, topic)
    expect trace.lit == run.lit
    expect trace.walk.loops.is_empty() == not run.is_endless.has(true)

    var deliveries = List<Size>(), drops = List<Size>()
    for at, node in diagram.nodes {
      expect "{trace.copies[at]}"
        == if run.is_endless[at] { "endless" } else { "{run.arrivals[at]}" }
      if run.arrivals[at] == 0 { continue }
      if node.kind is :queue {
        deliveries.push(at)
      } else if model_exits(diagram, at, topic).is_empty() {
        drops.push(at)
      }
    }

    expect trace.deliveries == deliveries and trace.drops == drops
  }
}
