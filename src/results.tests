import ./hop_model { model_run }
import ./sketches { tangle }

fn or_no_sample(topics: [Text]) -> Text {
  if topics.size > 0 { topics.join(", ") } else { "no sample" }
}

test "the line about a box or an arrow has the samples that the model takes there" (seed: u64) {
  diagram = tangle(seed, 9)
  var at_boxes = List.filled(diagram.nodes.size, List<Text>())
  var on_arrows = List.filled(diagram.arrows.size, List<Text>())
  for publisher, source in diagram.nodes {
    for topic in source.samples {
      run = model_run(diagram, publisher, "{topic}")
      for at, is_lit in run.lit {
        if is_lit { on_arrows[at].push("{topic}") }
      }

      for at, node in diagram.nodes {
        if run.arrivals[at] == 0 { continue }
        copies: Text = if run.copies(at) == "1" { "" } else { " ({run.copies(at)} copies)" }
        drop = if node.kind != :queue and run.stops_at(diagram, at) { " (dropped)" } else { "" }
        at_boxes[at].push("{topic}{copies}{drop}")
      }
    }
  }

  sheet = Sheet.new(diagram)
  for at, node in diagram.nodes {
    verb = if node.kind is :publisher { "sends" } else { "gets" }
    expect box_summary(sheet, at) == "{node.name} {verb} {or_no_sample(at_boxes[at])}"
  }

  for at, arrow in diagram.arrows {
    expect arrow_summary(sheet, at)
      == "{arrow.label} to {diagram.nodes[arrow.to].name} carries {or_no_sample(on_arrows[at])}"
  }
}
