import ./hop_model { model_exits, model_run }
import ./layout { Layout, Point }
import ./sketches { shop, sketch, tangle }

test "a flight lights one hop at a time" {
  diagram = shop()
  trace = traces.trace_all(diagram)[2]
  var flight = Flight.new(trace), lit = List<List<Size>>()
  while not flight.has_landed() {
    flight.step(diagram, trace)
    marks = flight.marks(diagram, trace)
    lit.push(marks.arrows.keys().filter(at => marks.arrows[at].is_heavy))
  }

  expect lit == [[1], [1, 5], [1, 5, 7], [1, 5, 7]]
}

test "every flight lands, even in a loop, with just its trace's arrows lit" (seed: u64) {
  diagram = tangle(seed, 12)
  for trace in traces.trace_all(diagram) {
    var flight = Flight.new(trace)
    for _ in diagram.nodes { flight.step(diagram, trace) }
    expect flight.has_landed() and flight == Flight.landed(trace)
    expect flight.marks(diagram, trace).arrows.values().map(ink => ink.is_heavy) == trace.lit
  }
}

test "on its way, a flight lights what the model has got to, and marks no fate" (seed: u64) {
  diagram = tangle(seed, 9)
  for trace in traces.trace_all(diagram) {
    var flight = Flight.new(trace)
    var boxes = Set<Int>.of([trace.sample.publisher])
    var arrows = Set<Int>()
    while not flight.has_landed() {
      marks = flight.marks(diagram, trace)
      expect marks.notes.is_empty()
      for at, _ in diagram.arrows { expect marks.arrows[at].is_heavy == arrows.has(at) }
      for at, _ in diagram.nodes {
        expect marks.boxes.get(at) == if boxes.has(at) { Style { color: :green } } else { none }
      }

      flight.step(diagram, trace)
      for node in boxes {
        arrows.extend(model_exits(diagram, node, "{trace.sample.topic}"))
      }

      for at in arrows { boxes.add(diagram.arrows[at].to) }
    }
  }
}

// Draws the picture, and returns what's written in the bottom border of each box.
fn notes_drawn(diagram: Diagram, marks: Marks) -> List<Text> {
  layout = Layout.new(diagram)
  var frame = tui.Frame.new(layout.size())
  picture.draw(edit frame, diagram, layout, Point { x: 0, y: 0 }, marks)
  lines = frame.text().lines().map(line => line.char_list())
  layout.boxes.map(box => {
    border = lines[box.y + box.height - 1][box.x + 1..box.x + box.width - 1]
    border.filter(char => char is not '─' | '═' | ' ').map(char => "{char}").join("")
  })
}

test "once it has landed, each box shows its copies, \"dropped\", \"loop\" or nothing" (seed: u64) {
  diagram = tangle(seed, 9)
  for trace in traces.trace_all(diagram) {
    run = model_run(diagram, trace.sample.publisher, "{trace.sample.topic}")
    marks = Flight.landed(trace).marks(diagram, trace)
    notes = notes_drawn(diagram, marks)
    expect notes.has("loop") == run.is_endless.has(true)

    // The loops that are marked are those that are listed.
    looping = trace.walk.loops.flat_map(found => copy found.arrows)
    for at, ink in marks.arrows { expect (ink.style.color == :magenta) == looping.has(at) }

    for at, node in diagram.nodes {
      shown = (notes[at][..], marks.boxes.get(at)?.color)
      if run.arrivals[at] == 0 {
        expect shown is ("", none)
      } else if looping.any(arrow => diagram.arrows[arrow].to == at) {
        expect shown is ("loop", some(:magenta)) and run.is_endless[at]
      } else if not run.stops_at(diagram, at) {
        expect shown is ("", some(:green))
      } else if node.kind != :queue {
        expect shown is ("dropped", some(:red))
      } else {
        expect shown.0 == if run.is_endless[at] { "endless" } else { "×{run.arrivals[at]}" }
        expect shown.1 == if run.copies(at) == "1" { :green } else { :yellow }
      }
    }
  }
}

test "a count that's too long for its box doesn't pass for a smaller one" {
  var lines: List<Text> = ["publisher b0 0 0 x"]
  for i in 1..=30 {
    lines.push("{if i == 30 { "queue" } else { "router" }} b{i} {i} 0")
    lines += ["b{i - 1} > b{i} x", "b{i - 1} > b{i} *"]
  }

  diagram = sketch(lines.map(line => line[..]))
  trace = traces.trace_all(diagram)[0]
  expect notes_drawn(diagram, Flight.landed(trace).marks(diagram, trace))[30] == "×107374…"
}
