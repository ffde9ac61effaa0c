import ./sketches { shop, tangle }

test "a flight lights one hop at a time" {
  diagram = shop()
  trace = traces.trace_all(diagram)[2]
  var flight = Flight.new(trace), lit = List<List<Size>>()
  while not flight.has_landed() {
    flight.step(diagram, trace)
    marks = flight.marks(diagram, trace)
    lit.push(marks.arrows.keys().filter(at => marks.arrows[at].is_heavy))
  }

  expect lit == [[1], [1, 5], [1, 5, 7], [1, 5, 7]]
}

test "every flight lands, even in a loop, with just its trace's arrows lit" (seed: u64) {
  diagram = tangle(seed, 12)
  for trace in traces.trace_all(diagram) {
    var flight = Flight.new(trace)
    for _ in diagram.nodes { flight.step(diagram, trace) }
    expect flight.has_landed() and flight == Flight.landed(trace)
    expect flight.marks(diagram, trace).arrows.values().map(ink => ink.is_heavy) == trace.lit
  }
}
