// A sample on its way through the picture, which lights one more hop at each step.
import extra/tui { Style }
import ./diagram { Diagram }
import ./picture { Ink, Marks }
import ./report { Outcome }
import ./traces { Trace }

pub data Flight {
  // The boxes that the message has got to, and those of them that have passed it on.
  reached: Set<Size>,
  left: Set<Size> = Set(),
}

pub fn Flight.new(trace: Trace) -> Flight { Flight { reached: Set.of([trace.sample.publisher]) } }

pub fn Flight.landed(trace: Trace) -> Flight {
  Flight { reached: Set.of(trace.walk.order), left: Set.of(trace.walk.order) }
}

pub fn Flight.has_landed(self) -> Bool { @left.size == @reached.size }

pub fn Flight.step(edit self, diagram: Diagram, trace: Trace) {
  @left = @reached
  for at, arrow in diagram.arrows {
    if trace.lit[at] and @left.has(arrow.from) { @reached.add(arrow.to) }
  }
}

pub table outcome_style(outcome: Outcome) -> Style {
  :delivered  => Style { color: :green }
  :duplicated => Style { color: :yellow }
  :dropped    => Style { color: :red }
  :looped     => Style { color: :magenta }
}

const lit_style = Style { color: :green }
const unlit_style = Style { dim: true }

// Returns the lighting for as far as the message has got.
pub fn Flight.marks(self, diagram: Diagram, trace: Trace) -> Marks {
  var marks = Marks {}
  for at, arrow in diagram.arrows {
    is_lit = trace.lit[at] and @left.has(arrow.from)
    marks.arrows[at] = Ink { style: if is_lit { lit_style } else { unlit_style }, is_heavy: is_lit }
  }

  for node in @reached { marks.boxes[node] = lit_style }
  if @has_landed() { mark_fates(edit marks, diagram, trace) }
  marks
}

fn mark_fates(edit marks: Marks, diagram: Diagram, trace: Trace) {
  for queue in trace.deliveries {
    fate = report.delivery(diagram, trace, queue)
    marks.boxes[queue] = outcome_style(fate.outcome)
    marks.notes[queue] = if trace.copies[queue] is :endless {
      " endless "
    } else {
      " ×{fate.copies} "
    }
  }

  for node in trace.drops {
    marks.boxes[node] = outcome_style(:dropped)
    marks.notes[node] = " dropped "
  }

  for found in trace.walk.loops {
    for at in found.arrows {
      marks.arrows[at] = Ink { style: outcome_style(:looped), is_heavy: true }
      marks.boxes[diagram.arrows[at].from] = outcome_style(:looped)
      marks.notes[diagram.arrows[at].from] = " loop "
    }
  }
}
