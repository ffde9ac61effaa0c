// A sample on its way through the picture, which lights one more hop at each step.
import extra/tui { Style }
import ./diagram { Diagram }
import ./picture { Ink, Marks, Notes }
import ./report { Outcome }
import ./traces { Trace }
import ./walk { Loop }

pub data Flight {
  // The boxes that the message has got to, and those of them that have passed it on.
  reached: Set<Size>,
  left: Set<Size> = Set(),
}

pub fn Flight.new(trace: Trace) -> Flight { Flight { reached: Set.of([trace.sample.publisher]) } }

pub fn Flight.landed(trace: Trace) -> Flight {
  Flight { reached: Set.of(trace.walk.order), left: Set.of(trace.walk.order) }
}

pub fn Flight.has_landed(self) -> Bool { @left.size == @reached.size }

pub fn Flight.step(edit self, diagram: Diagram, trace: Trace) {
  @left = @reached
  for at, arrow in diagram.arrows {
    if trace.lit[at] and @left.has(arrow.from) { @reached.add(arrow.to) }
  }
}

pub table outcome_style(outcome: Outcome) -> Style {
  :delivered  => Style { color: :green }
  :duplicated => Style { color: :yellow }
  :dropped    => Style { color: :red }
  :looped     => Style { color: :magenta }
}

const lit_style = Style { color: :green }
const unlit_style = Style { dim: true }

spec fn is_on_a_loop(diagram: Diagram, loops: [Loop], node: Size) -> Bool {
  any found in loops { leaves(diagram, found.arrows, node) }
}

spec fn leaves(diagram: Diagram, arrows: [Size], node: Size) -> Bool {
  any at in arrows { diagram.arrows.get(at) is some(arrow) and arrow.from == node }
}

spec fn gives_copies(notes: Notes, trace: Trace, queue: Size) -> Bool {
  notes.get(queue) is some(note) and match trace.copies.get(queue) {
    some(:exactly(count)) => note.bytes == " ×".bytes + decimal(count.value()) + " ".bytes
    some(:endless) => note == " endless "
    none => false
  }
}

// **Marks.** A box has the note for its fate, or none if the message doesn't stop or loop there.
spec fn is_noted(notes: Notes, diagram: Diagram, trace: Trace, node: Size) -> Bool {
  if is_on_a_loop(diagram, trace.walk.loops, node) { return notes.get(node) == some(" loop ") }
  if trace.drops.has(node) { return notes.get(node) == some(" dropped ") }
  if trace.deliveries.has(node) { return gives_copies(notes, trace, node) }
  not notes.has(node)
}

// Returns the lighting for as far as the message has got.
pub fn Flight.marks(self, diagram: Diagram, trace: Trace) -> Marks {
  claim every node: Size {
    if @has_landed() {
      is_noted(result.notes, diagram, trace, node)
    } else {
      not result.notes.has(node)
    }
  }

  var marks = Marks {}
  for at, arrow in diagram.arrows {
    is_lit = trace.lit[at] and @left.has(arrow.from)
    marks.arrows[at] = Ink { style: if is_lit { lit_style } else { unlit_style }, is_heavy: is_lit }
  }

  for node in @reached { marks.boxes[node] = lit_style }
  if @has_landed() { mark_fates(edit marks, diagram, trace) }
  marks
}

// The chosen boxes now have this note, and the others are as they were.
spec fn adds_note(before: Notes, after: Notes, note: Str, is_chosen: fn(Size) -> Bool) -> Bool {
  every node: Size {
    if is_chosen(node) {
      after.get(node) == some(note)
    } else {
      after.get(node) == before.get(node)
    }
  }
}

fn mark_fates(edit marks: Marks, diagram: Diagram, trace: Trace) {
  require marks.notes.is_empty()

  claim every node: Size { is_noted(marks.notes, diagram, trace, node) }

  for done, queue in trace.deliveries {
    invariant every node: Size {
      if trace.deliveries[..done].has(node) {
        gives_copies(marks.notes, trace, node)
      } else {
        not marks.notes.has(node)
      }
    }

    fate = report.delivery(diagram, trace, queue)
    marks.boxes[queue] = outcome_style(fate.outcome)
    marks.notes[queue] = if trace.copies[queue] is :endless {
      " endless "
    } else {
      " ×{fate.copies} "
    }
  }

  spec with_deliveries = marks.notes
  for done, node in trace.drops {
    invariant adds_note(with_deliveries, marks.notes, " dropped ", box => {
      trace.drops[..done].has(box)
    })

    marks.boxes[node] = outcome_style(:dropped)
    marks.notes[node] = " dropped "
  }

  spec with_drops = marks.notes
  for done, found in trace.walk.loops {
    invariant adds_note(with_drops, marks.notes, " loop ", box => {
      is_on_a_loop(diagram, trace.walk.loops[..done], box)
    })

    spec before = marks.notes
    for step, at in found.arrows {
      invariant adds_note(before, marks.notes, " loop ", box => {
        leaves(diagram, found.arrows[..step], box)
      })

      marks.arrows[at] = Ink { style: outcome_style(:looped), is_heavy: true }
      marks.boxes[diagram.arrows[at].from] = outcome_style(:looped)
      marks.notes[diagram.arrows[at].from] = " loop "
    }
  }
}
