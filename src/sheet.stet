// A diagram with all that's worked out from it, so that the screen needn't do that for each frame.
import ./diagram { Diagram }
import ./layout { Layout }
import ./promises { Verdict, breaks_its_promise }
import ./topics { Topic }
import ./traces { Sample, Trace, trace_all }

pub type Sheet {
  pub readonly diagram: Diagram,
  pub readonly layout: Layout,
  pub readonly traces: List<Trace>,
  // For each trace. It's none for a sample without a promise.
  pub readonly verdicts: List<Verdict?>,
  // The positions of the traces whose promises are broken, in order.
  pub readonly broken: List<Size>,
}
  // **Never stale.** The traces and the layout on the screen are those of the diagram there.
  claim @traces == trace_all(@diagram)
  claim identical(@layout, Layout.new(@diagram))
  // So are the verdicts on its promises.
  claim @verdicts.size == @traces.size
    and every at, trace in @traces { @verdicts[at] == promises.judge(@diagram, trace) }
  claim every at: Size {
    @broken.has(at) == (at < @traces.size and breaks_its_promise(@diagram, @traces[at]))
  }
  // Every sample has a trace.
  claim every publisher, node in @diagram.nodes {
    every topic in node.samples {
      any trace in @traces {
        trace.sample.publisher == publisher and trace.sample.topic == topic
      }
    }
  }

pub fn Sheet.new(diagram: Diagram) -> Sheet {
  traces = trace_all(diagram)
  verdicts = traces.map(trace => promises.judge(diagram, trace))
  var broken = List<Size>()
  for at, judged in verdicts {
    if judged is some(verdict) and not verdict.is_kept() { broken.push(at) }
  }

  Sheet { diagram, layout: Layout.new(diagram), traces, verdicts, broken }
}

// Returns "publisher: topic".
pub fn Sheet.sample_name(self, sample: Sample) -> Text {
  "{@diagram.nodes[sample.publisher].name}: {sample.topic}"
}

pub spec fn sends(diagram: Diagram, name: Str, topic: Topic) -> Bool {
  any node in diagram.nodes { node.name == name and node.samples.has(topic) }
}

// The trace at this position is of that topic, from the publisher with that name.
pub spec fn is_sample(sheet: Sheet, at: Size, name: Str, topic: Topic) -> Bool {
  sheet.traces.get(at) is some(trace)
    and trace.sample.topic == topic
    and sheet.diagram.nodes.get(trace.sample.publisher) is some(node)
    and node.name == name
}

// Returns the position in the traces of the sample that the publisher with this name sends.
pub fn Sheet.find_sample(self, name: Str, topic: Topic) -> Size? {
  claim (result is not none) == sends(@diagram, name, topic)
  claim if result is some(at) { is_sample(self, at, name, topic) }

  wanted = Sample { publisher: try @diagram.node_named(name), topic }
  @traces.find_where(trace => trace.sample == wanted)
}
