// A diagram with all that's worked out from it, so that the screen needn't do that for each frame.
import ./diagram { Diagram }
import ./layout { Layout }
import ./traces { Trace, trace_all }

pub type Sheet {
  pub readonly diagram: Diagram,
  pub readonly layout: Layout,
  pub readonly traces: List<Trace>,
}
  // **Never stale.** The traces and the layout on the screen are those of the diagram there.
  claim @traces == trace_all(@diagram)
  claim identical(@layout, Layout.new(@diagram))

pub fn Sheet.new(diagram: Diagram) -> Sheet {
  Sheet { diagram, layout: Layout.new(diagram), traces: trace_all(diagram) }
}
