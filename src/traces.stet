// What becomes of each sample: where it's delivered, where it's dropped and which loops catch it.
import ./copies { Copies, count_copies, gets_a_copy, is_counted }
import ./diagram { Diagram }
import ./routing { followed_arrows, is_followed }
import ./topics { Topic }
import ./walk { Walk, is_lit, is_walk, walk_from }

pub data Sample { publisher: Size, topic: Topic }

pub data Trace {
  sample: Sample,
  // For each arrow, whether the message goes along it.
  lit: List<Bool>,
  walk: Walk,
  // For each box. It's 0 for one that isn't reached.
  copies: List<Copies>,
  // The queues that it reaches.
  deliveries: List<Size>,
  // The other boxes that it reaches and doesn't leave.
  drops: List<Size>,
}

pub spec fn is_traced(diagram: Diagram, trace: Trace) -> Bool {
  arrows = diagram.arrows
  ranks = trace.walk.ranks
  start = trace.sample.publisher
  trace.lit.size == arrows.size
    and is_walk(diagram, trace.lit, start, trace.walk)
    and (every at, arrow in arrows {
      trace.lit[at]
        == (ranks[arrow.from] is not none and is_followed(arrows, arrow, trace.sample.topic))
    })
    and trace.copies.size == diagram.nodes.size
    and (every node in trace.walk.order {
      is_counted(arrows, trace.lit, ranks, start, trace.copies, node)
    })
    and (every node, rank in ranks { trace.copies[node].is_at_least(1) == (rank is not none) })
    // **Accounted for.** Wherever a copy stops, that's reported once, and nothing else is.
    and trace.deliveries.all_distinct(node => node)
    and trace.drops.all_distinct(node => node)
    and (every node: Size {
      trace.deliveries.has(node)
        == (node < ranks.size and ranks[node] is not none and diagram.nodes[node].kind == :queue)
    })
    and every node: Size {
      trace.drops.has(node)
        == (node < ranks.size and ranks[node] is not none and is_dead_end(diagram, trace.lit, node))
    }
}

// Returns true if this box isn't a queue, and no lit arrow leaves it.
pub fn is_dead_end(diagram: Diagram, lit: [Bool], node: Size) -> Bool {
  require node < diagram.nodes.size, lit.size == diagram.arrows.size

  claim result
    == (diagram.nodes[node].kind != :queue
      and every at, arrow in diagram.arrows { arrow.from != node or not lit[at] })

  if diagram.nodes[node].kind is :queue { return false }
  for at, arrow in diagram.arrows {
    if arrow.from == node and lit[at] { return false }
  }

  true
}

pub fn trace_sample(diagram: Diagram, sample: Sample) -> Trace {
  require sample.publisher < diagram.nodes.size

  claim result.sample == sample and is_traced(diagram, result)

  // No sample just vanishes.
  claim result.deliveries.size + result.drops.size + result.walk.loops.size > 0

  // Nothing is dropped at a box that has a fallback arrow.
  claim every arrow in diagram.arrows {
    arrow.label != :fallback or not result.drops.has(arrow.from)
  }

  followed = followed_arrows(diagram, sample.topic)
  walk = walk_from(diagram, followed, sample.publisher)
  lit = List.filled_by(diagram.arrows.size, at => {
    followed[at] and walk.ranks[diagram.arrows[at].from] is not none
  })

  copies = count_copies(diagram, lit, sample.publisher, walk)
  prove every rank in 0..walk.order.size { copies[walk.order[rank]].is_at_least(1) } by {
    gets_a_copy(diagram, lit, sample.publisher, walk, copies, rank)
  }

  reached = walk.order.sorted()
  prove reached.all_distinct(node => node) by {
    permutation_distinct(reached, walk.order, node => node)
  }

  prove every node: Size {
    reached.has(node) == (node < walk.ranks.size and walk.ranks[node] is not none)
  }

  deliveries = reached.filter(node => diagram.nodes[node].kind is :queue)
  drops = reached.filter(node => is_dead_end(diagram, lit, node))
  prove every node: Size {
    drops.has(node) == (reached.has(node) and is_dead_end(diagram, lit, node))
  }

  // The first box that the search backed out of has no way on, unless that closes a loop.
  prove deliveries.has(walk.order[0]) or drops.has(walk.order[0]) or walk.loops.size > 0
  Trace { sample, lit, walk, copies, deliveries, drops }
}

// Returns a trace of each sample of each publisher, in the diagram's order.
pub fn trace_all(diagram: Diagram) -> List<Trace> {
  claim every trace in result { is_traced(diagram, trace) }
  claim result.size == diagram.nodes.sum(node => node.samples.size)
  claim every publisher, node in diagram.nodes {
    every topic in node.samples {
      any trace in result {
        trace.sample.publisher == publisher and trace.sample.topic == topic
      }
    }
  }

  claim every trace in result {
    diagram.nodes.get(trace.sample.publisher) is some(node) and node.samples.has(trace.sample.topic)
  }

  var traces = List<Trace>()
  for publisher, node in diagram.nodes {
    for topic in node.samples {
      traces.push(trace_sample(diagram, Sample { publisher, topic }))
    }
  }

  traces
}
