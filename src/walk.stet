// A depth-first search from a publisher along the arrows that a message follows. It finds the boxes
// that the message reaches and the loops that it's caught in. It tries each arrow once, however
// many ways there are through the diagram.
import ./diagram { Arrow, Diagram }

// The arrows of a loop, in order.
pub data Loop { arrows: List<Size> }

pub data Walk {
  // The boxes that are reached. Each comes after those that it feeds, except around a loop.
  order: List<Size>,
  // For each box, its position in `order`, or none if it isn't reached.
  ranks: List<Size?>,
  loops: List<Loop>,
}

// An arrow is lit if the message gets to its box and follows it.
pub spec fn is_lit(arrows: [Arrow], followed: [Bool], ranks: [Size?], at: Int) -> Bool {
  0 <= at < arrows.size
    and followed.get(at) == some(true)
    and ranks.get(arrows[at].from) is some(some(_))
}

// Each of these arrows starts where the one before it ends, and the last leads back to the first.
pub spec fn is_circle(arrows: [Arrow], circle: [Size]) -> Bool {
  circle.size > 0
    and (every at in circle { at < arrows.size })
    and (every i in 1..circle.size { arrows[circle[i - 1]].to == arrows[circle[i]].from })
    and arrows[circle[circle.size - 1]].to == arrows[circle[0]].from
}

pub spec fn closes_a_loop(loops: [Loop], at: Int) -> Bool {
  any found in loops { found.arrows.last() is some(last) and last == at }
}

// Both ends of the arrow are reached, and it leads to a box that's earlier in the order.
pub spec fn leads_on(ranks: [Size?], arrow: Arrow) -> Bool {
  ranks.get(arrow.from) is some(some(from)) and ranks.get(arrow.to) is some(some(to)) and to < from
}

pub spec fn is_ranking(order: [Size], ranks: [Size?]) -> Bool {
  (every rank, node in order { node < ranks.size and ranks[node] == some(rank) })
    and every node in 0..ranks.size {
      if ranks[node] is some(rank) { rank < order.size and order[rank] == node }
    }
}

pub spec fn is_walk(diagram: Diagram, followed: [Bool], start: Size, walk: Walk) -> Bool {
  arrows = diagram.arrows
  ranks = walk.ranks
  ranks.size == diagram.nodes.size
    and followed.size == arrows.size
    and is_ranking(walk.order, ranks)
    // **Nothing is missed.** The publisher is reached, and so is the end of each lit arrow. Any
    // circle has an arrow that doesn't lead on, and that's the last arrow of a loop that was found.
    and start < ranks.size
    and ranks[start] is not none
    and (every at, arrow in arrows {
      if is_lit(arrows, followed, ranks, at) {
        ranks[arrow.to] is not none and (leads_on(ranks, arrow) or closes_a_loop(walk.loops, at))
      }
    })
    // **Nothing is made up.** From any box that's reached, lit arrows go back to the publisher, and
    // each loop is a circle of lit arrows.
    and (every node in 0..ranks.size {
      if ranks[node] is not none and node != start {
        any at, arrow in arrows { followed[at] and arrow.to == node and leads_on(ranks, arrow) }
      }
    })
    and every found in walk.loops {
      is_circle(arrows, found.arrows)
        and every at in found.arrows { is_lit(arrows, followed, ranks, at) }
    }
}

// `followed` says, for each arrow, whether the message takes it.
pub fn walk_from(diagram: Diagram, followed: [Bool], start: Size) -> Walk {
  require start < diagram.nodes.size, followed.size == diagram.arrows.size

  claim is_walk(diagram, followed, start, result)
  claim terminates

  arrows = diagram.arrows
  var order = List<Size>(), loops = List<Loop>()
  var ranks = List<Size?>.filled(diagram.nodes.size, none)
  var is_tried = List.filled(arrows.size, false)

  // `path` has the arrows from `start` to `here`. A box has a depth while it's on that path, and a
  // rank once the search has backed out of it.
  var path = List<Size>(), here = start
  var depths = List<Size?>.filled(diagram.nodes.size, none)
  depths[start] = 0

  loop {
    decreases (is_tried.count(tried => not tried), path.size)
    invariant is_ranking(order, ranks)

    // The path is unbroken, and the boxes that have a depth are just those on it.
    invariant depths[start] == some(0) and depths[here] == some(path.size)
    invariant every depth, at in path {
      at < arrows.size
        and is_tried[at]
        and depths[arrows[at].from] == some(depth)
        and depths[arrows[at].to] == some(depth + 1)
    }

    invariant every node in 0..ranks.size {
      if depths[node] is some(depth) {
        ranks[node] is none
          and depth <= path.size
          and node == if depth == path.size { here } else { arrows[path[depth]].from }
      }
    }

    // A box gets its rank only when all its exits have been tried.
    invariant every at, arrow in arrows {
      if followed[at] and ranks[arrow.from] is not none { is_tried[at] }
    }

    invariant every at, arrow in arrows {
      if is_tried[at] {
        followed[at]
          and (ranks[arrow.from] is not none or depths[arrow.from] is not none)
          and (ranks[arrow.to] is not none or depths[arrow.to] is not none)
      }
    }

    // An arrow that's been tried is done with, closes a loop or is still on the path.
    invariant every at, arrow in arrows {
      if is_tried[at] {
        will_lead_on(ranks, depths, arrow)
          or closes_a_loop(loops, at)
          or (depths[arrow.from] is some(depth) and depth < path.size and path[depth] == at)
      }
    }

    invariant every node in 0..ranks.size {
      if ranks[node] is not none {
        any at, arrow in arrows {
          followed[at] and arrow.to == node and will_lead_on(ranks, depths, arrow)
        }
      }
    }

    invariant every found in loops {
      is_circle(arrows, found.arrows) and every at in found.arrows { is_tried[at] }
    }

    if untried_exit(arrows, followed, is_tried, here) is some(exit) {
      is_tried[exit] = true
      next = arrows[exit].to
      if depths[next] is some(depth) {
        loops.push(Loop { arrows: path[depth..] + [exit] })
      } else if ranks[next] is none {
        path.push(exit)
        depths[next] = path.size
        here = next
      }
    } else {
      depths[here] = none
      ranks[here] = order.size
      order.push(here)
      entry = path.pop() else return Walk { order, ranks, loops }
      here = arrows[entry].from
    }
  }
}

// The arrow's box gets its rank after its target did.
spec fn will_lead_on(ranks: [Size?], depths: [Size?], arrow: Arrow) -> Bool {
  leads_on(ranks, arrow)
    or (ranks.get(arrow.to) is some(some(_)) and depths.get(arrow.from) is some(some(_)))
}

fn untried_exit(arrows: [Arrow], followed: [Bool], is_tried: [Bool], node: Size) -> Size? {
  for at, arrow in arrows {
    if arrow.from == node and followed[at] and not is_tried[at] { return at }
  }

  none
}
