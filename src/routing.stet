// Which arrows a message takes out of a box.
import ./diagram { Arrow, Diagram }
import ./topics { Topic }

pub spec fn is_match(arrow: Arrow, topic: Topic) -> Bool {
  arrow.label is :pattern(pattern) and pattern.matches(topic)
}

// **Fallback.** An ordinary arrow is followed if it matches. A fallback arrow is followed if no
// ordinary arrow from the same box does.
pub spec fn is_followed(arrows: [Arrow], arrow: Arrow, topic: Topic) -> Bool {
  if arrow.label is :fallback {
    every other in arrows { other.from != arrow.from or not is_match(other, topic) }
  } else {
    is_match(arrow, topic)
  }
}

// Returns, for each arrow, whether a message with this topic follows it if it gets to its box.
pub fn followed_arrows(diagram: Diagram, topic: Topic) -> List<Bool> {
  spec arrows = diagram.arrows
  claim result.size == arrows.size
  claim every at, arrow in arrows { result[at] == is_followed(arrows, arrow, topic) }

  // A box that has a fallback arrow passes every message on.
  claim every arrow in arrows {
    if arrow.label is :fallback {
      any at, other in arrows { result[at] and other.from == arrow.from }
    }
  }

  var has_match = List.filled(diagram.nodes.size, false)
  for at, arrow in diagram.arrows {
    invariant every node, is_matched in has_match {
      is_matched == any i in 0..at { arrows[i].from == node and is_match(arrows[i], topic) }
    }

    if arrow.label is :pattern(pattern) and pattern.matches(topic) { has_match[arrow.from] = true }
  }

  diagram.arrows.map(arrow => match arrow.label {
    :pattern(pattern) => pattern.matches(topic)
    :fallback => not has_match[arrow.from]
  })
}
