// Between two columns of boxes is a gutter, where arrows go up or down. This gives each of them a
// track there, so that two arrows may cross but never run together.

// The part of an arrow that comes in on one line of the picture and goes out on another.
pub data Jog { arrow: Size, from_y: Int, to_y: Int }

fn Jog.overlaps(self, other: Jog) -> Bool {
  min(@from_y, @to_y) <= max(other.from_y, other.to_y)
    and min(other.from_y, other.to_y) <= max(@from_y, @to_y)
}

// Returns the jog that comes in on the line where this one goes out. It has to turn off first.
fn blocker(jogs: [Jog], at: Size) -> Size? {
  jogs.find_where(other => other.from_y == jogs[at].to_y and other.arrow != jogs[at].arrow)
}

// Jogs can block each other in a ring, as two do that swap lines. This returns one arrow from each
// ring, which has to go round by a line of its own.
pub fn ring_breakers(jogs: [Jog]) -> List<Size> {
  var is_seen = List.filled(jogs.size, false), arrows = List<Size>()
  for first in 0..jogs.size {
    var at = first
    while not is_seen[at] {
      is_seen[at] = true
      at = blocker(jogs, at) else break
      if at == first { arrows.push(jogs[first].arrow) }
    }
  }

  arrows
}

// Returns the jogs from left to right. Apart from blockers, the one that starts furthest along its
// direction turns first, so that arrows which fan out don't cross.
fn turning_order(jogs: [Jog]) -> List<Size> {
  preferred = List<Size>.filled_by(jogs.size, at => at).sorted_by(at => {
    if jogs[at].to_y > jogs[at].from_y { -jogs[at].from_y } else { jogs[at].from_y }
  })

  var is_placed = List.filled(jogs.size, false), order = List<Size>()
  for first in preferred {
    var chain = List<Size>(), at = first
    while not is_placed[at] {
      is_placed[at] = true
      chain.push(at)
      at = blocker(jogs, at) else break
    }

    order += chain.reversed()
  }

  order
}

// Returns each jog's track, counted from the left. The jogs mustn't have a ring.
pub fn assign(jogs: [Jog]) -> List<Size> {
  order = turning_order(jogs)
  var tracks = List<Size>.filled(jogs.size, 0)
  for position, at in order {
    for earlier in order[..position] {
      if jogs[at].overlaps(jogs[earlier]) { tracks[at] = max(tracks[at], tracks[earlier] + 1) }
    }
  }

  tracks
}
