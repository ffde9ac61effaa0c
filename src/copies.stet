// How many copies of a message get to each box. Every lit arrow carries a copy of each message that
// its box gets, so the number can double at each box, and soon outgrows an Int.
import big { Nat }
import ./diagram { Arrow, Diagram }
import ./walk { Walk, is_ranking, is_walk, leads_on }

// A box in a loop, or one that a loop feeds, never stops getting copies.
pub type Copies = exactly(Nat) | endless

pub fn Copies.of(count: u64) -> Copies { :exactly(Nat.from_u64(count)) }

pub spec fn Copies.is_at_least(self, least: Int) -> Bool {
  match self {
    :exactly(count) => count.value() >= least
    :endless => true
  }
}

pub fn Copies.is_several(self) -> Bool {
  claim result == @is_at_least(2)

  match self {
    :exactly(count) => count.compare(Nat.from_u64(1)) > 0
    :endless => true
  }
}

pub spec fn Copies.is_written_as(self, text: Str) -> Bool {
  if self is :exactly(count) { text.bytes == decimal(count.value()) } else { text == "endless" }
}

pub Copies is Shown {
  fn text(self) -> Text {
    claim @is_written_as(result)

    match self {
      :exactly(count) => count.decimal()
      :endless => "endless"
    }
  }
}

spec fn is_endless(copies: [Copies], node: Int) -> Bool { copies.get(node) is some(:endless) }

// The number of copies that this arrow brings to the box, if its own box gets a finite number.
spec fn brought(arrows: [Arrow], lit: [Bool], copies: [Copies], node: Int, at: Int) -> Int {
  if feeds(arrows, lit, node, at) and copies.get(arrows[at].from) is some(:exactly(count)) {
    count.value()
  } else {
    0
  }
}

spec fn feeds(arrows: [Arrow], lit: [Bool], node: Int, at: Int) -> Bool {
  0 <= at < arrows.size and lit.get(at) == some(true) and arrows[at].to == node
}

// **Counting.** The publisher starts with one copy, and a box gets all that its lit arrows bring.
// That's endless just if one of them closes a loop, or comes from a box that gets endless copies.
pub spec fn is_counted(
  arrows: [Arrow],
  lit: [Bool],
  ranks: [Size?],
  start: Int,
  copies: [Copies],
  node: Int,
) -> Bool {
  is_fed_endlessly = any at, arrow in arrows {
    feeds(arrows, lit, node, at) and (not leads_on(ranks, arrow) or is_endless(copies, arrow.from))
  }

  match copies.get(node) {
    some(:exactly(count)) => not is_fed_endlessly
      and count.value()
        == (if node == start { 1 } else { 0 })
          + range_list(0, arrows.size).sum(at => brought(arrows, lit, copies, node, at))
    some(:endless) => is_fed_endlessly
    none => false
  }
}

// `lit` says which arrows the message takes in this walk.
pub fn count_copies(diagram: Diagram, lit: [Bool], start: Size, walk: Walk) -> List<Copies> {
  spec arrows = diagram.arrows
  spec ranks = walk.ranks
  proved require lit.size == arrows.size and ranks.size == diagram.nodes.size
  proved require is_ranking(walk.order, ranks)

  claim result.size == diagram.nodes.size
  claim every node in walk.order { is_counted(arrows, lit, ranks, start, result, node) }
  claim every node, rank in ranks {
    if rank is none { not result[node].is_at_least(1) }
  }

  var copies = List.filled(diagram.nodes.size, Copies.of(0))
  for rank, node in reverse walk.order {
    invariant every later in rank..walk.order.size {
      is_counted(arrows, lit, ranks, start, copies, walk.order[later])
    }

    spec before = copies
    copies[node] = copies_at(diagram.arrows, lit, walk.ranks, start, copies, node)

    // No box that's been counted depends on this one's number, so they're all still right.
    prove every later in rank..walk.order.size {
      is_counted(arrows, lit, ranks, start, copies, walk.order[later])
    } by {
      stays_counted(arrows, lit, ranks, start, before, copies, walk.order[later])
    }
  }

  copies
}

// A box's count depends only on the boxes that lead on to it.
proof fn stays_counted(
  arrows: [Arrow],
  lit: [Bool],
  ranks: [Size?],
  start: Int,
  before: [Copies],
  after: [Copies],
  node: Int,
) {
  require every arrow in arrows {
    if arrow.to == node and leads_on(ranks, arrow) {
      before.get(arrow.from) == after.get(arrow.from)
    }
  }

  claim if before.get(node) == after.get(node)
      and is_counted(arrows, lit, ranks, start, before, node) {
    is_counted(arrows, lit, ranks, start, after, node)
  }
}

// The count never loses a message: each box that the walk reaches gets a copy.
pub proof fn gets_a_copy(
  diagram: Diagram,
  lit: [Bool],
  start: Size,
  walk: Walk,
  copies: [Copies],
  rank: Size,
) {
  require is_walk(diagram, lit, start, walk), copies.size == diagram.nodes.size
  require rank < walk.order.size
  require every node in walk.order {
    is_counted(diagram.arrows, lit, walk.ranks, start, copies, node)
  }

  decreases walk.order.size - rank

  claim copies[walk.order[rank]].is_at_least(1)

  arrows = diagram.arrows
  node = walk.order[rank]
  feeder = range_list(0, arrows.size)
    .find_where(at => feeds(arrows, lit, node, at) and leads_on(walk.ranks, arrows[at]))
  if feeder is some(at) and walk.ranks[arrows[at].from] is some(source_rank) {
    gets_a_copy(diagram, lit, start, walk, copies, source_rank)
  }
}

// The boxes that have a higher rank than this one have to be counted already.
fn copies_at(
  arrows: [Arrow],
  lit: [Bool],
  ranks: [Size?],
  start: Size,
  copies: [Copies],
  node: Size,
) -> Copies {
  var total = Nat.from_u64(if node == start { 1 } else { 0 })
  for at, arrow in arrows {
    invariant total.value()
      == (if node == start { 1 } else { 0 })
        + range_list(0, at).sum(i => brought(arrows, lit, copies, node, i))

    if arrow.to != node or not lit[at] { continue }
    leads = ranks[arrow.from] is some(from) and ranks[node] is some(to) and to < from
    if not leads { return :endless }
    :exactly(count) = copies[arrow.from] else return :endless
    total = total.add(count)
  }

  :exactly(total)
}
