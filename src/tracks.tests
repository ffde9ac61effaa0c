import random

fn jogs_of(lines: [(Int, Int)]) -> List<Jog> {
  List.filled_by(lines.size, at => Jog { arrow: at, from_y: lines[at].0, to_y: lines[at].1 })
}

test "arrows that fan out don't cross" {
  expect assign(jogs_of([(1, 5), (2, 9)])) == [1, 0]
  expect assign(jogs_of([(8, 1), (9, 5)])) == [0, 1]
}

test "jogs that are apart share a track" { expect assign(jogs_of([(1, 3), (4, 6)])) == [0, 0] }

test "one arrow of each ring has to go round" {
  expect ring_breakers(jogs_of([(1, 5), (5, 1), (2, 3), (3, 4), (4, 2), (8, 7), (9, 8)])) == [0, 2]
}

test "once the rings are broken, no two jogs run together" (seed: u64) {
  var rng = random.new(seed), ends = List.filled_by(10, y => y)
  rng.shuffle(edit ends)
  all = jogs_of(List.filled_by(8, y => (y, ends[y]))).filter(jog => jog.from_y != jog.to_y)
  breakers = ring_breakers(all)
  jogs = all.filter(jog => not breakers.has(jog.arrow))
  tracks = assign(jogs)
  for i, a in jogs {
    for j, b in jogs {
      if a.from_y == b.to_y { expect tracks[i] < tracks[j] }
      if i != j and tracks[i] == tracks[j] {
        expect max(a.from_y, a.to_y) < min(b.from_y, b.to_y)
          or max(b.from_y, b.to_y) < min(a.from_y, a.to_y)
      }
    }
  }
}
