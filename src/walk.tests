import ./sketches { sketch }

// Walks from a, along every arrow but those that are labeled "no".
fn walk(arrows: [Str]) -> Walk {
  var lines: List<Str> = ["router a 0 0", "router b 1 0", "router c 2 0", "router d 3 0"]
  lines.extend(arrows)
  diagram = sketch(lines)
  walk_from(diagram, diagram.arrows.map(arrow => "{arrow.label}" != "no"), 0)
}

test "two ways to one box aren't a loop" {
  found = walk(["a > b x", "a > c x", "b > d x", "c > d x"])
  expect found.order == [3, 1, 2, 0] and found.loops.is_empty()
}

test "a loop leaves out the way that leads to it" {
  expect walk(["a > b x", "b > c x", "c > d x", "d > b x"]).loops == [Loop { arrows: [1, 2, 3] }]
}

test "an arrow back to its own box is a loop, and so is one further on" {
  found = walk(["a > a x", "a > b x", "b > c x", "c > b x"])
  expect found.loops == [Loop { arrows: [0] }, Loop { arrows: [2, 3] }]
}

test "a loop doesn't count if the message doesn't get there, or doesn't go round" {
  found = walk(["a > b x", "b > a no", "b > c no", "c > d x", "d > c x"])
  expect found.order == [1, 0] and found.loops.is_empty()
}
