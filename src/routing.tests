import ./sketches { sketch }

fn followed(topic: Str) -> List<Bool> {
  diagram = sketch([
    "router a 0 0",
    "router b 0 1",
    "queue q 1 0",
    "a > q else",
    "a > q x.*",
    "a > b *.y",
    "a > b else",
    "b > q else",
  ])
  followed_arrows(diagram, Topic.parse(topic))
}

test "every arrow that matches is followed, and then no fallback from that box is" {
  expect followed("x.y") == [false, true, true, false, true]
  expect followed("x.z") == [false, true, false, false, true]
}

test "every fallback is followed if nothing matches" {
  expect followed("x") == [true, false, false, true, true]
}
