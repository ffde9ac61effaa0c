import ./sketches { sketch }

// Returns the copies at each box, if every arrow is lit and the first box is the publisher.
fn counts(lines: [Text]) -> List<Text> {
  diagram = sketch(lines.map(line => line[..]))
  lit = List.filled(diagram.arrows.size, true)
  count_copies(diagram, lit, 0, walk.walk_from(diagram, lit, 0)).map(copies => "{copies}")
}

const boxes: List<Text> = ["publisher p 0 0", "router a 1 0", "router b 2 0", "queue q 3 0"]

test "copies add up where arrows meet" {
  expect counts(boxes + ["p > a x", "p > a y", "a > b x", "p > b x", "a > q x", "b > q x"])
    == ["1", "2", "3", "5"]
}

test "a loop makes endless copies in it and after it, but not before it" {
  expect counts(boxes + ["p > a x", "a > b x", "b > b x", "b > q x", "a > q x"])
    == ["1", "1", "endless", "endless"]
}

test "the count stays exact past 64 bits" {
  var lines: List<Text> = ["router r0 0 0"]
  for i in 1..=70 {
    lines += ["router r{i} {i} 0", "r{i - 1} > r{i} x", "r{i - 1} > r{i} y"]
  }

  expect counts(lines)[70] == "1180591620717411303424"
}

test "one copy isn't several" {
  expect not Copies.of(1).is_several() and Copies.of(2).is_several() and Copies.endless.is_several()
}
