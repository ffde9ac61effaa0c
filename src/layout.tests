import ./sketches { sketch, tangle }

fn corner_counts(lines: [Str]) -> List<Int> {
  Layout.new(sketch(lines)).wires.map(each => each.points.size - 2)
}

test "an arrow goes straight across empty places, and round a box that's in the way" {
  expect corner_counts(["router a 0 0", "queue q 3 0", "a > q x"]) == [0]
  expect corner_counts(["router a 0 0", "queue q 3 1", "a > q x"]) == [2]
  expect corner_counts(["router a 0 0", "router b 1 0", "queue q 3 0", "a > q x"]) == [4]
}

test "of two arrows that swap lines, one goes round" {
  expect corner_counts([
    "router a 0 0", "router b 0 1", "queue c 1 0", "queue d 1 1", "a > d x", "b > c x",
  ]) == [4, 2]
}

test "empty columns and rows take room only if the gaps are kept" {
  diagram = sketch(["queue q 4000000000 2"])
  expect Layout.new(diagram).size() == (52_000_000_011, 11)
  expect Layout.new(diagram, closes_gaps: true).size() == (11, 3)
}

test "arrows stay out of boxes, and only meet where they cross" (seed: u64, closes_gaps: Bool) {
  layout = Layout.new(tangle(seed, 12), closes_gaps)
  var across = Set<Point>(), upright = Set<Point>()
  for each in layout.wires {
    for at in 1..each.points.size {
      (a, b) = (each.points[at - 1], each.points[at])
      expect (a.x == b.x) != (a.y == b.y)
      for x in min(a.x, b.x)..=max(a.x, b.x) {
        for y in min(a.y, b.y)..=max(a.y, b.y) {
          point = Point { x, y }
          edit taken = if a.y == b.y { across } else { upright }
          expect not taken.has(point)
          taken.add(point)
          expect point == each.points[0] or not layout.boxes.any(box => {
            box.x <= x < box.x + box.width and box.y <= y < box.y + box.height
          })
        }
      }
    }
  }
}
