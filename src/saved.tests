import ./sketches { awkward_tangle, shop, tangle }

test "a diagram reads back as it was saved" (seed: u64) {
  for diagram in [tangle(seed, 12), awkward_tangle(seed, 12)] {
    expect decode(encode(diagram)) == diagram
  }
}

test "a file's topics are each kept once, in the order that they first appear" (picks: List<u8>) {
  samples = picks.map(pick => "t{pick % 5}")
  var expected = List<Text>()
  for sample in samples { expected.push_unique(sample) }

  boxes =
    List.filled_by(2, row => SavedBox { name: "p{row}", kind: :publisher, column: 0, row, samples })
  diagram = decode(json.encode(SavedDiagram { boxes, arrows: [] }))
  expect diagram.nodes.map(node => node.samples.map(topic => "{topic}")) == [expected, expected]
}

// Returns why the shop can't be read once its file has this change.
fn problem_after(before: Str, after: Str) -> Text {
  _ = decode(encode(shop()).replace(before, after)) catch Unreadable(e) { return e.reason }
  "none"
}

test "a mistake in a file is refused, with where it is" {
  expect problem_after(`"name": "europe"`, `"name": "billing"`)
    == "boxes[3]: another box has that name"
  expect problem_after(`"to": "billing"`, `"to": "biling"`) == `arrows[2]: no box is named "biling"`
  expect problem_after(`"from": "retry"`, `"from": "europe"`)
    == "arrows[6]: an arrow can't leave a queue"
  expect problem_after(`"order.eu.*"`, `"order.#"`).starts_with(`arrows[3]: "order.#" has a #`)
  expect problem_after(`"login"`, `"*"`).starts_with(`boxes[0]: "*" has a *`)
  expect problem_after(`"publisher"`, `"router"`) == "boxes[0]: only a publisher has sample topics"
  expect problem_after(`"row": 2`, `"row": -2`).contains("boxes[5].row")
  expect problem_after(`"samples"`, `"sampels"`).contains("sampels")
}

test "a damaged file is read or refused, without a crash" (position: u16, new_byte: u8?) {
  var bytes = encode(shop()).into_bytes()
  at = Int(position) % bytes.size
  if new_byte is some(byte) { bytes[at] = byte } else { bytes.truncate(at) }
  _ = decode(bytes) catch Unreadable(_) { return }
}
