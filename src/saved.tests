import ./sketches { awkward_tangle, promised_shop, shop, tangle, with_promises }

test "a diagram reads back as it was saved" (seed: u64) {
  for diagram in [tangle(seed, 12), awkward_tangle(seed, 12)] {
    expect decode(encode(diagram)) == diagram
    expect decode(encode(with_promises(diagram, seed))) == with_promises(diagram, seed)
  }
}

test "a file's topics are each kept once, in the order that they first appear" (picks: List<u8>) {
  samples = picks.map(pick => "t{pick % 5}")
  var expected = List<Text>()
  for sample in samples { expected.push_unique(sample) }

  boxes =
    List.filled_by(2, row => SavedBox { name: "p{row}", kind: :publisher, column: 0, row, samples })
  diagram = decode(json.encode(SavedDiagram { boxes, arrows: [] }))
  expect diagram.nodes.map(node => node.samples.map(topic => "{topic}")) == [expected, expected]
}

// Returns why the shop can't be read once its file has this change.
fn problem_after(before: Str, after: Str) -> Text {
  _ = decode(encode(shop()).replace(before, after)) catch Unreadable(e) { return e.reason }
  "none"
}

test "a mistake in a file is refused, with where it is" {
  expect problem_after(`"name": "europe"`, `"name": "billing"`)
    == "boxes[3]: another box has that name"
  expect problem_after(`"to": "billing"`, `"to": "biling"`) == `arrows[2]: no box is named "biling"`
  expect problem_after(`"from": "retry"`, `"from": "europe"`)
    == "arrows[6]: an arrow can't leave a queue"
  expect problem_after(`"order.eu.*"`, `"order.#"`).starts_with(`arrows[3]: "order.#" has a #`)
  expect problem_after(`"login"`, `"*"`).starts_with(`boxes[0]: "*" has a *`)
  expect problem_after(`"publisher"`, `"router"`) == "boxes[0]: only a publisher has sample topics"
  expect problem_after(`"row": 2`, `"row": -2`).contains("boxes[5].row")
  expect problem_after(`"samples"`, `"sampels"`).contains("sampels")
}

test "a damaged file is read or refused, without a crash" (position: u16, new_byte: u8?) {
  var bytes = encode(each(shop(), promised_shop())).into_bytes()
  at = Int(position) % bytes.size
  if new_byte is some(byte) { bytes[at] = byte } else { bytes.truncate(at) }
  _ = decode(bytes) catch Unreadable(_) { return }
}

const example: [u8] = embed "../examples/shop.json"

test "a diagram without promises is saved with no mention of them, and an empty set is read" {
  expect encode(decode(example)) == example
  expect problem_after(`"name": "shop"`, `"name": "shop", "promises": {}`) == "none"
}

test "promises are saved in their samples' order, with their queues by name" {
  expect json.parse(encode(promised_shop())).at("boxes").item(0).at("promises").json()
    == `{"order.us.paid":{"billing":1},"order.eu.paid":{"billing":1,"europe":2},`
      + `"order.eu":{"unsorted":1},"login":{}}`
}

fn problem_with(box: Str, promises: Str) -> Text {
  problem_after(`"name": "` + box + `"`, `"promises": ` + promises + `, "name": "` + box + `"`)
}

test "a promise needs a sample, valid names and 1 to 999 copies, and no key can come twice" {
  expect problem_with("shop", `{"login": {"gone": 999, "orders": 1}}`) == "none"
  expect problem_with("shop", `{"logout": {}}`)
    == `boxes[0]: "logout" has a promise, but the box doesn't send it`
  expect problem_with("shop", `{"login": {"": 1}}`)
    == `boxes[0]: a promise has "", which can't be a queue's name`
  expect problem_with("shop", `{"login": {"billing ": 1}}`).contains("can't be a queue's name")
  expect problem_with("orders", each(`{"login": {}}`, `{}`))
    == "boxes[1]: only a publisher has promises"
  for count in ["0", "-1", "1000", "1.5", `"1"`, "null"] {
    expect problem_with("shop", `{"login": {"billing": ` + count + `}}`)
      .contains("boxes[0].promises")
  }

  expect problem_with("shop", `{"login": null}`).contains("boxes[0].promises")
  for twice in [
    `{"login": {"billing": 1, "billing": 1}}`,
    `{"login": {}, "login": {}}`,
    `{"login": {}, "\u006cogin": {}}`,
    `{}, "promises": {}`,
  ] {
    expect problem_with("shop", twice).contains("twice")
  }
}
