import ./saved
import ./sketches { shop, sketch, tangle }

fn table_lines(diagram: Diagram) -> List<Text> {
  tables(diagram, trace_all(diagram)).lines().map(line => Text(line))
}

test "the tables have each sample's fates, and what each queue gets" {
  expect table_lines(shop()) == [
    "Expected deliveries",
    "",
    "Publisher  Topic          Outcome     Copies   Where",
    "─────────  ─────          ───────     ──────   ─────",
    "shop       order.us.paid  delivered   1        billing",
    "shop       order.eu.paid  delivered   1        billing",
    "shop       order.eu.paid  duplicated  2        europe",
    "shop       order.eu       delivered   1        unsorted",
    "shop       refund.eu.due  in a loop   endless  orders → retry → orders",
    "shop       login          dropped     1        shop",
    "",
    "5 samples: 3 delivered, 1 duplicated, 1 dropped, 1 in a loop",
    "",
    "What each queue gets",
    "",
    "Queue     Topic          Publisher  Copies",
    "─────     ─────          ─────────  ──────",
    "billing   order.us.paid  shop       1",
    "billing   order.eu.paid  shop       1",
    "europe    order.eu.paid  shop       2",
    "unsorted  order.eu       shop       1",
  ]
}

test "a queue that a loop feeds gets endless copies, and one that gets nothing is listed" {
  lines = table_lines(sketch([
    "publisher p 0 0 x",
    "router r 1 0",
    "queue fed 2 0",
    "queue idle 2 1",
    "p > r x",
    "r > r x",
    "r > fed x",
  ]))
  expect lines[4] == "p          x      duplicated  endless  fed"
  expect lines[5] == "p          x      in a loop   endless  r → r"
  expect lines.last() == "idle   (no sample)"
}

test "the document has the picture, and a row for every sample" (seed: u64) {
  diagram = tangle(seed, 12)
  text = document(diagram)
  expect text.starts_with(picture.as_text(diagram))
  rows = text.lines().map(line => line.words().list())
  for node in diagram.nodes {
    for topic in node.samples {
      expect rows.any(row => row.size >= 5 and row[0] == node.name and row[1] == "{topic}")
    }
  }
}

const example_diagram: [u8] = embed "../examples/shop.json"
const example_document: [u8] = embed "../examples/shop.routing.txt"

test "the example's export is in step with it" {
  expect document(saved.decode(example_diagram)) == example_document
}
