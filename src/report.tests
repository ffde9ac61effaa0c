import ./hop_model { Run, model_run }
import ./diagram { Arrow, Label, Promise }
import ./saved
import ./topics { Topic }
import ./sketches {
  add_promise, awkward_tangle, promised_shop, shop, sketch, tangle, with_promises,
}

fn table_lines(diagram: Diagram) -> List<Text> {
  tables(diagram, trace_all(diagram)).lines().map(line => Text(line))
}

test "the tables have each sample's fates, and what each queue gets" {
  expect table_lines(shop()) == [
    "Expected deliveries",
    "",
    "Publisher  Topic          Outcome     Copies   Where",
    "─────────  ─────          ───────     ──────   ─────",
    "shop       order.us.paid  delivered   1        billing",
    "shop       order.eu.paid  delivered   1        billing",
    "shop       order.eu.paid  duplicated  2        europe",
    "shop       order.eu       delivered   1        unsorted",
    "shop       refund.eu.due  in a loop   endless  orders → retry → orders",
    "shop       login          dropped     1        shop",
    "",
    "5 samples: 3 delivered, 1 duplicated, 1 dropped, 1 in a loop",
    "",
    "What each queue gets",
    "",
    "Queue     Topic          Publisher  Copies",
    "─────     ─────          ─────────  ──────",
    "billing   order.us.paid  shop       1",
    "billing   order.eu.paid  shop       1",
    "europe    order.eu.paid  shop       2",
    "unsorted  order.eu       shop       1",
  ]
}

test "a queue that a loop feeds gets endless copies, and one that gets nothing is listed" {
  lines = table_lines(sketch([
    "publisher p 0 0 x",
    "router r 1 0",
    "queue fed 2 0",
    "queue idle 2 1",
    "p > r x",
    "r > r x",
    "r > fed x",
  ]))
  expect lines[4] == "p          x      duplicated  endless  fed"
  expect lines[5] == "p          x      in a loop   endless  r → r"
  expect lines.last() == "idle   (no sample)"
}

test "a sample's loops that read the same are one row, where the first one was" {
  diagram = sketch([
    "publisher p 0 0 t u",
    "router a 1 0",
    "router b 2 0",
    "p > a *",
    "a > b *",
    "b > b t",
    "b > a *",
    "b > b *",
  ])
  expect read_table(document(diagram), "Expected deliveries").map(row => "{row[1]}: {row[4]}")
    == ["t: b → b", "t: a → b → a", "u: a → b → a", "u: b → b"]
}

test "in a loop, a name that could be taken for several boxes is quoted" {
  for (name, shown) in [
    ("a → b", `orders → "a → b" → orders`),
    (`"a" b`, `orders → """a"" b" → orders`),
    ("a  ↻ loop b", `orders → "a  ↻ loop b" → orders`),
    (`a "b"`, `orders → a "b" → orders`),
  ] {
    var diagram = shop()
    diagram.rename(4, name)
    expect table_lines(diagram)[8] == "shop       refund.eu.due  in a loop   endless  {shown}"
  }
}

test "the document has the picture, and a row for every sample" (seed: u64) {
  diagram = tangle(seed, 12)
  text = document(diagram)
  expect text.starts_with(picture.as_text(diagram))
  rows = text.lines().map(line => line.words().list())
  for node in diagram.nodes {
    for topic in node.samples {
      expect rows.any(row => row.size >= 5 and row[0] == node.name and row[1] == "{topic}")
    }
  }
}

// Reads the table that has this title. A cell is what's under a heading, so it can have any spaces.
fn read_table(text: Str, title: Str) -> List<List<Text>> {
  (_, some(rest)) = text.cut_text("\n{title}\n\n") else panic("there's no such title")
  lines = rest.cut_text("\n\n").0.lines()
  rules = lines[1].char_list()
  var starts = List<Int>()
  for x in 1..rules.size {
    if rules[x - 1] == ' ' and rules[x] == '─' { starts.push(x) }
  }

  lines[2..].map(line => {
    var cells: List<Text> = [""], seen = ""
    for char in line.chars {
      if starts.get(cells.size - 1) == unicode.display_width(seen) { cells.push("") }
      cells[cells.size - 1].push_char(char)
      seen.push_char(char)
    }

    cells.map(cell => Text(cell.trim_end()))
  })
}

// Returns the names in a loop's row. Between quotes, → is part of a name, and "" is one quote.
fn read_loop(text: Str) -> List<Text> {
  if not text.starts_with(`"`) {
    (name, some(rest)) = text.cut_text(" → ") else return [text]
    return [Text(name)] + read_loop(rest)
  }

  var end = 1
  while text[end] != '"' or text.get(end + 1) == '"' {
    end += if text[end] == '"' { 2 } else { 1 }
  }

  names: List<Text> = [text[1..end].replace(`""`, `"`)]
  if end + 1 == text.size { return names }
  names + read_loop(text[end + 1..].strip_prefix(" → ") else panic("no arrow after a name"))
}

// A sample, and where the model takes it.
data Sent { publisher: Text, topic: Text, run: Run }

fn send_all(diagram: Diagram) -> List<Sent> {
  var all = List<Sent>()
  for at, node in diagram.nodes {
    for sample in node.samples {
      topic = sample.words.join(".")
      all.push(Sent { publisher: node.name, topic, run: model_run(diagram, at, topic) })
    }
  }

  all
}

// Returns the rows for the queues that the sample reaches, and the boxes that drop it.
fn Sent.rows(self, diagram: Diagram) -> List<List<Text>> {
  var rows = List<List<Text>>()
  for at, node in diagram.nodes {
    if not @run.stops_at(diagram, at) { continue }
    copies = @run.copies(at)
    outcome = match (node.kind, copies[..]) {
      (:queue, "1") => "delivered"
      (:queue, _) => "duplicated"
      else => "dropped"
    }

    rows.push([@publisher, @topic, outcome, copies, node.name])
  }

  rows
}

fn any_tangle(seed: u64, is_awkward: Bool) -> Diagram {
  if is_awkward { awkward_tangle(seed, 9) } else { tangle(seed, 9) }
}

test "the document's deliveries, drops and summary are the model's" (seed: u64, is_awkward: Bool) {
  diagram = any_tangle(seed, is_awkward)
  samples = send_all(diagram)
  text = document(diagram)
  rows = samples.map(sent => sent.rows(diagram))
  expect read_table(text, "Expected deliveries").filter(row => row[2] != "in a loop").sorted()
    == rows.flat_map(own => copy own).sorted()

  delivered = rows.count(own => own.any(row => row[2] is "delivered" | "duplicated"))
  duplicated = rows.count(own => own.any(row => row[2] == "duplicated"))
  dropped = rows.count(own => own.any(row => row[2] == "dropped"))
  looped = samples.count(sent => sent.run.is_endless.has(true))
  expect text.contains(
    "\n{samples.size} samples: {delivered} delivered, {duplicated} duplicated, "
      + "{dropped} dropped, {looped} in a loop\n"
  )
}

test "what the document says each queue gets is what the model brings it" (
  seed: u64,
  is_awkward: Bool,
) {
  diagram = any_tangle(seed, is_awkward)
  samples = send_all(diagram)
  var expected = List<List<Text>>()
  for at, node in diagram.nodes {
    if node.kind != :queue { continue }
    arriving = samples.filter(sent => sent.run.arrivals[at] > 0)
    if arriving.is_empty() { expected.push([node.name, "(no sample)"]) }
    for sent in arriving {
      expected.push([node.name, sent.topic, sent.publisher, sent.run.copies(at)])
    }
  }

  expect read_table(document(diagram), "What each queue gets") == expected
}

test "neither table has the same row twice" (seed: u64, is_awkward: Bool) {
  text = document(any_tangle(seed, is_awkward))
  for title in ["Expected deliveries", "What each queue gets"] {
    rows = read_table(text, title)
    expect Set.of(rows).size == rows.size
  }
}

// A step from one box to another, by their names.
data Hop { from: Text, to: Text }

// Takes away the hops that lead to no other, until only circles and the ways into them are left.
fn has_a_circle(take hops: List<Hop>) -> Bool {
  onward = hops.filter(hop => hops.any(next => next.from == hop.to))
  if onward.size == hops.size { not hops.is_empty() } else { has_a_circle(onward) }
}

test "a sample goes round each loop in the document, and cutting those would leave none" (
  seed: u64,
  is_awkward: Bool,
) {
  diagram = any_tangle(seed, is_awkward)
  rows = read_table(document(diagram), "Expected deliveries").filter(row => row[2] == "in a loop")
  samples = send_all(diagram)
  expect rows.all(row => samples.any(sent => row[0] == sent.publisher and row[1] == sent.topic))
  for sent in samples {
    var hops = List<Hop>(), closing = List<Hop>()
    for at, arrow in diagram.arrows {
      if not sent.run.lit[at] { continue }
      hops.push(Hop { from: diagram.nodes[arrow.from].name, to: diagram.nodes[arrow.to].name })
    }

    for row in rows {
      if row[0] != sent.publisher or row[1] != sent.topic { continue }
      names = read_loop(row[4])
      way = List.filled_by(names.size - 1, at => Hop { from: names[at], to: names[at + 1] })
      expect row[3] == "endless" and names.first() == names.last()
      expect way.all(hop => hops.has(hop)) and Set.of(names).size == way.size
      closing.push(way[way.size - 1])
    }

    expect not has_a_circle(hops.filter(hop => not closing.has(hop)))
  }
}

const example_diagram: [u8] = embed "../examples/shop.json"
const example_document: [u8] = embed "../examples/shop.routing.txt"

test "the example's export is in step with it" {
  expect document(saved.decode(example_diagram)) == example_document
}

test "promises add a table to the end of the document" {
  expect document(promised_shop()) == document(shop()) + """

    Promises

    Publisher  Topic          Queue       Promised  Gets  Result
    ─────────  ─────          ─────       ────────  ────  ──────
    shop       order.us.paid  billing     1         1     ok
    shop       order.eu.paid  billing     1         1     ok
    shop       order.eu.paid  europe      2         2     ok
    shop       order.eu       unsorted    1         1     ok
    shop       login          (no queue)  0         0     ok

    4 promises: 4 kept, 0 broken

    """
}

fn promise_lines(diagram: Diagram) -> List<Text> {
  read_table(document(diagram), "Promises").map(row => row.join(", "))
}

test "a sample that loops breaks its promise, in a last row" {
  var diagram = shop()
  add_promise(edit diagram, "shop", "refund.eu.due", "")
  add_promise(edit diagram, "shop", "order.eu.paid", "billing 1 europe 1")
  var expected: List<Text> = [
    "shop, order.eu.paid, billing, 1, 1, ok",
    "shop, order.eu.paid, europe, 1, 2, BROKEN",
    "shop, refund.eu.due, (a loop), 0, endless, BROKEN",
  ]
  expect promise_lines(diagram) == expected

  diagram.add_arrow(Arrow { from: 4, to: 2, label: Label.parse("refund.*.*") })
  expected.insert(2, "shop, refund.eu.due, billing, 0, endless, BROKEN")
  expect promise_lines(diagram) == expected
}

test "a promise is one publisher's, drops don't matter, and a router's name gets no copies" {
  var diagram = sketch([
    "publisher p 0 0 t",
    "publisher r 0 1 t",
    "queue q 1 0",
    "router x 1 1",
    "p > q t",
    "p > x t",
    "p promises t q 1",
    "r promises t q 1",
  ])
  expect promise_lines(diagram) == ["p, t, q, 1, 1, ok", "r, t, q, 1, 0, BROKEN"]
  expect document(diagram).ends_with("\n2 promises: 1 kept, 1 broken\n")

  add_promise(edit diagram, "p", "t", "q 1 x 1")
  expect promise_lines(diagram)
    == ["p, t, q, 1, 1, ok", "p, t, x, 1, 0, BROKEN", "r, t, q, 1, 0, BROKEN"]
}

test "a promise's rows are in code point order" {
  diagram =
    sketch(["publisher p 0 0 t", "queue b 1 0", "p > b t", "p promises t 😀 1 ｚ 1 é 1 a 1 Z 1"])
  expect read_table(document(diagram), "Promises").map(row => row[2])
    == ["Z", "a", "b", "é", "ｚ", "😀"]
}

// Returns the promise's rows, from the model.
fn Sent.promise_rows(self, diagram: Diagram, promise: Promise) -> List<List<Text>> {
  var counts = Map<Text, (Text, Text)>()
  for name, copies in promise { counts[name] = ("{copies}", "0") }
  for at, node in diagram.nodes {
    if node.kind is :queue and @run.arrivals[at] > 0 {
      counts.get_or_insert(node.name, ("0", "")).1 = @run.copies(at)
    }
  }

  var rows =
    counts.map((name, pair) => (Text(name), pair.0, pair.1)).sorted_by(row => row.0.char_list())
  if @run.is_endless.has(true) { rows.push(("(a loop)", "0", "endless")) }
  if rows.is_empty() { rows.push(("(no queue)", "0", "0")) }
  rows.map(((name, promised, gets)) => {
    row: List<Text> = [
      @publisher,
      @topic,
      name,
      promised,
      gets,
      if promised == gets { "ok" } else { "BROKEN" },
    ]
    row
  })
}

test "the table of promises is the model's, and they change nothing else in the document" (
  seed: u64,
  is_awkward: Bool,
) {
  plain = any_tangle(seed, is_awkward)
  diagram = with_promises(plain, seed)
  var expected = List<List<List<Text>>>()
  for sent in send_all(diagram) {
    publisher = diagram.node_named(sent.publisher) else panic("no such box")
    promise = diagram.nodes[publisher].promises.get(Topic.parse(sent.topic)) else continue
    expected.push(sent.promise_rows(diagram, promise))
  }

  text = document(diagram)
  if expected.is_empty() {
    expect text == document(plain)
    return
  }

  expect text.starts_with(document(plain) + "\nPromises\n")
  expect read_table(text, "Promises") == expected.flat_map(rows => copy rows)
  kept = expected.count(rows => rows.all(row => row[5] == "ok"))
  noun = if expected.size == 1 { "promise" } else { "promises" }
  expect text.ends_with("\n\n{expected.size} {noun}: {kept} kept, {expected.size - kept} broken\n")
}
