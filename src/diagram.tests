import ./sketches { promise_of, promised_shop, shop }

const free = Place { column: 7, row: 7 }

fn arrow_lines(diagram: Diagram) -> List<Text> {
  diagram.arrows.map(arrow => {
    "{diagram.nodes[arrow.from].name} {arrow.label} {diagram.nodes[arrow.to].name}"
  })
}

test "a box needs a name and a place of its own" {
  var diagram = shop()
  expect diagram.add_node("billing", :router, free) fails Refusal.name_taken
  expect diagram.add_node("new", :router, Place { column: 0, row: 0 }) fails Refusal.place_taken
  expect diagram.add_node(each("", " "), :router, free) fails Refusal.blank_name
  expect diagram.add_node(each(" a", "a\nb", "a\u{200b}"), :router, free) fails Refusal.bad_name
  diagram.add_node("dead letters", :queue, free)
  expect diagram.node_at(free) == 6 and diagram.node_named("dead letters") == 6
}

test "a box can keep its own name and place, but can't take another's" {
  var diagram = shop()
  diagram.rename(1, "orders")
  diagram.move(1, Place { column: 1, row: 0 })
  expect diagram.rename(1, "shop") fails Refusal.name_taken
  expect diagram.rename(1, "") fails Refusal.blank_name
  expect diagram.move(1, Place { column: 2, row: 0 }) fails Refusal.place_taken
  expect diagram == shop()
}

test "messages start at publishers and end at queues" {
  var diagram = shop()
  expect diagram.add_arrow(Arrow { from: 2, to: 1, label: :fallback }) fails Refusal.out_of_queue
  expect diagram.add_arrow(Arrow { from: 1, to: 0, label: :fallback }) fails Refusal.into_publisher
  expect diagram.set_samples(1, []) fails Refusal.not_a_publisher
}

test "removing a box removes its arrows, and leaves the others where they were" {
  var diagram = shop()
  diagram.remove_node(1)
  expect arrow_lines(diagram) == ["retry (fallback) unsorted"]
}

test "an arrow can be relabeled or removed" {
  var diagram = shop()
  diagram.relabel(0, :fallback)
  diagram.remove_arrow(1)
  expect arrow_lines(diagram)[..2] == ["shop (fallback) orders", "orders order.*.paid billing"]
  expect diagram.exits(0) == [0] and diagram.exits(4) == [5, 6]
}

test "a topic that stays keeps its promise, and one that comes back has none" {
  var diagram = promised_shop()
  diagram.set_samples(0, topics.parse_list("login order.eu.paid"))
  diagram.set_samples(0, topics.parse_list("order.eu order.eu.paid login"))
  expect diagram.nodes[0].promises == Map.of_pairs([
    (Topic.parse("login"), promise_of("")),
    (Topic.parse("order.eu.paid"), promise_of("billing 1 europe 2")),
  ])
}

fn promise_for(diagram: Diagram, topic: Str) -> Promise {
  diagram.nodes[0].promises[Topic.parse(topic)]
}

test "a queue is renamed in every promise, unless one would have the name twice" {
  var diagram = promised_shop()
  diagram.rename(2, "billing")
  expect diagram == promised_shop()
  diagram.rename(2, "invoices")
  diagram.remove_node(2)
  expect promise_for(diagram, "order.us.paid") == promise_of("invoices 1")

  before = copy diagram
  expect diagram.rename(2, "invoices") fails Refusal.promised_twice
  expect diagram == before
  diagram.rename(4, "invoices")
  expect promise_for(diagram, "order.eu") == promise_of("invoices 1")
  expect promise_for(diagram, "order.eu.paid") == promise_of("invoices 1 europe 2")
}

test "renaming a box that isn't a queue changes no promise, even one that has its name" {
  var diagram = shop()
  sketches.add_promise(edit diagram, "shop", "login", "orders 1 shop 2 gone 3")
  diagram.rename(0, "store")
  diagram.rename(1, "gone")
  expect promise_for(diagram, "login") == promise_of("orders 1 shop 2 gone 3")
}
