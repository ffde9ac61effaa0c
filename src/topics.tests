fn matches(pattern: Str, topic: Str) -> Bool { Pattern.parse(pattern).matches(Topic.parse(topic)) }

test "a wildcard stands for exactly one word, wherever it is" {
  expect matches("order.*", "order.paid")
  expect matches("*.eu.*", "order.eu.paid")
  expect matches("*", "order")
  expect not matches("order.*", "order")
  expect not matches("order.*", "order.eu.paid")
  expect not matches("order.*.paid", "order.paid")
  expect not matches("*", "order.paid")
}

test "other words are compared whole, and case matters" {
  expect matches("größe.注文", "größe.注文")
  expect not matches("order", each("orders", "orde", "Order", "order.paid"))
}

test "a word can't be empty" {
  text = each("", ".", "a.", ".a", "a..b")
  expect Pattern.parse(text) fails Invalid { problem: :empty_word, .. }
  expect Topic.parse(text) fails Invalid { problem: :empty_word, .. }
}

test "what looks like another kind of wildcard is refused" {
  expect Pattern.parse(each("ord*", "a.**")) fails Invalid { problem: :partial_wildcard, .. }
  expect Pattern.parse("order.#") fails Invalid { problem: :hash, .. }
  expect Topic.parse("order.*") fails Invalid { problem: :wildcard_in_topic, .. }
}

test "a word has only characters that can be seen" {
  text = each("a b", "a,b", "a\tb", "a\x1bb", "a\u{200b}b", "a\u{a0}b")
  expect Pattern.parse(text) fails Invalid { problem: :bad_character, .. }
}

test "a list of topics can have spaces or commas" {
  expect parse_list(" a.b, c  d,e").map(topic => "{topic}") == ["a.b", "c", "d", "e"]
  expect parse_list("").is_empty()
}

test "a pattern prints as it was typed" (words: List<Text>) {
  text = words.join(".")
  pattern = Pattern.parse(text) catch Invalid(_) { return }
  expect "{pattern}" == text
}
