import ./sketches { shop, sketch, tangle }

test "each kind of box has its own border, and a fallback is dashed" {
  diagram = sketch([
    "publisher shop 0 0",
    "router 注文の振り分け 1 0",
    "queue q 3 2",
    "shop > 注文の振り分け *.é",
    "注文の振り分け > q else",
  ])
  expect as_text(diagram).lines() == [
    "╭publisher╮        ┌router──────────┐",
    "│ shop    ├─ *.é ─►│ 注文の振り分け ├╌ (fallback) ╌┐",
    "╰─────────╯        └────────────────┘              ╎",
    "                                                   ╎",
    "                                                   ╎  ╔queue════╗",
    "                                                   └╌►║ q       ║",
    "                                                      ╚═════════╝",
  ]
}

test "an empty diagram has an empty picture" { expect as_text(Diagram.new()) == "" }

test "a marked arrow is heavy, and a note goes under its box" {
  diagram = shop()
  var frame = Frame.new((40, 4)), marks = Marks {}
  marks.arrows[0] = Ink { is_heavy: true }
  marks.notes[0] = "dropped"
  draw(edit frame, diagram, Layout.new(diagram), Point { x: 0, y: 0 }, marks)
  expect frame.text().contains("┝━ *.*.* ━━") and frame.text().contains("├─ order.* ──")
  expect frame.text().contains("╰dropped──╯")
}

test "a window shows just what that part of the picture has" (seed: u64, x: u8, y: u8) {
  diagram = tangle(seed, 12)
  layout = Layout.new(diagram)
  origin = Point { x: Int(x % 100), y: Int(y % 30) }
  var whole = Frame.new((130, 40)), window = Frame.new((30, 10))
  draw(edit whole, diagram, layout, Point { x: 0, y: 0 }, Marks {})
  draw(edit window, diagram, layout, origin, Marks {})
  (all, part) = (Page.of(whole.text()), Page.of(window.text()))
  for row in 0..10 {
    for column in 0..30 {
      expect part.at(column, row) == all.at(origin.x + column, origin.y + row)
    }
  }
}

// This reads a picture as a person would, from its characters alone.
data Page { lines: List<List<Char>> }

fn Page.of(text: Str) -> Page { Page { lines: text.lines().map(line => line.char_list()) } }

fn Page.at(self, x: Int, y: Int) -> Char {
  if @lines.get(y) is some(line) and line.get(x) is some(char) { char } else { ' ' }
}

fn Page.word_at(self, x: Int, y: Int) -> Text {
  var word = "", at = x
  while @at(at, y) is not ' ' | '─' | '═' | '╮' {
    word.push_char(@at(at, y))
    at += 1
  }

  word
}

// Returns the kind and name of the box whose left or right border is here.
fn Page.box_at(self, border_x: Int, border_y: Int) -> Text {
  var x = border_x, y = border_y
  while @at(x, y) is '│' | '║' | '├' { y -= 1 }
  while x >= 0 and @at(x, y) is not '╭' | '┌' | '╔' { x -= 1 }
  "{@word_at(x + 1, y)} {@word_at(x + 2, y + 1)}"
}

// Follows a line from just after its label to its head, and returns the box there.
fn Page.follow(self, start_x: Int, start_y: Int, is_dashed: Bool) -> Text {
  (across, upright) = if is_dashed { ('╌', '╎') } else { ('─', '│') }
  var x = start_x, y = start_y, step = (1, 0)
  loop {
    step = match (@at(x, y), step) {
      ('►', (1, 0)) => return @box_at(x + 1, y)
      ('┐', (1, 0)) | ('┌', (-1, 0)) => (0, 1)
      ('┘', (1, 0)) | ('└', (-1, 0)) => (0, -1)
      ('└', (0, 1)) | ('┌', (0, -1)) => (1, 0)
      ('┘', (0, 1)) | ('┐', (0, -1)) => (-1, 0)
      (char, (_, 0)) if char == across or char is '│' | '╎' => step
      (char, (0, _)) if char == upright => step
      else => return "a broken line at {x}, {y}"
    }

    (x, y) = (x + step.0, y + step.1)
  }
}

fn read_back(picture: Str) -> List<Text> {
  page = Page.of(picture)
  var found = List<Text>()
  for y, line in page.lines {
    for x, char in line {
      if char is '╭' | '┌' | '╔' and page.at(x + 1, y) is 'a'..='z' {
        found.push(page.box_at(x, y))
      }

      if char != '├' { continue }
      label = page.word_at(x + 3, y)
      target = page.follow(x + 4 + label.size, y, label == "(fallback)")
      found.push("{page.box_at(x, y)} > {label} > {target}")
    }
  }

  found.sorted()
}

fn contents(diagram: Diagram) -> List<Text> {
  boxes = diagram.nodes.map(node => "{node.kind.name} {node.name}")
  arrows = diagram.arrows.map(arrow => "{boxes[arrow.from]} > {arrow.label} > {boxes[arrow.to]}")
  (boxes + arrows).sorted()
}

test "a reader of the picture finds every box and arrow, and no others" (seed: u64) {
  diagram = tangle(seed, 24)
  expect read_back(as_text(diagram)) == contents(diagram)
}

test "a picture that's taller than a strip has no seam" {
  var lines: List<Text> = ["router hub 0 0"]
  for i in 0..40 { lines += ["queue q{i} 1 {i}", "hub > q{i} t{i}"] }
  diagram = sketch(lines.map(line => line[..]))
  expect as_text(diagram).lines().size > 2 * strip_height
  expect read_back(as_text(diagram)) == contents(diagram)
}
