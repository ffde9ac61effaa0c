import random
import ./diagram { Refusal }
import ./topics
import ./sketches { awkward_pieces, awkward_tangle, shop, sketch, tangle }

test "each kind of box has its own border, and a fallback is dashed" {
  diagram = sketch([
    "publisher shop 0 0",
    "router 注文の振り分け 1 0",
    "queue q 3 2",
    "shop > 注文の振り分け *.é",
    "注文の振り分け > q else",
  ])
  expect as_text(diagram).lines() == [
    "╭publisher╮        ┌router──────────┐",
    "│ shop    ├─ *.é ─►│ 注文の振り分け ├╌ (fallback) ╌┐",
    "╰─────────╯        └────────────────┘              ╎",
    "                                                   ╎",
    "                                                   ╎  ╔queue════╗",
    "                                                   └╌►║ q       ║",
    "                                                      ╚═════════╝",
  ]
}

test "an empty diagram has an empty picture" { expect as_text(Diagram.new()) == "" }

test "a marked arrow is heavy, and a note goes under its box" {
  diagram = shop()
  var frame = Frame.new((40, 4)), marks = Marks {}
  marks.arrows[0] = Ink { is_heavy: true }
  marks.notes[0] = "dropped"
  draw(edit frame, diagram, Layout.new(diagram), Point { x: 0, y: 0 }, marks)
  expect frame.text().contains("┝━ *.*.* ━━") and frame.text().contains("├─ order.* ──")
  expect frame.text().contains("╰dropped──╯")
}

test "a window shows just what that part of the picture has" (seed: u64, x: u8, y: u8) {
  diagram = tangle(seed, 12)
  layout = Layout.new(diagram)
  origin = Point { x: Int(x % 100), y: Int(y % 30) }
  var whole = Frame.new((130, 40)), window = Frame.new((30, 10))
  draw(edit whole, diagram, layout, Point { x: 0, y: 0 }, Marks {})
  draw(edit window, diagram, layout, origin, Marks {})
  (all, part) = (Page.of(whole.text()), Page.of(window.text()))
  for row in 0..10 {
    for column in 0..30 {
      expect part.at(column, row) == all.at(origin.x + column, origin.y + row)
    }
  }
}

// This reads a picture as a person would, from its characters alone. There's a cell for each column
// of a terminal, so a wide character has empty cells after it.
data Page { lines: List<List<Text>> }

fn Page.of(text: Str) -> Page {
  var lines = List<List<Text>>()
  for line in text.lines() {
    var cells = List<Text>()
    for grapheme in unicode.graphemes(line) {
      for at in 0..unicode.display_width(grapheme) {
        cells.push(if at == 0 { grapheme } else { "" })
      }
    }

    lines.push(cells)
  }

  Page { lines }
}

fn Page.at(self, x: Int, y: Int) -> Str {
  if @lines.get(y) is some(line) and line.get(x) is some(cell) { cell } else { " " }
}

fn Page.between(self, left: Int, right: Int, y: Int) -> Text {
  var text = ""
  for x in left + 1..right { text += @at(x, y) }
  text
}

// A box as it's seen. `title` is its kind and its name, and the numbers are those of its borders.
data Seen { title: Text, left: Int, top: Int, right: Int, bottom: Int }

// Goes round the border whose top left corner is here.
fn Page.box_at(self, left: Int, top: Int) -> Seen {
  var right = left + 1, bottom = top + 1
  while @at(right, top) is not "╮" | "┐" | "╗" | " " { right += 1 }
  while @at(left, bottom) is "│" | "║" {
    expect @at(right, bottom) == @at(left, bottom) or @at(right, bottom) == "├"
    bottom += 1
  }

  expect @at(left, bottom) is "╰" | "└" | "╚" and @at(right, bottom) is "╯" | "┘" | "╝"
  kind = @between(left, right, top).replace("─", "").replace("═", "")
  name = @between(left, right, top + 1)
  Seen { title: "{kind} {name.trim()}", left, top, right, bottom }
}

// Follows a line from just after its label to its head, and returns the box there.
fn Page.follow(self, start: Point, is_dashed: Bool, boxes: [Seen]) -> Text {
  (across, upright) = if is_dashed { ("╌", "╎") } else { ("─", "│") }
  var x = start.x, y = start.y, step = (1, 0)
  loop {
    step = match (@at(x, y), step) {
      ("►", (1, 0)) => break
      ("┐", (1, 0)) | ("┌", (-1, 0)) => (0, 1)
      ("┘", (1, 0)) | ("└", (-1, 0)) => (0, -1)
      ("└", (0, 1)) | ("┌", (0, -1)) => (1, 0)
      ("┘", (0, 1)) | ("┐", (0, -1)) => (-1, 0)
      (cell, (_, 0)) if cell == across or cell is "│" | "╎" => step
      (cell, (0, _)) if cell == upright => step
      else => return "a broken line at {x}, {y}"
    }

    (x, y) = (x + step.0, y + step.1)
  }

  target = boxes.first_where(box => box.left == x + 1 and box.top < y < box.bottom)
  target?.title else "no box at {x}, {y}"
}

// A name or a label may look like a piece of the drawing, so once it's read, it's skipped.
fn read_back(picture: Str) -> List<Text> {
  page = Page.of(picture)
  var boxes = List<Seen>(), tails = List<(Text, Text, Point)>()
  for y, line in page.lines {
    var x = 0
    while x < line.size {
      if page.at(x, y) is "╭" | "┌" | "╔" and page.at(x + 1, y) is "p" | "r" | "q" {
        boxes.push(page.box_at(x, y))
      } else if boxes.first_where(each => each.left == x and each.top < y < each.bottom)
          is some(box) {
        x = box.right
        if page.at(x, y) == "├" {
          label = Text(page.between(x, line.size, y).split(' ').get(1) else "")
          x += 1 + unicode.display_width(" {label} ")
          tails.push((box.title, label, Point { x: x + 1, y }))
        }
      } else {
        expect page.at(x, y) != "├"
      }

      x += 1
    }
  }

  arrows = tails.map(((source, label, start)) => {
    "{source} > {label} > {page.follow(start, label == "(fallback)", boxes)}"
  })

  (boxes.map(box => box.title) + arrows).sorted()
}

fn contents(diagram: Diagram) -> List<Text> {
  boxes = diagram.nodes.map(node => "{node.kind.name} {node.name}")
  arrows = diagram.arrows.map(arrow => "{boxes[arrow.from]} > {arrow.label} > {boxes[arrow.to]}")
  (boxes + arrows).sorted()
}

test "a reader of the picture finds every box and arrow, and no others" (seed: u64) {
  diagram = tangle(seed, 24)
  expect read_back(as_text(diagram)) == contents(diagram)
}

test "the reader finds them too with wide, combining and line-drawing characters" (seed: u64) {
  diagram = awkward_tangle(seed, 16)
  expect read_back(as_text(diagram)) == contents(diagram)
}

test "an accent takes no room, and a label that looks like an arrow has spaces round it" {
  diagram = sketch([
    "router cafe\u{301}-e\u{301}te\u{301} 0 0",
    "queue │😀║ 1 0",
    "cafe\u{301}-e\u{301}te\u{301} > │😀║ ─►",
  ])
  expect as_text(diagram).lines().map(line => unicode.nfc(line)) == [
    "┌router────┐       ╔queue════╗",
    "│ café-été ├─ ─► ─►║ │😀║    ║",
    "└──────────┘       ╚═════════╝",
  ]
}

test "text that the picture would lose some of is refused" {
  accents = "\u{301}".repeat(16)
  text = each(
    "\u{1161}",
    "\u{1161}\u{93f}",
    "a\u{11ab}",
    "a{accents}",
    accents,
    "a\u{d4e}.{"\u{301}".repeat(15)}",
  )
  var diagram = shop()
  expect diagram.rename(0, text) fails Refusal.bad_name
  expect Label.parse(text) fails topics.Invalid { problem: :bad_character, .. }
  expect topics.Topic.parse(text) fails topics.Invalid { problem: :bad_character, .. }
}

test "a letter can have as many accents as a cell holds" {
  text = "a{"\u{301}".repeat(15)}"
  diagram = sketch(["router {text} 0 0", "{text} > {text} {text}"])
  expect read_back(as_text(diagram)) == contents(diagram)
}

// These are the parts of a Korean syllable. The last two have no width of their own.
const loose_letters: List<Text> = ["\u{1112}", "\u{1161}", "\u{11ab}"]

test "a name or a label is either refused or drawn whole" (seed: u64) {
  pieces = awkward_pieces + loose_letters + [".", " "]
  var rng = random.new(seed), text = ""
  for _ in 0..=rng.below(4) {
    times = if rng.below(2) == 0 { 1 } else { 1 + rng.below(20) }
    text += pieces[rng.below(pieces.size)].repeat(times)
  }

  var diagram = sketch(["router a 0 0", "queue b 1 0", "a > b c"])
  diagram.rename(0, text) catch Refusal(_) {}
  diagram.relabel(0, Label.parse(text)) catch topics.Invalid(_) {}
  expect read_back(as_text(diagram)) == contents(diagram)
}

test "a picture that's taller than a strip has no seam" {
  var lines: List<Text> = ["router hub 0 0"]
  for i in 0..40 { lines += ["queue q{i} 1 {i}", "hub > q{i} t{i}"] }
  diagram = sketch(lines.map(line => line[..]))
  expect as_text(diagram).lines().size > 2 * strip_height
  expect read_back(as_text(diagram)) == contents(diagram)
}
