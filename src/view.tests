// The cursor, scrolling, the pages of text and the hints. view_tests/ has the view's other tests, a
// file for each subject.
import ./diagram { Place }
import ./sketches { shop, sketch }
import ./view_tests/session { Editor, page_down }

test "the cursor moves from box to box, and stops at the edge" {
  var editor = Editor(shop())
  expect editor.press("hk").contains("├─ order.*.paid ─") and editor.highlighted().has("shop")
  _ = editor.press("\x1b[C\x1b[B")
  expect editor.highlighted().has("retry")
  expect editor.press("h").contains("▛         ▜")
}

test "the picture scrolls to follow the cursor, and says where there's more" {
  var editor = Editor(sketch(["queue near 0 0", "queue far 9 9"]))
  expect editor.press("").contains("more ↓→")
  far = editor.press("llllllllljjjjjjjjj")
  expect far.contains("║ far") and not far.contains("near") and far.contains("more ←↑")
}

test "the picture can be scrolled without the cursor, until that moves" {
  var editor = Editor(shop())
  expect not editor.press("JL").contains("│ shop")
  expect editor.app.cursor == Place { column: 0, row: 0 }
  expect editor.press("h").contains("│ shop")
}

test "a screen of any size can be drawn" (columns: u8, rows: u8) {
  var editor = Editor(shop(), (Int(columns), Int(rows)))
  expect editor.press("ljj").lines().size <= rows
  expect editor.press("sC").lines().size <= rows and editor.press("\r").lines().size <= rows
}

test "the box under the cursor says what gets to it" {
  var editor = Editor(shop())
  expect editor.press("").contains("shop sends order.us.paid, order.eu.paid, order.eu, refund")
  expect editor.press("llj").contains("europe gets order.eu.paid (2 copies)\n")
}

test "v shows the tables, which scroll both ways" {
  var editor = Editor(shop(), (50, 12))
  expect editor.press("v").contains("shop       order.eu.paid  duplicated  2")
  expect editor.press("lll").contains("orders → retry → orders")
  expect editor.press("hhh{"j".repeat(20)}").contains("unsorted  order.eu")
  expect editor.press("q").contains("╭publisher╮") and not editor.session.has_quit()
}

test "the help fits a standard screen" {
  var editor = Editor(shop())
  screen = editor.press("?")
  expect screen.contains("Anywhere on the sheet") and screen.contains("carries everything.")
  expect screen.contains("R           undo; redo; reload") and not screen.contains("…")
}

test "the help goes on to explain promises" {
  var editor = Editor(shop())
  expect editor.press("?").contains("Promises (scroll down)")
  screens = editor.read_down(page_down)
  expect screens.contains("On the page of promises") and screens.contains("Renaming a queue")
  expect not screens.contains("…")
}

test "the keys for promises fit on one line" {
  var editor = Editor(shop())
  expect editor.press("s").ends_with("escape back")
    and editor.press("\r").ends_with("escape cancel")
}

test "the keys for the box under the cursor fit on one line" {
  var editor = Editor(shop())
  lines = editor.press("").lines().map(line => Text(line))
  expect lines[0].ends_with("? help  q quit")
  expect lines[23] == "a arrow  tab pick  t topics  enter name  m move  x delete  space send"
}
