// What each key does.
import extra/term_ui as ui
import extra/tui { Key }
import ./app { App, Page }
import ./diagram { max_promised }
import ./draft { Draft }
import ./report

const help = """
  Anywhere on the sheet
    arrows, h j k l   move the cursor (with Shift, scroll the picture)
    Space or ], [     send the next or previous sample, and light its path
    .  Esc            send the same sample again; put the light out
    v  e              view the delivery tables; export them with the picture
    s  n              open the page of promises; send the next broken sample
    z  y  R           undo; redo; reload the diagram from its file
    q                 quit (changes are saved as they're made)
  On an empty place
    p  r  u           add a publisher, a router (routing point) or a queue
  On a box
    a                 start an arrow, then move to its target and press Enter
    Tab               pick its next arrow, for Enter to relabel or x to delete
    t                 edit a publisher's sample topics
    Enter  m  x       rename, move or delete the box

  A label is a dotted pattern such as order.*.paid, where * stands for exactly
  one word. Every arrow that matches carries its own copy of the message. An
  arrow with an empty label is a fallback. It's followed only when no ordinary
  arrow from its box matches, so by itself it carries everything.

  Promises (scroll down)
  A promise names any number of queues for one sample, each with 1 to {max_promised}
  copies. It's kept if the sample reaches exactly those queues, with those
  copies, and meets no loop. Drops don't matter. Otherwise it's broken, and the
  sheet counts it and marks it BROKEN. The tables and the export end with the
  promises, and --check and --export exit with 3 if one is broken.

  On the page of promises
    ↑ ↓, j k          pick a sample
    PgDn PgUp, J K    scroll its outcomes, its promise and what differs
    Enter             edit its promise
    c  x              promise what it does now; remove its promise
    C                 do as c for every sample that has no promise
    z  y  Esc         undo; redo; go back to the sheet
  c and C skip a sample that loops, or brings a queue over {max_promised} copies.

  While editing a promise
    ↑ ↓, j k          pick a queue
    digits, ← →       type its copies; make them one fewer or one more
    x                 take it out of the promise
    Enter  Esc        make the promise; leave it as it was

  Renaming a queue renames it in every promise, unless one would then have a
  name twice. Deleting a queue leaves its name there, and that gets 0 copies
  until a queue takes it. Removing a sample or its publisher removes its
  promise.
  """

table Direction | key: Key | letter: Char | capital: Char | x: Int | y: Int {
  left          | :left    | 'h'          | 'H'           | -1     | 0
  down          | :down    | 'j'          | 'J'           | 0      | 1
  up            | :up      | 'k'          | 'K'           | 0      | -1
  right         | :right   | 'l'          | 'L'           | 1      | 0
}

fn cursor_keys(edit app: App) {
  for way in Direction.all {
    if ui.is_pressed(way.key) or ui.is_pressed(:char(way.letter)) { app.move_cursor(way.x, way.y) }
    if ui.is_pressed(way.key, mods: :shift) or ui.is_pressed(:char(way.capital)) {
      app.viewport.scroll(way.x * 10, way.y * 4)
    }
  }
}

fn sample_keys(edit app: App) {
  if app.sheet.traces.is_empty() { return }
  if ui.is_pressed(:char(' '), help: "send") or ui.is_pressed(:char(']')) { app.send(1) }
  if ui.is_pressed(:char('[')) { app.send(-1) }
  if ui.is_pressed(:char('.')) { app.send(0) }
}

fn empty_place_keys(edit app: App) {
  if ui.is_pressed(:char('p'), help: "publisher") { app.ask(:new_box(:publisher)) }
  if ui.is_pressed(:char('r'), help: "router") { app.ask(:new_box(:router)) }
  if ui.is_pressed(:char('u'), help: "queue") { app.ask(:new_box(:queue)) }
}

fn box_keys(edit app: App, node: Size) {
  kind = app.sheet.diagram.nodes[node].kind
  if ui.is_pressed(:char('a'), help: if kind is :queue { "" } else { "arrow" }) {
    app.start_arrow(node)
  }

  if ui.is_pressed(:tab, help: if kind is :queue { "" } else { "pick" }) { app.pick_next_arrow() }
  if kind is :publisher and ui.is_pressed(:char('t'), help: "topics") { app.ask(:samples(node)) }
  if ui.is_pressed(:enter, help: "name") { app.ask(:name(node)) }
  if ui.is_pressed(:char('m'), help: "move") { app.mode = :moving(node) }
  if is_delete_pressed() { app.remove_box(node) }
  if is_any_pressed("pru") { app.warn("move to an empty place to add a box") }
}

fn is_any_pressed(keys: Str) -> Bool { keys.chars.any(key => ui.is_pressed(:char(key))) }

fn is_delete_pressed() -> Bool {
  ui.is_pressed(:char('x'), help: "delete") or ui.is_pressed(:delete)
}

fn history_keys(edit app: App) {
  if ui.is_pressed(:char('z')) { app.undo() }
  if ui.is_pressed(:char('y')) { app.redo() }
}

// The keys that don't depend on the cursor are named in the title bar.
fn browsing_keys(edit app: App) {
  if ui.is_pressed(:char('?')) { app.open_page(help) }
  cursor_keys(edit app)
  if app.node() is some(node) { box_keys(edit app, node) } else { empty_place_keys(edit app) }
  sample_keys(edit app)
  if ui.is_pressed(:char('n')) { app.send_next_broken() }
  if ui.is_pressed(:escape) { app.lit = none }
  history_keys(edit app)
  if ui.is_pressed(:char('s')) { app.open_promises() }
  if ui.is_pressed(:char('v')) {
    app.open_page(report.tables(app.sheet.diagram, app.sheet.traces))
  }

  if ui.is_pressed(:char('e')) { app.wants_export = true }
  if ui.is_pressed(:char('R')) { app.wants_reload = true }
  if ui.is_pressed(:char('q')) { ui.quit() }
}

fn cancel_key(edit app: App) {
  if ui.is_pressed(:escape, help: "cancel") { app.mode = :browsing }
}

fn moving_keys(edit app: App, node: Size) {
  cursor_keys(edit app)
  if ui.is_pressed(:enter, help: "put it here") { app.put_down(node) }
  cancel_key(edit app)
}

fn linking_keys(edit app: App, from: Size) {
  cursor_keys(edit app)
  if ui.is_pressed(:enter, help: "end it here") { app.end_arrow(from) }
  cancel_key(edit app)
}

fn picked_arrow_keys(edit app: App, arrow: Size) {
  cursor_keys(edit app)
  if ui.is_pressed(:tab, help: "next arrow") { app.pick_next_arrow() }
  if ui.is_pressed(:enter, help: "label") { app.ask(:label(arrow)) }
  if is_delete_pressed() { app.remove_arrow(arrow) }
  cancel_key(edit app)
}

// The page's list scrolls itself with the arrow keys.
fn page_keys(edit app: App, page: Page) {
  for way in Direction.all {
    if ui.is_pressed(way.key) or ui.is_pressed(:char(way.letter)) {
      ui.scroll_by("page", way.y)
      app.mode = :reading(Page { ..page, first_column: max(page.first_column + way.x * 10, 0) })
    }
  }

  if ui.is_pressed(:escape, help: "back") or is_any_pressed("qv?") { app.mode = :browsing }
}

// The list of samples takes the arrow keys itself.
fn picked_sample_keys(edit app: App, picked: Size) {
  if ui.is_pressed(:enter, help: "edit") { app.start_draft(picked) }
  if ui.is_pressed(:char('c'), help: "promise") { app.promise_as_it_goes(picked) }
  if ui.is_pressed(:char('C'), help: "all") { app.promise_the_rest(picked) }
  if ui.is_pressed(:char('x'), help: "remove") or ui.is_pressed(:delete) {
    app.remove_promise(picked)
  }

  for way in [Direction.down, :up] {
    if ui.is_pressed(:char(way.letter)) { app.pick_sample(picked + way.y) }
    if ui.is_pressed(way.key, mods: :shift) or ui.is_pressed(:char(way.capital)) {
      ui.scroll_by("details", way.y)
    }
  }
}

fn promise_page_keys(edit app: App, picked: Size) {
  if not app.sheet.traces.is_empty() { picked_sample_keys(edit app, picked) }
  history_keys(edit app)
  if ui.is_pressed(:escape, help: "back") or is_any_pressed("qs") { app.mode = :browsing }
}

// The list of names takes Up and Down itself.
fn picked_name_keys(edit app: App, shown: Draft) {
  copies = shown.copies(shown.row)
  if ui.is_pressed(:char('j')) { app.change_draft(draft => draft.pick(shown.row + 1)) }
  if ui.is_pressed(:char('k')) { app.change_draft(draft => draft.pick(shown.row - 1)) }
  if ui.is_pressed(:right, help: "more") or is_any_pressed("l+") {
    app.change_draft(draft => draft.set(copies + 1))
  }

  if (ui.is_pressed(:left, help: "fewer") or is_any_pressed("h-")) and copies > 0 {
    app.change_draft(draft => draft.set(copies - 1))
  }

  if ui.is_pressed(:char('x'), help: "take out") or ui.is_pressed(:delete) {
    app.change_draft(draft => draft.set(0))
  }

  if ui.is_pressed(:backspace) { app.change_draft(draft => draft.erase_digit()) }
  for digit, key in "0123456789".char_list() {
    if ui.is_pressed(:char(key)) { app.change_draft(draft => draft.type_digit(digit)) }
  }
}

fn draft_keys(edit app: App, picked: Size, draft: Draft) {
  if not draft.names.value.is_empty() { picked_name_keys(edit app, draft) }
  if ui.is_pressed(:enter, help: "promise this") { app.set_promise(picked, draft.promise) }
  if ui.is_pressed(:escape, help: "cancel") { app.pick_sample(picked) }
}

pub fn handle(edit app: App) {
  ui.intercept_keys(event => {
    // Alt does nothing, even in the text input, whose keys for words would stop inside a topic.
    if event is :key(_, mods) and mods.has_alt { return true }
    app.notice = none
    false
  })

  // Each mode has its own Esc, since that doesn't always go back to the sheet.
  match app.mode {
    :browsing => browsing_keys(edit app)
    :moving(node) => moving_keys(edit app, node)
    :linking(from) => linking_keys(edit app, from)
    :on_arrow(arrow) => picked_arrow_keys(edit app, arrow)
    :reading(page) => page_keys(edit app, page)
    :on_promise(picked) => promise_page_keys(edit app, picked)
    :drafting(picked, draft) => draft_keys(edit app, picked, draft)
    // The text input takes the other keys itself.
    :asking(_) => cancel_key(edit app)
  }
}
