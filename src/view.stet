// What the screen shows.
import extra/term_ui as ui
import extra/tui { Style }
import ./app { App, Question }
import ./canvas
import ./keys
import ./promise_page
import ./results

pub const hop_time = 250ms
const max_notice_rows = 4
const prompt_style = Style { color: :cyan, bold: true }

// This runs again after every key or timer, so it changes the diagram only inside a handler.
pub fn show(edit app: App) {
  title_bar(app)
  match app.mode {
    :reading(page) => ui.scroll_list(
      "page",
      page.lines.value.size,
      at => ui.label(page.lines.value[at], first_column: page.first_column),
    )
    :on_promise(picked) => promise_page.show(edit app, picked)
    :drafting(picked, draft) => promise_page.show_draft(edit app, picked, draft)
    :browsing | :moving(_) | :linking(_) | :on_arrow(_) | :asking(_) => {
      canvas.show(edit app)
      results.broken_count(app.sheet.value)
      results.sample_list(app)
    }
  }

  status_line(edit app)
  keys.handle(edit app)
  ui.key_help()
  if app.is_in_flight() and ui.every("hop", hop_time) { app.fly_one_hop() }
}

fn title_bar(app: App) {
  if app.save_problem is some(problem) {
    ui.label(" Not saved: {problem}", style: Style { color: :red, reverse: true, bold: true })
  } else {
    ui.row(style: Style { reverse: true }, () => {
      ui.label(" {app.title}", width: :fill)
      if app.mode is :browsing {
        ui.label("  s promises  v tables  e export  z undo  ? help  q quit ")
      }
    })
  }
}

fn status_line(edit app: App) {
  if app.notice is some(notice) {
    style = Style { color: if notice.is_problem { :red } else { :green } }
    if notice.wraps {
      ui.column(height: :at_most(max_notice_rows), () => ui.text(notice.text, style: style))
    } else {
      ui.label(notice.text, style: style)
    }
  }

  match app.mode {
    :browsing => if app.notice is none { ui.label(cursor_summary(app)) }
    :moving(node) => {
      ui.label(
        "Move the cursor to a new place for {app.sheet.diagram.nodes[node].name}.",
        style: prompt_style,
      )
    }
    :linking(from) => ui.label(
      "Move the cursor to where the arrow from {app.sheet.diagram.nodes[from].name} ends.",
      style: prompt_style,
    )
    :reading(_) | :on_promise(_) => {}
    :drafting(_, _) => if app.notice is none {
      ui.label("Pick a queue with ↑ and ↓, and type its copies.", style: prompt_style)
    }
    :on_arrow(arrow) => ui.label(results.arrow_summary(app.sheet.value, arrow))
    :asking(question) => ui.row(gap: 1, () => {
      (prompt, example) = wording(question)
      ui.label(prompt, style: prompt_style)
      if ui.text_input("answer", edit app.answer, placeholder: example) { app.submit(question) }
    })
  }
}

fn cursor_summary(app: App) -> Text {
  if app.node() is some(node) { return results.box_summary(app.sheet.value, node) }
  "The arrow keys move the cursor. Add a box here with p, r or u."
}

// Returns the prompt, and a hint to show while there's no answer.
fn wording(question: Question) -> (Text, Text) {
  match question {
    :new_box(kind) => ("Name of the new {kind.name}:", "")
    :name(_) => ("Name:", "")
    :samples(_) => ("Sample topics:", "such as order.eu.paid order.us.paid")
    :new_arrow(_, _) | :label(_) =>
      ("Label:", "a pattern such as order.*.paid, or nothing for a fallback")
  }
}
