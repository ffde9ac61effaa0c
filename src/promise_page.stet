// The page that lists every sample, with all that's known about the one that's picked.
import unicode
import extra/term_ui as ui
import extra/tui { Run, Style }
import ./app { App }
import ./diagram { Promise }
import ./draft { Draft }
import ./promises { Verdict }
import ./report
import ./results { broken_style }
import ./sheet { Sheet }

const max_list_height = 8
const heading_style = Style { bold: true }

table Standing | text: Str    | style: Style {
  kept         | "kept"       | Style { color: :green }
  broken       | "BROKEN"     | broken_style
  unpromised   | "no promise" | Style { dim: true }
}

fn Standing.of(verdict: Verdict?) -> Standing {
  judged = verdict else return :unpromised
  if judged.is_kept() { :kept } else { :broken }
}

pub fn show(edit app: App, picked: Size) {
  sheet = copy app.sheet
  if sheet.traces.is_empty() {
    ui.text("There's no sample to promise. Add a publisher with p, and give it topics with t.")
    return ui.spacer()
  }

  results.rule(promises.summary(sheet.verdicts))
  ui.with_size((_, rows) => {
    count = sheet.traces.size
    height = min(count, min(rows.ceil_div(3), max_list_height))
    scroll_keys(max(rows - height - 2, 1))
    chosen = ui.list("samples", count, picked, takes_focus: false, height: :fixed(height), at => {
      sample_row(sheet.value, at, at == picked)
    })

    if chosen != picked { app.pick_sample(chosen) }
    ui.separator()
    details(sheet.value, picked)
  })
}

fn sample_row(sheet: Sheet, at: Size, is_picked: Bool) {
  standing = Standing.of(sheet.verdicts[at])
  marker = if is_picked { "▸" } else { " " }
  mark = Run { text: "{marker} {standing.text.pad_end(10)}  ", style: standing.style }
  ui.styled_text([mark, plain(sheet.sample_name(sheet.traces[at].sample))], wraps: false)
}

// These come before the list, which would otherwise take them.
fn scroll_keys(page: Int) {
  if ui.is_pressed(:page_down, help: "more") { ui.scroll_by("details", page) }
  if ui.is_pressed(:page_up) { ui.scroll_by("details", -page) }
}

// The lines wrap and scroll, so nothing in them is cut off.
fn details(sheet: Sheet, picked: Size) {
  lines = detail_lines(sheet, picked)
  if ui.has_changed("picked", "{picked}") { ui.scroll_to("details", 0) }
  ui.scroll_list("details", lines.size, takes_focus: false, at => {
    ui.text(lines[at].text, style: lines[at].style)
  })
}

// What differs comes first, so that it's seen without scrolling.
fn detail_lines(sheet: Sheet, picked: Size) -> List<Run> {
  trace = sheet.traces[picked]
  var lines: List<Run> = [Run { text: sheet.sample_name(trace.sample), style: heading_style }]
  if sheet.verdicts[picked] is some(verdict) and not verdict.is_kept() {
    differences = verdict.differences().map(row => Run { text: "{row}", style: broken_style })
    lines += section("What differs", differences)
  }

  outcomes = report.fates(sheet.diagram, trace).map(fate => results.fate_run(fate))
  lines += section("Outcomes", outcomes)
  if promises.promise_for(sheet.diagram, trace.sample) is some(promise) {
    lines += section("Promise", promise_lines(promise))
  }

  lines
}

fn promise_lines(promise: Promise) -> List<Run> {
  if promise.is_empty() { return [plain("no copy to any queue")] }
  queues = promise.keys().sorted()
  queues.map(queue => plain("{promise[queue].with_noun("copy", "copies")} to {queue}"))
}

fn plain(text: Str) -> Run { Run { text, style: Style {} } }

fn section(heading: Str, lines: [Run]) -> List<Run> {
  [plain(""), Run { text: heading, style: heading_style }] + lines
}

// Shows the copies that the draft promises to each name, beside those that it gets.
pub fn show_draft(edit app: App, picked: Size, draft: Draft) {
  sheet = copy app.sheet
  ui.label("The promise for {sheet.sample_name(sheet.traces[picked].sample)}", style: heading_style)
  names = draft.names.value
  if names.is_empty() {
    ui.text("There's no queue yet, so all that you can promise is that it reaches none.")
    return ui.spacer()
  }

  arrived = promises.arrivals(sheet.diagram, sheet.traces[picked])
  ui.label("  Promised  Gets      Queue", style: Style { dim: true })
  chosen = ui.list("names", names.size, draft.row, at => ui.row(() => {
    is_queue =
      sheet.diagram.node_named(names[at]) is some(node) and sheet.diagram.nodes[node].kind is :queue
    gets: Text = if arrived.get(names[at]) is some(copies) {
      "{copies}"
    } else if is_queue {
      "0"
    } else {
      "no queue"
    }

    marker = if at == draft.row { "▸" } else { " " }
    ui.label(
      "{marker} {"{draft.copies(at)}".pad_end(8)}  {unicode.fit(gets, 8)}  ",
      width: :fixed(22),
    )
    ui.text(names[at], width: :fill)
  }))

  if chosen != draft.row { app.change_draft(changed => changed.pick(chosen)) }
}
