// The part of the screen that says in words where the samples go.
import unicode
import extra/term_ui as ui
import extra/tui { Run, Style }
import ./app { App }
import ./flight { outcome_style }
import ./promises
import ./report { Fate, name_in_line }
import ./sheet { Sheet }

const list_height = 5
pub const broken_style = Style { color: :red, bold: true }

// This has a row to itself, so that no long name or message can hide it.
pub fn broken_count(sheet: Sheet) {
  if sheet.broken.is_empty() { return }
  count = promises.counted(sheet.broken.size)
  ui.label("{count} broken (n sends the next, and s shows why)", style: broken_style)
}

// Draws a line across the screen, with this title in it.
pub fn rule(title: Str) {
  ui.row(() => {
    ui.label("── {title} ", style: Style { dim: true })
    ui.canvas(height: :fixed(1), (edit frame) => frame.put(0, 0, "─".repeat(frame.columns), Style {
      dim: true,
    }))
  })
}

// Lists the samples around the one that's lit.
pub fn sample_list(app: App) {
  sheet = app.sheet.value
  count = sheet.traces.size
  lit = app.lit?.sample
  first = max(min((lit else 0) - list_height / 2, count - list_height), 0)
  end = min(first + list_height, count)
  shown = sheet.traces[first..end]
  names = shown.map(trace => sheet.sample_name(trace.sample))
  outcomes = shown.map(trace => {
    report.fates(sheet.diagram, trace).map(fate => fate_run(fate, indent: "  "))
  })

  rule(report.summary(sheet.traces))
  ui.with_size(height: :fixed(shown.size), (columns, _) => {
    // The mark comes first, where nothing cuts it off. It takes no room until a promise is broken.
    mark = if sheet.broken.is_empty() { "" } else { "BROKEN " }
    width = name_width(names, outcomes, columns, mark.size)
    for row, name in names {
      is_lit = lit == first + row
      sample = Run {
        text: "{if is_lit { "▸" } else { " " }} {unicode.fit(name, width)} ",
        style: Style { reverse: is_lit },
      }

      margin = Run {
        text: if sheet.broken.any(at => at == first + row) { mark } else { " ".repeat(mark.size) },
        style: broken_style,
      }

      ui.styled_text([margin, sample] + outcomes[row], wraps: false)
    }
  })
}

// Returns the width for "publisher: topic". It gives way to the outcomes until they have half the
// row.
fn name_width(names: [Text], outcomes: [List<Run>], columns: Size, indent: Size) -> Int {
  // A name has a marker and two spaces round it, and each outcome begins with a gap.
  (margins, gap) = (3, 2)
  widest_name = names.map(name => unicode.display_width(name)).max() else 0
  needed = outcomes.map(runs => runs.sum(run => unicode.display_width(run.text))).max() else 0
  room = columns - indent - margins - min(needed, gap + columns.ceil_div(2))
  min(widest_name, max(room, 0))
}

pub fn fate_run(fate: Fate, indent: Str = "") -> Run {
  Run { text: "{indent}{fate_text(fate)}", style: outcome_style(fate.outcome) }
}

fn fate_text(fate: Fate) -> Text {
  match fate.outcome {
    :delivered => "► {name_in_line(fate.place)}"
    :duplicated => "► {name_in_line(fate.place)} ({fate.copies} copies)"
    :dropped => "✗ dropped at {name_in_line(fate.place)}"
    :looped => "↻ loop {fate.place}"
  }
}

// Says which samples get to this box, or start there.
pub fn box_summary(sheet: Sheet, node: Size) -> Text {
  box = sheet.diagram.nodes[node]
  var topics = List<Text>()
  for trace in sheet.traces {
    if trace.walk.ranks[node] is none { continue }
    var text = "{trace.sample.topic}"
    if trace.copies[node].is_several() { text += " ({trace.copies[node]} copies)" }
    if trace.drops.has(node) { text += " (dropped)" }
    topics.push(text)
  }

  verb = if box.kind is :publisher { "sends" } else { "gets" }
  "{box.name} {verb} {listed(topics)}"
}

// Says which samples go along this arrow.
pub fn arrow_summary(sheet: Sheet, at: Size) -> Text {
  arrow = sheet.diagram.arrows[at]
  topics =
    sheet.traces.filter_map(trace => if trace.lit[at] { "{trace.sample.topic}" } else { none })
  "{arrow.label} to {sheet.diagram.nodes[arrow.to].name} carries {listed(topics)}"
}

fn listed(topics: [Text]) -> Text {
  if topics.is_empty() { "no sample" } else { topics.join(", ") }
}
