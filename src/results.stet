// The part of the screen that says in words where the samples go.
import unicode
import extra/term_ui as ui
import extra/tui { Run, Style }
import ./app { App }
import ./flight { outcome_style }
import ./report { Fate, name_in_line }
import ./sheet { Sheet }

const list_height = 5

// Lists the samples around the one that's lit.
pub fn sample_list(app: App) {
  sheet = app.sheet.value
  count = sheet.traces.size
  lit = app.lit?.sample
  first = max(min((lit else 0) - list_height / 2, count - list_height), 0)
  end = min(first + list_height, count)
  names = sheet.traces.map(
    trace => "{sheet.diagram.nodes[trace.sample.publisher].name}: {trace.sample.topic}"
  )
  width = names[first..end].map(name => unicode.display_width(name)).max() else 0

  ui.row(() => {
    ui.label("── {report.summary(sheet.traces)} ", style: Style { dim: true })
    ui.canvas(height: :fixed(1), (edit frame) => frame.put(0, 0, "─".repeat(frame.columns), Style {
      dim: true,
    }))
  })

  for at in first..end {
    var runs: List<Run> = [
      Run {
        text: "{if lit == at { "▸" } else { " " }} {unicode.pad_end(names[at], width)} ",
        style: Style { reverse: lit == at },
      },
    ]
    for fate in report.fates(sheet.diagram, sheet.traces[at]) {
      runs.push(Run { text: "  {fate_text(fate)}", style: outcome_style(fate.outcome) })
    }

    ui.styled_text(runs, wraps: false)
  }
}

fn fate_text(fate: Fate) -> Text {
  match fate.outcome {
    :delivered => "► {name_in_line(fate.place)}"
    :duplicated => "► {name_in_line(fate.place)} ({fate.copies} copies)"
    :dropped => "✗ dropped at {name_in_line(fate.place)}"
    :looped => "↻ loop {fate.place}"
  }
}

// Says which samples get to this box, or start there.
pub fn box_summary(sheet: Sheet, node: Size) -> Text {
  box = sheet.diagram.nodes[node]
  var topics = List<Text>()
  for trace in sheet.traces {
    if trace.walk.ranks[node] is none { continue }
    var text = "{trace.sample.topic}"
    if trace.copies[node].is_several() { text += " ({trace.copies[node]} copies)" }
    if trace.drops.has(node) { text += " (dropped)" }
    topics.push(text)
  }

  verb = if box.kind is :publisher { "sends" } else { "gets" }
  "{box.name} {verb} {listed(topics)}"
}

// Says which samples go along this arrow.
pub fn arrow_summary(sheet: Sheet, at: Size) -> Text {
  arrow = sheet.diagram.arrows[at]
  topics =
    sheet.traces.filter_map(trace => if trace.lit[at] { "{trace.sample.topic}" } else { none })
  "{arrow.label} to {sheet.diagram.nodes[arrow.to].name} carries {listed(topics)}"
}

fn listed(topics: [Text]) -> Text {
  if topics.is_empty() { "no sample" } else { topics.join(", ") }
}
