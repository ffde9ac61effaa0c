// This model works from the spec's words and the labels' text, and moves messages one hop at a
// time.
import ./diagram { Diagram }

fn model_matches(label: Str, topic: Str) -> Bool {
  (word, more_words) = topic.cut('.')
  (part, more_parts) = label.cut('.')
  if part != "*" and part != word { return false }
  if more_words is some(words) and more_parts is some(parts) { return model_matches(parts, words) }
  more_words is none and more_parts is none
}

pub fn model_exits(diagram: Diagram, node: Int, topic: Str) -> List<Int> {
  var matching = List<Int>(), fallbacks = List<Int>()
  for at, arrow in diagram.arrows {
    if arrow.from != node { continue }
    if arrow.label is :fallback {
      fallbacks.push(at)
    } else if model_matches("{arrow.label}", topic) {
      matching.push(at)
    }
  }

  if matching.is_empty() { fallbacks } else { matching }
}

// A message that has made as many hops as there are boxes has been round a loop.
pub data Run { arrivals: List<Int>, is_endless: List<Bool>, lit: List<Bool> }

pub fn model_run(diagram: Diagram, publisher: Int, topic: Str) -> Run {
  size = diagram.nodes.size
  var run = Run {
    arrivals: List.filled(size, 0),
    is_endless: List.filled(size, false),
    lit: List.filled(diagram.arrows.size, false),
  }

  var waiting = List.filled_by(size, node => if node == publisher { 1 } else { 0 })
  for hops in 0..2 * size {
    var next = List.filled(size, 0)
    for node, count in waiting {
      if count == 0 { continue }
      if hops < size { run.arrivals[node] += count } else { run.is_endless[node] = true }
      for exit in model_exits(diagram, node, topic) {
        run.lit[exit] = true
        next[diagram.arrows[exit].to] += if hops < size { count } else { 1 }
      }
    }

    waiting = next
  }

  run
}

pub fn Run.copies(self, node: Int) -> Text {
  if @is_endless[node] { "endless" } else { "{@arrivals[node]}" }
}

// Returns true if the message gets to this box and no further.
pub fn Run.stops_at(self, diagram: Diagram, node: Int) -> Bool {
  for at, arrow in diagram.arrows {
    if @lit[at] and arrow.from == node { return false }
  }

  @arrivals[node] > 0
}
