// Dotted topic names, such as order.eu.created, and the patterns that match them, such as
// order.*.*.
import unicode

pub data Topic { words: List<Text> }

pub type Part = word(Text) | wildcard
pub data Pattern { parts: List<Part> }

pub table Problem   | message: Str {
  empty_word        | "needs a word before and after each dot"
  wildcard_in_topic | "has a *, but a sample is a real topic"
  partial_wildcard  | "has a * inside a word, but * stands for a whole word"
  hash              | "has a #, but the only wildcard is *, for one word"
  bad_character     | "has a space, a comma or a character that can't be shown"
}

pub data Invalid { text: Text, problem: Problem }

pub Invalid is Shown {
  fn text(self) -> Text { "\"{@text}\" {@problem.message}" }
}

// The most characters that a frame of extra/tui keeps in a cell, such as a letter and its accents.
const max_cell_chars = 16

// Returns true if a picture can show all of this text. Otherwise two names or labels that differ
// could look the same there.
pub fn is_drawable(text: Str) -> Bool {
  // It's drawn between spaces, and an accent at its start shares a cell with the first of them.
  text.chars.all(char => unicode.is_printable(char) and not unicode.is_default_ignorable(char))
    and unicode.graphemes(" {text} ").all(cell => {
      cell.chars.first() is some(base)
        and unicode.char_width(base) > 0
        and cell.char_count() <= max_cell_chars
    })
}

fn word_problem(word: Str) -> Problem? {
  if word.is_empty() { return :empty_word }
  if word.has('*') { return :partial_wildcard }
  if word.has('#') { return :hash }
  if word.has(' ') or word.has(',') { return :bad_character }
  none
}

pub fn Pattern.parse(text: Str) -> Pattern {
  var parts = List<Part>()
  for word in text.split('.') {
    if word == "*" {
      parts.push(:wildcard)
    } else {
      if word_problem(word) is some(problem) { fail Invalid { text, problem } }
      parts.push(:word(word))
    }
  }

  if not is_drawable(text) { fail Invalid { text, problem: :bad_character } }
  Pattern { parts }
}

pub fn Topic.parse(text: Str) -> Topic {
  if text.has('*') { fail Invalid { text, problem: :wildcard_in_topic } }
  for word in text.split('.') {
    if word_problem(word) is some(problem) { fail Invalid { text, problem } }
  }

  if not is_drawable(text) { fail Invalid { text, problem: :bad_character } }
  Topic { words: text.split('.').map(word => Text(word)) }
}

// Reads topics that have spaces or commas between them.
pub fn parse_list(text: Str) -> List<Topic> {
  text.replace(",", " ").words().map(word => Topic.parse(word))
}

pub Topic is Shown {
  fn text(self) -> Text { @words.join(".") }
}

pub Pattern is Shown {
  fn text(self) -> Text {
    @parts.map(part => if part is :word(word) { word } else { "*" }).join(".")
  }
}

pub fn Pattern.matches(self, topic: Topic) -> Bool {
  // **One word.** A wildcard stands for exactly one word, and the other words have to be the same.
  claim result
    == (@parts.size == topic.words.size and every at, part in @parts {
      part is :wildcard or (part is :word(word) and word == topic.words[at])
    })

  if @parts.size != topic.words.size { return false }
  for at, part in @parts {
    if part is :word(word) and word != topic.words[at] { return false }
  }

  true
}
