// The edits that a user can make, and the questions that they ask along the way.
part of app

pub type Mode =
  | browsing
  // The cursor is choosing a new place for this box.
  | moving(node: Size)
  // The cursor is choosing where an arrow from this box ends.
  | linking(from: Size)
  // One of the arrows that leave the box under the cursor is picked.
  | on_arrow(arrow: Size)
  // A page of text covers the picture.
  | reading(Page)
  // The page of promises covers the picture, and this sample is picked there, if there's any.
  | on_promise(sample: Size)
  // This sample's promise is being edited.
  | drafting(sample: Size, Draft)
  // The answer so far is in `App.answer`.
  | asking(Question)

// `first_column` is how far the page has been scrolled sideways.
pub data Page { lines: Frozen<List<Text>>, first_column: Size = 0 }

pub type Question =
  | new_box(Kind)
  | name(node: Size)
  | samples(node: Size)
  | new_arrow(from: Size, to: Size)
  | label(arrow: Size)

// A diagram as it was, and where the cursor was when it changed.
pub data Version { diagram: Frozen<Diagram>, cursor: Place }

// Applies an edit as one step of the history. If the edit fails, nothing changes.
fn App.change<E>(edit self, apply: fn(edit Diagram) fails E) {
  var diagram = copy @sheet.diagram
  apply(edit diagram)
  @mode = :browsing
  if diagram == @sheet.diagram { return }

  @past.push(Version { diagram: Frozen.of(@sheet.diagram), cursor: @cursor })
  @future.clear()
  @replace_diagram(diagram)
}

// Applies an edit that may remove samples, and says how many promises went with them.
fn App.change_samples<E>(edit self, apply: fn(edit Diagram) fails E) {
  before = @sheet.diagram.promise_count()
  @change(apply)
  removed = before - @sheet.diagram.promise_count()
  if removed > 0 {
    @inform("{promises.counted(removed)} {if removed == 1 { "was" } else { "were" }} removed")
  }
}

// Shows the outcome of an edit, an undo or a redo.
fn App.replace_diagram(edit self, diagram: Diagram) {
  @is_unsaved = true
  @swap_sheet(diagram, :one_edit)
}

// Why one diagram takes the place of another.
type Cause = one_edit | reload

// The lit and the picked sample stay so if they're still there, so that the effect on them is seen
// at once.
fn App.swap_sheet(edit self, diagram: Diagram, cause: Cause) {
  claim @sheet.diagram == diagram

  before = replace(edit @sheet, Frozen.of(Sheet.new(diagram)))
  if @mode is :on_promise(picked) and picked < before.traces.size {
    @mode = :on_promise(same_sample(before.value, picked, @sheet.value, cause) else 0)
  }

  lit = @lit.take() else return
  sample = same_sample(before.value, lit.sample, @sheet.value, cause) else return
  @lit = Lit { sample, flight: Flight.landed(@sheet.traces[sample]) }
}

// Finds a sample again, by its publisher and its topic.
fn same_sample(before: Sheet, was_at: Size, after: Sheet, cause: Cause) -> Size? {
  Sample { publisher, topic } = before.traces[was_at].sample
  box = before.diagram.nodes[publisher]
  name = match cause {
    // An edit may have renamed or moved the publisher, but not both.
    :one_edit => {
      node = try (after.diagram.node_named(box.name) else after.diagram.node_at(box.place))
      after.diagram.nodes[node].name
    }
    // Another program may have changed anything, so a publisher is only known by its name.
    :reload => box.name
  }

  after.find_sample(name, topic)
}

spec fn is_lit(app: App, name: Str, topic: Topic) -> Bool {
  app.lit is some(lit) and is_sample(app.sheet.value, lit.sample, name, topic)
}

// Shows a diagram that another program wrote, with no history.
pub fn App.reload(edit self, diagram: Diagram) {
  claim @sheet.diagram == diagram and @cursor == old @cursor
  claim @past.is_empty() and @future.is_empty()
  claim every name: Text {
    every topic: Topic {
      is_lit(self, name, topic) == (is_lit(old self, name, topic) and sends(diagram, name, topic))
    }
  }

  @swap_sheet(diagram, :reload)
  @past.clear()
  @future.clear()
}

pub fn App.undo(edit self) {
  version = @past.pop() else return @warn("there's nothing to undo")
  @future.push(@go_to(version))
}

pub fn App.redo(edit self) {
  version = @future.pop() else return @warn("there's nothing to redo")
  @past.push(@go_to(version))
}

// Returns the version that it leaves.
fn App.go_to(edit self, version: Version) -> Version {
  left = Version { diagram: Frozen.of(@sheet.diagram), cursor: version.cursor }
  @replace_diagram(version.diagram.value)
  @cursor = version.cursor
  @viewport.follows_cursor = true
  left
}

// A message that doesn't wrap is cut off at the edge of the screen.
pub fn App.inform(edit self, message: Str, wraps: Bool = false) {
  @notice = Notice { text: message, wraps }
}

pub fn App.warn(edit self, message: Str, wraps: Bool = false) {
  @notice = Notice { text: message, is_problem: true, wraps }
}

pub fn App.ask(edit self, question: Question) {
  @mode = :asking(question)
  @answer = match question {
    :new_box(_) | :new_arrow(_, _) => ""
    :label(arrow) => if @sheet.diagram.arrows[arrow].label is :pattern(pattern) {
      "{pattern}"
    } else {
      ""
    }
    :name(node) => @sheet.diagram.nodes[node].name
    :samples(node) => @sheet.diagram.nodes[node].samples.map(topic => "{topic}").join(" ")
  }
}

// An answer that's refused stays where it is, to be corrected.
pub fn App.submit(edit self, question: Question) {
  @apply_answer(question, unicode.trim(copy @answer)) catch e {
    match e {
      Refusal(refusal) => @warn(refusal.message)
      topics.Invalid(invalid) => @warn("{invalid}")
    }
  }
}

fn App.apply_answer(edit self, question: Question, answer: Str) {
  match question {
    :new_box(kind) => {
      place = @cursor
      @change(diagram => diagram.add_node(answer, kind, place))
      if kind is :publisher { @ask(:samples(@sheet.diagram.nodes.size - 1)) }
    }
    :name(node) => @change(diagram => diagram.rename(node, answer))
    :samples(node) =>
      @change_samples(diagram => diagram.set_samples(node, topics.parse_list(answer)))
    :new_arrow(from, to) =>
      @change(diagram => diagram.add_arrow(Arrow { from, to, label: typed_label(answer) }))
    :label(arrow) => @change(diagram => diagram.relabel(arrow, typed_label(answer)))
  }
}

fn typed_label(answer: Str) -> Label {
  if answer.is_empty() { :fallback } else { Label.parse(answer) }
}

pub fn App.put_down(edit self, node: Size) {
  place = @cursor
  @change(diagram => diagram.move(node, place)) catch refusal { @warn(refusal.message) }
}

pub fn App.remove_box(edit self, node: Size) {
  @change_samples(diagram => diagram.remove_node(node))
}

pub fn App.start_arrow(edit self, from: Size) {
  @sheet.diagram.check_source(from) catch refusal { return @warn(refusal.message) }
  @mode = :linking(from)
}

pub fn App.end_arrow(edit self, from: Size) {
  to = @node() else return @warn("an arrow has to end at a box")
  @sheet.diagram.check_target(to) catch refusal { return @warn(refusal.message) }
  @ask(:new_arrow(from, to))
}

// Picks the next arrow down the side of the box under the cursor, or the box after its last arrow.
pub fn App.pick_next_arrow(edit self) {
  node = @node() else return
  exits = @sheet.diagram.exits(node).sorted_by(arrow => @sheet.layout.wires[arrow].points[0].y)
  if exits.is_empty() { return @warn("no arrow leaves this box") }

  next = if @mode is :on_arrow(arrow) and exits.find(arrow) is some(at) { at + 1 } else { 0 }
  @mode = if exits.get(next) is some(exit) { :on_arrow(exit) } else { :browsing }
  @viewport.follows_cursor = true
}

// Returns the arrow that's picked, or whose label is being typed.
pub fn App.picked_arrow(self) -> Size? {
  if @mode is :on_arrow(arrow) | :asking(:label(arrow)) { arrow } else { none }
}

pub fn App.remove_arrow(edit self, arrow: Size) { @change(diagram => diagram.remove_arrow(arrow)) }
