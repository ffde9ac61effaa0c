// What a user can do on the page of promises. A sample is given as its position in the sheet's
// traces.
part of app

pub fn App.open_promises(edit self) { @mode = :on_promise(@lit?.sample else 0) }

pub fn App.pick_sample(edit self, sample: Int) {
  if 0 <= sample < @sheet.traces.size { @mode = :on_promise(sample) }
}

// Applies an edit as one step of the history, and stays on the page.
fn App.change_promises(edit self, picked: Size, apply: fn(edit Diagram) fails BadPromise) {
  // The page only offers the diagram's own samples and names.
  @change(apply) catch bad { panic("{bad}") }
  @mode = :on_promise(picked)
}

pub fn App.set_promise(edit self, picked: Size, promise: Promise) {
  Sample { publisher, topic } = copy @sheet.traces[picked].sample
  @change_promises(picked, diagram => diagram.add_promises(publisher, Map.of_pairs([
    (topic, promise),
  ])))
}

pub fn App.promise_as_it_goes(edit self, picked: Size) {
  promise = promises.as_it_goes(@sheet.diagram, @sheet.traces[picked]) catch obstacle {
    return @warn("this sample {obstacle.message}, so that can't be promised")
  }

  @set_promise(picked, promise)
}

pub fn App.remove_promise(edit self, picked: Size) {
  if @sheet.verdicts[picked] is none { return @warn("this sample has no promise") }
  Sample { publisher, topic } = copy @sheet.traces[picked].sample
  @change_promises(picked, diagram => diagram.remove_promise(publisher, topic))
}

pub fn App.promise_the_rest(edit self, picked: Size) {
  before = copy @sheet
  @change_promises(picked, diagram => promises.promise_the_rest(edit diagram, before.traces))
  made = @sheet.diagram.promise_count() - before.diagram.promise_count()
  skipped = @sheet.verdicts.count(verdict => verdict is none)
  reason: Text = if skipped > 0 { " (for a loop, or over {max_promised} copies)" } else { "" }
  @inform("{promises.counted(made)} made, {skipped} skipped{reason}")
}

pub fn App.start_draft(edit self, picked: Size) {
  promise = promises.promise_for(@sheet.diagram, @sheet.traces[picked].sample) else Promise()
  @mode = :drafting(picked, Draft.new(@sheet.diagram, promise))
}

pub fn App.change_draft(edit self, apply: fn(edit Draft) fails TooMany) {
  if edit @mode is :drafting(_, draft) {
    apply(edit draft) catch _ {
      @warn("a queue can be promised at most {max_promised} copies")
    }
  }
}
