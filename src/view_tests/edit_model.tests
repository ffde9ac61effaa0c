// A model of the diagram, whose arrows name their boxes, so that nothing is ever renumbered.
import random
import ../diagram { Diagram, Node, Place }
import ../topics { Topic }
import ./session { Editor, erase_line }

pub data Link { from: Text, to: Text, label: Text }
pub data Model { boxes: List<Node>, links: List<Link> }

pub fn Model.of(diagram: Diagram) -> Model {
  links = diagram.arrows.map(arrow => Link {
    from: diagram.nodes[arrow.from].name,
    to: diagram.nodes[arrow.to].name,
    label: "{arrow.label}",
  })

  Model { boxes: diagram.nodes, links }
}

pub fn Model.sorted(self) -> Model { Model { ..self, links: @links.sorted_by(link => "{link}") } }

fn Model.rename_in_promises(edit self, from: Str, to: Str) {
  for edit box in @boxes {
    for _, edit promise in box.promises {
      promise = Map.of_pairs(
        promise.map((name, copies) => (Text(if name == from { to } else { name }), copies))
      )
    }
  }
}

// Returns the keys that take the cursor from one place to the other.
fn way(from: Place, to: Place) -> Text {
  (across, down) = (to.column - from.column, to.row - from.row)
  (if across < 0 { "h" } else { "l" }).repeat(across.abs())
    + (if down < 0 { "k" } else { "j" }).repeat(down.abs())
}

pub type Edit = rename | move | set_samples | remove_box | add_arrow | relabel | remove_arrow

fn Model.allows(self, change: Edit, box: Int) -> Bool {
  match change {
    :rename | :move | :remove_box => true
    :set_samples => @boxes[box].kind == :publisher
    :add_arrow => @boxes[box].kind != :queue
    :relabel | :remove_arrow => @links.any(link => link.from == @boxes[box].name)
  }
}

// Makes the edit in the model, at one of its boxes, and types it into the editor. No box has
// `fresh` as its name or its row.
pub fn edit_both(
  edit model: Model,
  edit editor: Editor,
  change: Edit,
  fresh: Int,
  edit rng: random.Rng,
) {
  suitable = List.filled_by(model.boxes.size, at => at).filter(at => model.allows(change, at))
  at = rng.choice(suitable) else return
  box = copy model.boxes[at]
  _ = editor.press(way(editor.app.cursor, box.place))
  match change {
    :rename => {
      _ = editor.press("\r{erase_line}{fresh}\r")
      model.boxes[at].name = "{fresh}"
      if box.kind is :queue { model.rename_in_promises(box.name, "{fresh}") }
      for edit link in model.links {
        if link.from == box.name { link.from = "{fresh}" }
        if link.to == box.name { link.to = "{fresh}" }
      }
    }
    :move => {
      model.boxes[at].place = Place { column: rng.below(4), row: fresh }
      _ = editor.press("m{way(box.place, model.boxes[at].place)}\r")
    }
    :set_samples => {
      _ = editor.press("t{erase_line}{fresh}\r")
      model.boxes[at].samples = [Topic { words: ["{fresh}"] }]
      model.boxes[at].promises = Map()
    }
    :remove_box => {
      _ = editor.press("x")
      model.boxes.remove(at)
      model.links.retain(link => link.from != box.name and link.to != box.name)
    }
    :add_arrow => {
      target = model.boxes[rng.below(model.boxes.size)]
      if target.kind is :publisher { return }
      _ = editor.press("a{way(box.place, target.place)}\r{fresh}\r")
      model.links.push(Link { from: box.name, to: target.name, label: "{fresh}" })
    }
    :relabel | :remove_arrow => {
      exits = model.links.count(link => link.from == box.name)

      // The arrow that has to change is the one that the screen says is picked.
      screen = editor.press("\t".repeat(1 + rng.below(exits)))
      picked = model.links.find_where(link => {
        link.from == box.name and screen.contains("\n{link.label} to {link.to} carries ")
      }) else panic("the screen names none of the box's arrows")

      if change is :relabel {
        _ = editor.press("\r{erase_line}{fresh}\r")
        model.links[picked].label = "{fresh}"
      } else {
        _ = editor.press("x")
        model.links.remove(picked)
      }
    }
  }
}
