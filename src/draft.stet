// A promise while it's being edited. It isn't part of the diagram until it's entered.
import ./diagram { Count, Diagram, Promise }

pub data Draft {
  // The names to choose from: each queue's, and any other that the promise had.
  names: Frozen<List<Text>>,
  promise: Promise,
  row: Size = 0,
  // The first digit replaces the picked row's copies, and later ones go after it.
  is_typing: Bool = false,
}

pub fn Draft.new(diagram: Diagram, promise: Promise) -> Draft {
  queues =
    diagram.nodes.filter_map(node => if node.kind is :queue { Text(node.name) } else { none })
  Draft { names: Frozen.of(Set.of(queues + promise.keys()).keys().sorted()), promise }
}

pub fn Draft.pick(edit self, row: Int) {
  if 0 <= row < @names.value.size { (@row, @is_typing) = (row, false) }
}

pub fn Draft.copies(self, row: Size) -> Int { @promise.get(@names.value[row]) else 0 }

pub data TooMany {}

// Sets the picked row's copies. With 0, its name is taken out of the promise.
pub fn Draft.set(edit self, copies: Size) {
  name = copy @names.value[@row]
  if copies == 0 {
    @promise.swap_remove(name)
  } else {
    @promise[name] = Count.of(copies) else fail TooMany {}
  }

  @is_typing = false
}

pub fn Draft.type_digit(edit self, digit: Size) {
  @set(if @is_typing { @copies(@row) * 10 + digit } else { digit })
  @is_typing = true
}

pub fn Draft.erase_digit(edit self) {
  @set(@copies(@row) / 10)
  @is_typing = true
}
