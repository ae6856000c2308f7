// Applies splices in one pass along the tour, entering only the branches that hold one.

part of syntax

type Rebuilder<K: Kind> {
  // A stack of the old nodes that are still ahead, with the nearest on top.
  ahead: List<Node<K>>,
  // The new nodes that have no parent yet.
  built: List<Node<K>> = [],
  entered: List<Entered<K>> = [],
  // How far it has come in the old tree.
  position: Size = 0,
}

// A branch that's being rebuilt. It ends when `ahead` is back down to `ahead_size`, and its new
// children start at `built_size`.
type Entered<K: Kind> { kind: K, ahead_size: Size, built_size: Size }

// The splices have to be in order, and not overlap.
fn rebuild<K: Kind>(root: Node<K>, splices: [Splice<K>]) -> Node<K> {
  var rebuilder = Rebuilder { ahead: [root] }
  for splice in splices {
    rebuilder.keep_until(splice.span.from)
    rebuilder.drop_until(splice.span.to)
    rebuilder.built.extend(splice.nodes)
  }

  rebuilder.keep_until(root.steps())
  [new_root] = rebuilder.built else panic("a batch leaves exactly one root")
  new_root
}

fn Rebuilder.keep_until(edit self, position: Size) {
  while @position < position {
    if @entered.last() is some(branch) and branch.ahead_size == @ahead.size {
      gather(edit @built, branch.kind, branch.built_size, @built.size)
      _ = @entered.pop()
      @position += 1
      continue
    }

    node = @ahead.pop() else panic("a splice is inside its tree")
    if @position + node.steps() <= position {
      @position += node.steps()
      @built.push(node)
    } else {
      @entered.push(Entered { kind: node.kind(), ahead_size: @ahead.size, built_size: @built.size })
      push_children(edit @ahead, node)
      @position += 1
    }
  }
}

fn Rebuilder.drop_until(edit self, position: Size) {
  while @position < position {
    node = @ahead.pop() else panic("a splice is inside its tree")
    @position += node.steps()
  }
}
