// Applies splices in one pass along the tour, entering only the branches that hold one.

part of syntax

type Rebuilder<K: Kind> {
  root: Node<K>,
  // A stack of the old nodes that are still ahead, with the nearest on top.
  ahead: List<Node<K>>,
  // The new nodes that have no parent yet.
  built: List<Node<K>> = [],
  entered: List<Entered<K>> = [],
  // How far it has come in the old tree.
  position: Size = 0,
  offset: Size = 0,
}
  claim @offset <= @root.printed().size and printed_stack(@ahead) == @root.printed()[@offset..]

// A branch that's being rebuilt. It ends when `ahead` is back down to `ahead_size`, and its new
// children start at `built_size`.
type Entered<K: Kind> { kind: K, ahead_size: Size, built_size: Size }

// The splices have to be in order, and not overlap.
fn rebuild<K: Kind>(root: Node<K>, splices: [Splice<K>]) -> Node<K> {
  claim result.printed() == spliced(root.printed(), splices)

  var rebuilder = Rebuilder { root, ahead: [root] }
  for index, splice in splices {
    invariant rebuilder.offset == end_of_last(splices[..index])
    invariant printed_all(rebuilder.built) == spliced_so_far(root.printed(), splices[..index])

    rebuilder.keep_until(splice.span.from, splice.span.start)
    rebuilder.drop_until(splice.span.to, splice.span.end)
    rebuilder.built.extend(splice.nodes)
  }

  rebuilder.keep_until(root.steps(), root.width())
  [new_root] = rebuilder.built else panic("a batch leaves exactly one root")
  new_root
}

fn Rebuilder.keep_until(edit self, position: Size, offset: Size) {
  claim @root.printed() == (old @root).printed() and old @offset <= @offset and @offset == offset
  claim printed_all(@built) == printed_all(old @built) + @root.printed()[old @offset..@offset]

  while @position < position {
    if @entered.last() is some(branch) and branch.ahead_size == @ahead.size {
      gather(edit @built, branch.kind, branch.built_size, @built.size)
      _ = @entered.pop()
      @position += 1
      continue
    }

    node = @ahead.pop() else panic("a splice is inside its tree")
    if node.is_token() or @position + node.steps() <= position {
      @position += node.steps()
      @offset += node.width()
      @built.push(node)
    } else {
      @entered.push(Entered { kind: node.kind(), ahead_size: @ahead.size, built_size: @built.size })
      push_children(edit @ahead, node)
      @position += 1
    }
  }

  if @offset != offset { panic("a splice's positions and offsets agree") }
}

fn Rebuilder.drop_until(edit self, position: Size, offset: Size) {
  claim @root.printed() == (old @root).printed() and @offset == offset
  claim identical(@built, old @built)

  while @position < position {
    node = @ahead.pop() else panic("a splice is inside its tree")
    @position += node.steps()
    @offset += node.width()
  }

  if @offset != offset { panic("a splice's positions and offsets agree") }
}

// What the splices would do to plain text: each one's bytes are replaced, and the rest are kept.
spec fn spliced<K: Kind>(text: [u8], splices: [Splice<K>]) -> [u8] {
  spliced_so_far(text, splices) + bytes_between(text, end_of_last(splices), text.size)
}

spec fn spliced_so_far<K: Kind>(text: [u8], splices: [Splice<K>]) -> [u8] {
  last = splices.last() else return []
  earlier = splices[..splices.size - 1]
  kept = bytes_between(text, end_of_last(earlier), last.span.start)
  spliced_so_far(text, earlier) + kept + printed_all(last.nodes)
}

spec fn end_of_last<K: Kind>(splices: [Splice<K>]) -> Int { splices.last()?.span.end else 0 }

spec fn bytes_between(text: [u8], start: Int, end: Int) -> [u8] {
  if 0 <= start <= end <= text.size { text[start..end] } else { [] }
}
