// Applies splices in one pass along the tour, entering only the branches that hold one.

part of syntax

type Rebuilder<K: Kind> {
  root: Node<K>,
  // A stack of the old nodes that are still ahead, with the nearest on top.
  ahead: List<Node<K>>,
  // The new nodes that have no parent yet.
  built: List<Node<K>> = [],
  entered: List<Entered<K>> = [],
  // How far it has come in the old tree.
  position: Size = 0,
  offset: Size = 0,
}
  claim @offset <= @root.printed().size and printed_stack(@ahead) == @root.printed()[@offset..]
  claim are_nested(@entered, @ahead.size, @built.size)
  claim @position <= @root.tour().size
  claim identical(tour_ahead(@ahead, @entered), @root.tour()[@position..])

// A branch that's being rebuilt. It ends when `ahead` is back down to `ahead_size`, and its new
// children start at `built_size`.
type Entered<K: Kind> { kind: K, maker: Maker, ahead_size: Size, built_size: Size }

// The splices have to be in order, and not overlap.
fn rebuild<K: Kind>(root: Node<K>, splices: [Splice<K>]) -> Node<K> {
  claim result.printed() == spliced(root.printed(), splices)
  claim identical(result.tour(), spliced_tour(root.tour(), splices))
  claim are_within(splices, root.tour().size)

  var rebuilder = Rebuilder { root, ahead: [root] }
  for index, splice in splices {
    invariant rebuilder.offset == end_of_last(splices[..index])
    invariant printed_all(rebuilder.built) == spliced_so_far(root.printed(), splices[..index])
    invariant identical(rebuilder.root, root) and rebuilder.position == to_of_last(splices[..index])
    invariant identical(rebuilder.tour_so_far(), spliced_tour_so_far(root.tour(), splices[..index]))
    invariant are_within(splices[..index], rebuilder.position)

    rebuilder.keep_until(splice.span.from, splice.span.start)
    rebuilder.drop_until(splice.span.to, splice.span.end)
    proof built_grows(rebuilder.built, rebuilder.entered, splice.nodes)
    rebuilder.built.extend(splice.nodes)
  }

  rebuilder.keep_until(root.steps(), root.width())
  [new_root] = rebuilder.built else panic("a batch leaves exactly one root")
  new_root
}

fn Rebuilder.keep_until(edit self, position: Size, offset: Size) {
  claim identical(@root, old @root) and old @offset <= @offset and @offset == offset
  claim old @position <= @position and @position == position
  claim identical(@tour_so_far(), (old self).tour_so_far() + @root.tour()[old @position..@position])
  claim printed_all(@built) == printed_all(old @built) + @root.printed()[old @offset..@offset]

  while @position < position {
    invariant identical(@root, old @root) and old @position <= @position <= @root.tour().size
    invariant are_nested(@entered, @ahead.size, @built.size)
    invariant identical(tour_ahead(@ahead, @entered), @root.tour()[@position..])
    invariant identical(
      tour_built(@built, @entered),
      tour_built(old @built, old @entered) + @root.tour()[old @position..@position],
    )

    if @entered.last() is some(branch) and branch.ahead_size == @ahead.size {
      spec earlier = @built[..branch.built_size]
      gather(edit @built, branch.kind, branch.maker, branch.built_size, @built.size)
      _ = @entered.pop()
      proof built_grows(earlier, @entered, [@built[@built.size - 1]])
      @position += 1
      continue
    }

    proof top_is_next(@ahead, @entered)
    node = @ahead.pop() else panic("a splice is inside its tree")
    if node.is_token() or @position + node.steps() <= position {
      @position += node.steps()
      @offset += node.width()
      proof built_grows(@built, @entered, [node])
      @built.push(node)
    } else {
      @entered.push(Entered {
        kind: node.kind(),
        maker: node.green.maker,
        ahead_size: @ahead.size,
        built_size: @built.size,
      })

      push_children(edit @ahead, node)
      @position += 1
    }
  }

  if (@position, @offset) != (position, offset) { panic("a splice's positions and offsets agree") }
}

fn Rebuilder.drop_until(edit self, position: Size, offset: Size) {
  claim identical(@root, old @root) and @offset == offset and @position == position
  claim identical(@built, old @built) and identical(@entered, old @entered)

  while @position < position {
    if @entered.last()?.ahead_size == @ahead.size { panic("a splice is a run of siblings") }
    proof top_is_next(@ahead, @entered)
    node = @ahead.pop() else panic("a splice is inside its tree")
    @position += node.steps()
    @offset += node.width()
  }

  if (@position, @offset) != (position, offset) { panic("a splice's positions and offsets agree") }
}
