// A list with no brackets holds just the trivia of its first and last items. Once those have
// changed, or a space has been put there, the trivia at its ends is regrouped: it goes into the
// branches that a Builder would have put it in. The text stays the same, but a later batch can
// tell. A blank line that was left in a section would move along with it.

part of syntax

// A run of one branch's children, maybe empty, that's all the trivia between two branches' edges.
type Nook<K: Kind> { parent: Cursor<K>, start: Size, end: Size }
  claim @parent.has_only_trivia(@start, @end)

// Regroups the trivia at both ends of the lists at these positions, which are in order. It does the
// same around each position in `unplaced`, if a list begins or ends there.
fn Tree.regroup(self, lists: [Size], unplaced: [Size]) -> Pass<K> {
  claim identical(result.old_root, @node) and result.only_regroups()

  splices = @regrouping_moves(lists, unplaced).sorted_splices()
  @check_text_kept(splices)
  pass = Pass.new(@node, splices)
  proof code_stays(@node.tour(), splices)
  pass
}

// Panics unless each token that the splices put in lands on the same text, and the rest stays put.
fn Tree.check_text_kept(self, splices: [Splice<K>]) {
  spec text = @node.printed()
  claim spliced(text, splices) == text

  var near = @root(), old_end = 0, new_end = 0
  for index, splice in splices {
    invariant identical(near.tree, self) and old_end == end_of_last(splices[..index])
    invariant 0 <= new_end <= text.size
      and spliced_so_far(text, splices[..index]) == text[..new_end]

    if splice.span.start != old_end {
      if new_end != old_end or not old_end < splice.span.start <= @node.width() {
        panic(text_moved)
      }

      new_end = splice.span.start
    }

    spec start = new_end
    for at, node in splice.nodes {
      invariant identical(near.tree, self) and start <= new_end <= text.size
      invariant text[..new_end] == text[..start] + printed_all(splice.nodes[..at])

      if node.width() == 0 { continue }
      near = near.token_holding(new_end) else panic(text_moved)
      if near.start != new_end or near.text() != node.text() { panic(text_moved) }
      new_end += node.width()
    }

    old_end = splice.span.end
  }

  if new_end != old_end { panic(text_moved) }
}

const text_moved = "regrouping keeps the text"

fn Tree.regrouping_moves(self, lists: [Size], unplaced: [Size]) -> Batch<K> {
  claim result.is_for(self) and lose_nothing(result.splices) and result.only_edits_trivia()

  var ends = copy unplaced, near = @root()
  for position in lists {
    near = near.seek(position)
    ends += [position + 1, position + near.node.steps() - 1]
  }

  edited = Set.of(lists)
  var batch = Batch { tree: self }, done = 0
  for position in ends.sorted() {
    invariant batch.is_for(self) and identical(batch.tree, self) and identical(near.tree, self)

    if position <= done { continue }

    near = near.seek(position)
    nooks = near.nooks_around(position)
    last = nooks[nooks.size - 1]
    done = last.parent.span_of_children(last.end, last.end).from
    if nooks.any(nook => nook.parent.is_list() or edited.has(nook.parent.position))
        and nooks.all(nook => nook.is_movable() or edited.has(nook.parent.position)) {
      batch.regroup_nooks(nooks)
    }
  }

  batch
}

// Returns all the nooks between the tokens of code on both sides of a position.
fn Cursor.nooks_around(self, position: Size) -> List<Nook<K>> {
  claim every nook in result { identical(nook.parent.tree, @tree) }

  code = @token_before(position, node => not node.is_trivia())
  var parent = code?.parent() else @tree.root(), start = code.map(token => token.index + 1) else 0
  var nooks = List<Nook<K>>()
  loop {
    children = parent.node.entries()
    end = children[start..]
        .find_where(child => not child.node.is_trivia())
        .map(count => start + count)
      else children.size
    nooks.push(Nook { parent, start, end })
    if parent.child(end) is some(next) {
      if next.node.is_token() { return nooks }
      (parent, start) = (next, 0)
    } else {
      start = parent.index + 1
      parent = parent.parent() else return nooks
    }
  }
}

// A Builder leaves no trivia at the ends of a branch that isn't a list, or right before a missing
// part. If a branch that was made by hand has some, there's no telling where the rest belongs.
fn Nook.is_movable(self) -> Bool {
  if @start == @end or @parent.node.green.maker != :hand { return true }
  if @parent.child(@end) is some(next) and next.node.is_absent() and not next.has_list() {
    return false
  }

  is_inner = 0 < @start and @end < @parent.node.child_count()
  is_inner or @parent.depth == 0 or @parent.is_list()
}

fn Batch.regroup_nooks(edit self, nooks: [Nook<K>]) {
  proved require every nook in nooks { identical(nook.parent.tree, @tree) }
  claim @extends(old self)
  claim if lose_nothing(old @splices) { lose_nothing(@splices) }
  claim if (old self).only_edits_trivia() { @only_edits_trivia() }

  trivia = nooks.flat_map(
    nook => nook.parent.node.entries()[nook.start..nook.end].map(child => child.node)
  )
  counts = count_per_nook(nooks, trivia, @tree.layout.rule)
  var to = 0, room = counts[0]
  for from, nook in nooks {
    for index in nook.start..nook.end {
      while room == 0 {
        to += 1
        room = counts[to]
      }

      room -= 1
      if to == from { continue }
      slot = nooks[to].parent.slot_at(if from < to { nooks[to].start } else { nooks[to].end })
      @move_children(nook.parent, index, index + 1, slot else panic("a nook is in a branch"))
    }
  }
}

// Says how many of the tokens each nook gets. The lists that end here take theirs first, from the
// innermost, and then those that begin here. The rest lies between the outermost branches.
fn count_per_nook<K: Kind>(
  nooks: [Nook<K>],
  trivia: [Node<K>],
  rule: fn(Gap<K>) -> Attachment,
) -> List<Size> {
  top = nooks.map(nook => nook.parent.depth).min() else panic("there's a nook")
  middle = nooks.find_last_where(nook => nook.parent.depth == top) else panic("one is the top")
  was_line_start = nooks[0].parent.is_line_start(nooks[0].start)
  var counts = List.filled(nooks.size, Size(0)), start = 0, end = trivia.size

  var depth = nooks[0].parent.depth
  for at, nook in nooks[..middle] {
    if nook.parent.depth > depth { continue }
    depth = nook.parent.depth

    // An empty list goes after the trivia of the code before it.
    is_at_list = nook.parent.child(nook.end)?.has_list() else nook.parent.is_list()
    if is_at_list and start < end {
      starts_line = last_ends_line(trivia[..start]) else was_line_start
      gap = Gap {
        before: nook.code_before(),
        trivia: copy trivia[start..end],
        after: none,
        starts_line,
      }

      counts[at] = attach(rule, gap).to_before
      start += counts[at]
    }
  }

  depth = nooks[nooks.size - 1].parent.depth + 1
  for at in reverse middle + 1..nooks.size {
    nook = nooks[at]
    if nook.parent.depth >= depth { continue }
    depth = nook.parent.depth

    if nook.parent.is_list() and start < end {
      starts_line = last_ends_line(trivia[..start]) else was_line_start
      after = nook.parent.node.entries().get(nook.end)?.node
      gap = Gap {
        before: nooks[middle].code_before(),
        trivia: copy trivia[start..end],
        after,
        starts_line,
      }

      counts[at] = attach(rule, gap).to_after
      end -= counts[at]
    }
  }

  counts[middle] = end - start
  counts
}

fn Nook.code_before(self) -> Node<K>? { @parent.node.entries().get(@start - 1)?.node }
