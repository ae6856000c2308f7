// What the claims say that each edit records. These definitions are never compiled.

part of syntax

// Says whether this batch is `before` with one more edit, and nothing taken away.
spec fn Batch.follows(self, before: Batch<K>) -> Bool {
  identical(@tree, before.tree)
    and @size == before.size + 1
    and identical(@item_edits, before.item_edits)
    and identical(@splices, before.splices + @added_to(before))
    and every splice in @added_to(before) { splice.edit_number == before.size }
}

spec fn Batch.added_to(self, before: Batch<K>) -> [Splice<K>] {
  between(@splices, before.splices.size, @splices.size)
}

spec fn Batch.accepts_node(self, target: Cursor<K>) -> Bool {
  target.tree.node.green.fingerprint == @tree.node.green.fingerprint
}

spec fn Batch.accepts_child(self, target: Cursor<K>) -> Bool {
  @accepts_node(target) and target.above is not none
}

spec fn Batch.accepts_slot(self, slot: Slot) -> Bool {
  slot.fingerprint == @tree.node.green.fingerprint and 0 < slot.position < @tree.node.tour().size
}

// Says whether a span goes from the start of a run's first node to the end of its last.
spec fn Span.covers<K: Kind>(self, run: [Cursor<K>]) -> Bool {
  first = run.first() else return false
  last = run[run.size - 1]
  @from == first.position
    and @to == last.position + last.node.tour().size
    and @start == first.start
    and @end == last.start + last.node.printed().size
}

spec fn Splice.replaces(self, run: [Cursor<K>], nodes: [Node<K>]) -> Bool {
  @span.covers(run) and identical(@nodes, nodes) and @origin is none and @is_exact()
}

// Says whether a splice takes out a run, and at most leaves a break for one that the run had.
spec fn Splice.removes(self, run: [Cursor<K>]) -> Bool {
  @span.covers(run)
    and @nodes.is_empty()
    and @origin is none
    and not @wants_break
    and (@break_left is none or run.any(cursor => cursor.node.printed().has('\n')))
}

// Says whether a splice gives the batch no cause to add a break.
spec fn Splice.is_exact(self) -> Bool { not @wants_break and @break_left is none }

// Says whether a splice only wants a break at the text's end, and leaves nothing but a break.
spec fn Splice.may_be_in(self, tree: Tree<K>) -> Bool {
  (not @wants_break or @span.is_end_of(tree))
    and if @break_left is some(token) { token.is_newline() } else { true }
}

spec fn Splice.is_at(self, slot: Slot) -> Bool {
  @span.from == slot.position
    and @span.to == slot.position
    and @span.start == slot.offset
    and @span.end == slot.offset
    and @anchor == slot.anchor
}

// Says whether a splice puts in a run's own nodes, and at most the break that its last line lacks.
spec fn Splice.brings(self, run: [Cursor<K>]) -> Bool {
  origin = @origin else return false
  tree = run.first()?.tree.node else return false
  nodes = run.map(cursor => cursor.node)
  cut = @break_at else return origin.covers(run) and identical(@nodes, nodes)
  origin.covers(run)
    and origin.end == tree.printed().size
    and tree.printed().last() != '\n'
    and is_given_break(nodes, cut - origin.from, @nodes)
}

// Says whether this is a batch of `tree`, whose moved and renamed nodes have the kinds and shape
// that they have there. Only a cursor of another tree with the same fingerprint could break that.
pub spec fn Batch.is_for(self, tree: Tree<K>) -> Bool {
  @tree.has_root_and_rule_of(tree) and are_faithful(tree.node.tour(), @splices)
}

// Says whether this batch has the same tree as `before`, and is for it if that was.
spec fn Batch.extends(self, before: Batch<K>) -> Bool {
  identical(@tree, before.tree) and (not before.is_for(@tree) or @is_for(@tree))
}

spec fn are_faithful<K: Kind>(tour: [Stop<K>], splices: [Splice<K>]) -> Bool {
  every splice in splices { splice.is_faithful(tour) }
}

spec fn Splice.is_faithful(self, tour: [Stop<K>]) -> Bool {
  origin = @origin else return true
  new_tour = tour_all(@nodes)
  origin.to <= tour.size and every step, stop in new_tour {
    @source_of(step) < 0 or (tour.get(@source_of(step)) is some(source) and are_alike(source, stop))
  }
}

// Says whether two stops are the same, but for a token's text.
spec fn are_alike<K: Kind>(a: Stop<K>, b: Stop<K>) -> Bool {
  identical(a, b) or (a is :token(kind, _) and b is :token(other, _) and identical(kind, other))
}
