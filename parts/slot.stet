// The places where nodes can be inserted.

part of syntax

// A place between two siblings, or at either end of a branch's children.
pub type Slot { fingerprint: u64, position: Size, pub readonly offset: Size, anchor: Anchor }

// What a slot was asked for as. Nodes that are inserted in one place come out in this order, so
// that each is beside the node that it was meant for.
type Anchor = after_node | after_comments | by_index | before_comments | before_node

// The slot that touches the start of this node.
pub fn Cursor.before(self) -> Slot {
  claim result.is_before(self)

  @slot(@position, @start, :before_node)
}

// The slot that touches the end of this node.
pub fn Cursor.after(self) -> Slot {
  claim result.is_after(self)

  @slot(@position + @node.steps(), @end(), :after_node)
}

// The slot before the trivia that belongs to this node. What goes here doesn't come between the
// node and its comments.
pub fn Cursor.before_comments(self) -> Slot {
  claim result.is_before(@leading_trivia().first() else self)

  span = @span_with_trivia()
  @slot(span.from, span.start, :before_comments)
}

// The slot after the trivia that belongs to this node.
pub fn Cursor.after_comments(self) -> Slot {
  claim result.is_after(@trailing_trivia().last() else self)

  span = @span_with_trivia()
  @slot(span.to, span.end, :after_comments)
}

// Returns the slot in this branch that has `index` children before it. This can reach into an empty
// branch. A token has no slots.
pub fn Cursor.slot_at(self, index: Int) -> Slot? {
  claim (result is not none) == (not @node.is_token() and 0 <= index <= @node.entries().size)
  claim if result is some(slot) {
    slot.fingerprint == @tree.node.green.fingerprint
      and slot.position == @position + 1 + tour_entries(@node.entries()[..index]).size
      and slot.offset == @start + printed_entries(@node.entries()[..index]).size
  }

  if @child(index) is some(child) { return @slot(child.position, child.start, :by_index) }
  if @node.is_token() or index != @node.child_count() { return none }
  @slot(@position + @node.steps() - 1, @end(), :by_index)
}

fn Cursor.slot(self, position: Size, offset: Size, anchor: Anchor) -> Slot {
  Slot { fingerprint: @tree.fingerprint(), position, offset, anchor }
}

fn Slot.span(self) -> Span {
  Span { from: @position, to: @position, start: @offset, end: @offset }
}

spec fn Slot.is_before<K: Kind>(self, cursor: Cursor<K>) -> Bool {
  @fingerprint == cursor.tree.node.green.fingerprint
    and @position == cursor.position
    and @offset == cursor.start
}

spec fn Slot.is_after<K: Kind>(self, cursor: Cursor<K>) -> Bool {
  @fingerprint == cursor.tree.node.green.fingerprint
    and @position == cursor.position + cursor.node.tour().size
    and @offset == cursor.start + cursor.node.printed().size
}
