// Shifts the later lines of an item that's added or moved, to suit the line that it arrives on.
// That's done once it's in its new place, so pointers follow it there as they do in any move.

part of syntax

// An item's old and new indentation.
type Shift { from: Text, to: Text }

// Returns what becomes of the spaces that a line begins with, or none if the line stays as it is.
fn Shift.applied_to(self, spaces: Str) -> Text? {
  claim (result is not none) == spaces.starts_with(@from)

  // The line is as far in from the new indentation as it was from the old.
  claim if result is some(shifted) { shifted.bytes == @to.bytes + spaces.bytes[@from.size..] }
  claim if result is some(shifted) and @from == @to { shifted == spaces }

  @to + (try spaces.strip_prefix(@from))
}

// Shifts the items that have arrived in these lists.
fn Batch.shift_items(edit self, lists: [LandedList<K>]) {
  claim if (old self).only_puts_spaces() { @only_puts_spaces() }

  var item = @tree.root()
  for list in lists {
    for (index, shift) in list.plan.shifts {
      item = item.seek(list.position_after(index))
      @shift_item(item, shift, list.plan.space)
    }
  }
}

// Only enters the branches that have a break.
fn Batch.shift_item(edit self, item: Cursor<K>, shift: Shift, space: K) {
  claim if (old self).only_puts_spaces() { @only_puts_spaces() }

  var upcoming: Cursor<K>? = item
  while upcoming.take() is some(cursor) {
    if cursor.node.has_line_break() {
      upcoming = cursor.child(0)
      if cursor.margin_after(item.end()) is some(margin) { @shift_line(margin, shift, space) }
    }

    if upcoming is none { upcoming = cursor.next_outside(item.depth) }
  }
}

// The spaces that a line begins with.
type Margin<K: Kind> {
  // The token that ends the line before.
  line_break: Cursor<K>,
  tokens: List<Cursor<K>> = [],
}

// Returns the margin of the line after a token's last break. There's none if that line has no text
// before the offset `end`, or may be the rest of a string or a comment.
fn Cursor.margin_after(self, end: Size) -> Margin<K>? {
  if not @node.is_token() or not @node.ends_line() { return none }

  var margin = Margin { line_break: self }, next = try @token_holding(@end())
  while next.start < end and next.node.is_blank() {
    margin.tokens.push(next)
    next = try next.token_holding(next.end())
  }

  is_in_string = margin.tokens.is_empty() and @node.is_visible_code() and not next.node.is_trivia()
  if next.start >= end or next.node.is_break() or is_in_string { none } else { margin }
}

// The margin's first token gets all of the new spaces.
fn Batch.shift_line(edit self, margin: Margin<K>, shift: Shift, space: K) {
  claim if (old self).only_puts_spaces() { @only_puts_spaces() }

  var old_spaces = ""
  for token in margin.tokens { old_spaces.add(token.own_text()) }
  spaces = shift.applied_to(old_spaces) else return

  if margin.tokens.first() is some(first) {
    @replace_space(first, spaces)
    for token in margin.tokens[1..] { @replace_space(token, "") }
  } else {
    // If the line begins with a list, its indentation belongs inside that.
    next = margin.line_break.next_with_token()
    @add_space(next.position, next.start, Node.token(space, spaces), is_placed: false)
  }
}

fn Batch.replace_space(edit self, token: Cursor<K>, text: Str) {
  require token.kind().role() == :space
  claim if (old self).only_puts_spaces() { @only_puts_spaces() }

  spaces: List<Node<K>> = if text.is_empty() { [] } else { [Node.token(token.kind(), text)] }
  @add_splice(token.span(), spaces, is_placed: true)
}

// Returns the outermost node that begins with the token after this one.
fn Cursor.next_with_token(self) -> Cursor<K> {
  var next = self
  loop {
    next = next.next_outside(0) else panic("a line that's shifted has text")
    if next.has_token() { return next }
  }
}
