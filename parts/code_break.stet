// In a file that has no spaces, a line break that a batch adds is a token of code. No comment rule
// gives that to a node, so it only moves with its line if that line's branch holds it.

part of syntax

// Returns the break that ends the last ended line of code, if it's what an added one has to copy.
fn Tree.last_code_break(self) -> Cursor<K>? {
  if @space_kind() is not none { return none }

  var token = try @token_at(@node.last_line() - 1)
  while not token.node.is_visible_code()
      and token.code_or_break_before(token.position)?.node.code_or_break() != :code {
    token = try token.token_before(token.position, node => node.has_line_break())
  }

  if token.node.is_break() and not token.node.is_trivia() { token } else { none }
}

// The kind of branch that holds the file's breaks. One that opens a list says nothing of that.
fn Tree.break_holder(self) -> K? {
  token = try @last_code_break()
  if token.next_sibling()?.is_list() == true { none } else { token.parent()?.kind() }
}

// Returns the position for a break of code that ends this token's line, where a space would go at
// `usual`. That's in a branch of the kind `holder`. Or else it's in the innermost that has the
// whole line, or is the child of a list or of the root.
fn Cursor.place_for_code_break(self, holder: K?, usual: Size, limit: Size) -> Size {
  var item_end: Size? = none
  line_start = @line_start(Line {})
  for branch in @ancestors() {
    end = branch.after().position - 1
    if branch.kind() == holder {
      is_next = end <= limit and branch.token_before(end, _ => true)?.position == @position
      return if is_next { end } else { min(end, usual) }
    }

    is_item = branch.start <= line_start or branch.depth == 1 or branch.parent()?.is_list() == true
    if item_end is none and is_item and end < usual { item_end = end }
    if branch.end() > @end() { break }
  }

  item_end else usual
}
