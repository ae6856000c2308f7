// In a file that has no spaces, a line break that a batch adds is a token of code. No comment rule
// gives that to a node, so it only moves with its line if that line's branch holds it. See
// added_break.stet for the rest.

part of syntax

// Returns the break that ends the last ended line of code, if it's what an added one has to copy.
fn Tree.last_code_break(self) -> Cursor<K>? {
  if @space_kind() is not none { return none }

  var token = try @token_at(@node.last_line() - 1)
  while not token.node.is_visible_code()
      and token.code_or_break_before(token.position)?.node.code_or_break() != :code {
    token = try token.token_before(token.position, node => node.has_line_break())
  }

  if token.node.is_break() and not token.node.is_trivia() { token } else { none }
}

// Places added breaks as one file's own are placed.
type BreakPlacer<K: Kind> {
  // The kind of branch that holds those, if they're code.
  holder: K?,
}

fn Tree.break_placer(self) -> BreakPlacer<K> {
  token = @last_code_break() else return BreakPlacer { holder: none }

  // A break that opens a list says nothing of where the others are.
  opens_list = token.next_sibling()?.is_list() == true
  BreakPlacer { holder: if opens_list { none } else { token.parent()?.kind() } }
}

// Returns the position for the last of the breaks that follow the token `last`. That's where a
// space would go, unless it's a break of code that ends a line of code. One of those goes in a
// branch of the holder's kind. Or else it's in the innermost that has the whole line, or is the
// child of a list or of the root.
fn BreakPlacer.place(self, last: Cursor<K>, breaks: [Node<K>], limit: Size) -> Size {
  usual = last.place_for_space_break(breaks, limit)
  ends_code = breaks is [only] and not only.is_trivia() and last.node.code_or_break() == :code
  if not ends_code { return usual }

  var item_end: Size? = none
  line_start = last.line_start(Line {})
  for branch in last.ancestors() {
    end = branch.after().position - 1
    if branch.kind() == @holder {
      is_next = end <= limit and branch.token_before(end, _ => true)?.position == last.position
      return if is_next { end } else { min(end, usual) }
    }

    is_item = branch.start <= line_start or branch.depth == 1 or branch.parent()?.is_list() == true
    if item_end is none and is_item and end < usual { item_end = end }
    if branch.end() > last.end() { break }
  }

  item_end else usual
}
