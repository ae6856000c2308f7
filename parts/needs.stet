// The breaks and indentation that the calls on items add. Whether a line has ended depends on what
// any edit has made of the text beside it, so they're added to the tree that the edits give.

part of syntax

// What has to be so at one place among a list's new children.
type Need {
  demand: Demand,
  // For the line that starts there.
  indentation: Text,
}

type Demand =
  // A line starts right here.
  | line_start
  // No more text is on this line. It may be the file's last, and have no break.
  | comment_end
  // No more text is on this line, and it has a break.
  | line_end
  // The line before goes on here, if only spaces follow its code. Otherwise a line starts.
  | same_line

type PlacedNeed<K: Kind> { position: Size, need: Need, line_break: Node<K>, space: K }

// Returns the needs of all these lists, in the order of the text.
fn place_needs<K: Kind>(lists: [LandedList<K>]) -> List<PlacedNeed<K>> {
  var placed = List<PlacedNeed<K>>()
  for list in lists {
    (line_break, space) = (list.plan.line_break, list.plan.space)
    for (index, need) in list.plan.needs {
      placed.push(PlacedNeed { position: list.position_after(index), need, line_break, space })
    }
  }

  placed.sort_by_int(each => each.position)
  placed
}

// Returns a batch that adds what the needs call for.
fn Tree.meet_needs(self, needs: [PlacedNeed<K>]) -> Batch<K> {
  claim result.only_puts_spaces()

  var batch = Batch.new(self), near = @root(), is_pending = false
  for index, placed in needs {
    last = near.token_before(placed.position, node => node.width() > 0)
    near = last else near
    offset = last?.end() else 0
    is_pending = is_pending or placed.need.demand.is_unmet(near, offset)

    // Needs with no text between them are met together, with the indentation of the last.
    next_token = near.token_holding(offset)?.position else @node.steps()
    if needs.get(index + 1) is some(next) and next.position <= next_token { continue }
    is_rejoined = placed.need.demand == :same_line and batch.rejoin_line(last, placed)
    if is_pending and not is_rejoined { batch.start_line(near, last, placed) }
    is_pending = false
  }

  batch
}

fn Demand.is_unmet<K: Kind>(self, near: Cursor<K>, offset: Size) -> Bool {
  match self {
    :line_start | :same_line => true
    :comment_end => near.ahead_of(offset) == :text
    :line_end => near.ahead_of(offset) != :line_break
  }
}

// Makes a line start after the token `last`, or at the start of the text, unless one already does.
fn Batch.start_line(edit self, near: Cursor<K>, last: Cursor<K>?, placed: PlacedNeed<K>) {
  claim if (old self).only_puts_spaces() { @only_puts_spaces() }

  var position = placed.position
  offset = last?.end() else 0
  if last is some(token) and not token.node.ends_line() {
    if token.is_indentation() { return }

    var line_break = placed.line_break
    if token.node.ends_in_return() { line_break = Node.token(line_break.kind(), "\n") }
    break_position = token.place_for_space_break([line_break], position)
    @add_space(break_position, offset, line_break, is_placed: true)
    position = max(position, break_position)
  }

  // An item that begins with a list may hold its own indentation.
  indentation = placed.need.indentation
  if not indentation.is_empty() and near.token_holding(offset)?.node.role() is :code | :comment {
    @add_space(position, offset, Node.token(placed.space, indentation), is_placed: true)
  }
}

// Takes out the spaces right before a list, if they only end the line of the code before them.
fn Batch.rejoin_line(edit self, last: Cursor<K>?, placed: PlacedNeed<K>) -> Bool {
  claim if (old self).only_puts_spaces() { @only_puts_spaces() }

  end = last else return false
  code = end.code_to_rejoin(placed.position) else return false
  is_spaced = code.needs_space_before_list(code.end())
  @add_splice(span_of(end.siblings(code.index + 1, end.index + 1)), [])
  if is_spaced {
    @add_space(end.after().position, end.end(), Node.token(placed.space, " "), is_placed: true)
  }

  true
}

// Returns the code whose line this token ends, if the list that's open at `position` can join it.
fn Cursor.code_to_rejoin(self, position: Size) -> Cursor<K>? {
  if @after().position + 1 != position or @node.role() != :space { return none }

  var code = try @previous_sibling()
  while code.node.is_blank() { code = try code.previous_sibling() }
  if code.node.code_or_break() != :code or code.node.ends_in_comment() { none } else { code }
}

fn Batch.add_space(edit self, position: Size, offset: Size, space: Node<K>, is_placed: Bool) {
  require space.role() == :space
  claim if (old self).only_puts_spaces() { @only_puts_spaces() }

  span = Span { from: position, to: position, start: offset, end: offset }
  @add_splice(span, [space], is_placed: is_placed)
}

fn Cursor.is_indentation(self) -> Bool {
  var token = self
  while token.node.is_blank() {
    token = token.token_holding(token.start - 1) else return true
  }

  token.node.ends_line()
}

spec fn Batch.only_puts_spaces(self) -> Bool {
  every splice in @splices { splice.only_puts_spaces() }
}
