// A file's last line may have no line break. If that line were moved, or something were moved after
// it, two lines could run together, or a comment could swallow code. So in just those cases,
// `move_with_comments` acts as if the break were there. It's the only text that a batch ever adds
// by itself.

part of syntax

fn Tree.is_open_end(self, offset: Size) -> Bool {
  offset == @node.width() and not @node.ends_line()
}

fn Tree.ends_in_comment(self) -> Bool { @last_token().node.role() == :comment }

// Says whether a node and its trivia end the file, and would own its last line break if it had one.
fn lacks_line_break<K: Kind>(target: Cursor<K>, with_trivia: [Cursor<K>]) -> Bool {
  claim if result {
    with_trivia.last() is some(last)
      and last.end() == target.tree.node.width()
      and not target.tree.node.ends_line()
  }

  span = span_of(with_trivia)
  if span.start == span.end or not target.tree.is_open_end(span.end) { return false }

  starts_line = target.tree.token_at(span.start - 1)?.node.ends_line() else true
  starts_line
    or target.trailing_trivia().any(token => token.node.role() == :comment)
    or (not target.node.is_token() and target.tree.ends_in_comment())
}

// Says whether what's moved after the last line is a line itself, or is code that its comment would
// swallow.
fn needs_own_line<K: Kind>(target: Cursor<K>, moved: [Node<K>]) -> Bool {
  is_line = last_ends_line(moved) else return false
  is_line or (not target.node.is_trivia() and target.tree.ends_in_comment())
}

// Makes a line break like the file's last one, as a space if the file shows what kind that is.
fn Tree.line_break(self) -> Node<K> {
  claim result.is_line_break()

  last_break = @node.width() - @node.green.last_line_width - 1
  kind = if @token_at(last_break) is some(token) and token.node.role() == :space {
    token.kind()
  } else {
    @node.green.space_kind else @layout.space_kind else @last_token().kind()
  }

  Node.token(kind, if @byte_at(last_break - 1) == '\r' { "\r\n" } else { "\n" })
}

// Returns the position at which a Builder would have put the last line's break. That's inside the
// list that holds the line, so that a later batch finds the break among the line's trivia.
fn Tree.place_for_break(self) -> Size {
  var last = @last_token()
  while not last.node.is_trivia() {
    if last.next_sibling() is some(next) {
      // It's empty. A missing part comes before trivia, and an empty token or list after it.
      if next.walk().any(part => part.node.is_token() or @is_list(part.node)) { break }
      last = next
    } else {
      parent = last.parent() else break
      if parent.depth == 0 or @is_list(parent.node) { break }
      last = parent
    }
  }

  last.after().position
}

fn Tree.is_list(self, branch: Node<K>) -> Bool { @layout.list_kinds.has(branch.kind()) }

// Puts a break after all the text of a run of siblings, once the tour has taken `steps` in them.
fn with_break<K: Kind>(nodes: [Node<K>], steps: Size, line_break: Node<K>) -> List<Node<K>> {
  proved require line_break.is_line_break() and steps <= tour_all(nodes).size
  claim is_given_break(nodes, steps, result)

  // The kind of this root makes no difference, since only its children are kept.
  run = Node.branch(line_break.kind(), nodes)
  rebuild(run, [break_splice(line_break, 1 + steps, run.width())]).children()
}

fn break_splice<K: Kind>(line_break: Node<K>, position: Size, offset: Size) -> Splice<K> {
  Splice {
    span: Span { from: position, to: position, start: offset, end: offset },
    nodes: [line_break],
    origin: none,
    break_at: none,
    anchor: :by_index,
    edit_number: 0,
    wants_break: false,
  }
}

fn Tree.last_token(self) -> Cursor<K> {
  @token_at(@node.width() - 1) else panic("a line with no break isn't empty")
}

fn Tree.byte_at(self, offset: Int) -> u8? {
  token = try @token_at(offset)
  (try token.node.token_text()).get(offset - token.start)
}

// Ends the last line before the first of the moves that would run into it.
fn Batch.end_last_line(self, take sorted: List<Splice<K>>) -> List<Splice<K>> {
  proved require every splice in sorted {
    not splice.wants_break or splice.span.is_open_end_of(@tree)
  }

  claim @is_applied_as(old sorted, result)
  claim if are_accounted_for(old sorted) { are_accounted_for(result) }

  if @takes_last_line { return sorted }

  index = sorted.find_where(splice => splice.wants_break) else return sorted

  // The break goes in its own place, unless another edit comes between that and the move.
  (own, arrival) = (@tree.place_for_break(), sorted[index].span.from)
  is_free = (sorted.get(index - 1)?.span.to else 0) <= own <= arrival
  position = if is_free { own } else { arrival }
  sorted.insert(index, break_splice(@tree.line_break(), position, @tree.node.width()))
  sorted
}

// What a batch applies is what it recorded, with at most one more splice. That one only adds a line
// break to a text that has none at its end, and only if a move wants it.
spec fn Batch.is_applied_as(self, recorded: [Splice<K>], applied: [Splice<K>]) -> Bool {
  index = recorded.find_where(splice => splice.wants_break) else return identical(applied, recorded)
  if @takes_last_line { return identical(applied, recorded) }

  added = applied.get(index) else return false
  identical(applied, recorded[..index] + [added] + recorded[index..])
    and added.span.to <= recorded[index].span.from
    and added.span.is_open_end_of(@tree)
    and added.origin is none
    and added.nodes is [only]
    and only.is_line_break()
}

// Says whether `after` is `before` with one more token, which is a line break that ends the text.
spec fn is_given_break<K: Kind>(before: [Node<K>], steps: Int, after: [Node<K>]) -> Bool {
  tour = tour_all(before)
  added = tour_all(after).get(steps) else return false
  steps <= tour.size
    and identical(tour_all(after), tour[..steps] + [added] + tour[steps..])
    and added is :token(_, text)
    and is_break(text)
    and printed_all(after) == printed_all(before) + text
}

spec fn Node.is_line_break(self) -> Bool { @is_token() and is_break(@printed()) }

spec fn is_break(text: [u8]) -> Bool { text == "\n".bytes or text == "\r\n".bytes }

// Says whether this is a slot at the end of a text that doesn't end in a line break.
spec fn Span.is_open_end_of<K: Kind>(self, tree: Tree<K>) -> Bool {
  text = tree.node.printed()
  @from == @to and @start == text.size and @end == text.size and text.last() != '\n'
}
