// A file's last line may have no line break. If that line were moved, or something were moved after
// it, two lines could run together, or a comment could swallow code. So in just those cases,
// `move_with_comments` acts as if the break were there. See added_break.stet for the rest.

part of syntax

fn Tree.is_open_end(self, offset: Size) -> Bool {
  offset == @node.width() and not @node.ends_line()
}

fn Tree.ends_in_comment(self) -> Bool { @last_token().node.role() == :comment }

// Says whether a node and its trivia end the file, and would own its last line break if it had one.
fn lacks_line_break<K: Kind>(target: Cursor<K>, with_trivia: [Cursor<K>]) -> Bool {
  claim if result {
    with_trivia.last() is some(last)
      and last.end() == target.tree.node.width()
      and not target.tree.node.ends_line()
  }

  span = span_of(with_trivia)
  if span.start == span.end or not target.tree.is_open_end(span.end) { return false }

  starts_line = target.tree.token_at(span.start - 1)?.node.ends_line() else true
  starts_line
    or target.trailing_trivia().any(token => token.node.role() == :comment)
    or (not target.node.is_token() and target.tree.ends_in_comment())
}

// Says whether what's moved after the last line is a line itself, or is code that its comment would
// swallow.
fn needs_own_line<K: Kind>(target: Cursor<K>, moved: [Node<K>]) -> Bool {
  is_line = last_ends_line(moved) else return false
  tree = target.tree
  is_line or (not target.node.is_trivia() and not tree.node.ends_line() and tree.ends_in_comment())
}

fn Tree.last_token(self) -> Cursor<K> {
  @token_at(@node.width() - 1) else panic("a line with no break isn't empty")
}

// Returns the break that ends the last line before the first of the moves that would run into it.
fn Batch.last_line_break(self, sorted: [Splice<K>]) -> OwedBreak<K>? {
  spec is_unended = @tree.node.printed().last() != '\n' and not @takes_last_line
  claim if result is some(debt) { sorted.get(debt.index)?.wants_break == true }
  claim if is_unended {
    result?.index == sorted.find_where(splice => splice.wants_break)
  }

  // If the end of the last line has gone, so has its comment. Then only a line needs a break.
  is_open = not @tree.node.ends_line() and not @takes_last_line
  index = try sorted.find_where(splice => {
    splice.wants_break and (is_open or last_ends_line(splice.nodes) == true)
  })

  if not is_open and not @tree.is_left_open(sorted[..index], sorted[index]) { return none }

  // The break goes no further than its own place, unless another edit comes after that.
  (own, arrival) = (@tree.place_for_last_break(), sorted[index].span.from)
  is_free = (sorted.get(index - 1)?.span.to else 0) <= own <= arrival
  OwedBreak {
    token: @tree.break_for_last_line(),
    index,
    limit: if is_free { own } else { arrival },
  }
}

// Says whether a line would run into what the earlier splices make of the end of the text.
fn Tree.is_left_open(self, earlier: [Splice<K>], line: Splice<K>) -> Bool {
  end = line.span
  if not @node.ends_line() {
    // A line that was given a break is the last line's own end, so it's already in place.
    return line.break_at is none
      and leaves_code_open(earlier, @root().code_or_break_before(end.from), end.start)
  }

  // A branch that held the last break may have been replaced by one that has none.
  last = earlier.last_where(splice => splice.span.start < splice.span.end or splice.adds_text())
    else return false

  is_branch = last.span.to - last.span.from > 1
  is_branch and last.span.end == end.start and last_ends_line(last.nodes) == false
}

// Says whether this is a slot at the end of the text.
spec fn Span.is_end_of<K: Kind>(self, tree: Tree<K>) -> Bool {
  @from == @to and @start == tree.node.printed().size and @end == @start
}
