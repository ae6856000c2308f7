// A node that's removed or moved with its comments takes its line's break along. If other code
// stays on that line, the next line would be joined to it. So the node leaves a break behind. See
// added_break.stet for the rest.

part of syntax

// Returns a break like the first in a run of siblings, if the run ends a line that code began.
fn break_left_by<K: Kind>(run: [Cursor<K>]) -> Node<K>? {
  claim if result is some(line_break) {
    line_break.is_newline() and run.any(cursor => cursor.node.printed().has('\n'))
  }

  last = try run.last_where(cursor => cursor.node.code_or_break() != :neither)
  if last.node.code_or_break() != :line_break { return none }
  if run[0].code_or_break_before(run[0].position)?.node.code_or_break() != :code { return none }

  var token = run.first_where(cursor => cursor.node.has_line_break()) else panic("it ends in one")
  while token.node.entries().find_where(child => child.node.has_line_break()) is some(index) {
    token = child_of(Frozen.of(token), index)
  }

  token.tree.break_like(token.kind(), is_crlf: token.first_break_is_crlf(run[0].start))
}

// Says whether this token's first "\n" follows a "\r" that's no earlier than `start`.
fn Cursor.first_break_is_crlf(self, start: Size) -> Bool {
  (line, _) = (@node.token_text() else panic("it's a token")).cut('\n')
  if not line.is_empty() or @start == start { return line.ends_with("\r") }

  previous = @token_before(@position, node => node.width() > 0) else panic("there's text before it")
  previous.text().ends_with("\r")
}

fn Cursor.code_or_break_before(self, position: Size) -> Cursor<K>? {
  @token_before(position, node => node.code_or_break() != :neither)
}

// Returns the breaks that are left behind, now that all of the batch's edits are known.
fn Batch.shared_line_breaks(self, sorted: [Splice<K>]) -> List<OwedBreak<K>> {
  proved require every splice in sorted { splice.may_be_in(@tree) }
  claim result.size <= sorted.count(splice => splice.break_left is not none)
  claim every debt in result {
    identical(sorted.get(debt.index)?.break_left, some(debt.token))
  }

  var owed = List<OwedBreak<K>>(), near = @tree.root()
  for index, splice in sorted {
    token = splice.break_left else continue
    near = near.code_or_break_before(splice.span.from) else panic("the line is shared")
    if not is_put_back(splice, sorted[index + 1..])
        and leaves_code_open(sorted[..index], near, splice.span.start) {
      owed.push(OwedBreak { token, index, limit: splice.span.from })
    }
  }

  owed
}

// Says whether the first text that follows a removal is its own, in a move to where it already is.
fn is_put_back<K: Kind>(removal: Splice<K>, later: [Splice<K>]) -> Bool {
  end = removal.span.end
  next =
    later.first_where(splice => splice.span.start > end or splice.adds_text()) else return false
  next.span.start == end and next.edit_number == removal.edit_number
}

// Says whether the splices leave code on the line that goes up to `end`, and don't end it right
// there. `nearest` is the last code or break before `end`. Code that's replaced, or only moves
// along the line, is left on it. Code that comes from elsewhere doesn't count.
fn leaves_code_open<K: Kind>(splices: [Splice<K>], nearest: Cursor<K>?, end: Size) -> Bool {
  // The splices are met from the last. The new text has nothing between `empty_from` and `end`.
  var last = nearest, empty_from: Size? = end
  var departed = Set<Size>(), arrived = Set<Size>()
  for splice in reverse splices {
    if last is some(token) and splice.span.to <= token.position { break }

    (comes_last, is_touching) = (last_code_or_break(splice.nodes), empty_from == splice.span.end)
    if is_touching and comes_last == :line_break { return false }
    empty_from = if is_touching and not splice.adds_text() { splice.span.start } else { none }
    if comes_last == :code { arrived.add(splice.edit_number) }

    token = last else continue
    if token.position < splice.span.from { continue }
    if token.node.code_or_break() == :line_break or not splice.nodes.is_empty() { break }
    departed.add(splice.edit_number)
    last = token.code_or_break_before(splice.span.from)
  }

  last?.node.code_or_break() == :code or departed.has_any(arrived)
}
