// Where a line break that a batch adds goes in the tree. A later batch only finds it among a line's
// trivia if it's where a Builder would have put it. Any edit may have changed the end of that line,
// so the edits are made first, and the breaks are added to the tree that they give.

part of syntax

// A break that has to come right before the text of the sorted splice at `index`. `limit` is a
// position on the old tour that has the same offset, and isn't inside or before an earlier splice.
type OwedBreak<K: Kind> { token: Node<K>, index: Size, limit: Size }
  claim @token.is_newline()

fn Batch.owed_breaks(self, sorted: [Splice<K>]) -> List<OwedBreak<K>> {
  proved require every splice in sorted { splice.may_be_in(@tree) }
  claim every debt in result {
    sorted.get(debt.index) is some(splice) and not splice.is_exact()
  }

  claim result.size <= sorted.count(splice => splice.break_left is not none) + 1
  claim if @last_line_break(sorted) is some(debt) { identical(result.last(), some(debt)) }

  var owed = @shared_line_breaks(sorted)
  if @last_line_break(sorted) is some(debt) { owed.push(debt) }
  owed
}

// What the file's last break is like. It only has a kind if it's a space.
type LastBreak<K: Kind> { kind: K?, is_crlf: Bool }

fn Tree.last_break(self) -> LastBreak<K> {
  offset = @node.last_line() - 1
  is_space = @token_at(offset)?.node.role() == :space
  kind = if is_space { @token_at(offset)?.kind() } else { none }
  LastBreak { kind, is_crlf: @root().byte_at(offset - 1) == '\r' }
}

// Makes a break for a line that ends in a token of this kind, as a space if the file shows what
// kind that is.
fn Tree.break_like(self, kind: K, is_crlf: Bool) -> Node<K> {
  claim result.is_newline()

  space_kind = if kind.role() == :space { kind } else { @space_kind() else kind }
  Node.token(space_kind, if is_crlf { "\r\n" } else { "\n" })
}

fn Tree.space_kind(self) -> K? { @node.green.space_kind else @layout.space_kind }

// Turns breaks that are owed, in order, into splices of the tree that the edits gave. `holder` is
// as in code_break.stet.
fn Tree.place_breaks(
  self,
  edits: [Splice<K>],
  owed: [OwedBreak<K>],
  holder: K?,
) -> List<Splice<K>> {
  claim are_paid_by(owed, edits, result)

  var breaks = List<Splice<K>>(), in_a_row = List<Node<K>>(), near = @root()
  var done = 0, steps_gained = 0, bytes_gained = 0
  for debt in owed {
    invariant 0 <= done <= edits.size and bytes_gained == growth(edits[..done])

    steps_gained += edits[done..debt.index].sum(splice => splice.steps_gained())
    bytes_gained += bytes_gained_by(edits[done..debt.index])
    done = debt.index
    offset = edits[done].span.start + bytes_gained
    if breaks.last()?.span.start != offset { in_a_row.clear() }
    in_a_row.push(debt.token)

    var position = debt.limit + steps_gained
    if near.token_before(position, node => node.width() > 0) is some(last) {
      position = last.place_for_break(in_a_row, position, holder)
      near = last
    } else if @node.entries().first_where(child => child.node.width() > 0) is some(first) {
      // It's a blank first line, which is nobody's.
      position = first.position
    }

    // Whatever the rule says of breaks in a row, they have to stay in order.
    position = max(position, breaks.last()?.span.to else 0)
    breaks.push(break_splice(debt.token, position, offset))
  }

  breaks
}

fn Splice.steps_gained(self) -> Int { @nodes.sum(node => node.steps()) - (@span.to - @span.from) }

fn bytes_gained_by<K: Kind>(splices: [Splice<K>]) -> Int {
  claim result == growth(splices)

  var gained = 0
  for splice in splices {
    proof widths_add_up(splice.nodes)
    gained += splice.nodes.sum(node => node.width()) - (splice.span.end - splice.span.start)
  }

  gained
}

// Returns the position at which a Builder would have put the last of the breaks that follow this
// token. It goes no further than `limit`, unless that would leave it with a list that has no claim
// to it.
fn Cursor.place_for_break(self, breaks: [Node<K>], limit: Size, holder: K? = none) -> Size {
  // A comment that's left without the break could swallow what's moved to the end of its list.
  is_tied = @node.is_trivia() and not @node.ends_line() and breaks.size == 1
  var last = self, is_past_list = false
  while last.parent() is some(parent) {
    next = last.next_sibling()
    if next is none and parent.depth == 0 { break }

    // A missing part comes before trivia, and an empty token after it.
    if next is some(part) and part.has_token() { break }

    is_at_list = if next is some(part) { part.has_list() } else { parent.is_list() }
    if is_at_list {
      if is_tied or last.would_keep(breaks) { break }
      is_past_list = true
    }

    last_passed = next else parent
    if not is_past_list and last_passed.after().position > limit { break }
    last = last_passed
  }

  usual = last.after().position
  ends_code = breaks is [only] and not only.is_trivia() and @node.code_or_break() == :code
  if ends_code { @place_for_code_break(holder, usual, limit) } else { usual }
}

fn Cursor.has_list(self) -> Bool { @walk().any(part => part.is_list()) }

fn Cursor.has_token(self) -> Bool {
  @node.width() > 0 or @walk().any(part => part.node.is_token())
}

// Asks the rule, as `wrap_list` would, whether breaks after this node belong to earlier code.
fn Cursor.would_keep(self, breaks: [Node<K>]) -> Bool {
  parent = @above else return false
  var gap = parent.gap_at(if @node.is_trivia() { @gap_start() } else { @index + 1 })
  gap.trivia.extend(breaks)
  gap.after = none
  attach(@tree.layout.rule, gap).to_before == gap.trivia.size
}

fn break_splice<K: Kind>(line_break: Node<K>, position: Size, offset: Size) -> Splice<K> {
  Splice {
    span: Span { from: position, to: position, start: offset, end: offset },
    nodes: [line_break],
    origin: none,
    break_at: none,
    anchor: :by_index,
    edit_number: 0,
    wants_break: false,
    break_left: none,
    is_placed: true,
  }
}

// Says whether the splices add just the breaks that are owed, each at its own place in the text.
spec fn are_paid_by<K: Kind>(
  owed: [OwedBreak<K>],
  edits: [Splice<K>],
  breaks: [Splice<K>],
) -> Bool {
  breaks.size == owed.size and every at, debt in owed {
    breaks[at].only_adds_break()
      and identical(breaks[at].nodes, [debt.token])
      and debt.index < edits.size
      and breaks[at].span.start == edits[debt.index].span.start + growth(edits[..debt.index])
  }
}

// How many bytes longer the splices make the text.
spec fn growth<K: Kind>(splices: [Splice<K>]) -> Int {
  splices.sum(splice => printed_all(splice.nodes).size - (splice.span.end - splice.span.start))
}

spec fn Splice.only_adds_break(self) -> Bool {
  @span.from == @span.to
    and @span.start == @span.end
    and @origin is none
    and @nodes is [only]
    and only.is_newline()
}
