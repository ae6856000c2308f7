// The line breaks that a batch adds, so that a call with `comments` in its name never runs two
// lines together.
//
// When. There are two causes, and each has a file that says just when it applies.
//   - A node takes its line's break away, and earlier code stays there (shared_line.stet).
//   - The last line has no break, and it's moved or something is moved after it (last_line.stet).
// A last line that's moved is given its break at once, and takes it along. Any other break depends
// on the rest of the batch, so the call only notes it in its splice. `apply` then works out which
// are owed, and adds them to the tree that the edits gave.
//
// What. It's "\n" or "\r\n" like the break that was taken away, or else like the file's last. It's
// a space if the file shows what kind that is, and otherwise a token of code.
//
// Where. A later batch only finds a break among its line's trivia if it's where a Builder would
// have put it, which may be inside a list. One that's code has to be inside the branch that it ends
// (code_break.stet).
//
// The calls on items decide on their own breaks (needs.stet), but make and place them by this file.

part of syntax

// A break that has to come right before the text of the sorted splice at `index`. `limit` is a
// position on the old tour that has the same offset, and isn't inside or before an earlier splice.
type OwedBreak<K: Kind> { token: Node<K>, index: Size, limit: Size }
  claim @token.is_newline()

fn Batch.owed_breaks(self, sorted: [Splice<K>]) -> List<OwedBreak<K>> {
  proved require every splice in sorted { splice.may_be_in(@tree) }
  claim every debt in result {
    sorted.get(debt.index) is some(splice) and not splice.is_exact()
  }

  claim result.size <= sorted.count(splice => splice.break_left is not none) + 1
  claim if @last_line_break(sorted) is some(debt) { identical(result.last(), some(debt)) }

  var owed = @shared_line_breaks(sorted)
  if @last_line_break(sorted) is some(debt) { owed.push(debt) }
  owed
}

// Makes a break for a line that ends in a token of this kind, as a space if the file shows what
// kind that is.
fn Tree.break_like(self, kind: K, is_crlf: Bool) -> Node<K> {
  claim result.is_newline()

  space_kind = if kind.role() == :space { kind } else { @space_kind() else kind }
  Node.token(space_kind, if is_crlf { "\r\n" } else { "\n" })
}

fn Tree.space_kind(self) -> K? { @node.green.space_kind else @layout.space_kind }

// What the file's last break is like. It only has a kind if it's a space.
type LastBreak<K: Kind> { kind: K?, is_crlf: Bool }

fn Tree.last_break(self) -> LastBreak<K> {
  offset = @node.last_line() - 1
  token = @token_at(offset) else return LastBreak { kind: none, is_crlf: false }
  kind = if token.node.role() == :space { token.kind() } else { none }
  LastBreak { kind, is_crlf: token.byte_at(offset - 1) == '\r' }
}

// Makes the break that the last line lacks.
fn Tree.break_for_last_line(self) -> Node<K> {
  claim result.is_newline()

  last_break = @last_break()
  if last_break.kind is some(kind) { return @break_like(kind, last_break.is_crlf) }

  last = @last_token()
  model = if last.node.is_trivia() { last } else { @last_code_break() else last }
  @break_like(model.kind(), last_break.is_crlf)
}

// Returns the position at which a Builder would have put that break. If the line ends in trivia,
// its branch evidently holds that, whether or not it's known to be a list.
fn Tree.place_for_last_break(self) -> Size {
  last = @last_token()
  limit = if last.node.is_trivia() { last.after().position } else { @node.steps() }
  @break_placer().place(last, [@break_for_last_line()], limit)
}

// Turns breaks that are owed, in order, into splices of `edited`. That's what the edits made of
// this tree.
fn Tree.place_breaks(
  self,
  edits: [Splice<K>],
  owed: [OwedBreak<K>],
  edited: Tree<K>,
) -> List<Splice<K>> {
  claim are_paid_by(owed, edits, result)

  if owed.is_empty() { return [] }

  placer = @break_placer()
  var breaks = List<Splice<K>>(), in_a_row = List<Node<K>>(), near = edited.root()
  var done = 0, steps_gained = 0, bytes_gained = 0
  for debt in owed {
    invariant 0 <= done <= edits.size and bytes_gained == growth(edits[..done])

    steps_gained += edits[done..debt.index].sum(splice => splice.steps_gained())
    bytes_gained += bytes_gained_by(edits[done..debt.index])
    done = debt.index
    offset = edits[done].span.start + bytes_gained
    if breaks.last()?.span.start != offset { in_a_row.clear() }
    in_a_row.push(debt.token)

    var position = debt.limit + steps_gained
    if near.token_before(position, node => node.width() > 0) is some(last) {
      position = placer.place(last, in_a_row, position)
      near = last
    } else if edited.node.entries().first_where(child => child.node.width() > 0) is some(first) {
      // It's a blank first line, which is nobody's.
      position = first.position
    }

    // Whatever the rule says of breaks in a row, they have to stay in order.
    position = max(position, breaks.last()?.span.to else 0)
    breaks.push(break_splice(debt.token, position, offset))
  }

  breaks
}

fn bytes_gained_by<K: Kind>(splices: [Splice<K>]) -> Int {
  claim result == growth(splices)

  var gained = 0
  for splice in splices {
    proof widths_add_up(splice.nodes)
    gained += splice.nodes.sum(node => node.width()) - (splice.span.end - splice.span.start)
  }

  gained
}

// Returns the position at which a Builder would have put the last of the breaks that follow this
// token, if they're spaces. It goes no further than `limit`, unless that would leave it with a list
// that has no claim to it.
fn Cursor.place_for_space_break(self, breaks: [Node<K>], limit: Size) -> Size {
  // A comment that's left without the break could swallow what's moved to the end of its list.
  is_tied = @node.is_trivia() and not @node.ends_line() and breaks.size == 1
  var last = self, is_past_list = false
  while last.parent() is some(parent) {
    next = last.next_sibling()
    if next is none and parent.depth == 0 { break }

    // A missing part comes before trivia, and an empty token after it.
    if next is some(part) and part.has_token() { break }

    is_at_list = if next is some(part) { part.has_list() } else { parent.is_list() }
    if is_at_list {
      if is_tied or last.would_keep(breaks) { break }
      is_past_list = true
    }

    last_passed = next else parent
    if not is_past_list and last_passed.after().position > limit { break }
    last = last_passed
  }

  last.after().position
}

// Asks the rule, as `wrap_list` would, whether breaks after this node belong to earlier code.
fn Cursor.would_keep(self, breaks: [Node<K>]) -> Bool {
  parent = @above else return false
  var gap = parent.gap_at(if @node.is_trivia() { @gap_start() } else { @index + 1 })
  gap.trivia.extend(breaks)
  gap.after = none
  attach(@tree.layout.rule, gap).to_before == gap.trivia.size
}

fn break_splice<K: Kind>(line_break: Node<K>, position: Size, offset: Size) -> Splice<K> {
  Splice {
    span: Span { from: position, to: position, start: offset, end: offset },
    nodes: [line_break],
    origin: none,
    break_at: none,
    anchor: :by_index,
    edit_number: 0,
    wants_break: false,
    break_left: none,
    is_placed: true,
  }
}

// Puts a break after all the text of a run of siblings, once the tour has taken `steps` in them.
fn with_break<K: Kind>(nodes: [Node<K>], steps: Size, line_break: Node<K>) -> List<Node<K>> {
  proved require line_break.is_newline() and steps <= tour_all(nodes).size
  claim is_given_break(nodes, steps, result)

  // The kind of this root makes no difference, since only its children are kept.
  run = branch_of(line_break.kind(), :wrap, nodes)
  rebuild(run, [break_splice(line_break, 1 + steps, run.width())]).children()
}

// Says whether the splices add just the breaks that are owed, each at its own place in the text.
spec fn are_paid_by<K: Kind>(
  owed: [OwedBreak<K>],
  edits: [Splice<K>],
  breaks: [Splice<K>],
) -> Bool {
  breaks.size == owed.size and every at, debt in owed {
    breaks[at].only_adds_break()
      and identical(breaks[at].nodes, [debt.token])
      and debt.index < edits.size
      and breaks[at].span.start == edits[debt.index].span.start + growth(edits[..debt.index])
  }
}

// How many bytes longer the splices make the text.
spec fn growth<K: Kind>(splices: [Splice<K>]) -> Int {
  splices.sum(splice => printed_all(splice.nodes).size - (splice.span.end - splice.span.start))
}

spec fn Splice.only_adds_break(self) -> Bool {
  @span.from == @span.to
    and @span.start == @span.end
    and @origin is none
    and @nodes is [only]
    and only.is_newline()
}

// Says whether `after` is `before` with one more token, which is a line break that ends the text.
spec fn is_given_break<K: Kind>(before: [Node<K>], steps: Int, after: [Node<K>]) -> Bool {
  tour = tour_all(before)
  added = tour_all(after).get(steps) else return false
  steps <= tour.size
    and identical(tour_all(after), tour[..steps] + [added] + tour[steps..])
    and added is :token(_, text)
    and is_newline_text(text)
    and printed_all(after) == printed_all(before) + text
}
