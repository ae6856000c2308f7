// Which node a comment belongs to.
//
// Trivia is stored among the siblings that it lies between, and the tree's rule is asked whose it
// is only when that matters. So after a rewrite, comments belong where a reader would now think.

part of syntax

// All of the trivia between two siblings, or between one and the edge of its parent.
pub data Gap<K: Kind> {
  before: Node<K>?,
  trivia: List<Node<K>>,
  after: Node<K>?,
  // Whether the gap is at the start of the text, or follows a "\n".
  starts_line: Bool,
}

// How many of a gap's first tokens belong to the node before it, and how many of its last tokens to
// the node after. The rest belong to neither, and so do those that are given to a missing node.
pub data Attachment { to_before: Size = 0, to_after: Size = 0 }

// A rule mustn't give away more tokens than its gap has, or the call that asked it panics. One that
// gives a node a line comment should give it the line break too, so that they move together.
pub type CommentRule<K: Kind> = fn(Gap<K>) -> Attachment

fn attach<K: Kind>(rule: fn(Gap<K>) -> Attachment, gap: Gap<K>) -> Attachment {
  attachment = rule(gap)
  if attachment.to_before + attachment.to_after > gap.trivia.size {
    panic("a comment rule gave away more tokens than its gap has")
  }

  attachment
}

// The spaces and comments before this node that belong to it.
pub fn Cursor.leading_trivia(self) -> List<Cursor<K>> {
  claim result.size == @leading_count() and @are_siblings_from(@index - result.size, result)
  claim every token in result { token.node.is_trivia() }

  @siblings(@index - @leading_count(), @index)
}

// The spaces and comments after this node that belong to it.
pub fn Cursor.trailing_trivia(self) -> List<Cursor<K>> {
  claim result.size == @trailing_count() and @are_siblings_from(@index + 1, result)
  claim every token in result { token.node.is_trivia() }

  @siblings(@index + 1, @index + 1 + @trailing_count())
}

// The comments on both sides of this node that belong to it.
pub fn Cursor.comments(self) -> List<Cursor<K>> {
  (@leading_trivia() + @trailing_trivia()).filter(token => token.node.role() == :comment)
}

// This node, along with the trivia that belongs to it.
fn Cursor.with_trivia(self) -> List<Cursor<K>> {
  claim identical(result, @leading_trivia() + [self] + @trailing_trivia())
  claim @are_siblings_from(@index - @leading_count(), result)

  @leading_trivia() + [self] + @trailing_trivia()
}

fn Cursor.span_with_trivia(self) -> Span { span_of(@with_trivia()) }

fn Cursor.leading_count(self) -> Size {
  claim result == 0 or @has_trivia_between(@index - result, @index)
  claim if @above is some(parent) and not @node.is_trivia() {
    result == parent.attachment_at(@gap_start()).to_after
  }

  parent = @above else return 0
  if @node.is_trivia() { return 0 }

  parent.attachment_at(@gap_start()).to_after
}

// Returns the index at which the trivia before this node begins.
fn Cursor.gap_start(self) -> Size {
  claim if @above is some(parent) {
    @has_trivia_between(result, @index)
      and (result == 0 or not parent.node.entries()[result - 1].node.is_trivia())
  }

  parent = @above else return 0
  previous = parent.node.entries()[..@index].find_last_where(child => not child.node.is_trivia())
  (previous else -1) + 1
}

fn Cursor.trailing_count(self) -> Size {
  claim result == 0 or @has_trivia_between(@index + 1, @index + 1 + result)
  claim if @above is some(parent) and not @node.is_trivia() {
    result == parent.attachment_at(@index + 1).to_before
  }

  parent = @above else return 0
  if @node.is_trivia() { 0 } else { parent.attachment_at(@index + 1).to_before }
}

// Asks the rule about the gap that begins at one of this branch's children.
fn Cursor.attachment_at(self, start: Size) -> Attachment {
  spec end = start + result.to_before + result.to_after
  claim end <= @node.entries().size
    and every at in start..end { @node.entries()[at].node.is_trivia() }

  // Most gaps are empty, and finding whether one of those starts a line could climb to the root.
  if @node.entries()[start..].first()?.node.is_trivia() != true { return Attachment {} }

  attach(@tree.layout.rule, @gap_at(start))
}

// Returns the gap that begins at one of this branch's children.
fn Cursor.gap_at(self, start: Size) -> Gap<K> {
  spec end = start + result.trivia.size
  claim end <= @node.entries().size
  claim every at in start..end { @node.entries()[at].node.is_trivia() }
  claim if @node.entries().get(end) is some(next) { not next.node.is_trivia() }

  children = @node.entries()
  var trivia = List<Node<K>>()
  for child in children[start..] {
    if not child.node.is_trivia() { break }
    trivia.push(child.node)
  }

  after = children.get(start + trivia.size)?.node
  Gap { before: children.get(start - 1)?.node, trivia, after, starts_line: @is_line_start(start) }
}

// Says whether a line starts after the first `count` children of this branch.
fn Cursor.is_line_start(self, count: Size) -> Bool {
  var branch = self, end = count
  loop {
    earlier = branch.node.entries()[..end].last_where(child => child.node.width() > 0)
    if earlier is some(child) { return child.node.ends_line() }
    end = branch.index
    branch = branch.parent() else return true
  }
}

fn Cursor.siblings(self, start: Size, end: Size) -> List<Cursor<K>> {
  claim @are_siblings_from(start, result)
    and result.size == if @above is none { 0 } else { end - start }

  parent = @above else return []
  List.filled_by(end - start, index => child_of(parent, start + index))
}

// Whatever the rule is, two nodes never own the same space or comment.
pub proof fn no_trivia_is_shared<K: Kind>(earlier: Cursor<K>, later: Cursor<K>) {
  require identical(earlier.above, later.above), earlier.index < later.index
  require not earlier.node.is_trivia(), not later.node.is_trivia()

  claim earlier.index + earlier.trailing_trivia().size < later.index - later.leading_trivia().size
}

// Says whether the cursors are an unbroken run of this one's siblings, from index `start`.
spec fn Cursor.are_siblings_from(self, start: Int, cursors: [Cursor<K>]) -> Bool {
  every at, cursor in cursors {
    identical(cursor.tree, @tree) and identical(cursor.above, @above) and cursor.index == start + at
  }
}

spec fn Cursor.has_trivia_between(self, start: Int, end: Int) -> Bool {
  parent = @above else return false
  siblings = parent.node.entries()
  0 <= start <= end <= siblings.size and every at in start..end { siblings[at].node.is_trivia() }
}
