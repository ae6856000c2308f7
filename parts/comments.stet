// Which node a comment belongs to.
//
// Trivia is stored among the siblings that it lies between, and the tree's rule is asked whose it
// is only when that matters. So after a rewrite, comments belong where a reader would now think.

part of syntax

// All of the trivia between two siblings, or between one and the edge of its parent.
pub data Gap<K: Kind> {
  before: Node<K>?,
  trivia: List<Node<K>>,
  after: Node<K>?,
  // Whether the gap is at the start of the text, or follows a "\n".
  starts_line: Bool,
}

// How many of a gap's first tokens belong to the node before it, and how many of its last tokens to
// the node after. The rest belong to neither, and so do those that are given to a missing node.
pub data Attachment { to_before: Size = 0, to_after: Size = 0 }

// A rule mustn't give away more tokens than its gap has, or the call that asked it panics. One that
// gives a node a line comment should give it the line break too, so that they move together.
pub type CommentRule<K: Kind> = fn(Gap<K>) -> Attachment

fn attach<K: Kind>(rule: fn(Gap<K>) -> Attachment, gap: Gap<K>) -> Attachment {
  if gap.trivia.is_empty() { return Attachment {} }

  attachment = rule(gap)
  if attachment.to_before + attachment.to_after > gap.trivia.size {
    panic("a comment rule gave away more tokens than its gap has")
  }

  attachment
}

// The spaces and comments before this node that belong to it.
pub fn Cursor.leading_trivia(self) -> List<Cursor<K>> {
  @siblings(@index - @leading_count(), @index)
}

// The spaces and comments after this node that belong to it.
pub fn Cursor.trailing_trivia(self) -> List<Cursor<K>> {
  @siblings(@index + 1, @index + 1 + @trailing_count())
}

// The comments on both sides of this node that belong to it.
pub fn Cursor.comments(self) -> List<Cursor<K>> {
  (@leading_trivia() + @trailing_trivia()).filter(token => token.node.role() == :comment)
}

// This node, along with the trivia that belongs to it.
fn Cursor.with_trivia(self) -> List<Cursor<K>> { @leading_trivia() + [self] + @trailing_trivia() }

fn Cursor.span_with_trivia(self) -> Span { span_of(@with_trivia()) }

fn Cursor.leading_count(self) -> Size {
  parent = @above else return 0
  if @node.is_trivia() { return 0 }

  previous = parent.node.entries()[..@index].find_last_where(child => not child.node.is_trivia())
  attach(@tree.rule.value, parent.gap_at((previous else -1) + 1)).to_after
}

fn Cursor.trailing_count(self) -> Size {
  parent = @above else return 0
  if @node.is_trivia() {
    0
  } else {
    attach(@tree.rule.value, parent.gap_at(@index + 1)).to_before
  }
}

// Returns the gap that begins at one of this branch's children.
fn Cursor.gap_at(self, start: Size) -> Gap<K> {
  children = @node.entries()
  var trivia = List<Node<K>>()
  for child in children[start..] {
    if not child.node.is_trivia() { break }
    trivia.push(child.node)
  }

  after = children.get(start + trivia.size)?.node
  Gap { before: children.get(start - 1)?.node, trivia, after, starts_line: @is_line_start(start) }
}

// Says whether a line starts after the first `count` children of this branch.
fn Cursor.is_line_start(self, count: Size) -> Bool {
  var branch = self, end = count
  loop {
    earlier = branch.node.entries()[..end].last_where(child => child.node.width() > 0)
    if earlier is some(child) { return child.node.ends_line() }
    end = branch.index
    branch = branch.parent() else return true
  }
}

fn Cursor.siblings(self, start: Size, end: Size) -> List<Cursor<K>> {
  parent = @above else return []
  List.filled_by(end - start, index => child_of(parent, start + index))
}
