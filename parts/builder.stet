// The builder that a parser drives.

part of syntax

// Builds a tree from the bottom up. A parser cuts tokens off the source, and wraps whatever it has
// emitted since a mark in a branch. It never supplies text, so it can't lose or change any.
pub type Builder<K: Kind> {
  source: Str,
  rule: CommentRule<K>,
  list_kinds: List<K> = [],
  // How much of the source has been emitted.
  pub readonly offset: Size = 0,
  // The nodes that have no parent yet, and the ones among those that aren't trivia.
  pending: List<Node<K>> = [],
  pending_code: List<PendingCode> = [],
  last_serial: Int = 0,
  cache: TokenCache<K> = TokenCache {},
}
  claim @offset <= @source.size and printed_all(@pending) == @source.bytes[..@offset]

// No two have the same serial, so a mark can tell whether the node before it is still pending.
type PendingCode { index: Size, serial: Int }

// A place where a branch may begin. A mark can be used any number of times, or not at all, until
// the code before it is wrapped.
pub type Mark { code_count: Size, serial: Int }

// A mistake in the parser. Each case holds the builder's offset.
pub type BuildError = bad_token_size(Size) | stale_mark(Size) | unread_source(Size)

BuildError is Shown {
  fn text(self) -> Text {
    match self {
      :bad_token_size(at) => "the token at byte {at} doesn't end between two characters"
      :stale_mark(at) => "at byte {at}, a mark is inside a branch that was already wrapped"
      :unread_source(at) => "the source from byte {at} on wasn't emitted"
    }
  }
}

// The rule says which node each comment belongs to, in the tree and in all of its rewrites.
pub fn Builder.new(source: Str, take rule: CommentRule<K> = by_lines) -> Builder<K> {
  claim result.whole_source() == source.bytes

  Builder { source, rule }
}

// The source that hasn't been emitted yet.
pub fn Builder.rest(self) -> Str { @source[@offset..] }

// Emits the next `size` bytes of the source as a token. A space is cut after each "\n", so that a
// line's ending and the next line's indentation can belong to different nodes.
pub fn Builder.token(edit self, kind: K, size: Int) fails BuildError {
  claim @whole_source() == (old self).whole_source()
  claim fails == ((old self).rest().slice(0, size) is none)
  claim if succeeds { @offset == old @offset + size } else { identical(self, old self) }
  claim every mark: Mark {
    if (old self).accepts(mark) { @accepts(mark) }
  }

  text = @source[@offset..].slice(0, size) else fail :bad_token_size(@offset)
  if kind.role() == :code {
    @last_serial += 1
    @pending_code.push(PendingCode { index: @pending.size, serial: @last_serial })
  }

  if kind.role() == :space {
    push_lines(edit @pending, text, line => @cache.token(kind, line))
  } else {
    @pending.push(@cache.token(kind, text))
  }

  @offset += size
}

// Cuts a space after each "\n", and pushes the token that `make` gives for each piece.
fn push_lines<K: Kind>(edit nodes: List<Node<K>>, text: Str, make: fn(Str) -> Node<K>) {
  claim printed_all(nodes) == printed_all(old nodes) + text.bytes
  claim nodes.size >= old nodes.size and are_lines(nodes[old nodes.size..])

  var start = 0
  while start < text.size {
    invariant every index in old nodes.size..nodes.size {
      nodes[index].printed().last() == '\n' or (index == nodes.size - 1 and start == text.size)
    }

    end = start + first_line_size(text[start..])
    nodes.push(make(text[start..end]))
    start = end
  }
}

// This counts the line's break.
fn first_line_size(text: Str) -> Size {
  claim result == text.size or (0 < result < text.size and text[result - 1] == '\n')
  claim every at in 0..result - 1 { text[at] != '\n' }

  if text.bytes.find('\n') is some(at) { at + 1 } else { text.size }
}

// Marks the place after the last code that was emitted. So it makes no difference whether the
// trivia after that has been emitted yet.
pub fn Builder.mark(self) -> Mark {
  claim @accepts(result)

  Mark { code_count: @pending_code.size, serial: @pending_code.last()?.serial else 0 }
}

// Wraps what was emitted since the mark in a branch. Trivia at either end stays outside, so that
// replacing the branch won't disturb it. With no code to wrap, this leaves an empty branch right
// after the last code, which can stand for something that's missing. If another branch then begins
// with it, it's moved up to that branch's first real code, past the trivia between them.
pub fn Builder.wrap(edit self, mark: Mark, kind: K) fails BuildError {
  claim @whole_source() == (old self).whole_source() and @offset == old @offset
  claim fails == not (old self).accepts(mark)
  claim if succeeds { @accepts(mark) and @ends_in_branch(kind) } else { identical(self, old self) }

  (start, end) = @code_since(mark)
  @wrap_range(mark, kind, :wrap, @begin_branch(start, @first_real_code(start, end), 0), end)
}

// Like `wrap`, for a list with no brackets of its own, such as a section's entries or an indented
// block. The trivia that belongs to its first and last items goes inside it, where they can own it.
// So emit the trivia that follows the list before you call this.
pub fn Builder.wrap_list(edit self, mark: Mark, kind: K) fails BuildError {
  claim @whole_source() == (old self).whole_source() and @offset == old @offset
  claim fails == not (old self).accepts(mark)
  claim if succeeds { @accepts(mark) and @ends_in_branch(kind) } else { identical(self, old self) }

  (start, end) = @code_since(mark)
  @list_kinds.push_unique(kind)
  trailing = @attachment(end, @pending.size).to_before
  if start == end {
    // An empty list goes where its first item would, after what belongs to the code before it.
    @wrap_range(mark, kind, :wrap_list, end + trailing, end + trailing)
  } else {
    (from, first) = (@end_of_code(mark.code_count), @first_real_code(start, end))
    leading = @attachment(from, first).to_after
    @wrap_range(mark, kind, :wrap_list, @begin_branch(from, first, leading), end + trailing)
  }
}

// Passes over the empty branches at the start of a range, but never over its last node.
fn Builder.first_real_code(self, start: Size, end: Size) -> Size {
  found = @pending[start..end].find_where(node => not node.is_trivia() and not node.is_absent())
  if found is some(index) { start + index } else { max(start, end - 1) }
}

fn Node.is_absent(self) -> Bool { not @is_token() and @width() == 0 }

// Returns where a branch begins if it holds the `leading` trivia before `first`. Any empty branches
// from `from` on are moved there, or they'd draw the trivia of earlier code into the branch.
fn Builder.begin_branch(edit self, from: Size, first: Size, leading: Size) -> Size {
  claim identical(self, Builder { ..old self, pending: @pending })

  if not @pending[from..first].any(node => node.is_absent()) { return first - leading }

  (absent, rest) = split_absent(@pending[from..first])
  outside = rest.size - leading
  following = @pending.split_off(first)
  @pending.truncate(from)
  @pending += rest[..outside] + absent + rest[outside..] + following
  from + outside
}

fn split_absent<K: Kind>(nodes: [Node<K>]) -> (List<Node<K>>, List<Node<K>>) {
  claim printed_all(result.0).is_empty() and printed_all(result.1) == printed_all(nodes)

  (nodes.filter(node => node.is_absent()), nodes.filter(node => not node.is_absent()))
}

// Asks the rule about the trivia in a range of pending nodes, if there's any.
fn Builder.attachment(self, start: Size, end: Size) -> Attachment {
  trivia = @pending[start..end].filter(node => node.is_trivia())
  if trivia.is_empty() { return Attachment {} }

  gap = Gap {
    before: @pending.get(start - 1),
    trivia,
    after: @pending.get(end),
    starts_line: last_ends_line(@pending[..start]) else true,
  }

  attach(@rule, gap)
}

// Returns the range of pending nodes from the first code after the mark to the last.
fn Builder.code_since(self, mark: Mark) -> (Size, Size) fails BuildError {
  is_usable = mark.code_count == 0 or @pending_code.get(mark.code_count - 1)?.serial == mark.serial
  if not is_usable { fail :stale_mark(@offset) }

  end = @end_of_code(@pending_code.size)
  (@pending_code.get(mark.code_count)?.index else end, end)
}

// Returns the index in `pending` that follows the first `count` nodes of code.
fn Builder.end_of_code(self, count: Size) -> Size {
  if count == 0 { 0 } else { @pending_code[count - 1].index + 1 }
}

fn Builder.wrap_range(edit self, mark: Mark, kind: K, maker: Maker, start: Size, end: Size) {
  claim @whole_source() == (old self).whole_source() and @offset == old @offset
  claim @ends_in_branch(kind)
  claim if (old self).accepts(mark) { @accepts(mark) }

  gather(edit @pending, kind, maker, start, end)
  @last_serial += 1
  @pending_code.truncate(mark.code_count)
  @pending_code.push(PendingCode { index: start, serial: @last_serial })
}

// Replaces a range of nodes with one branch that holds them.
fn gather<K: Kind>(edit nodes: List<Node<K>>, kind: K, maker: Maker, start: Size, end: Size) {
  require start <= end <= nodes.size
  claim printed_all(nodes) == printed_all(old nodes)
  claim start < nodes.size and nodes[start].kind() == kind and not nodes[start].is_token()
  claim identical(nodes, (old nodes)[..start] + [nodes[start]] + (old nodes)[end..])
  claim identical(
    nodes[start].tour(),
    [:enter(kind)] + tour_all((old nodes)[start..end]) + [:leave],
  )

  spec before = nodes[..start]
  spec inside = nodes[start..end]
  spec after = nodes[end..]
  branch = branch_of(kind, maker, nodes[start..end])
  prove identical(nodes, before + inside + after)
  nodes.remove_range(start, end)
  nodes.insert(start, branch)
}

// Wraps everything in a root. It fails if any of the source is left, so emit what you can't parse
// as tokens of an error kind.
pub fn Builder.finish(self, kind: K) -> Tree<K> fails BuildError {
  claim fails == (@offset < @whole_source().size)
  claim if succeeds { result.root_node().printed() == @whole_source() }

  if @offset < @source.size { fail :unread_source(@offset) }
  Tree.new(branch_of(kind, :wrap, @pending), @rule, @list_kinds)
}

pub spec fn Builder.whole_source(self) -> [u8] { @source.bytes }

// Says whether the code before a mark is still unwrapped.
pub spec fn Builder.accepts(self, mark: Mark) -> Bool {
  mark.code_count == 0
    or (@pending_code.get(mark.code_count - 1) is some(code) and code.serial == mark.serial)
}

// Says whether the last code that was emitted is a branch of this kind.
pub spec fn Builder.ends_in_branch(self, kind: K) -> Bool {
  code = @pending_code.last() else return false
  @pending.get(code.index) is some(node) and node.kind() == kind and not node.is_token()
}
