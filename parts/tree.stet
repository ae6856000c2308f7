// One version of a whole file.

part of syntax

// A tree never changes, and a copy shares all of its memory.
pub type Tree<K: Kind> { node: Node<K>, layout: Frozen<Layout<K>> }

// What a tree and all of its rewrites know about where trivia belongs.
type Layout<K: Kind> {
  rule: CommentRule<K>,
  lists: KnownLists<K>,
  // The kind of the first version's last space, in case a batch removes them all.
  space_kind: K?,
}

// Makes a tree of nodes that you put together by hand. To parse text, use a Builder.
//
// `list_kinds` are the kinds that a parser would give to `wrap_list`. If one is left out, and isn't
// described to a batch either, a line break that the batch adds can land outside its list, and a
// later move can run into that line. Trivia at their edges is moved in or out, as a Builder would
// have put it.
pub fn Tree.new(
  root: Node<K>,
  take rule: CommentRule<K> = by_lines,
  list_kinds: [K] = [],
) -> Tree<K> {
  claim result.root_node().printed() == root.printed()

  lists = KnownLists { declared: copy list_kinds }
  layout = Layout { rule, lists, space_kind: root.green.space_kind }
  unplaced = layout.edge_trivia(root, 0)
  tree = Tree { node: root, layout: Frozen.of(layout) }
  if unplaced.is_empty() { tree } else { tree.with_root(tree.regroup([], unplaced).root) }
}

// Another version of the same file.
fn Tree.with_root(self, node: Node<K>) -> Tree<K> { Tree { node, layout: @layout } }

// The same tree, once it knows of these styles' lists.
fn Tree.described(self, styles: [ListStyle<K>]) -> Tree<K> {
  claim result.has_root_and_rule_of(self)

  if styles.is_empty() { return self }

  var lists = @layout.lists
  lists.describe(styles)
  Tree { node: @node, layout: Frozen.of(Layout { ..@layout.value, lists }) }
}

spec fn Tree.has_root_and_rule_of(self, other: Tree<K>) -> Bool {
  identical(@node, other.node) and identical(@layout.rule, other.layout.rule)
}

pub fn Tree.root_node(self) -> Node<K> { @node }

fn Tree.fingerprint(self) -> u64 { @node.green.fingerprint }

pub fn Tree.text(self) -> Text {
  claim result.bytes == @root_node().printed()

  @node.text()
}

pub fn Tree.root(self) -> Cursor<K> {
  Cursor { tree: self, node: @node, start: 0, index: 0, depth: 0, position: 0, above: none }
}

// Returns the token that holds the byte at `offset`, or none if the text has no such byte.
pub fn Tree.token_at(self, offset: Int) -> Cursor<K>? {
  claim (result is not none) == (0 <= offset < @node.printed().size)
  claim if result is some(token) {
    identical(token.tree, self) and token.node.is_token() and token.start <= offset < token.end()
  }

  if 0 <= offset < @node.width() { @covering(offset, offset + 1) } else { none }
}

// Returns the deepest node that holds all of a range of bytes, or none if the text has no such
// range. An empty range between two nodes belongs to the later one.
pub fn Tree.covering(self, start: Int, end: Int) -> Cursor<K>? {
  claim (result is not none) == (0 <= start <= end <= @node.printed().size)
  claim if result is some(found) {
    identical(found.tree, self)
      and found.start <= start
      and end <= found.end()
      and (end != start + 1 or found.node.is_token())
  }

  if not 0 <= start <= end <= @node.width() { return none }

  var cursor = @root()
  loop {
    index = cursor.node.entries().partition_point(child => cursor.start + child.offset <= start) - 1
    proof children_adjoin(cursor.node, index)
    child = cursor.child(index) else return cursor
    if child.end() < end { return cursor }
    cursor = child
  }
}
