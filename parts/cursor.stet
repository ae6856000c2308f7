// Red nodes, which are made on demand as you move around a tree.

part of syntax

// A node, along with its place in one tree. A cursor keeps that tree alive, and is cheap to copy.
pub type Cursor<K: Kind> {
  pub readonly tree: Tree<K>,
  pub readonly node: Node<K>,
  // The offset of the node's first byte.
  pub readonly start: Size,
  // How many siblings come before the node, counting trivia.
  pub readonly index: Size,
  // How many ancestors the node has.
  pub readonly depth: Size,
  position: Size,
  above: Frozen<Cursor<K>>?,
}
  // The tree has this node's text at its offset, and this node at its position.
  claim has_at(@tree.node.printed(), @node.printed(), @start)
  claim has_at(@tree.node.tour(), @node.tour(), @position)
  // Those are its own, and not a twin's: they count all that comes before it.
  claim match @above {
    none => identical(@node, @tree.node) and @start == 0 and @position == 0 and @depth == 0
    some(parent) => identical(parent.tree, @tree)
      and parent.node.entries().get(@index) is some(child)
      and identical(child.node, @node)
      and @start == parent.start + child.offset
      and @position == parent.position + child.position
      and @depth == parent.depth + 1
  }

pub fn Cursor.kind(self) -> K { @node.kind() }

pub fn Cursor.text(self) -> Text { @node.text() }

// The offset just past the node's last byte.
pub fn Cursor.end(self) -> Size { @start + @node.width() }

pub fn Cursor.parent(self) -> Cursor<K>? { (try @above).value }

pub fn Cursor.child(self, index: Int) -> Cursor<K>? {
  if 0 <= index < @node.child_count() { child_of(Frozen.of(self), index) } else { none }
}

pub fn Cursor.children(self) -> List<Cursor<K>> {
  parent = Frozen.of(self)
  List.filled_by(@node.child_count(), index => child_of(parent, index))
}

// Returns the first child of a kind.
pub fn Cursor.find_child(self, kind: K) -> Cursor<K>? {
  @child(try @node.entries().find_where(child => child.node.kind() == kind))
}

pub fn Cursor.next_sibling(self) -> Cursor<K>? { @sibling(@index + 1) }

pub fn Cursor.previous_sibling(self) -> Cursor<K>? { @sibling(@index - 1) }

fn Cursor.sibling(self, index: Int) -> Cursor<K>? {
  parent = try @above
  if 0 <= index < parent.node.child_count() { child_of(parent, index) } else { none }
}

fn child_of<K: Kind>(parent: Frozen<Cursor<K>>, index: Size) -> Cursor<K> {
  claim result.index == index and identical(result.above, some(parent))

  child = parent.node.entries()[index]
  proof child_is_in_parent(parent.node, index)
  Cursor {
    tree: parent.tree,
    node: child.node,
    start: parent.start + child.offset,
    index,
    depth: parent.depth + 1,
    position: parent.position + child.position,
    above: parent,
  }
}

// Goes through the node's parent, that one's parent, and so on up to the root.
pub fn Cursor.ancestors(self) -> Ancestors<K> { Ancestors { upcoming: @parent() } }

pub type Ancestors<K: Kind> { upcoming: Cursor<K>? }

pub Ancestors<K> is Iterator {
  fn next(edit self) -> Cursor<K>? {
    cursor = try @upcoming.take()
    @upcoming = cursor.parent()
    cursor
  }
}

// Goes through the node and everything in it, in the order of the text, each branch before its
// children.
pub fn Cursor.walk(self) -> Walk<K> { Walk { upcoming: self, top_depth: @depth } }

pub type Walk<K: Kind> { upcoming: Cursor<K>?, top_depth: Size }

pub Walk<K> is Iterator {
  fn next(edit self) -> Cursor<K>? {
    cursor = try @upcoming.take()
    @upcoming = cursor.child(0) else cursor.next_outside(@top_depth)
    cursor
  }
}

// Returns the first node that follows all of this one, without leaving the ancestor at `top_depth`.
fn Cursor.next_outside(self, top_depth: Size) -> Cursor<K>? {
  var cursor = self
  while cursor.depth > top_depth {
    if cursor.next_sibling() is some(sibling) { return sibling }
    cursor = try cursor.parent()
  }

  none
}

// Returns the last token before a position that suits, and only enters branches that suit too. The
// search sets out from this node, so it's cheap if that's near.
fn Cursor.token_before(self, position: Size, suits: fn(Node<K>) -> Bool) -> Cursor<K>? {
  claim if result is some(token) { identical(token.tree, @tree) }

  var cursor = self, end = position
  while not cursor.position < end < cursor.position + cursor.node.steps() {
    cursor = try cursor.parent()
  }

  while not cursor.node.is_token() {
    children = cursor.node.entries()
    count = children.partition_point(child => cursor.position + child.position < end)
    if children[..count].find_last_where(child => suits(child.node)) is some(index) {
      cursor = child_of(Frozen.of(cursor), index)
    } else {
      end = cursor.position
      cursor = try cursor.parent()
    }
  }

  cursor
}

fn Cursor.has_token(self) -> Bool {
  @node.width() > 0 or @walk().any(part => part.node.is_token())
}

// Returns the deepest node that has a step of the tour. The search sets out from this node.
fn Cursor.seek(self, position: Size) -> Cursor<K> {
  claim identical(result.tree, @tree)

  var cursor = self
  while not cursor.position <= position < cursor.position + cursor.node.steps() {
    cursor = cursor.parent() else panic("the position is in the tree")
  }

  while cursor.position < position < cursor.position + cursor.node.steps() - 1 {
    wanted = position - cursor.position
    index = cursor.node.entries().partition_point(child => child.position <= wanted) - 1
    cursor = child_of(Frozen.of(cursor), index)
  }

  cursor
}
