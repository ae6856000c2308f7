// Helpers for the tests of any language.

import syntax { Attachment, Batch, CommentRule, Cursor, Gap, Kind, Node, Slot, Tree }

pub fn all_of<K: Kind>(tree: Tree<K>, kind: K) -> List<Cursor<K>> {
  tree.root().walk().filter(cursor => cursor.kind() == kind)
}

// The depth, kind and text of each node. Two trees with one outline are the same.
pub fn outline<K: Kind>(tree: Tree<K>) -> List<(Int, K, Text)> {
  tree.root().walk().map(cursor => (Int(cursor.depth), cursor.kind(), cursor.text()))
}

// Lets a generated number choose among some nodes, if there are any.
pub fn pick<K: Kind>(cursors: [Cursor<K>], number: u8) -> Cursor<K>? {
  if cursors.is_empty() { none } else { cursors[Int(number) % cursors.size] }
}

// The same node, with each of its branches made again by hand.
pub fn by_hand<K: Kind>(node: Node<K>) -> Node<K> {
  if node.is_token() { return node }
  Node.branch(node.kind(), node.children().map(child => by_hand(child)))
}

// Each of these applies a batch that has just the one call.

pub fn moved_with_comments<K: Kind>(target: Cursor<K>, slot: Slot) -> Tree<K> {
  var batch = Batch.new(target.tree)
  batch.move_with_comments(target, slot)
  batch.apply().tree
}

pub fn removed_with_comments<K: Kind>(target: Cursor<K>) -> Tree<K> {
  var batch = Batch.new(target.tree)
  batch.remove_with_comments(target)
  batch.apply().tree
}

// Comment rules that differ from the default as much as they can.

pub fn all_to_previous<K: Kind>(gap: Gap<K>) -> Attachment {
  Attachment { to_before: gap.trivia.size }
}

pub fn all_to_next<K: Kind>(gap: Gap<K>) -> Attachment { Attachment { to_after: gap.trivia.size } }

pub fn to_nobody<K: Kind>(_gap: Gap<K>) -> Attachment { Attachment {} }

pub type Rule = default | previous | next

pub fn Rule.rule<K: Kind>(self) -> CommentRule<K> {
  match self {
    :default => syntax.by_lines
    :previous => all_to_previous
    :next => all_to_next
  }
}
