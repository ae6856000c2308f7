// One version of a whole file.

part of syntax

// A tree never changes, and a copy shares all of its memory.
pub type Tree<K: Kind> { node: Node<K> }

// Makes a tree of nodes that you put together by hand. To parse text, use a Builder.
pub fn Tree.new(root: Node<K>) -> Tree<K> { Tree { node: root } }

pub fn Tree.root_node(self) -> Node<K> { @node }

pub fn Tree.text(self) -> Text {
  claim result.bytes == @root_node().printed()

  @node.text()
}
