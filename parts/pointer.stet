// Names for nodes that can be stored without the tree.

part of syntax

// Names one node of one version of a tree. It's 16 bytes, keeps nothing alive, and can be a Map's
// key. Trees with the same kinds, shape and text count as one version.
pub type Pointer { fingerprint: u64, position: Size }

Pointer is Equal

// A pointer or a cursor was used with a tree other than the one that it's for.
pub data WrongTree {}

WrongTree is Shown {
  fn text(self) -> Text {
    "that node is in another tree, or another version of this one"
  }
}

pub fn Cursor.pointer(self) -> Pointer {
  claim result.fingerprint == @tree.fingerprint() and result.position == @position
  claim starts_node(@tree.node.tour(), result.position)

  Pointer { fingerprint: @tree.fingerprint(), position: @position }
}

// Returns the node that a pointer names.
pub fn Tree.find(self, pointer: Pointer) -> Cursor<K> fails WrongTree {
  claim if succeeds { result.pointer() == pointer and identical(result.tree, self) }
  claim if pointer.fingerprint == @fingerprint() and starts_node(@node.tour(), pointer.position) {
    succeeds
  }

  if pointer.fingerprint != @fingerprint() { fail WrongTree {} }

  var cursor = @root()
  while cursor.position != pointer.position {
    invariant identical(cursor.tree, self)
    invariant if starts_node(@node.tour(), pointer.position) {
      starts_node(cursor.node.tour(), pointer.position - cursor.position)
    }

    wanted = pointer.position - cursor.position
    index = cursor.node.entries().partition_point(child => child.position <= wanted) - 1
    proof children_adjoin(cursor.node, index)

    // Only another tree with the same fingerprint could have a node where this one has none.
    cursor = cursor.child(index) else fail WrongTree {}
  }

  cursor
}
