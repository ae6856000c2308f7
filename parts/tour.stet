// The tour, as the claims see it. It has all of a tree's kinds, shape and text, in one flat list.
// These definitions are never compiled.

part of syntax

pub spec type Stop<K: Kind> = token(K, [u8]) | enter(K) | leave

pub spec fn Node.tour(self) -> [Stop<K>] { tour_of(@green.kind, @green.contents) }

spec fn tour_of<K: Kind>(kind: K, contents: Contents<K>) -> [Stop<K>] {
  match contents {
    :token(text) => [:token(kind, text.bytes)]
    :branch(children) => [:enter(kind)]
      + children.flat_map(child => tour_of(child.node.green.kind, child.node.green.contents))
      + [:leave]
  }
}

pub spec fn tour_all<K: Kind>(nodes: [Node<K>]) -> [Stop<K>] { nodes.flat_map(node => node.tour()) }

spec fn tour_entries<K: Kind>(children: [Child<K>]) -> [Stop<K>] {
  children.flat_map(child => tour_of(child.node.green.kind, child.node.green.contents))
}

// The tour of a stack of nodes, starting from its top.
spec fn tour_stack<K: Kind>(stack: [Node<K>]) -> [Stop<K>] {
  top = stack.last() else return []
  top.tour() + tour_stack(stack[..stack.size - 1])
}

spec fn starts_node<K: Kind>(tour: [Stop<K>], position: Int) -> Bool {
  0 <= position < tour.size and tour[position] is not :leave
}

// A tour without its spaces and comments. It still shows which branches hold each token of code.
spec fn without_trivia<K: Kind>(tour: [Stop<K>]) -> [Stop<K>] {
  tour.filter(stop => not (stop is :token(kind, _) and kind.role() != :code))
}

// Says whether each child's offset and position count all of the children before it.
spec fn is_laid_out<K: Kind>(children: [Child<K>]) -> Bool {
  every i in 0..children.size {
    children[i].offset == printed_entries(children[..i]).size
      and children[i].position == 1 + tour_entries(children[..i]).size
  }
}

// Says whether `part` is what `whole` has from index `at` on.
spec fn has_at<T: Exact>(whole: [T], part: [T], at: Int) -> Bool {
  0 <= at <= whole.size - part.size and identical(whole[at..at + part.size], part)
}

proof fn child_is_in_parent<K: Kind>(node: Node<K>, index: Int) {
  require 0 <= index < node.entries().size

  spec child = node.entries()[index]
  claim has_at(node.printed(), child.node.printed(), child.offset)
  claim has_at(node.tour(), child.node.tour(), child.position)

  children = node.entries()
  prove identical(children, children[..index] + [child] + children[index + 1..])
}

// What follows a child, or the branch's start if `index` is -1, is the next child or else the end.
proof fn children_adjoin<K: Kind>(node: Node<K>, index: Int) {
  require -1 <= index < node.entries().size

  spec children = node.entries()
  spec end = if index < 0 { 0 } else { children[index].offset + children[index].node.width() }
  spec to = if index < 0 { 1 } else { children[index].position + children[index].node.steps() }
  claim if not node.is_token() {
    end == (children.get(index + 1)?.offset else node.width())
      and to == (children.get(index + 1)?.position else (node.steps() - 1))
  }
}
