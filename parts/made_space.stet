// A space that a caller makes has to edit as a parsed one does. So wherever it enters a branch,
// it's cut as a Builder would have cut it. Once it's in a tree, this finds it for regroup.stet,
// along with any trivia that may be at the edge of a list in a branch that was made by hand.

part of syntax

fn cut_spaces<K: Kind>(nodes: [Node<K>]) -> List<Node<K>> {
  claim printed_all(result) == printed_all(nodes)
  claim if nodes.all(node => not node.needs_cut()) { identical(result, nodes) }
  claim result.all(node => not node.needs_cut())
  claim identical(all_but_spaces(result), all_but_spaces(nodes))

  var pieces = List<Node<K>>()
  for index, node in nodes {
    invariant identical(all_but_spaces(pieces), all_but_spaces(nodes[..index]))

    if node.needs_cut() { pieces += node.cut() } else { pieces.push(node) }
  }

  pieces
}

spec fn all_but_spaces<K: Kind>(nodes: [Node<K>]) -> [Node<K>] {
  nodes.filter(node => node.role() != :space)
}

// Says whether some nodes' text is cut right after each "\n" that doesn't end it, and nowhere else.
spec fn are_lines<K: Kind>(nodes: [Node<K>]) -> Bool {
  every index, node in nodes {
    is_one_line(node.printed())
      and (index == nodes.size - 1 or node.printed().last() == '\n')
      and (nodes.size == 1 or node.printed().size > 0)
  }
}

spec fn is_one_line(text: [u8]) -> Bool {
  every at in 0..text.size - 1 { text[at] != '\n' }
}

fn Node.needs_cut(self) -> Bool {
  text = @token_text() else return false
  @role() == :space and first_line_size(text) < text.size
}

// Returns a token for each line of a space, and any other node as it is.
fn Node.cut(self) -> List<Node<K>> {
  claim printed_all(result) == @printed() and result.size > 0
  claim result.all(line => not line.needs_cut())
  claim if @role() == :space { are_lines(result) }
  claim if @needs_cut() {
    result.all(line => line.is_token() and identical(line.kind(), @kind()))
  } else {
    identical(result, [self])
  }

  if not @needs_cut() { return [self] }

  text = @token_text() else panic("a space is a token")
  var lines = List<Node<K>>()
  push_lines(edit lines, text, line => Node.token(@kind(), line))
  lines
}

// What takes this node's place if it's replaced. The root has to stay one node.
fn Cursor.stand_ins(self, node: Node<K>) -> List<Node<K>> {
  if @depth == 0 { [node] } else { node.cut() }
}

// Says whether one of some siblings is trivia that's next to the start or the end of a branch.
fn is_at_edge<K: Kind>(siblings: [Node<K>], index: Size) -> Bool {
  siblings[index].is_trivia()
    and [index - 1, index + 1].any(at => siblings.get(at)?.is_token() != true)
}

// Returns the positions of such trivia in what was made by hand, if `node` is put at `position`.
fn Layout.edge_trivia(self, node: Node<K>, position: Size) -> List<Size> {
  if @lists.has_no_kinds() { return [] }

  var found = List<Size>(), waiting: List<(Node<K>, Size)> = [(node, position)]
  while waiting.pop() is some((branch, start)) {
    if not branch.green.has_edge_trivia { continue }

    children = branch.children()
    for index, child in branch.entries() {
      if is_at_edge(children, index) { found.push(start + child.position) }
      waiting.push((child.node, start + child.position))
    }
  }

  found
}

// Says whether a splice puts in new nodes or text, that may leave a space in the wrong branch.
fn Splice.may_misplace(self) -> Bool {
  (@origin is none or @origin == @span)
    and @nodes.any(node => @is_unplaced_space(node) or node.green.has_edge_trivia)
}

fn Splice.is_unplaced_space(self, node: Node<K>) -> Bool {
  not @is_placed and node.role() == :space
}

// Returns where some splices put trivia that may be in the wrong branch, on the tour that they
// give.
fn Layout.unplaced_trivia(self, sorted: [Splice<K>]) -> List<Size> {
  claim result.is_empty() or sorted.any(splice => splice.may_misplace())

  if not sorted.any(splice => splice.may_misplace()) { return [] }

  var found = List<Size>(), steps_gained = 0
  for splice in sorted {
    if splice.may_misplace() {
      var position = splice.span.from + steps_gained
      for node in splice.nodes {
        if splice.is_unplaced_space(node) { found.push(position) }
        if node.green.has_edge_trivia { found += @edge_trivia(node, position) }
        position += node.steps()
      }
    }

    steps_gained += splice.steps_gained()
  }

  found
}
