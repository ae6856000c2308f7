// A space that a caller makes has to edit as a parsed one does. So wherever it enters a branch,
// it's cut as a Builder would have cut it.

part of syntax

fn cut_spaces<K: Kind>(nodes: [Node<K>]) -> List<Node<K>> {
  claim printed_all(result) == printed_all(nodes)
  claim if nodes.all(node => not node.needs_cut()) { identical(result, nodes) }
  claim result.all(node => not node.needs_cut())

  var pieces = List<Node<K>>()
  for node in nodes {
    if node.needs_cut() { pieces += node.cut() } else { pieces.push(node) }
  }

  pieces
}

fn Node.needs_cut(self) -> Bool {
  text = @token_text() else return false
  @role() == :space and first_line_size(text) < text.size
}

// Returns a token for each line of a space, and any other node as it is.
fn Node.cut(self) -> List<Node<K>> {
  claim printed_all(result) == @printed() and result.size > 0
  claim result.all(line => not line.needs_cut())
  claim if @needs_cut() {
    result.all(line => line.is_token() and identical(line.kind(), @kind()))
  } else {
    identical(result, [self])
  }

  if not @needs_cut() { return [self] }

  text = @token_text() else panic("a space is a token")
  var lines = List<Node<K>>(), start = 0
  while start < text.size {
    end = start + first_line_size(text[start..])
    lines.push(Node.token(@kind(), text[start..end]))
    start = end
  }

  lines
}

// What takes this node's place if it's replaced. The root has to stay one node.
fn Cursor.stand_ins(self, node: Node<K>) -> List<Node<K>> {
  if @depth == 0 { [node] } else { node.cut() }
}
