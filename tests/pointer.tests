import syntax { Node, Tree, WrongTree }
import ./toy { Piece, Toy, find, group, parse, source_of, word }

test "each node has a pointer of its own, which finds it" (pieces: List<Piece>) {
  tree = parse(source_of(pieces))
  cursors = tree.root().walk().list()
  expect Set.of(cursors.map(cursor => cursor.pointer())).size == cursors.size
  for cursor in cursors {
    found = tree.find(cursor.pointer())
    expect (found.start, found.depth, found.index) == (cursor.start, cursor.depth, cursor.index)
  }
}

test "pointers tell apart empty nodes at one offset" {
  tree = Tree.new(group([group([group([])]), group([]), word("")]))
  found = tree.root().walk().map(cursor => tree.find(cursor.pointer()))
  expect found.map(cursor => (cursor.depth, cursor.index))
    == [(0, 0), (1, 0), (2, 0), (1, 1), (1, 2)]
}

test "a pointer works in another parse of the same text" {
  expect parse("a (b)").find(find(parse("a (b)"), "b").pointer()).text() == "b"
}

test "a pointer is refused by a tree that differs in text, order, shape or kind" {
  pointer = Tree.new(group([word("a"), word("b")])).root().pointer()
  others = [
    group([word("a"), word("c")]),
    group([word("b"), word("a")]),
    group([word("ab")]),
    group([word("a"), group([word("b")])]),
    group([word("a"), word("b"), group([])]),
    group([word("a"), Node.token(Toy.comment, "b")]),
    Node.branch(Toy.list, [word("a"), word("b")]),
  ]

  for other in others { expect Tree.new(other).find(pointer) fails WrongTree {} }
}
