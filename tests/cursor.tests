import syntax { Tree }
import ./toy { Piece, find, group, parse, source_of, word }

test "a cursor knows its position and its relatives" {
  tree = parse("é (b (c) d)")
  inner = find(tree, "(c)")
  expect (inner.start, inner.end(), inner.index, inner.depth) == (6, 9, 3, 2)
  expect inner.ancestors().map(cursor => cursor.text()) == ["(b (c) d)", "é (b (c) d)"]
  expect inner.children().map(child => child.start) == [6, 7, 8]
  expect inner.previous_sibling()?.start == 5 and inner.next_sibling()?.start == 9
  expect inner.child(each(-1, 3)) is none
  expect tree.root().find_child(:group)?.start == 3 and tree.root().find_child(:comment) is none
}

test "the root has no relatives but its children" {
  root = parse("a").root()
  expect root.parent() is none and root.next_sibling() is none and root.previous_sibling() is none
  only = try root.child(0)
  expect only.next_sibling() is none and only.previous_sibling() is none
}

test "a walk stays inside the node that it starts from" {
  walked = find(parse("(a(b))c"), "(a(b))").walk().map(cursor => cursor.text())
  expect walked == ["(a(b))", "(", "a", "(b)", "(", "b", ")", ")"]
}

test "a search by offset passes over empty nodes" {
  tree = Tree.new(group([group([]), word("a"), word(""), group([group([]), word("b")]), word("")]))
  expect tree.token_at(0)?.text() == "a" and tree.token_at(1)?.text() == "b"
  expect tree.token_at(each(-1, 2, Int.max_value())) is none
}

test "a range is covered by the deepest node that holds it" {
  tree = parse("(ab)(c)")
  expect tree.covering(1, 2)?.text() == "ab" and tree.covering(2, 4)?.text() == "(ab)"
  expect tree.covering(3, 5)?.depth == 0 and tree.covering(4, 4)?.start == 4
  expect tree.covering(7, 7)?.text() == ")"
  expect tree.covering(2, 1) is none and tree.covering(0, 8) is none
}

test "every cursor's range holds its text, and the tokens cover the source" (pieces: List<Piece>) {
  source = source_of(pieces)
  tree = parse(source)
  var offset = 0
  for cursor in tree.root().walk() {
    expect cursor.start == offset and source[cursor.start..cursor.end()] == cursor.text()
    expect cursor.depth == cursor.ancestors().count()
    if not cursor.node.is_token() { continue }
    for at in cursor.start..cursor.end() { expect tree.token_at(at)?.start == offset }
    offset = cursor.end()
  }

  expect offset == source.size
}

test "a very deep tree can be searched and walked" {
  tree = parse("(".repeat(100_000) + "a" + ")".repeat(100_000))
  deepest = try tree.token_at(100_000)
  expect deepest.text() == "a" and deepest.ancestors().count() == 100_001
  expect tree.root().walk().count() == 300_002
}
