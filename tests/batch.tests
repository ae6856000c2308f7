import syntax { Batch, Overlap, WrongTree }
import ./toy { find, group, parse, shape, word }

test "edits change their own nodes and no other text" {
  tree = parse("(a  b) #c\r\n\t(d (e)) )f")
  var batch = Batch.new(tree)
  batch.remove(find(tree, "f"))
  batch.set_text(find(tree, "a"), "élan")
  batch.replace(find(tree, "(e)"), word("x"))
  expect batch.apply().tree.text() == "(élan  b) #c\r\n\t(d x) )"
}

test "the old tree and its cursors still work, and can be rewritten another way" {
  tree = parse("(a b)")
  b = find(tree, "b")
  var first = Batch.new(tree), second = Batch.new(tree)
  first.remove(find(tree, "a"))
  expect first.apply().tree.text() == "( b)"

  expect tree.text() == "(a b)" and b.parent()?.text() == "(a b)"
  expect tree.find(b.pointer()).start == 3
  second.set_text(b, "c")
  expect second.apply().tree.text() == "(a c)"
}

test "an empty batch gives the same tree" {
  expect shape(Batch.new(parse("(a)b")).apply().tree.root_node()) == "[[(|a|)]|b]"
}

test "neighbors don't overlap, and a branch outlives its children" {
  tree = parse("(a)")
  var batch = Batch.new(tree)
  for child in find(tree, "(a)").children() { batch.remove(child) }
  expect shape(batch.apply().tree.root_node()) == "[[]]"
}

test "two edits of a node, or of a node and its ancestor, are refused with the rest" {
  tree = parse("z ((a))")
  var batch = Batch.new(tree)
  batch.set_text(find(tree, "a"), "b")
  batch.set_text(find(tree, "z"), "y")
  batch.remove(find(tree, each("a", "(a)", "((a))")))
  expect batch.apply() fails Overlap { first: 0, second: 2, offset: 4 }
}

test "the root can be replaced but not removed" {
  tree = parse("a")
  var batch = Batch.new(tree)
  expect batch.remove(tree.root()) fails :outside_root
  expect batch.set_text(tree.root(), "b") fails :not_a_token
  batch.replace(tree.root(), group([]))
  expect batch.size == 1 and shape(batch.apply().tree.root_node()) == "[]"
}

test "a cursor of another tree is refused" {
  var batch = Batch.new(parse("a b"))
  stranger = find(parse("a c"), "a")
  expect batch.remove(stranger) fails WrongTree {}
  expect batch.replace(stranger, word("x")) fails WrongTree {}
  expect batch.set_text(stranger, "x") fails WrongTree {}
}

test "every level of a very deep tree can be edited in one batch" {
  tree = parse("(a".repeat(50_000) + ")".repeat(50_000))
  var batch = Batch.new(tree)
  for cursor in tree.root().walk() {
    if cursor.node.token_text() == "a" { batch.set_text(cursor, "bc") }
  }

  expect batch.apply().tree.text() == "(bc".repeat(50_000) + ")".repeat(50_000)
}
