import syntax { Batch, Overlap, WrongTree }
import ./toy { find, parse }

test "two nodes swap places, and pointers into them follow" {
  tree = parse("(a) ((b) c)")
  (first, second) = (find(tree, "(a)"), find(tree, "(b)"))
  var batch = Batch.new(tree)
  batch.move(first, second.before())
  batch.move(second, first.before())
  rewrite = batch.apply()
  expect rewrite.tree.text() == "(b) ((a) c)"

  found = rewrite.tree.find(try rewrite.carry(find(tree, "a").pointer()))
  expect (found.text(), found.start, found.depth) == ("a", 6, 3)
}

test "a move to a node's own edge changes nothing" {
  tree = parse("a b c")
  b = find(tree, "b")
  var batch = Batch.new(tree)
  batch.move(b, each(b.before(), b.after()))
  expect batch.apply().carry(b.pointer()) == b.pointer()
}

test "a node can't be moved into itself" {
  tree = parse("(a)")
  var batch = Batch.new(tree)
  batch.move(find(tree, "(a)"), find(tree, "a").after())
  expect batch.apply() fails Overlap { first: 0, second: 0, offset: 2 }
}

test "a move that's refused leaves its node where it was" {
  tree = parse("a b")
  a = find(tree, "a")
  var batch = Batch.new(tree)
  expect batch.move(a, tree.root().after()) fails :outside_root
  expect batch.move(tree.root(), a.after()) fails :outside_root
  expect batch.move(a, find(parse("c"), "c").after()) fails WrongTree {}
  expect batch.apply().tree.text() == "a b"
}
