import syntax { Batch, WrongTree }
import ./toy { find, group, parse, word }

test "a pointer follows its node, and not a twin that takes its place" {
  tree = parse("a a")
  pointer = (try tree.token_at(2)).pointer()
  var batch = Batch.new(tree)
  batch.insert(try tree.root().slot_at(0), tree.root_node().children()[..2])
  rewrite = batch.apply()
  expect rewrite.tree.text() == "a a a"
  expect rewrite.tree.find(try rewrite.carry(pointer)).start == 4
}

test "a renamed token and its ancestors survive" {
  tree = parse("x (a)")
  var batch = Batch.new(tree)
  batch.replace(find(tree, "x"), group([word("y"), word("z")]))
  batch.set_text(find(tree, "a"), "bc")
  rewrite = batch.apply()
  cursors = [find(tree, "a"), find(tree, "(a)"), tree.root()]
  found = cursors.filter_map(cursor => rewrite.carry(cursor.pointer()))
  expect found.map(pointer => rewrite.tree.find(pointer).text()) == ["bc", "(bc)", "yz (bc)"]
}

test "what's removed or replaced is gone, even if its replacement looks the same" {
  tree = parse("(a)(b)")
  var batch = Batch.new(tree)
  batch.remove(find(tree, "(a)"))
  batch.replace(find(tree, "(b)"), find(tree, "(b)").node)
  expect batch.apply().carry(find(tree, each("(a)", "a", "(b)", "b")).pointer()) is none
}

test "nothing survives the root's replacement" {
  tree = parse("a")
  var batch = Batch.new(tree)
  batch.replace(tree.root(), tree.root_node())
  rewrite = batch.apply()
  expect tree.root().walk().all(cursor => rewrite.carry(cursor.pointer()) is none)
}

test "a pointer has to be carried exactly once" {
  tree = parse("a b")
  pointer = find(tree, "b").pointer()
  var batch = Batch.new(tree)
  batch.remove(find(tree, "a"))
  rewrite = batch.apply()
  expect rewrite.tree.find(pointer) fails WrongTree {}

  carried = try rewrite.carry(pointer)
  expect rewrite.carry(carried) fails WrongTree {}
  expect tree.find(carried) fails WrongTree {}
}
