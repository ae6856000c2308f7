import syntax { Batch, Overlap, Tree, WrongTree }
import ./toy { find, group, parse, shape, word }

test "slots at one offset can be in different branches" {
  tree = Tree.new(group([group([word("a")]), group([])]))
  [full, empty] = tree.root().children() else panic("the root has two children")
  var batch = Batch.new(tree)
  batch.insert(try empty.slot_at(0), [word("3"), word("4")])
  batch.insert(full.after(), [word("2")])
  batch.insert(try full.slot_at(1), [word("1")])
  batch.insert(find(tree, "a").before(), [word("0")])
  expect shape(batch.apply().tree.root_node()) == "[0|[a|1]|2|[3|4]]"
}

test "inserts in one place stay beside their own nodes, and then go in the order of the calls" {
  tree = parse("(a)b")
  (first, second) = (find(tree, "(a)"), find(tree, "b"))
  var batch = Batch.new(tree)
  batch.insert(second.before(), [word("4")])
  batch.insert(try tree.root().slot_at(1), [word("3")])
  batch.insert(first.after(), [word("1")])
  batch.insert(second.before(), [word("5")])
  batch.insert(first.after(), [word("2")])
  expect batch.apply().tree.text() == "(a)12345b"
}

test "an insert can be beside a replaced node, but not inside it" {
  tree = parse("(a)")
  target = find(tree, "(a)")
  var batch = Batch.new(tree)
  batch.insert(target.after(), [word("!")])
  batch.replace(target, word("x"))
  batch.insert(target.before(), [word("-")])
  expect batch.apply().tree.text() == "-x!"

  index = each(0..=3)
  batch.insert(try target.slot_at(index), [word("y")])
  expect batch.apply() fails Overlap { first: 1, second: 3, offset: index }
}

test "there are no slots in a token, past a branch's children or beside the root" {
  tree = parse("a")
  var batch = Batch.new(tree)
  expect find(tree, "a").slot_at(0) is none and tree.root().slot_at(each(-1, 2)) is none
  expect batch.insert(tree.root().before(), [word("b")]) fails :outside_root
  expect batch.insert(tree.root().after(), [word("b")]) fails :outside_root
  expect batch.insert(find(parse("b"), "b").after(), [word("c")]) fails WrongTree {}
}
