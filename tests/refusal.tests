// Tries each kind of edit with each target and slot that it has to refuse.

import syntax { Batch, Cursor, Overlap, Slot, WrongTree }
import ./toy { Toy, find, parse, word }

table Edit             | has_target: Bool | has_slot: Bool {
  replace              | true             | false
  set_text             | true             | false
  remove               | true             | false
  remove_with_comments | true             | false
  insert               | false            | true
  move                 | true             | true
  move_with_comments   | true             | true
}

fn add(edit batch: Batch<Toy>, change: Edit, target: Cursor<Toy>, slot: Slot) {
  match change {
    :replace => batch.replace(target, word("x"))
    :set_text => batch.set_text(target, "x")
    :remove => batch.remove(target)
    :remove_with_comments => batch.remove_with_comments(target)
    :insert => batch.insert(slot, [word("x")])
    :move => batch.move(target, slot)
    :move_with_comments => batch.move_with_comments(target, slot)
  }
}

// These have one shape, so that a node of one would fit the other. Their last lines have no break.
const source = "a\nb #c"
const other_source = "a\nb #d"

// A refused edit mustn't leave a range, a number or a note about the last line behind.
fn is_as_new(take batch: Batch<Toy>) -> Bool {
  tree = parse(source)
  batch.move_with_comments(find(tree, "a"), find(tree, "b").after_comments())
  batch.size == 1 and batch.apply().tree.text() == "b #c\na\n"
}

test "each edit refuses a target from another tree" {
  tree = parse(source)
  change = each(Edit.all.filter(kind => kind.has_target))
  stranger = find(parse(other_source), "b")
  var batch = Batch.new(tree)
  expect add(edit batch, change, stranger, find(tree, "a").before()) fails WrongTree {}
  expect is_as_new(batch)
}

test "each edit refuses a slot from another tree" {
  tree = parse(source)
  change = each(Edit.all.filter(kind => kind.has_slot))
  stranger = find(parse(other_source), "a").before()
  var batch = Batch.new(tree)
  expect add(edit batch, change, find(tree, "b"), stranger) fails WrongTree {}
  expect is_as_new(batch)
}

test "no edit takes the root out of its place" {
  tree = parse(source)
  change = each(Edit.remove, :remove_with_comments, :move, :move_with_comments)
  var batch = Batch.new(tree)
  expect add(edit batch, change, tree.root(), find(tree, "a").before()) fails :outside_root
  expect is_as_new(batch)
}

test "no edit puts anything beside the root" {
  tree = parse(source)
  root = tree.root()
  change = each(Edit.all.filter(kind => kind.has_slot))
  slot = each(root.before(), root.after(), root.before_comments(), root.after_comments())
  var batch = Batch.new(tree)
  expect add(edit batch, change, find(tree, "b"), slot) fails :outside_root
  expect is_as_new(batch)
}

test "each edit takes one number, which an overlap reports" {
  tree = parse("a b c")
  var batch = Batch.new(tree)
  add(edit batch, each(Edit.all), find(tree, "a"), find(tree, "b").after())
  expect batch.size == 1

  batch.remove(find(tree, "c"))
  batch.remove(find(tree, "c"))
  expect batch.apply() fails Overlap { first: 1, second: 2, offset: 4 }
}
