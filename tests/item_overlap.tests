import syntax { Node, Overlap }
import ./commas { Commas, batch_of, find, parse, word }

test "a plain remove of an item's neighbor is an overlap" {
  tree = parse("[a, b]")
  var batch = batch_of(tree)
  batch.remove_item(find(tree, "a"))
  batch.remove(find(tree, "b"))
  expect batch.apply() fails Overlap { first: 0, second: 1, offset: 4 }
}

test "replace and set_text can change an item that stays" {
  tree = parse("[a, b]")
  var batch = batch_of(tree)
  batch.remove_item(find(tree, "a"))
  if each(true, false) {
    batch.replace(find(tree, "b"), word("c"))
  } else {
    batch.set_text(find(tree, "b"), "c")
  }

  expect batch.apply().tree.text() == "[c]"
}

test "any other edit among the list's children is an overlap" {
  tree = parse("x [a, b, /* on c */ c]")
  list = find(tree, "[")
  index = each(0..=list.node.child_count())
  slot = try list.slot_at(index)
  var batch = batch_of(tree)
  match each(0..6) {
    0 => batch.insert(slot, [word("y")])
    1 => batch.move(find(tree, "x"), slot)
    2 => batch.remove(list.child(index) else return)
    3 => batch.remove_with_comments(list.child(index) else return)
    4 => batch.move(list.child(index) else return, list.after())
    else => {
      child = list.child(index) else return
      if child.text() is "b" | "c" { return }
      batch.replace(child, word("y"))
    }
  }

  batch.remove_item(find(tree, "a"))
  expect batch.apply() fails Overlap { first: 0, second: 1, .. }
}

test "edits right outside the list, and inside an item that stays, don't overlap" {
  tree = parse("[a, k: v]")
  (list, member) = (find(tree, "["), find(tree, "k"))
  var batch = batch_of(tree)
  batch.remove_item(find(tree, "a"))
  batch.insert(list.before(), [word("1")])
  batch.insert(try member.slot_at(0), [word("2")])
  batch.insert(find(tree, "v").after(), [word("3")])
  batch.insert(list.after(), [word("4")])
  expect batch.apply().tree.text() == "1[2k: v3]4"
}

test "an item can't be taken twice" {
  tree = parse("[a, b]")
  var batch = batch_of(tree)
  for name in ["b", "a", "b"] { batch.remove_item(find(tree, name)) }
  expect batch.apply() fails Overlap { first: 0, second: 2, offset: 4 }
}

test "an edit inside an item or a list that's taken is an overlap" {
  tree = parse("[a, (b, c)]")
  var batch = batch_of(tree)
  batch.remove_item(find(tree, "c"))
  match each(0..4) {
    0 => batch.remove_item(find(tree, "("))
    1 => batch.replace(find(tree, "("), word("x"))
    2 => batch.remove(find(tree, "["))
    else => batch.replace(tree.root(), word("x"))
  }

  expect batch.apply() fails Overlap { first: 0, second: 1, offset: 8 }
}

test "a list and one inside an item that stays are edited together" {
  tree = parse("[a, (b, c), d]")
  var batch = batch_of(tree)
  for name in ["c", "a", "d"] { batch.remove_item(find(tree, name)) }
  expect batch.apply().tree.text() == "[(b)]"
}

test "an item that stays can't be replaced with a space of several lines" {
  tree = parse("[a, b]")
  var batch = batch_of(tree)
  batch.remove_item(find(tree, "a"))
  batch.replace(find(tree, "b"), Node.token(Commas.space, "\n\n"))
  expect batch.apply() fails Overlap { first: 0, second: 1, offset: 4 }
}
