// A space that's made by hand may hold several lines, where a Builder would have cut it.

import syntax { Batch, Cursor, Node }
import ../demo/edits { find_entry }
import ../demo/grammar { Kind }
import ./nested { Nested, entry, find, parse }

fn moved_after<K: syntax.Kind>(target: Cursor<K>, anchor: Cursor<K>) -> Text {
  var batch = Batch.new(target.tree)
  batch.move_with_comments(target, anchor.after_comments())
  batch.apply().tree.text()
}

fn without(target: Cursor<Nested>) -> Text {
  var batch = Batch.new(target.tree)
  batch.remove_with_comments(target)
  batch.apply().tree.text()
}

test "a setting that's moved after an inserted line keeps a line of its own" {
  tree = grammar.parse("[s]\n  a = 1")
  b = find_entry(grammar.parse("b = 2"), "b").node
  var batch = Batch.new(tree)
  batch.insert(find_entry(tree, "a").after(), [Node.token(Kind.space, "\n  "), b])
  edited = batch.apply().tree
  expect moved_after(find_entry(edited, "a"), find_entry(edited, "b")) == "[s]\n  b = 2\n  a = 1\n"
}

fn space(text: Str) -> Node<Nested> { Node.token(Nested.space, text) }

test "an inserted line has its own indentation" {
  tree = parse("k:\n  a\nz\n")
  var batch = Batch.new(tree)
  batch.insert(find(tree, "a").after(), [space("\n  "), entry("b")])
  edited = batch.apply().tree
  expect without(find(edited, "b")) == "k:\n  a\nz\n"
  expect moved_after(find(edited, "a"), find(edited, "b")) == "k:\n  b\n  a\nz\n"
}
