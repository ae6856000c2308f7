// A tool goes on to edit the tree that a batch gave it, without parsing the text again.

import syntax { Batch, Cursor, Slot, Tree }
import ../demo/edits { find_entry }
import ../demo/grammar { Kind, parse }

fn all_of(tree: Tree<Kind>, kind: Kind) -> List<Cursor<Kind>> {
  tree.root().walk().filter(cursor => cursor.kind() == kind)
}

fn moved(target: Cursor<Kind>, slot: Slot) -> Tree<Kind> {
  var batch = Batch.new(target.tree)
  batch.move_with_comments(target, slot)
  batch.apply().tree
}

test "the last entry owns the break that its section was given" {
  ending = each("", " # c")
  [a, b] = all_of(parse("[a]\nx = 1\n[b]\ny = 2{ending}"), :section) else panic("there are two")
  swapped = if each(true, false) {
    moved(b, a.before_comments())
  } else {
    moved(a, b.after_comments())
  }

  (x, y) = (find_entry(swapped, "x"), find_entry(swapped, "y"))
  expect moved(y, x.before_comments()).text() == "[b]\n[a]\ny = 2{ending}\nx = 1\n"
  expect moved(x, y.after_comments()).text() == "[b]\ny = 2{ending}\nx = 1\n[a]\n"
}

test "a last heading gets its break before its empty list" {
  tree = parse("x = 1\ny = 2\n[a] # c")
  first = moved(find_entry(tree, "x"), try all_of(tree, :entries)[1].slot_at(0))
  second = moved(find_entry(first, "y"), try all_of(first, :entries)[1].slot_at(0))
  expect second.text() == "[a] # c\ny = 2\nx = 1\n"
}
