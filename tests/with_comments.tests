import syntax { Batch, Overlap, Tree }
import ./helpers { all_to_next }
import ./toy { Piece, Toy, find, parse, source_of, word }

const source = "#title\n\n#about a\na #after a\n\n  #about b\n  b\nc #after c\n"

test "a moved node takes its own comments, and pointers to them follow" {
  tree = parse(source)
  var batch = Batch.new(tree)
  batch.move_with_comments(find(tree, "a"), find(tree, "c").after_comments())
  rewrite = batch.apply()
  expect rewrite.tree.text() == "#title\n\n\n  #about b\n  b\nc #after c\n#about a\na #after a\n"

  a = rewrite.tree.find(try rewrite.carry(find(tree, "a").pointer()))
  carried = find(tree, "a").comments().filter_map(comment => rewrite.carry(comment.pointer()))
  expect carried.size == 2 and a.comments().map(comment => comment.pointer()) == carried
}

test "a node is removed with its comments only when that's asked for" {
  tree = parse(source)
  var batch = Batch.new(tree)
  batch.remove_with_comments(find(tree, "b"))
  batch.remove(find(tree, "c"))
  expect batch.apply().tree.text() == "#title\n\n#about a\na #after a\n\n #after c\n"
}

test "inserts go inside or outside a node's comments" {
  tree = parse("a #x\nb\n")
  (a, b) = (find(tree, "a"), find(tree, "b"))
  var batch = Batch.new(tree)
  batch.insert(b.before(), [word("4")])
  batch.insert(b.before_comments(), [word("3")])
  batch.insert(a.after_comments(), [word("2")])
  batch.insert(a.after(), [word("1")])
  expect batch.apply().tree.text() == "a1 #x\n234b\n"
}

test "an edit of a comment overlaps a move that takes it" {
  tree = parse(source)
  var batch = Batch.new(tree)
  batch.set_text(find(tree, "#about b"), "#changed")
  batch.move_with_comments(find(tree, "b"), find(tree, "a").before_comments())
  expect batch.apply() fails Overlap { first: 0, second: 1, .. }
}

test "the tree's own rule says what moves" {
  tree = parse("a <x> b <y> c", all_to_next)
  var batch = Batch.new(tree)
  batch.move_with_comments(find(tree, "b"), find(tree, "c").after_comments())
  expect batch.apply().tree.text() == "a <y> c <x> b"
}

data Entry { above: Bool, beside: Bool, indented: Bool, rank: u8 }

fn entry_text(entry: Entry, name: Int) -> Text {
  indent = if entry.indented { "\t" } else { "" }
  above = if entry.above { "{indent}#above {name}\n" } else { "" }
  beside = if entry.beside { " #beside {name}" } else { "" }
  "{above}{indent}({name}){beside}\n"
}

test "sorting a file's entries keeps each with its own lines" (
  entries: List<Entry>,
  ends_line: Bool,
) {
  texts = List.filled_by(entries.size, name => entry_text(entries[name], name))
  tree = parse(if ends_line { texts.join("") } else { texts.join("").trim_suffix("\n") })
  groups = tree.root().children().filter(child => child.kind() == :group)
  order = List.filled_by(entries.size, name => name).sorted_by(name => entries[name].rank)

  var batch = Batch.new(tree)
  for place, name in order {
    batch.move_with_comments(groups[name], groups[place].before_comments())
  }

  expect batch.apply().tree.text() == order.map(name => texts[name]).join("")
}

type FewPieces = List<Piece> where it.size <= 10

fn sorted_comments(tree: Tree<Toy>) -> List<Text> {
  comments = tree.root().walk().filter(cursor => cursor.kind() == :comment)
  comments.map(cursor => cursor.text()).sorted()
}

// This reads the new text as the user's parser would, and doesn't ask who owns what.
test "no move with comments lets a comment swallow code" (pieces: FewPieces) {
  tree = parse(source_of(pieces) + each("", " #last"))
  code = tree.root().walk().filter(cursor => cursor.depth > 0 and not cursor.node.is_trivia())
  for target in code {
    for slot in code.flat_map(anchor => [anchor.before_comments(), anchor.after_comments()]) {
      var batch = Batch.new(tree)
      batch.move_with_comments(target, slot)
      rewrite = batch.apply() catch Overlap(_) { continue }
      expect sorted_comments(parse(rewrite.tree.text())) == sorted_comments(tree)
    }
  }
}
