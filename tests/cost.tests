// Most of these trees share their subtrees, and have over a trillion tokens. So a test only ends if
// each call keeps to the paths that it needs. The rest only end in time if no work is quadratic.

import syntax { Batch, Builder, ListStyle, Node, Tree }
import ./toy { Toy, group, space, word }

const width = 1 << 40

fn huge_tree() -> Tree<Toy> {
  var node = word("a")
  for _ in 0..40 { node = group([node, node]) }
  Tree.new(node)
}

test "edits, searches and pointers only visit their paths" {
  tree = huge_tree()
  (first, last) = (try tree.token_at(0), try tree.token_at(width - 1))
  quarter = try tree.covering(width / 2, width / 4 * 3)
  var batch = Batch.new(tree)
  batch.set_text(last, "bc")
  batch.move_with_comments(quarter, first.before_comments())
  batch.remove(first)
  rewrite = batch.apply()

  found = rewrite.tree.find(try rewrite.carry(last.pointer()))
  expect (found.text(), found.start, found.end()) == ("bc", width - 2, width)
  expect rewrite.tree.find(try rewrite.carry(quarter.pointer())).start == 0
}

test "a pointer is carried through a long history, and every version stays as it was" {
  var versions: List<Tree<Toy>> = [huge_tree()]
  var pointer = (try versions[0].token_at(width / 3)).pointer()
  for count in 0..1000 {
    tree = versions[count]
    var batch = Batch.new(tree)
    batch.insert(tree.find(pointer).before(), [word("b")])
    rewrite = batch.apply()
    pointer = try rewrite.carry(pointer)
    versions.push(rewrite.tree)
  }

  expect versions[1000].find(pointer).start == width / 3 + 1000
  for count, tree in versions { expect tree.root().end() == width + count }
}

test "a last line that has no break isn't searched, however long it is" {
  ending = each("\n", "\r\n")
  tree = Tree.new(group([word("x"), space(ending), huge_tree().root_node()]))
  (short, long) = (try tree.root().child(0), try tree.root().child(2))
  var batch = Batch.new(tree)
  if each(true, false) {
    batch.move_with_comments(short, long.after_comments())
  } else {
    batch.move_with_comments(long, short.before_comments())
  }

  moved = batch.apply().tree
  expect moved.root().end() == width + 1 + 2 * ending.size
  expect moved.token_at(width)?.text() == ending
}

test "a file that's all one line isn't searched for a break" {
  tree = Tree.new(group([huge_tree().root_node()]))
  line = try tree.root().child(0)
  var batch = Batch.new(tree)
  batch.move_with_comments(line, line.before_comments())
  expect batch.apply().tree.token_at(width)?.text() == "\n"
}

test "a tree that's made by hand isn't searched for spaces that are far from any list's edge" {
  var node = group([word("a"), space("\n "), word("a")])
  for _ in 0..40 { node = group([node, node]) }
  tree = Tree.new(group([node]), list_kinds: [Toy.group])
  var batch = Batch.new(tree)
  batch.insert(try tree.root().slot_at(0), [node, space("\n ")])
  expect batch.apply().tree.root().end() == 8 * width + 2
}

test "what's made by hand isn't searched at all if its tree has no lists" {
  var node = word("a")
  for _ in 0..40 { node = group([node, space("\n "), node]) }
  tree = Tree.new(group([node]))
  var batch = Batch.new(tree)
  batch.insert(try tree.root().slot_at(0), [node])
  expect batch.apply().tree.root().end() == 2 * node.width()
}

// As in `a + b + c`, each branch is the first child of the next.
fn chain(depth: Int) -> Tree<Toy> {
  var node = word("a")
  for _ in 0..depth { node = group([node, space(" "), word("a")]) }
  Tree.new(node)
}

test "listing the comments of a long chain doesn't climb it again for each link" {
  expect chain(100_000).root().walk().all(cursor => cursor.comments().is_empty())
}

// What each level of a deep tree adds around the one below, or a wide tree has over and over.
type Pattern = first_child | last_child | after_empty | indented | empty_siblings | lines

fn repeated(pattern: Pattern, count: Int) -> Node<Toy> {
  var node = word("a"), siblings = List<Node<Toy>>()
  for _ in 0..count {
    match pattern {
      :first_child => node = group([node, word("a")])
      :last_child => node = group([word("a"), node])
      :after_empty => node = group([group([]), node])
      :indented => node = group([space(" "), node])
      :empty_siblings => siblings.push(group([]))
      :lines => siblings.extend([word("a"), space("\n")])
    }
  }

  group(siblings + [node])
}

test "what a cursor says of its own node and neighbors is cheap in a tree of any shape" {
  for cursor in Tree.new(repeated(each(Pattern.all), 50_000)).root().walk() {
    _ = (cursor.pointer(), cursor.parent(), cursor.next_sibling(), cursor.previous_sibling())
    expect cursor.before_comments().offset <= cursor.start and cursor.comments().is_empty()
    expect cursor.after_comments().offset >= cursor.end()
  }
}

test "a builder doesn't look back over all its empty lists to make another" {
  var builder = Builder<Toy>.new("")
  for _ in 0..200_000 { builder.wrap_list(builder.mark(), :list) }
  expect builder.finish(:file).root_node().child_count() == 200_000
}

test "a shared line isn't searched for its start or its break, however long it is" {
  long = huge_tree().root_node()
  tree = Tree.new(group([long, space(" "), group([long, space("\r\n")]), word("z")]))
  var batch = Batch.new(tree)
  batch.remove_with_comments(try tree.root().child(2))
  if each(true, false) {
    expect batch.apply().tree.token_at(width + 1)?.text() == "\r\n"
  } else {
    batch.remove(try tree.root().child(0))
    expect batch.apply().tree.text() == " z"
  }
}

test "the end of each shared line can be removed in a tree of any depth" {
  line = [word("a"), space(" "), word("b"), space("\n")]
  var node = group(line)
  is_left_deep = each(true, false)
  for _ in 1..30_000 {
    node = group(if is_left_deep { [node] + line } else { line + [node] })
  }

  tree = Tree.new(node)
  var batch = Batch.new(tree)
  for cursor in tree.root().walk() {
    if cursor.node.token_text() == "b" { batch.remove_with_comments(cursor) }
  }

  expect batch.apply().tree.text() == "a \n".repeat(30_000)
}

fn group_style(separator: Node<Toy>?) -> ListStyle<Toy> {
  ListStyle { kind: :group, separator, brackets: ("(", ")"), space: :space }
}

test "an item is moved without being searched, however large it is" {
  long = huge_tree().root_node()
  tree = Tree.new(group([word("("), long, word(","), word("b"), word(")")]))
  var batch = Batch.new(tree, [group_style(word(","))])
  batch.move_item(try tree.root().child(1), :end_of(tree.root()))
  moved = batch.apply().tree
  expect moved.root().end() == width + 4 and moved.token_at(1)?.text() == "b"
}

test "one batch can add to every list, if they share one line or are all nested" {
  count = 30_000
  is_nested = each(true, false)
  var node = group([word("("), word(")")])
  if is_nested {
    for _ in 1..count { node = group([word("("), node, word(")")]) }
  } else {
    node = Node.branch(Toy.file, List.filled(count, node))
  }

  tree = Tree.new(node)
  has_commas = each(true, false)
  var batch = Batch.new(tree, [group_style(if has_commas { word(",") } else { none })])
  for cursor in tree.root().walk() {
    if cursor.kind() == :group { batch.add_item(:end_of(cursor), word("x")) }
  }

  innermost = if has_commas { "(x)" } else { "(\nx\n)" }
  outer_end = if has_commas { ", x)" } else { "\nx\n)" }
  expected = if is_nested {
    "(".repeat(count - 1) + innermost + outer_end.repeat(count - 1)
  } else {
    innermost.repeat(count)
  }

  expect batch.apply().tree.text() == expected
}

test "words that meet at the ends of any number of nested lists get one space" {
  count = 30_000
  var node = word("a")
  for _ in 0..count { node = group([node, word(","), word("!")]) }
  tree = Tree.new(Node.branch(Toy.file, [node, word("b")]))
  var batch = Batch.new(tree, [group_style(word(","))])
  for cursor in tree.root().walk() {
    if cursor.node.token_text() == "!" { batch.remove_item(cursor) }
  }

  expect batch.apply().tree.text() == "a b"
}

// Moves an item from the start of "(item,\n b)" to its end, where b has this indentation.
fn moved_down(item: Node<Toy>, indentation: Str) -> Node<Toy> {
  rest = [word(","), space("\n"), space(indentation), word("b"), word(")")]
  tree = Tree.new(group([word("("), item] + rest))
  first = tree.root().children()[1]
  var batch = Batch.new(tree, [group_style(word(","))])
  batch.move_item(first, :end_of(tree.root()))
  rewrite = batch.apply()
  rewrite.tree.find(rewrite.carry(first.pointer()) else panic("it was moved")).node
}

test "an item's lines aren't visited if its indentation stays the same" {
  var item = group([word("a"), space("\n"), word("a")])
  for _ in 0..40 { item = group([item, item]) }
  expect moved_down(item, "").width() == 3 * width
}

test "a line is shifted without being searched, however long it is" {
  long = huge_tree().root_node()
  expect moved_down(group([long, space("\n"), long]), " ").width() == 2 * width + 2
}

test "an item of any depth can be shifted" {
  var item = word("a")
  is_left_deep = each(true, false)
  for _ in 0..30_000 {
    item = group(
      if is_left_deep { [item, space("\n"), word("a")] } else { [word("a"), space("\n"), item] }
    )
  }

  expect moved_down(item, " ").text() == "a" + "\n a".repeat(30_000)
}

test "one batch can shift an item into every list, if they share one line or are all nested" {
  count = 10_000
  var node = group([word("("), word(")")])
  if each(true, false) {
    for _ in 1..count { node = group([word("("), node, word(")")]) }
  } else {
    node = Node.branch(Toy.file, List.filled(count, node))
  }

  tree = Tree.new(Node.branch(Toy.file, [space("\t"), node]))
  var batch = Batch.new(tree, [group_style(word(","))])
  for cursor in tree.root().walk() {
    if cursor.kind() == :group {
      batch.add_item(:end_of(cursor), group([word("x"), space("\n"), word("y")]))
    }
  }

  expect batch.apply().tree.text().count("x\n\ty") == count
}
