import syntax { Batch, Node, Role, Tree }
import ./helpers { all_to_next }
import ./toy { comment, find, group, parse, space, word }

// Moves each of the nodes in turn to just after `anchor` and its comments.
fn moved_after(source: Str, names: [Str], anchor: Str) -> Text {
  tree = parse(source)
  var batch = Batch.new(tree)
  for name in names {
    batch.move_with_comments(find(tree, name), find(tree, anchor).after_comments())
  }

  batch.apply().tree.text()
}

test moved_after {
  "a\nb\nc #x", ["c"], "a"           => "a\nc #x\nb\n"
  "a\r\nb\r\nc", ["c"], "a"          => "a\r\nc\r\nb\r\n"
  "a\nb c #x", ["c"], "a"            => "a\nc #x\nb "
  "a b c #x", ["c"], "a"             => "ac #x\n b "
  "a\nb\nc #x", ["b", "a"], "c"      => "c #x\nb\na\n"
  "a\nb\nc #x", ["a", "c", "b"], "c" => "a\nc #x\nb\n"
  "a\nb\nc #x", ["a"], "b"           => "b\na\nc #x"
  "a b\nc #x", ["a"], "c"            => " b\nc #x\na"
  "a b c", ["c"], "a"                => "ac b "
  "a b c", ["a"], "c"                => " b ca"
}

test "a last line that's removed needs no break" {
  tree = parse("a\nb\nc #x")
  var batch = Batch.new(tree)
  batch.move_with_comments(find(tree, "a"), find(tree, "c").after_comments())
  batch.remove_with_comments(find(tree, "c"))
  expect batch.apply().tree.text() == "b\na\n"
}

test "the added break is a space, and pointers allow for it" {
  tree = parse("a\nb #x")
  (a, b) = (find(tree, "a"), find(tree, "b"))
  var batch = Batch.new(tree)
  if each(true, false) {
    batch.move_with_comments(a, b.after_comments())
  } else {
    batch.move_with_comments(b, a.before_comments())
  }

  rewrite = batch.apply()
  expect rewrite.tree.text() == "b #x\na\n" and rewrite.tree.token_at(4)?.kind() == :space
  for old_token in tree.root().children() {
    expect rewrite.tree.find(try rewrite.carry(old_token.pointer())).text() == old_token.text()
  }
}

test "a moved line counts as one even if an empty node comes last" {
  tree = Tree.new(group([space("\n"), word(""), word("a")]), all_to_next)
  var batch = Batch.new(tree)
  batch.move_with_comments(try tree.root().child(1), find(tree, "a").after_comments())
  expect batch.apply().tree.text() == "a\n\n"
}

test "a branch that ends in the file's last comment is given a break" {
  tree = Tree.new(group([word("a"), space(" "), group([word("b"), comment("#x")])]))
  var batch = Batch.new(tree)
  batch.move_with_comments(find(tree, "b#x"), find(tree, "a").before_comments())
  expect batch.apply().tree.text() == "b#x\na "
}

type Layout = name | blank | newline | file

Layout is syntax.Kind {
  fn number(self) -> Int { Int(self) }

  fn role(self) -> Role {
    if self is :blank | :newline { :space } else { :code }
  }
}

// The kind and text of the break that's given to a last line which follows these tokens.
fn added_break(tokens: [(Layout, Str)]) -> (Layout, Text) {
  nodes = tokens.map(((kind, text)) => Node.token(kind, text)) + [Node.token(Layout.name, "z")]
  tree = Tree.new(Node.branch(Layout.file, nodes))
  last = tree.root().child(tokens.size) else panic("the last line was just added")
  var batch = Batch.new(tree)
  batch.move_with_comments(last, last.before_comments())
  added = batch.apply().tree.root().child(nodes.size) else panic("a break was added")
  (added.kind(), added.text())
}

test added_break {
  [(:newline, "\n"), (:blank, " ")]      => (:newline, "\n")
  [(:newline, "\n"), (:newline, "\r\n")] => (:newline, "\r\n")
  [(:newline, "\r\n"), (:newline, "\n")] => (:newline, "\n")
  [(:name, "a\r"), (:newline, "\n")]     => (:newline, "\r\n")
  [(:name, "a\r\n"), (:blank, " ")]      => (:blank, "\r\n")
  [(:blank, " "), (:name, "a"), (:name, "\n")] => (:blank, "\n")
  [(:newline, "\n"), (:blank, " "), (:name, "a\n")] => (:blank, "\n")
  [(:name, "a\n")]                       => (:name, "\n")
  []                                     => (:name, "\n")
}
