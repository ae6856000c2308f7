import syntax { Batch, Tree }
import ./helpers { all_to_previous }
import ./toy { Piece, comment, find, group, owned_text, parse, source_of, space, word }

// The text that belongs to one node of a source, by the default rule.
fn owned(source: Str, node: Str) -> Text { owned_text(find(parse(source), node)) }

test owned {
  "a #x\n#y\n  #z\n  b #w\n\nc", "a" => "a #x\n"
  "a #x\n#y\n  #z\n  b #w\n\nc", "b" => "#y\n  #z\n  b #w\n"
  "#title\n\n#x\na\n#end\n", "a"     => "#x\na\n"
  "#x\r\n \r\n#y\r\na\r\n\r\nb", "a" => "#y\r\na\r\n"
  "a\nb #x", "b"                     => "b #x"
  "a\n<x\n\ny>\n<z> b", "b"          => "<x\n\ny>\n<z> b"
  "( #x\n  a\n)", "a"                => "  a\n"
  "a b c", "b"                       => "b"
  "a <x> <y> b", "a"                 => "a"
  "a <x> <y> b", "b"                 => "<x> <y> b"
  "(a) <x> b", "(a)"                 => "(a) <x>"
  "(a) <x> (b)", "(b)"               => "<x> (b)"
  "(a) b", "(a)"                     => "(a)"
  "#x\n#y\na", "#y"                  => "#y"
}

test "a node's comments leave out the spaces" {
  expect find(parse("#x\na #y\n"), "a").comments().map(each => each.text()) == ["#x", "#y"]
  expect parse("#x\na").root().comments().is_empty()
}

test "the default rule sees line breaks in any kind of token" {
  tree = Tree.new(group([
    word("a"),
    space(" "),
    comment("#1"),
    word("\n"),
    group([]),
    comment("#2\n"),
    word("b"),
    space("\n  "),
    comment("#3"),
    space("\n\n"),
    word("c"),
  ]))

  expect ["a", "b", "c"].map(name => owned_text(find(tree, name))) == ["a #1", "#2\nb\n", "c"]
}

test "a gap at the start of a branch knows whether it starts a line" {
  inner = group([space(" "), word("b")])
  expect owned_text(find(Tree.new(group([word("a"), inner])), "b")) == "b"
  expect owned_text(find(Tree.new(group([word("a\n"), inner])), "b")) == " b"
}

test "a rule of your own holds for a tree and its rewrites" {
  tree = parse("a\n#x\nb", all_to_previous)
  var batch = Batch.new(tree)
  batch.set_text(find(tree, "b"), "c")
  rewritten = batch.apply().tree
  expect owned_text(find(tree, "a")) == "a\n#x\n" and owned_text(find(tree, "b")) == "b"
  expect owned_text(find(rewritten, "a")) == "a\n#x\n"
}

test "no space or comment belongs to two nodes" (pieces: List<Piece>) {
  var seen = Set<syntax.Pointer>()
  for cursor in parse(source_of(pieces)).root().walk() {
    for token in cursor.leading_trivia() + cursor.trailing_trivia() {
      expect token.node.is_trivia() and not seen.has(token.pointer())
      seen.add(token.pointer())
    }
  }
}
