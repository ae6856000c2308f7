import syntax { Node }
import ./toy { Toy, group, word }

test "a node knows its kind, contents and width" {
  node = group([word("é"), Node.token(Toy.space, " \t"), group([]), group([word("b")])])
  expect node.kind() == :group and node.width() == 5 and node.text() == "é \tb"
  expect node.token_text() is none and not node.is_token()

  children = node.children()
  expect children.map(child => child.width()) == [2, 2, 0, 1]
  expect children.map(child => child.is_trivia()) == [false, true, false, false]
  expect children[0].token_text() == "é" and children[0].children().is_empty()
}

test "a branch is code, whatever its kind says" {
  expect Node.branch(Toy.comment, [word("a")]).role() == :code
}

test "a very deep node can be printed and dropped" {
  var node = word("a")
  for _ in 0..200_000 { node = group([node, word("b")]) }
  expect node.text() == "a" + "b".repeat(200_000)
}
