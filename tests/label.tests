// A label is a comment that follows its item, and has code after it on its line.

import syntax { Batch, CommentRule, Node, Tree }
import ./commas {
  Commas, batch_of, find, parse, place, style, symbol, with_added, with_moved, without, word,
}
import ./helpers { all_to_next, all_to_previous, to_nobody }

// Parsers differ in whether a one-word item is a bare token, or has a branch around it.
type Form = token | branch

fn Form.item(self, text: Str) -> Node<Commas> {
  if self == :token { word(text) } else { Node.branch(Commas.member, [word(text)]) }
}

fn Form.reshape(self, node: Node<Commas>) -> Node<Commas> {
  if node.token_text() is some(text) {
    return if node.kind() == :word { @item(text) } else { node }
  }

  Node.branch(node.kind(), node.children().map(child => @reshape(child)))
}

fn Form.tree(self, source: Str, take rule: CommentRule<Commas> = syntax.by_lines) -> Tree<Commas> {
  Tree.new(@reshape(parse(source).root_node()), rule)
}

fn Form.add(self, item: Str, target: Str, tree: Tree<Commas>) -> Tree<Commas> {
  with_added([@item(item)], target, tree)
}

const call = "f(true /* verbose */, false /* dry */)"

test "an argument that's added comes after the last label, and leaves it when it's removed" {
  form = each(Form.all)
  added = form.add("x", "end (", form.tree(call))
  expect added.text() == "f(true /* verbose */, false /* dry */, x)"
  expect without("x", added).text() == call
}

test "labels move with their arguments, and pointers follow them" {
  tree = each(Form.all).tree(call)
  (item, target) = each(("true", "end ("), ("false", "before true"))
  var batch = batch_of(tree)
  batch.move_item(find(tree, item), place(tree, target))
  rewrite = batch.apply()
  expect rewrite.tree.text() == "f(false /* dry */, true /* verbose */)"
  for label in ["/* verbose */", "/* dry */"] {
    expect rewrite.carry(find(tree, label).pointer()) == find(rewrite.tree, label).pointer()
  }
}

test "the last argument is removed with its label" {
  tree = each(Form.all).tree(call)
  expect without("false", tree).text() == "f(true /* verbose */)"
  expect without("true false", tree).text() == "f()"
}

test "a new separator comes after all of an item's labels" {
  form = each(Form.all)
  expect form.add("b", "end \{", form.tree("\{ a /* one */ /* two */ }")).text()
    == "\{ a /* one */ /* two */, b }"
}

test "a label stays before the separator, even if its item gets a line to itself" {
  tree = each(Form.all).tree("[\n  a,\n  [b /* on b */]\n]")
  expect with_moved("b", "before a", tree).text() == "[\n  b /* on b */,\n  a,\n  []\n]"
}

test "a new separator comes before a comment that ended its line" {
  form = each(Form.all)
  expect form.add("c", "end [", form.tree("[\n  a,\n  b /* on b */\n]")).text()
    == "[\n  a,\n  b, /* on b */\n  c\n]"
}

test "a comment after a separator isn't a label" {
  form = each(Form.all)
  expect without("b", form.tree("[a, b, /* c */]")).text() == "[a, /* c */]"
  expect with_moved("a", "end (", form.tree("f(/* on a */ a, /* on b */ b)")).text()
    == "f(/* on b */ b, /* on a */ a)"
}

test "a label that's nobody's stays where it is, and a new separator still comes after it" {
  form = each(Form.all)
  tree = form.tree("[a, b /* c */]", to_nobody)
  expect form.add("x", "end [", tree).text() == "[a, b /* c */, x]"
  expect with_moved("b", "before a", tree).text() == "[b, a /* c */]"
  expect without("b", tree).text() == "[a /* c */]"
}

test "a bracket keeps its comments if it's on a later line than the last item" {
  form = each(Form.all)
  expect without("b", form.tree("[a, b\n/* c */]")).text() == "[a\n/* c */]"
  expect without("b", form.tree("[a, b /* c */\n]", all_to_next)).text() == "[a /* c */\n]"
  expect without("b", form.tree("[a, b /* c */]", all_to_next)).text() == "[a]"
  expect form.add("x", "end [", form.tree("[a, b\n/* c */]")).text() == "[a, b, x\n/* c */]"
}

test "it's the line that an item ends on that counts" {
  tree = Form.token.tree("[a, (\n) /* c */]", all_to_next)
  expect without("(", tree).text() == "[a]"
}

test "a bracket keeps a comment of several lines, but not a label before it" {
  tree = Form.token.tree("[a, b /* 1 */ /* 2\n*/]")
  expect without("b", tree).text() == "[a /* 2\n*/]"
  expect Form.token.add("x", "end [", tree).text() == "[a, b /* 1 */ /* 2\n*/, x]"
}

test "another list's separator goes between an item's labels and the comment that ends its line" {
  tree = each(Form.all).tree("[a /* 1 */, // 2\n] (b; c)")
  var batch = Batch.new(tree, lists: [style("[", "]", symbol(",")), style("(", ")", symbol(";"))])
  batch.move_item(find(tree, "a"), place(tree, "after b"))
  expect batch.apply().tree.text() == "[\n] (b; a /* 1 */; // 2\nc)"
}

test "the comment rule and remove_with_comments give the last comment to the bracket" {
  tree = Form.token.tree(call)
  expect find(tree, "false").comments().is_empty() and find(tree, ")").comments().size == 1

  var batch = Batch.new(tree)
  batch.remove_with_comments(find(tree, "false"))
  expect batch.apply().tree.text() == "f(true /* verbose */,  /* dry */)"
}

// Adds x, and then removes it in a second batch.
fn there_and_back(target: Str, source: Str, form: Form) -> (Text, Text) {
  added = form.add("x", target, form.tree(source))
  (added.text(), without("x", added).text())
}

test "an item that's added to an empty list doesn't take the comment that was there" {
  expect there_and_back("end (", "f(/* none */)", each(Form.all))
    == ("f(\n  x\n/* none */)", "f(\n/* none */)")
}

test "an item that's added doesn't come between a comment and the separator that has it" {
  source = "[\n  a\n  // On a.\n  ,\n  b\n]"
  expect there_and_back("after a", source, each(Form.all))
    == ("[\n  a\n  // On a.\n  ,\n  x,\n  b\n]", source)
}

test "an item that's added doesn't come between a bracket and the comments that the rule gives it" {
  form = each(Form.all)
  expect form.add("x", "end [", form.tree("[\n  a // c\n]", all_to_next)).text()
    == "[\n  a,\n  x // c\n]"
  expect form.add("x", "before a", form.tree("[\n  /* c */ a\n]", all_to_previous)).text()
    == "[\n  /* c */\n  x,\n  a\n]"
  expect form.add("x", "end [", form.tree("[\n  // c\n]", all_to_previous)).text()
    == "[\n  // c\n  x\n]"
}
