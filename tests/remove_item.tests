import syntax { Batch, Node, Tree, WrongTree }
import ./commas {
  Commas, Lexer, batch_of, find, parse, removing, settings, style, symbol, without, word,
}
import ./helpers { all_to_next, to_nobody }

test "a member takes its comments, its comma and its lines" {
  expect removing(`"size"`, settings)
    == "\{\n  \"font\": \"Mono\", // fixed\n  \"wrap\": true // soft\n}\n"
  expect removing(`"size" "font" "wrap"`, settings) == "\{\n}\n"
}

test "members are removed while another is edited" {
  tree = parse(settings)
  var batch = batch_of(tree)
  batch.remove_item(find(tree, `"font"`))
  batch.remove_item(find(tree, `"wrap"`))
  batch.set_text(find(tree, "12"), "14")
  expect batch.apply().tree.text() == "\{\n  // Size.\n  \"size\": 14 // points\n}\n"
}

test removing {
  "b", "f(c, a, /* on b */ b)"            => "f(c, a)"
  "a", "[ a, b ]"                         => "[ b ]"
  "b", "[ a, b ]"                         => "[ a ]"
  "a b", "[ a, b ]"                       => "[ ]"
  "b", "[a, b,  c]"                       => "[a, c]"
  "b", "[a, b,]"                          => "[a,]"
  "a b", "[a, b,]"                        => "[]"
  "b", "[a , b]"                          => "[a]"
  "a", "[a /* on a */ , b]"               => "[b]"
  "b", "[a, b /* on b */]"                => "[a]"
  "b", "[\n  a, b, // on b\n  c\n]"       => "[\n  a,\n  c\n]"
  "a", "[\n  a, b,\n  c\n]"               => "[\n  b,\n  c\n]"
  "a b", "[\n  a, b,\n  c\n]"             => "[\n  c\n]"
  "a", "[ a, // on a\r\n  b ]"            => "[\r\n  b ]"
  "b", "[a, // on a\n b]"                 => "[a // on a\n ]"
  "b", "[\n  a,\n\n  // Mine.\n  b\n\n]"  => "[\n  a\n\n\n]"
  "a", "[ // head\n  // Title.\n\n  a\n]" => "[ // head\n  // Title.\n\n]"
  "b", "[a, b: [\n  c\n], d]"             => "[a, d]"
  "b", "[ a\n, b // on b\n, c\n]"         => "[ a\n, c\n]"
  "c", "[ a\n, b\n, c\n]"                 => "[ a\n, b\n]"
  "a", "[ a\n, b\n]"                      => "[\nb\n]"
}

test "code keeps its line's break, however much of that was in the comment" {
  tree = parse("[a, b, // on b\r\n c, // on c\r\n d]", lexer: each(Lexer.all))
  expect without("b c", tree).text() == "[a,\r\n d]"
}

test "the tree's rule says which comments go, and blank lines stay under any" {
  source = "[\n  a, // 1\n\n  // 2\n  b, // 3\n  c\n]"
  expect without("b", parse(source, all_to_next)).text() == "[\n  a,\n\n  // 3\n  c\n]"
  expect without("b", parse(source, to_nobody)).text() == "[\n  a, // 1\n\n  // 2\n  // 3\n  c\n]"
}

test "a space that was made by hand may hold several lines" {
  gap = Node.token(Commas.space, "\n\n  ")
  children = [symbol("["), gap, word("a"), symbol(","), gap, word("b"), gap, symbol("]")]
  expect without("a", Tree.new(Node.branch(Commas.list, children))).text() == "[\n\n\n  b\n\n  ]"
}

test "a list whose items and separators don't alternate is refused" {
  tree = parse(each("[a b]", "[a,, b]", "[, a]", "[a, b)"))
  var batch = batch_of(tree)
  expect batch.remove_item(find(tree, "a")) fails :not_alternating
  expect batch.size == 0 and batch.apply().tree.text() == tree.text()
}

test "only an item of a described list can be removed" {
  tree = parse("x [a, /* c */ k: v]")
  list = find(tree, "[")
  var batch = batch_of(tree)
  for child in list.children() {
    if child.kind() is :word | :member { continue }
    expect batch.remove_item(child) fails :not_an_item
  }

  expect batch.remove_item(tree.root()) fails :not_an_item
  expect batch.remove_item(each(list, find(tree, "x"), find(tree, "v"))) fails :not_a_list
  expect batch.remove_item(find(parse("[a]"), "a")) fails WrongTree {}
  expect batch.size == 0 and batch.apply().tree.text() == tree.text()

  var undescribed = Batch.new(tree)
  expect undescribed.remove_item(find(tree, "a")) fails :not_a_list
}

test "lists of one kind are told apart by their brackets" {
  tree = parse("[a, b] (c; d)")
  var batch = Batch.new(tree, lists: [style("[", "]", symbol(",")), style("(", ")", symbol(";"))])
  batch.remove_item(find(tree, "b"))
  batch.remove_item(find(tree, "c"))
  expect batch.apply().tree.text() == "[a] (d)"
}
