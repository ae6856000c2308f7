import syntax { Node, Overlap, WrongTree }
import ./commas { Commas, Lexer, adding, batch_of, find, parse, place, symbol, with_added, word }

test "a new item follows its list's breaks, indentation and spacing" {
  expect adding("c", "end [", "[\r\n\ta,\r\n\tb, // on b\r\n]")
    == "[\r\n\ta,\r\n\tb, // on b\r\n\tc,\r\n]"
  expect adding("c d", "end [", "[\n]") == "[\n  c,\n  d\n]"
  expect adding("c d", "end [", "[]") == "[c, d]"
  expect adding("x", "before 2", "[1,2]") == "[1,x,2]"
}

test adding {
  "x y", "after a", "[a,  b, c]"                   => "[a,  x,  y,  b, c]"
  "x y", "before a", "[ a ]"                       => "[ x, y, a ]"
  "x", "end [", "[a /* on a */]"                   => "[a /* on a */, x]"
  "x", "end [", "[\n  a // on a\n  // Last.\n]"    => "[\n  a, // on a\n  x\n  // Last.\n]"
  "x", "before b", "[\n  a,\n\n\t// On b.\n\tb\n]" => "[\n  a,\n\n\tx,\n\t// On b.\n\tb\n]"
  "x", "after a", "[\n  a,\n\n  b\n]"              => "[\n  a,\n  x,\n\n  b\n]"
  "x", "after a", "[\n  a]"                        => "[\n  a,\n  x]"
  "x", "after a", "[\r\n  a,\n  b\r\n]"            => "[\r\n  a,\n  x,\r\n  b\r\n]"
  "x", "after b", "[\n  a, b,\n  c\n]"             => "[\n  a, b, x,\n  c\n]"
  "x y", "after b", "[\n  a, b // on b\n]"         => "[\n  a, b, // on b\n  x, y\n]"
  "x", "before a", "[\n  // On a.\n  a, b\n]"      => "[\n  x,\n  // On a.\n  a, b\n]"
  "x", "before b", "[a, /* on b */ b]"             => "[a, x, /* on b */ b]"
  "x", "after b", "[ a\n, b\n, c\n]"               => "[ a\n, b, x\n, c\n]"
  "x", "after (", "[\n  (\n  ), b\n]"              => "[\n  (\n  ), x, b\n]"
  "x", "end [", "[ ]"                              => "[ x ]"
  "x", "end [", "\tk: [ // head\n\t// Last.\n\t]"  => "\tk: [ // head\n\t  x\n\t// Last.\n\t]"
}

test "a new line is ended once, however much of a break its neighbor's comment holds" {
  tree = parse("[\r\n  a, b, // on b\r\n  c // on c\r\n]", lexer: each(Lexer.all))
  expect with_added([word("x")], "after b", tree).text()
    == "[\r\n  a, b, // on b\r\n  x,\r\n  c // on c\r\n]"
  expect with_added([word("x")], "after c", tree).text()
    == "[\r\n  a, b, // on b\r\n  c, // on c\r\n  x\r\n]"
}

test "the end of a list is the place after its last item, and comes before no other" {
  tree = parse("[a, b]")
  var batch = batch_of(tree)
  for index, target in ["before b", "end [", "after a", "after b", "end ["] {
    batch.add_item(place(tree, target), word("{index}"))
  }

  expect batch.apply().tree.text() == "[a, 2, 0, b, 1, 3, 4]"
}

fn in_place_of_b(source: Str, target: Str) -> Text {
  tree = parse(source)
  var batch = batch_of(tree)
  batch.remove_item(find(tree, "b"))
  batch.add_item(place(tree, target), word("x"))
  batch.apply().tree.text()
}

test "an item can be put beside one that leaves" {
  target = each("before b", "after b")
  expect in_place_of_b("[ b ]", target) == "[ x ]"
  expect in_place_of_b("[\n  a,\n\tb // on b\n]", target) == "[\n  a,\n\tx\n]"
  expect in_place_of_b("[\n  // On b.\n  b, c\n]", target) == "[\n  x, c\n]"
  expect in_place_of_b("[\n  a, b, // on b\n  c\n]", target) == "[\n  a, x,\n  c\n]"
}

test "an item that's put after a comment that leaves gets all of that comment's break" {
  tree = parse("[a, b, // on b\r\n c]", lexer: each(Lexer.all))
  var batch = batch_of(tree)
  batch.remove_item(find(tree, "b"))
  batch.add_item(place(tree, "after b"), word("x"))
  expect batch.apply().tree.text() == "[a, x,\r\n c]"
}

test "a new item's own comment swallows nothing" {
  item = Node.branch(Commas.member, [word("x"), Node.token(Commas.comment, "// c")])
  expect with_added([item], "before a", parse("[a]")).text() == "[x// c\n, a]"
}

test "an addition is refused unless it names a place, and brings an item" {
  tree = parse("[a, b] (c d)")
  var batch = batch_of(tree)
  expect batch.add_item(place(tree, each("before ,", "after ]")), word("x")) fails :not_an_item
  expect batch.add_item(place(tree, "end a"), word("x")) fails :not_a_list
  expect batch.add_item(place(tree, each("end (", "after c")), word("x")) fails :not_alternating
  expect batch.add_item(place(parse("[]"), "end ["), word("x")) fails WrongTree {}
  for node in [symbol(","), Node.token(Commas.comment, "// c"), Node.token(Commas.space, " ")] {
    expect batch.add_item(place(tree, "end ["), node) fails :not_an_item
  }

  // No list is left marked as edited.
  batch.remove(find(tree, "b"))
  expect batch.size == 1 and batch.apply().tree.text() == "[a, ] (c d)"
}

test "an addition inside an item that's removed is an overlap" {
  tree = parse("[a, ()]")
  var batch = batch_of(tree)
  batch.add_item(place(tree, "end ("), word("x"))
  batch.remove_item(find(tree, "("))
  expect batch.apply() fails Overlap { first: 0, second: 1, .. }
}

test "a new separator comes after a comment that had code after it" {
  expect adding("c", "end [", "[[a] /* x */]") == "[[a] /* x */, c]"
}
