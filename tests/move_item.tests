import syntax { Batch, Overlap, WrongTree }
import ./commas { Lexer, batch_of, find, moving, parse, place, settings, style, symbol, with_moved }

test "a member that's moved last loses its comma, and pointers follow it" {
  tree = parse(settings)
  var batch = batch_of(tree)
  batch.move_item(find(tree, `"size"`), place(tree, "end \{"))
  rewrite = batch.apply()
  expect rewrite.tree.text()
    == "\{\n  \"font\": \"Mono\", // fixed\n  \"wrap\": true, // soft\n  // Size.\n  \"size\": 12 // points\n}\n"

  for start in [`"size"`, "12", "// points", "// Size.", `"wrap"`, "// soft", "}"] {
    carried = rewrite.carry(find(tree, start).pointer())
    expect carried == find(rewrite.tree, start).pointer()
  }
}

test "an item takes its comments along, within its list or into one inside it" {
  expect moving("a b c", "end (", "f(c, a, /* on b */ b)") == "f(a, /* on b */ b, c)"
  expect moving("a", "after b", "[\n  // On a.\n  a, // one\n  [\n    b\n  ]\n]\n")
    == "[\n  [\n    b,\n    // On a.\n    a // one\n  ]\n]\n"
  expect moving("a", "after b", "[\n  a, // one\n  [b, c]\n]\n") == "[\n  [b, a, // one\n  c]\n]\n"
}

test moving {
  "a", "after b", "[a, // one\n c, b \n]"                  => "[\n c, b, a // one\n]"
  "a b c", "end [", "[ c, a, b, ]"                         => "[ a, b, c, ]"
  "a b", "end [", "[\n  b,\n  a]"                          => "[\n  a,\n  b]"
  "a", "end [", "[\n  a,\n\n  b\n]"                        => "[\n\n  b,\n  a\n]"
  "a", "end [", "[a /* on a */, b]"                        => "[b, a /* on a */]"
  "a", "before b", "[a /* on a */, (b)]"                   => "[(a /* on a */, b)]"
  "a", "end (", "[\n  a, // one\n  ()\n]"                  => "[\n  (a // one\n  )\n]"
  "a", "after b", "[\n\t// 1\n\t\t// 2\n\ta,\n  (b, c)\n]" => "[\n  (b,\n  // 1\n  // 2\n  a, c)\n]"
  "k", "after b", "[\n k: [\n  1\n ],\n (\n    b\n )\n]"   => "[\n (\n    b,\n    k: [\n     1\n    ]\n )\n]"
  "b", "end (", "[a, b, // on b\n c] (\n)"                 => "[a,\n c] (\n   b // on b\n)"
  "a", "after b", "[ a\n, // on a\n  b]"                   => "[\n  b,\n  a // on a\n  ]"
}

test "a move to where the item already is changes nothing" {
  source = each(
    Text(settings),
    "\{\r\n  \"size\": 1 , \n  \"wrap\": 2\r\n}",
    "\{ \"size\": 1, \"wrap\": 2, }",
  )
  (item, side) = (each(`"size"`, `"wrap"`), each("before", "after"))
  expect moving(item, "{side} {item}", source) == source
}

test "a moved comment's line is ended once, however much of its break it holds" {
  tree = parse("[\r\n  // On a.\r\n  a, // one\r\n  (b, c),\r\n  d, e\r\n]", lexer: each(Lexer.all))
  expect with_moved("a", "after b", tree).text()
    == "[\r\n  (b,\r\n  // On a.\r\n  a, // one\r\n  c),\r\n  d, e\r\n]"
  expect with_moved("a", "after e", tree).text()
    == "[\r\n  (b, c),\r\n  d, e,\r\n  // On a.\r\n  a // one\r\n]"
  expect with_moved("a", "after (", tree).text()
    == "[\r\n  (b, c),\r\n  // On a.\r\n  a, // one\r\n  d, e\r\n]"
}

test "an item gets the separator of the list that it goes to" {
  tree = parse("[a, // on a\n ;] (b; c)")
  var batch = Batch.new(tree, lists: [style("[", "]", symbol(",")), style("(", ")", symbol(";"))])
  expect batch.move_item(find(tree, ";"), place(tree, "after b")) fails :not_an_item
  batch.move_item(find(tree, "a"), place(tree, "after b"))
  expect batch.apply().tree.text() == "[\n ;] (b; a; // on a\n c)"
}

test "a move that's refused at either end marks neither list as edited" {
  tree = parse("[a, b] (c d)")
  var batch = batch_of(tree)
  expect batch.move_item(find(tree, "a"), place(tree, "after c")) fails :not_alternating
  expect batch.move_item(find(tree, "c"), place(tree, "after a")) fails :not_alternating
  expect batch.move_item(find(tree, "a"), place(parse("[]"), "end [")) fails WrongTree {}
  batch.remove(find(tree, "b"))
  expect batch.size == 1 and batch.apply().tree.text() == "[a, ] (c d)"
}

test "a move into the item itself, or out of one that's moved, is an overlap" {
  tree = parse("[a, (b)]")
  var inward = batch_of(tree), outward = batch_of(tree)
  inward.move_item(find(tree, "("), place(tree, each("after b", "end (")))
  expect inward.apply() fails Overlap { first: 0, second: 0, .. }

  outward.move_item(find(tree, "("), place(tree, "before a"))
  outward.move_item(find(tree, "b"), place(tree, "before a"))
  expect outward.apply() fails Overlap { first: 0, second: 1, .. }
}
