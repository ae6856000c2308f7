// The later lines of an item that's added or moved.

import syntax { Batch, Node }
import ./commas {
  Commas, Lexer, adding, batch_of, find, moving, parse, parse_items, place, space, style, symbol,
  with_added, with_moved, word,
}
import ./helpers { all_to_previous }

fn member(nodes: [Node<Commas>]) -> Node<Commas> { Node.branch(Commas.member, nodes) }

test "a group that's moved in and out again is as it was" {
  source = "\{\n  font: \{\n    size: 12\n  },\n  editor: \{\n    wrap: true\n  }\n}\n"
  inside = with_moved("font", "after wrap", parse(source))
  expect inside.text()
    == "\{\n  editor: \{\n    wrap: true,\n    font: \{\n      size: 12\n    }\n  }\n}\n"
  expect with_moved("font", "before editor", inside).text() == source
}

test "a comment's line is shifted, and a blank one isn't" {
  source = "\{\n  editor: \{\n    // On font.\n    font: \{\n      // On size.\n      size: 12,\n\n      bold: true\n    },\n    wrap: true\n  }\n}\n"
  expect with_moved("font", "before editor", parse(source, lexer: each(Lexer.all))).text()
    == "\{\n  // On font.\n  font: \{\n    // On size.\n    size: 12,\n\n    bold: true\n  },\n  editor: \{\n    wrap: true\n  }\n}\n"
}

test "an item is added as if it stood at the left margin" {
  expect adding("\{\r\n\tx: 1\r\n}", "after b", "[\r\n\ta,\r\n\t[\r\n\t\tb\r\n\t]\r\n]")
    == "[\r\n\ta,\r\n\t[\r\n\t\tb,\r\n\t\t\{\r\n\t\t\tx: 1\r\n\t\t}\r\n\t]\r\n]"
}

test "a moved item's later lines go as far as its first, unless they're less indented" {
  expect moving("\{", "after a", "[\n  \{\n    x: 1\n  },\n  [\n    f(a, b)\n  ]\n]")
    == "[\n  [\n    f(a, \{\n      x: 1\n    }, b)\n  ]\n]"
  expect moving(
    "\{",
    "before [\n    a",
    "[\n  [\n    a,\n    \{\n      x: 1,\n// y: 2,\n      z: 3\n    }\n  ]\n]",
  ) == "[\n  \{\n    x: 1,\n// y: 2,\n    z: 3\n  },\n  [\n    a\n  ]\n]"
  expect moving("\{", "end [\n  ]", "[\n  \{\n    x: 1\n  },\n  [\n  ]\n]")
    == "[\n  [\n    \{\n      x: 1\n    }\n  ]\n]"
  expect moving("\{", "after b", "[\n  \{\n       x: 1\n   },\n  b\n]")
    == "[\n  b,\n  \{\n       x: 1\n   }\n]"
}

test "a tab matches only a tab" {
  expect moving("\{", "after b", "[\n\t\{\n\t x,\n        y,\n \tz\n\t}\n] (\n  b\n)")
    == "[\n] (\n  b,\n  \{\n   x,\n        y,\n \tz\n  }\n)"
}

test adding {
  "(\n \n\r\n\t\r\nx)", "after a", "[\n  a\n]"   => "[\n  a,\n  (\n \n\r\n\t\r\n  x)\n]"
  "(\n x\n)", "end [", "\tk: []"                 => "\tk: [(\n\t x\n\t)]"
  "(\n x\n)", "after b", "[\n  a, b // c\n]"     => "[\n  a, b, // c\n  (\n   x\n  )\n]"
  "(\n x\n)", "after \{", "[\{\n   a}, b]"       => "[\{\n   a}, (\n    x\n   ), b]"
  "(\n x\n)", "before a", "[\n    // c\n  a, b]" => "[\n    (\n     x\n    ),\n    // c\n  a, b]"
  "(\n/* c\n */\n)", "after a", "[\n  a\n]"      => "[\n  a,\n  (\n  /* c\n */\n  )\n]"
}

// The text of an item that's made by hand, once it's on a line that's indented by a tab.
fn indented(nodes: [Node<Commas>]) -> Text {
  list = find(with_added([member(nodes)], "after a", parse("\t[a]")), "[")
  list.find_child(:member)?.text() else panic("it was added")
}

test "a string of several lines keeps its text, even if it's lexed in parts" {
  expect indented([word("'x\n y\n'"), space("\n"), word("z")]) == "'x\n y\n'\n\tz"
  expect indented([word("<<END\n"), word(" x\n"), word("END")]) == "<<END\n x\nEND"
}

test "a line is shifted however its spaces are cut into tokens" {
  (x, y) = (word("x"), word("y"))
  expect indented([x, space(" \n \n "), space(" "), y]) == "x \n \n\t  y"
  expect indented([x, space("\n"), space(""), space(" "), member([space(" "), y])]) == "x\n\t  y"
  expect indented([x, space("\n"), space("\r"), space("\n"), y]) == "x\n\r\n\ty"
  expect indented([x, symbol("\n"), symbol("\n"), y]) == "x\n\n\ty"
  expect indented([x, space("\n"), y, space("\n"), space(" ")]) == "x\n\ty\n "
}

test "pointers follow all of a shifted item but the spaces that are replaced" {
  tree = parse("[\n  k: \{\n    // c\n    x: 1\n  },\n  (\n    b\n  )\n]")
  var batch = batch_of(tree)
  batch.move_item(find(tree, "k"), place(tree, "after b"))
  rewrite = batch.apply()
  parts = find(rewrite.tree, "k").walk().list()
  for index, part in find(tree, "k").walk().list() {
    is_indentation = part.text() is "  " | "    "
    expect rewrite.carry(part.pointer())
      == if is_indentation { none } else { parts[index].pointer() }
  }
}

test "a move with comments shifts nothing" {
  tree = parse("[\n  \{\n    x\n  }\n] (\n    b\n)")
  var batch = batch_of(tree)
  batch.move_with_comments(find(tree, "\{"), find(tree, "b").after_comments())
  expect batch.apply().tree.text() == "[\n] (\n    b\n  \{\n    x\n  }\n)"
}

test "a line that begins in an item that leaves counts as the line where that began" {
  expect moving("(", "after b", "[(\n  x), b]") == "[b, (\n  x)]"
  expect moving("(", each("after (", "before b"), "[(\n  x), b]") == "[(\n  x), b]"
  expect moving("(", "after b", "[(\n  x), [b]]") == "[[b, (\n  x)]]"
  expect moving("(", "after b", "[(\n  x) /* c\n */, [b]]") == "[[b, (\n  x) /* c\n */]]"
  expect moving("(", "after \{", "[\{(\n  x)}]") == "[\{}, (\n  x)]"
  expect moving("(", "after \{", "[\{\n a, (\n  x)}]") == "[\{\n a}, (\n  x)]"
  expect moving("( \{", "end [", "[(\n  x), \{\n  y}]") == "[(\n  x), \{\n  y}]"
}

test "an item that begins on its comment's last line isn't shifted" {
  expect moving("\{", "after b", "[\n/* c\n*/ \{\n x\n}] (\n  b\n)")
    == "[\n] (\n  b,\n  /* c\n*/ \{\n x\n}\n)"
}

test "two items that join one line are shifted alike" {
  tree = parse("  [a]")
  var batch = batch_of(tree)
  for text in ["(\n x)", "(\n y)"] { batch.add_item(place(tree, "after a"), parse_items(text)[0]) }
  expect batch.apply().tree.text() == "  [a, (\n   x), (\n   y)]"
}

test "the new indentation is judged on the old tree" {
  tree = parse("  [a]")
  var batch = batch_of(tree)
  batch.set_text(find(tree, "  "), "\t")
  batch.replace(find(tree, "a"), parse_items("(\nb)")[0])
  batch.add_item(place(tree, "after a"), parse_items("(\n x)")[0])
  expect batch.apply().tree.text() == "\t[(\nb), (\n   x)]"
}

test "an item that starts a line with a space of its own isn't shifted" {
  item = member([space(" "), word("x"), space("\n"), space(" "), word("y")])
  expect with_added([item], "after a", parse("[\n\ta\n]")).text() == "[\n\ta,\n x\n y\n]"
  expect with_added([item], "after a", parse("\t[a]")).text() == "\t[a,  x\n\t y]"
}

test "a line that's given a new break before it is joined with its old indentation" {
  tree = parse("[ /* c */ (\n), \n  a, b]", all_to_previous)
  expect with_moved("(", "after a", tree).text() == "[ /* c */\n  a, (\n  ), b]"
}

test "one batch shifts an item, parts two words and takes in a space that was made by hand" {
  tree = parse("[\n  \{\n    x\n  },\n  [\n    b\n  ]\n]\n(p and q)")
  var batch = Batch.new(tree, [style("[", "]", symbol(",")), style("(", ")", word("and"))])
  batch.move_item(find(tree, "\{"), place(tree, "after b"))
  batch.add_item(place(tree, "end ("), word("r"))
  batch.insert(find(tree, "(").after(), [space("\n  "), word("z")])
  expect batch.apply().tree.text()
    == "[\n  [\n    b,\n    \{\n      x\n    }\n  ]\n]\n(p and q and r)\n  z"
}
