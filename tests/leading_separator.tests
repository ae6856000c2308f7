// Where a separator begins an item's line, the comments above it are that item's.

import syntax { Attachment, Batch, Gap }
import ./commas {
  Commas, Lexer, adding, find, moving, parse, place, removing, style, with_added, with_moved,
  without, word,
}
import ./helpers { all_to_next }

const commented = "[ a\n// on b\n, b\n, c\n]"

test "an item is removed with the comment above its comma" {
  expect without("b", parse(commented, lexer: each(Lexer.all))).text() == "[ a\n, c\n]"
}

test "the item before it leaves that comment where it is" {
  tree = parse(commented, lexer: each(Lexer.all))
  expect without("a", tree).text() == "[\n// on b\nb\n, c\n]"
  expect without("c", with_moved("a", "before c", tree)).text() == "[\n// on b\nb\n, a\n]"
}

test "an item is moved with the comment above its comma" {
  tree = parse("[\n  [ a\n  // on b\n  , b\n  ],\n  z\n]", lexer: each(Lexer.all))
  expect with_moved("b", "after z", tree).text() == "[\n  [ a\n  ],\n  z,\n  // on b\n  b\n]"
}

test adding {
  "x", "after a", commented                     => "[ a, x\n// on b\n, b\n, c\n]"
  "x", "before b", commented                    => "[ a\n, x\n// on b\n, b\n, c\n]"
  "x", "after b", commented                     => "[ a\n// on b\n, b, x\n, c\n]"
  "x", "before b", "[ a\n  /* on b */ , b\n]"   => "[ a\n  , x\n  /* on b */ , b\n]"
  "x", "after a", "[\n  a\n  // on b\n  , b\n]" => "[\n  a,\n  x\n  // on b\n  , b\n]"
}

test moving {
  "b", "before b", commented                            => commented
  "b", "after b", commented                             => commented
  "b", "before a", commented                            => "[\n// on b\nb, a\n, c\n]"
  "b", "after c", commented                             => "[ a\n, c,\n// on b\nb\n]"
  "c", "before b", "[ a\n// on b\n, b\n// on c\n, c\n]" => "[ a\n// on c\n, c\n// on b\n, b\n]"
}

test removing {
  "b", "[ a // on a\n// stray\n\n// 1\n// 2\n, b, c\n]" => "[ a // on a\n// stray\n\n, c\n]"
  "a", "[ a\n// on a\n,\n  b\n]"                        => "[\n  b\n]"
  "b", "[ a\n// on a\n,\n  b\n, c\n]"                   => "[ a\n// on a\n,\nc\n]"
}

// Gives the earlier node the rest of its line, even if more code follows.
fn trailing_first(gap: Gap<Commas>) -> Attachment {
  to_before = gap.trivia.find_where(token => token.ends_line()) else gap.trivia.size
  Attachment { to_before, to_after: gap.trivia.size - to_before }
}

test "a comment that the rule gives to the comma from after it is still the earlier item's" {
  tree = parse("[ a\n// on b\n, /* on a */ b\n]", trailing_first)
  expect without("a", tree).text() == "[\n// on b\nb\n]"
  expect with_added([word("x")], "before b", tree).text() == "[ a\n, /* on a */ x\n// on b\n, b\n]"
}

test "a new item stays off the line of a comma that has the earlier item's comment" {
  tree = parse("[a // 1\n, // 2\nb, c]", all_to_next)
  expect with_added([word("x")], "before b", tree).text() == "[a // 1\n,\nx, // 2\nb, c]"
}

test "a comma is first on its line even if a comment comes before it there" {
  source = "[ a\n/* on b */ , b\n, c\n]"
  expect removing("b", source) == "[ a\n, c\n]"
  expect removing("a", source) == "[\n/* on b */ b\n, c\n]"
}

test "a separator that's a word has the same comments as a comma" {
  tree = parse("(a\n// on b\nand b\nand c\n)")
  styles = [style("(", ")", word("and"))]
  var removal = Batch.new(tree, styles), move = Batch.new(tree, styles)
  removal.remove_item(find(tree, "b"))
  expect removal.apply().tree.text() == "(a\nand c\n)"

  move.move_item(find(tree, "c"), place(tree, "before b"))
  expect move.apply().tree.text() == "(a\nand c\n// on b\nand b\n)"
}
