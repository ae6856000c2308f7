// Where a separator begins an item's line, the comments above it are that item's.

import syntax { Tree }
import ./commas { Commas, Lexer, batch_of, find, parse, place }

fn without(item: Str, tree: Tree<Commas>) -> Text {
  var batch = batch_of(tree)
  batch.remove_item(find(tree, item))
  batch.apply().tree.text()
}

fn moved(item: Str, target: Str, tree: Tree<Commas>) -> Tree<Commas> {
  var batch = batch_of(tree)
  batch.move_item(find(tree, item), place(tree, target))
  batch.apply().tree
}

const commented = "[ a\n// on b\n, b\n, c\n]"

test "an item is removed with the comment above its comma" {
  expect without("b", parse(commented, lexer: each(Lexer.all))) == "[ a\n, c\n]"
}

test "the item before it leaves that comment where it is" {
  tree = parse(commented, lexer: each(Lexer.all))
  expect without("a", tree) == "[\n// on b\nb\n, c\n]"
  expect without("c", moved("a", "before c", tree)) == "[\n// on b\nb\n, a\n]"
}

test "an item is moved with the comment above its comma" {
  tree = parse("[\n  [ a\n  // on b\n  , b\n  ],\n  z\n]", lexer: each(Lexer.all))
  expect moved("b", "after z", tree).text() == "[\n  [ a\n  ],\n  z,\n  // on b\n  b\n]"
}
