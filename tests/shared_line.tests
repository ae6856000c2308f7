// Removing or moving a node that has other code before it on its line.

import syntax { Batch, Builder, CommentRule, Tree }
import ./toy { Rule, Toy, find }

const spaces = ascii_set(" \r\n")

// Each letter is a branch, and so is what's in (parentheses). Any other code is a token. A comment
// runs from "#" up to the line's break, or from "%" to just past it.
fn parse(source: Str, take rule: CommentRule<Toy> = syntax.by_lines) -> Tree<Toy> {
  var builder = Builder<Toy>.new(source, rule), open = builder.mark()
  while builder.rest().get(0) is some(first) {
    (start, rest) = (builder.mark(), builder.rest().bytes)
    match first {
      ' ' | '\r' | '\n' => builder.token(:space, rest.skip(0, spaces))
      '#' => builder.token(:comment, rest.find_in(ascii_set("\r\n")) else rest.size)
      '%' => builder.token(:comment, min(rest.find_or_end('\n') + 1, rest.size))
      else => builder.token(:word, 1)
    }

    if first == '(' { open = start }
    if first == ')' { builder.wrap(open, :group) }
    if first.is_letter() { builder.wrap(start, :group) }
  }

  builder.finish(:file)
}

fn removed(source: Str, names: [Str], rule: Rule) -> Text {
  tree = parse(source, rule.rule())
  var batch = Batch.new(tree)
  for name in names { batch.remove_with_comments(find(tree, name)) }
  batch.apply().tree.text()
}

test removed {
  "a; b\n# On c.\nc\n", ["b"], :default            => "a; \n# On c.\nc\n"
  "a; b # on b\r\nc\r\n", ["b"], :default          => "a; \r\nc\r\n"
  "[\n  a, # on a\n  b\n]\n", [","], :default      => "[\n  a\n  b\n]\n"
  "[\n  a, # on a\n  b\n]\n", ["a", ","], :default => "[\n  b\n]\n"
  "x\na; b # on b", ["b"], :default                => "x\na; "
}

test "the next line keeps its comment, and a pointer to it is carried" {
  tree = parse("a; b\n# On c.\nc\n")
  var batch = Batch.new(tree)
  batch.remove_with_comments(find(tree, "b"))
  rewrite = batch.apply()
  c = rewrite.tree.find(try rewrite.carry(find(tree, "c").pointer()))
  expect c.text() == "c" and c.comments().map(comment => comment.text()) == ["# On c."]
}

// Moves the first node of each pair to just after the second and its comments.
fn moved(source: Str, moves: [(Str, Str)]) -> Text {
  tree = parse(source)
  var batch = Batch.new(tree)
  for (name, anchor) in moves {
    batch.move_with_comments(find(tree, name), find(tree, anchor).after_comments())
  }

  batch.apply().tree.text()
}

test moved {
  "a; b # on b\nc\nd\n", [("b", "c")] => "a; \nc\nb # on b\nd\n"
  "a; b # on b\nc\nd\n", [("b", "b")] => "a; b # on b\nc\nd\n"
}

test "what's left of the last line gets a break if a line is moved after it" {
  tree = parse("x\na; b # on b")
  var batch = Batch.new(tree)
  batch.remove_with_comments(find(tree, "b"))
  batch.move_with_comments(find(tree, "x"), find(tree, "b").after_comments())
  expect batch.apply().tree.text() == "a; \nx\n"
}
