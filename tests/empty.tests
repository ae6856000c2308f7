// A parser leaves an empty branch for a part that's absent, such as a declaration's modifiers.

import syntax { Batch, Builder, Cursor, Tree }
import ./helpers { Rule, all_of }
import ./toy { Piece, Toy, next_token, owned_text, parse, source_of }

// How a parser makes an absent part, and whether it has emitted the trivia ahead of it by then.
data Absent { is_list: Bool, is_after_trivia: Bool }

fn emit_trivia(edit builder: Builder<Toy>) {
  while not builder.rest().is_empty() and next_token(builder.rest()) is (:space | :comment, _) {
    (kind, size) = next_token(builder.rest())
    builder.token(kind, size)
  }
}

fn emit_absent(edit builder: Builder<Toy>, parts: [Absent]) {
  for part in parts {
    if part.is_after_trivia { emit_trivia(edit builder) }
    if part.is_list {
      builder.wrap_list(builder.mark(), :list)
    } else {
      builder.wrap(builder.mark(), :list)
    }
  }
}

// Wraps some absent parts and the next word in a group.
fn declare(edit builder: Builder<Toy>, parts: [Absent]) {
  start = builder.mark()
  emit_absent(edit builder, parts)
  emit_trivia(edit builder)
  builder.token(:word, next_token(builder.rest()).1)
  builder.wrap(start, :group)
}

fn declarations(tree: Tree<Toy>) -> List<Cursor<Toy>> { all_of(tree, :group) }

test "a declaration with no modifiers has its own comments, and nobody else's" {
  modifiers = Absent { is_list: each(true, false), is_after_trivia: true }
  var builder = Builder<Toy>.new("a #on a\n\n#title\n\n#on b\nb\n")
  for _ in 0..2 { declare(edit builder, [modifiers]) }
  emit_trivia(edit builder)
  tree = builder.finish(:file)

  var batch = Batch.new(tree)
  batch.remove_with_comments(declarations(tree)[1])
  expect batch.apply().tree.text() == "a #on a\n\n#title\n\n"
}

type Parts = List<Absent> where it.size <= 3

// Each word is a declaration, and those after the first are in a list. The list and each
// declaration begin with the next of the absent parts, while there are any.
fn parse_declarations(source: Str, rule: Rule, absent: [Parts]) -> Tree<Toy> {
  count = parse(source).root().children().count(token => not token.node.is_trivia())
  parts = absent + List.filled(count + 1, Parts([]))
  var builder = Builder<Toy>.new(source, rule.rule())
  declare(edit builder, parts[0])

  items = builder.mark()
  emit_absent(edit builder, parts[1])
  for index in 1..count { declare(edit builder, parts[index + 1]) }
  emit_trivia(edit builder)
  builder.wrap_list(items, :list)
  builder.finish(:file)
}

test "absent parts at a branch's start change neither its text nor whose comments are whose" (
  pieces: List<Piece>,
  rule: Rule,
  absent: List<Parts>,
) {
  filler = source_of(pieces.filter(piece => piece is not :open | :close))
  source = "{filler}a {filler}z {filler}"
  (tree, plain) = (parse_declarations(source, rule, absent), parse_declarations(source, rule, []))
  expect declarations(tree).map(each => each.text()) == declarations(plain).map(each => each.text())
  expect declarations(tree).map(owned_text) == declarations(plain).map(owned_text)
  expect tree.root().find_child(:list)?.text() == plain.root().find_child(:list)?.text()
}
