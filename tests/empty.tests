// A parser leaves an empty branch for a part that's absent, such as a declaration's modifiers.

import syntax { Batch, Builder, Cursor, Tree }
import ./toy { Toy, next_token }

// How a parser makes an absent part, and whether it has emitted the trivia ahead of it by then.
data Absent { is_list: Bool, is_after_trivia: Bool }

fn emit_trivia(edit builder: Builder<Toy>) {
  while not builder.rest().is_empty() and next_token(builder.rest()) is (:space | :comment, _) {
    (kind, size) = next_token(builder.rest())
    builder.token(kind, size)
  }
}

fn emit_absent(edit builder: Builder<Toy>, parts: [Absent]) {
  for part in parts {
    if part.is_after_trivia { emit_trivia(edit builder) }
    if part.is_list {
      builder.wrap_list(builder.mark(), :list)
    } else {
      builder.wrap(builder.mark(), :list)
    }
  }
}

// Wraps some absent parts and the next word in a group.
fn declare(edit builder: Builder<Toy>, parts: [Absent]) {
  start = builder.mark()
  emit_absent(edit builder, parts)
  emit_trivia(edit builder)
  builder.token(:word, next_token(builder.rest()).1)
  builder.wrap(start, :group)
}

fn declarations(tree: Tree<Toy>) -> List<Cursor<Toy>> {
  tree.root().walk().filter(cursor => cursor.kind() == :group)
}

test "a declaration with no modifiers has its own comments, and nobody else's" {
  modifiers = Absent { is_list: each(true, false), is_after_trivia: true }
  var builder = Builder<Toy>.new("a #on a\n\n#title\n\n#on b\nb\n")
  for _ in 0..2 { declare(edit builder, [modifiers]) }
  emit_trivia(edit builder)
  tree = builder.finish(:file)

  var batch = Batch.new(tree)
  batch.remove_with_comments(declarations(tree)[1])
  expect batch.apply().tree.text() == "a #on a\n\n#title\n\n"
}
