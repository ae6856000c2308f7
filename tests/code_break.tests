// Some grammars have a token of code for the end of a line. It can follow a list, close one, or be
// its separator.

import syntax { Batch, Builder, ListStyle, Tree }
import ./commas { Commas, next_token, symbol, word }

type Use = after_list | closer | separator

// Each line is a list of words, unless breaks are the separator. Then the whole text is one.
fn parse_lines(source: Str, use: Use) -> Tree<Commas> {
  var builder = Builder<Commas>.new(source), start = builder.mark()
  while builder.rest().get(0) is some(first) {
    if first == '\n' {
      if use == :after_list { builder.wrap_list(start, :list) }
      builder.token(:symbol, 1)
      if use == :closer { builder.wrap_list(start, :list) }
      if use != :separator { start = builder.mark() }
    } else {
      (kind, size) = next_token(builder.rest())
      builder.token(kind, if kind == :space { 1 } else { size })
    }
  }

  if use == :separator { builder.wrap_list(start, :list) }
  builder.finish(:file)
}

fn batch_for(tree: Tree<Commas>, use: Use) -> Batch<Commas> {
  separator = symbol(if use == :separator { "\n" } else { "," })
  brackets: (Text, Text)? = if use == :closer { ("use", "\n") } else { none }
  Batch.new(tree, [ListStyle<Commas> { kind: :list, separator, brackets, space: :space }])
}

test "a comment before such a token doesn't swallow an item that's added" {
  use = each(Use.after_list, Use.closer)
  tree = parse_lines("a, b // c\nd\n", use)
  var batch = batch_for(tree, use)
  batch.add_item(:end_of(try tree.root().child(0)), word("x"))
  expect batch.apply().tree.text() == "a, b, // c\nx\nd\n"
}
