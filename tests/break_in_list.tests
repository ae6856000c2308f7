// The calls on items, in a grammar that has a token of code for the end of a line. It can follow a
// list, close one, or be its separator.

import syntax { Batch, Builder, ListStyle, Overlap, Tree }
import ./commas { Commas, next_token, symbol, word }
import ./drawn { Alike, Change, Choices }
import ./helpers { all_of }

type Use = after_list | closer | separator

// Each line is a list of words, unless breaks are the separator. Then the whole text is one.
fn parse_lines(source: Str, use: Use) -> Tree<Commas> {
  var builder = Builder<Commas>.new(source), start = builder.mark()
  while builder.rest().get(0) is some(first) {
    if first == '\n' {
      if use == :after_list { builder.wrap_list(start, :list) }
      builder.token(:symbol, 1)
      if use == :closer { builder.wrap_list(start, :list) }
      if use != :separator { start = builder.mark() }
    } else {
      (kind, size) = next_token(builder.rest())
      builder.token(kind, if kind == :space { 1 } else { size })
    }
  }

  if use == :separator { builder.wrap_list(start, :list) }
  builder.finish(:file)
}

fn batch_for(tree: Tree<Commas>, use: Use) -> Batch<Commas> {
  separator = symbol(if use == :separator { "\n" } else { "," })
  brackets: (Text, Text)? = if use == :closer { ("use", "\n") } else { none }
  Batch.new(tree, [ListStyle<Commas> { kind: :list, separator, brackets, space: :space }])
}

test "a comment before such a token doesn't swallow an item that's added" {
  use = each(Use.after_list, Use.closer)
  tree = parse_lines("a, b // c\nd\n", use)
  var batch = batch_for(tree, use)
  batch.add_item(:end_of(try tree.root().child(0)), word("x"))
  expect batch.apply().tree.text() == "a, b, // c\nx\nd\n"
}

data Word { has_comment: Bool, ends_line: Bool }
type Words = List<Word> where 1 <= it.size <= 5

type Changes = List<Change<Alike>> where it.size <= 4

test "no call on an item lets such a comment swallow anything" (
  words: Words,
  changes: Changes,
  use: Use,
) {
  var source = ""
  for index, next in words {
    ends_line = next.has_comment or next.ends_line or use == :separator or index == words.size - 1
    source.add(
      "w{if next.has_comment { " // c" } else { "" }}{if ends_line { "\n" } else { ", " }}"
    )
  }

  tree = parse_lines(source, use)
  choices = Choices { lists: all_of(tree, :list), items: all_of(tree, :word) }
  var batch = batch_for(tree, use), count = words.count(next => next.has_comment)
  for change in changes {
    call = choices.call(change, _ => word("x")) else continue
    call.add_to(edit batch)
    if change is :remove(item) and words[Int(item) % words.size].has_comment { count -= 1 }
  }

  rewrite = batch.apply() catch Overlap(_) { return }
  expect all_of(commas.parse(rewrite.tree.text()), :comment).map(comment => comment.text())
    == List.filled(count, Text("// c"))
}
