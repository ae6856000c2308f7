import syntax { Batch, Builder, CommentRule, Cursor, Tree }
import ./helpers { Rule, all_to_next, all_to_previous, to_nobody }
import ./toy { Piece, Toy, find, next_token, owned_text, parse, shape, source_of, word }

// Each capital letter is a heading, and the words up to the next one are its list.
fn parse_sections(source: Str, take rule: CommentRule<Toy> = syntax.by_lines) -> Tree<Toy> {
  var builder = Builder<Toy>.new(source, rule)
  while not builder.rest().is_empty() {
    section = builder.mark()
    builder.token(:word, 1)
    items = builder.mark()
    while builder.rest().get(0) is some(first) and first is not 'A'..='Z' {
      (kind, size) = next_token(builder.rest())
      builder.token(kind, size)
    }

    builder.wrap_list(items, :list)
    builder.wrap(section, :group)
  }

  builder.finish(:file)
}

const sample = "A #1\n#2\nb\nc #3\n#4\nD #5\n#6\nE\n"

test "a list holds the trivia of its first and last items, and nobody else's" {
  tree = parse_sections(sample)
  expect shape(tree.root_node())
    == "[[A| |#1|\n|[#2|\n|b|\n|c| |#3|\n]]|#4|\n|[D| |#5|\n|[]]|#6|\n|[E|\n|[]]]"

  owners = [
    find(tree, "b"),
    find(tree, "c"),
    try find(tree, "D").parent(),
    try find(tree, "E").parent(),
  ]
  comments = owners.map(owner => owner.comments().map(comment => comment.text()).join(""))
  expect comments == ["#2", "#3", "#4", "#6"]
}

test "items move between lists, and stay in them" {
  tree = parse_sections(sample)
  empty = try find(tree, "D").parent()?.find_child(:list)
  var batch = Batch.new(tree)
  batch.move_with_comments(find(tree, "b"), try empty.slot_at(0))
  batch.insert(find(tree, "c").after_comments(), [word("x\n")])
  moved = batch.apply().tree
  expect moved.text() == "A #1\nc #3\nx\n#4\nD #5\n#2\nb\n#6\nE\n"
  expect find(moved, each("b", "x\n")).parent()?.kind() == :list
}

test "the builder's own rule says what a list holds at each end" {
  source = "A #1\n#2\nb #3\n#4\nC #5\n#6\n"
  expect shape(parse_sections(source, all_to_previous).root_node())
    == "[[A| |#1|\n|#2|\n|[b| |#3|\n|#4|\n]]|[C| |#5|\n|#6|\n|[]]]"
  expect shape(parse_sections(source, all_to_next).root_node())
    == "[[A|[ |#1|\n|#2|\n|b]]| |#3|\n|#4|\n|[C|[]]| |#5|\n|#6|\n]"
}

test "the tree's own rule says whether a list holds an added break" {
  rule: CommentRule<Toy> = if each(true, false) { all_to_previous } else { syntax.by_lines }
  tree = parse_sections("A\nb\nC\nd", rule)
  [a, c] = tree.root().children() else panic("there are two sections")
  var batch = Batch.new(tree)
  batch.replace(c, (try parse_sections(each("C\ne", "C\ne\n", "C\n"), rule).root().child(0)).node)
  batch.move_with_comments(a, c.after_comments())
  swapped = batch.apply().tree
  expect shape(swapped.root_node()) == shape(parse_sections(swapped.text(), rule).root_node())
}

test "a list doesn't hold an added break that its last item wouldn't own" {
  tree = parse_sections("A\nb", to_nobody)
  section = try tree.root().child(0)
  var batch = Batch.new(tree)
  batch.move_with_comments(section, section.before_comments())
  expect shape(batch.apply().tree.root_node())
    == shape(parse_sections("A\nb\n", to_nobody).root_node())
}

// What a drawn file is made of, and whether that's removed. A heading goes with its whole section.
data Item { is_heading: Bool, ends_line: Bool, is_removed: Bool }

type Items = List<Item> where it.size <= 8

// Each word is one letter, so that the text needs no spaces.
fn parse_letters(source: Str) -> Tree<Toy> {
  var builder = Builder<Toy>.new(source)
  while not builder.rest().is_empty() {
    section = builder.mark()
    builder.token(:word, 1)
    items = builder.mark()
    while builder.rest().get(0) is some(first) and first is not 'A'..='Z' {
      builder.token(if first == '\n' { :space } else { :word }, 1)
    }

    builder.wrap_list(items, :list)
    builder.wrap(section, :group)
  }

  builder.finish(:file)
}

test "a break that's left on a shared line goes where parsing would put it" (items: Items) {
  var source = "A", starts = List<Int>()
  for item in items {
    starts.push(source.size)
    source.add("{if item.is_heading { "B" } else { "c" }}{if item.ends_line { "\n" } else { "" }}")
  }

  tree = parse_letters(source)
  var batch = Batch.new(tree)
  for at, item in items {
    token = try tree.token_at(starts[at])
    if item.is_removed {
      batch.remove_with_comments(if item.is_heading { try token.parent() } else { token })
    }
  }

  rewrite = batch.apply() catch _ { return }
  expect shape(rewrite.tree.root_node()) == shape(parse_letters(rewrite.tree.text()).root_node())
}

test "of two breaks that are added in one place, the list only holds the first" {
  tree = parse_letters("A\nBcd\ne")
  [a, b] = tree.root().children() else panic("there are two sections")
  var batch = Batch.new(tree)
  batch.remove_with_comments(find(tree, "d"))
  batch.remove(find(tree, "e"))
  batch.move_with_comments(a, b.after_comments())
  expect shape(batch.apply().tree.root_node()) == shape(parse_letters("Bc\n\nA\n").root_node())
}

// The shape of a comment line and a word, in a list that follows these tokens of code.
fn list_after(tokens: [Str]) -> Text {
  source = tokens.join("") + "#1\nb"
  var builder = Builder<Toy>.new(source)
  for text in tokens { builder.token(:word, text.size) }
  items = builder.mark()
  while not builder.rest().is_empty() {
    (kind, size) = next_token(builder.rest())
    builder.token(kind, size)
  }

  builder.wrap_list(items, :list)
  shape(builder.finish(:file).root_node())
}

test list_after {
  []               => "[[#1|\n|b]]"
  [""]             => "[|[#1|\n|b]]"
  ["a\n"]          => "[a\n|[#1|\n|b]]"
  ["a\n", ""]      => "[a\n||[#1|\n|b]]"
  ["a"]            => "[a|#1|\n|[b]]"
  ["a\n", "a", ""] => "[a\n|a||#1|\n|[b]]"
}

// Each word owns the same trivia in a list as it would with no list around it.
test "a list neither hides its items' trivia nor takes its neighbors'" (
  pieces: List<Piece>,
  from: u8,
  count: u8,
) {
  source = source_of(pieces.filter(piece => piece is not :open | :close))
  choice = each(Rule.all)
  rule = choice.rule<Toy>()
  flat = parse(source, rule)
  tokens = flat.root().children()
  words = tokens.filter(token => not token.node.is_trivia())
  if words.is_empty() { return }
  first = Int(from) % words.size
  last = first + Int(count) % (words.size - first)

  var builder = Builder<Toy>.new(source, rule)
  end = words.get(last + 1)?.index else tokens.size
  emit(edit builder, tokens[..words[first].index])
  items = builder.mark()
  emit(edit builder, tokens[words[first].index..end])
  builder.wrap_list(items, :list)
  emit(edit builder, tokens[end..])

  // The builder can't see what follows a list. So by default, if that's on the same line, the last
  // item gets all of the trivia up to it.
  var expected = words.map(owned_text)
  if choice == :default and words.get(last + 1) is some(next) {
    if not source[words[last].end()..next.start].has('\n') {
      expected[last] += source[words[last].end()..next.start]
      expected[last + 1] = source[next.start..(next.trailing_trivia().last() else next).end()]
    }
  }

  listed = builder.finish(:file)
  expect words.filter_map(item => listed.token_at(item.start)).map(owned_text) == expected
}

fn emit(edit builder: Builder<Toy>, tokens: [Cursor<Toy>]) {
  for token in tokens { builder.token(token.kind(), token.node.width()) }
}
