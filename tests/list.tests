import syntax { Batch, Builder, Tree }
import ./toy { Toy, find, next_token, shape, word }

// Each capital letter is a heading, and the words up to the next one are its list.
fn parse_sections(source: Str) -> Tree<Toy> {
  var builder = Builder<Toy>.new(source)
  while not builder.rest().is_empty() {
    section = builder.mark()
    builder.token(:word, 1)
    items = builder.mark()
    while builder.rest().get(0) is some(first) and first is not 'A'..='Z' {
      (kind, size) = next_token(builder.rest())
      builder.token(kind, size)
    }

    builder.wrap_list(items, :list)
    builder.wrap(section, :group)
  }

  builder.finish(:file)
}

const sample = "A #1\n#2\nb\nc #3\n#4\nD #5\n#6\nE\n"

test "a list holds the trivia of its first and last items, and nobody else's" {
  tree = parse_sections(sample)
  expect shape(tree.root_node())
    == "[[A| |#1|\n|[#2|\n|b|\n|c| |#3|\n]]|#4|\n|[D| |#5|\n|[]]|#6|\n|[E|\n|[]]]"

  owners = [
    find(tree, "b"),
    find(tree, "c"),
    try find(tree, "D").parent(),
    try find(tree, "E").parent(),
  ]
  comments = owners.map(owner => owner.comments().map(comment => comment.text()).join(""))
  expect comments == ["#2", "#3", "#4", "#6"]
}

test "items move between lists, and stay in them" {
  tree = parse_sections(sample)
  empty = try find(tree, "D").parent()?.find_child(:list)
  var batch = Batch.new(tree)
  batch.move_with_comments(find(tree, "b"), try empty.slot_at(0))
  batch.insert(find(tree, "c").after_comments(), [word("x\n")])
  moved = batch.apply().tree
  expect moved.text() == "A #1\nc #3\nx\n#4\nD #5\n#2\nb\n#6\nE\n"
  expect find(moved, each("b", "x\n")).parent()?.kind() == :list
}
