// Takes a large file and a very deep one through each job, checks the results, and prints the
// times. An argument sets the number of entries.

import syntax { Batch, ListStyle, Node, Tree }
import ../demo/edits
import ../demo/grammar { Kind }

data Mismatch { job: Text }
data BadCount {}

// Checks a job's result, and prints the time since the last job.
fn report(edit since: MonotonicTime, job: Str, is_right: Bool) {
  if not is_right { fail Mismatch { job } }
  Console.print("{job.pad_end(28)}{Clock.monotonic() - since}")
  since = Clock.monotonic()
}

fn wide_source(count: Int) -> Text {
  var source = ""
  for n in 0..count {
    if n % 1000 == 0 { source.add("\n[section{n}]\n") }
    source.add("# About {n}.\nkey{n} = base + {n}  # Why.\n")
  }

  source
}

fn try_wide(count: Int) {
  source = wide_source(count)
  renamed_source = source.replace("base", "origin")
  Console.print("{count} entries, {source.size} bytes")

  var since = Clock.monotonic()
  tree = grammar.parse(source)
  report(edit since, "parse", tree.root().end() == source.size)
  report(edit since, "print", tree.text() == source)

  entries = tree.root().walk().filter(cursor => cursor.kind() == :entry)
  report(edit since, "walk", entries.size == count)

  var renames = Batch.new(tree)
  edits.rename(edit renames, tree, "base", "origin")
  renamed = renames.apply()
  report(edit since, "rename in each, and print", renamed.tree.text() == renamed_source)

  var moves = Batch.new(tree)
  for n, entry in entries {
    moves.move_with_comments(entry, entries[count - 1 - n].before_comments())
  }

  moved = moves.apply()
  report(edit since, "move each", moved.tree.root().end() == source.size)

  are_found = entries.all(entry => {
    pointer = moved.carry(entry.pointer()) else return false
    moved.tree.find(pointer).text() == entry.text()
  })

  report(edit since, "carry and find each", are_found)

  var latest = tree, bookmark = entries[count / 2].pointer()
  for n in 1..=1000 {
    var batch = Batch.new(latest)
    edits.set(edit batch, latest.find(bookmark), "{n}")
    rewrite = batch.apply()
    bookmark = rewrite.carry(bookmark) else fail Mismatch { job: "bookmark" }
    latest = rewrite.tree
  }

  report(edit since, "1,000 edits in turn", latest.find(bookmark).text() == "key{count / 2} = 1000")
}

fn try_deep(count: Int) {
  Console.print("A sum that's {count} deep")
  var since = Clock.monotonic()
  tree = grammar.parse("x = a" + " + a".repeat(count))
  report(edit since, "parse, and go to the bottom", tree.token_at(4)?.depth == count + 3)

  var batch = Batch.new(tree)
  edits.rename(edit batch, tree, "a", "b")
  is_renamed = batch.apply().tree.text() == "x = b" + " + b".repeat(count)
  report(edit since, "rename in each, and print", is_renamed)
}

// The last line has no break, so each move has to make one.
fn try_open_end(count: Int) {
  Console.print("The same sum, as a last line with no break")
  long_line = "x = a" + " + a".repeat(count)
  tree = grammar.parse("y = 1\n" + long_line)
  (short, long) = (edits.find_entry(tree, "y"), edits.find_entry(tree, "x"))

  var since = Clock.monotonic(), down = Batch.new(tree), up = Batch.new(tree)
  down.move_with_comments(short, long.after_comments())
  up.move_with_comments(long, short.before_comments())
  swapped = [down.apply().tree, up.apply().tree]
  report(edit since, "swap the lines, both ways", Clock.monotonic() - since < 10s)
  report(edit since, "print", swapped.all(each => each.text() == long_line + "\ny = 1\n"))
}

// The demo's language has no shared lines, so these are put together by hand.
fn try_shared(count: Int) {
  Console.print("{count} lines of two words")
  (a, b) = (Node.token(Kind.name, "a"), Node.token(Kind.name, "b"))
  line = [a, Node.token(Kind.space, " "), b, Node.token(Kind.space, "\n")]
  var nodes = List<Node<Kind>>()
  for _ in 0..count { nodes.extend(line) }
  root = Node.branch(Kind.file, [Node.branch(Kind.entries, nodes)])
  tree = Tree.new(root, list_kinds: [Kind.entries])

  var since = Clock.monotonic(), batch = Batch.new(tree)
  for cursor in tree.root().walk() {
    if cursor.node.token_text() == "b" { batch.remove_with_comments(cursor) }
  }

  report(
    edit since,
    "remove each end, and print",
    batch.apply().tree.text() == "a \n".repeat(count),
  )
}

// One list has all of the entries, and one batch edits each of them.
fn try_items(count: Int) {
  Console.print("A section of {count} entries")
  lines = List.filled_by(count, n => "# About {n}.\nkey{n} = {n}  # Why.\n")
  tree = grammar.parse("[a]\n" + lines.join(""))
  entries = tree.root().walk().filter(cursor => cursor.kind() == :entry)
  list = entries[0].parent() else panic("an entry is in a list")
  styles = [grammar.entries_style()]

  var since = Clock.monotonic(), moves = Batch.new(tree, styles)
  for entry in reverse entries { moves.move_item(entry, :end_of(list)) }
  report(
    edit since,
    "reverse, and print",
    moves.apply().tree.text() == "[a]\n" + lines.reversed().join(""),
  )

  var removals = Batch.new(tree, styles)
  for entry in entries { removals.remove_item(entry) }
  report(edit since, "empty", removals.apply().tree.text() == "[a]\n")

  var addition = Batch.new(tree, styles)
  addition.add_item(:end_of(list), entries[0].node)
  report(
    edit since,
    "add one",
    addition.apply().tree.root().end() == tree.root().end() + "key0 = 0\n".size,
  )
}

// Reverses a line of items with commas. With `has_labels`, it's in brackets, each item has a label,
// and the last has as many again. Otherwise it has neither.
fn try_commas(count: Int, has_labels: Bool) {
  Console.print("A line of {count} items with {if has_labels { "labels" } else { "commas" }}")
  (comma, label) = (Node.token(Kind.symbol, ","), Node.token(Kind.comment, "/**/"))
  var nodes = List<Node<Kind>>(), items = List<Text>()
  for n in 0..count {
    label_count = if not has_labels { 0 } else if n == count - 1 { 1 + count } else { 1 }
    if n > 0 { nodes.push(comma) }
    nodes += [Node.token(Kind.name, "{n}")] + List.filled(label_count, label)
    items.push("{n}" + "/**/".repeat(label_count))
  }

  var style = ListStyle<Kind> { kind: :sum, separator: comma, space: :space }
  var expected = items.reversed().join(",")
  if has_labels {
    style.brackets = ("(", ")")
    nodes = [Node.token(Kind.symbol, "(")] + nodes + [Node.token(Kind.symbol, ")")]
    expected = "({expected})"
  }

  tree = Tree.new(Node.branch(Kind.sum, nodes))
  var since = Clock.monotonic(), batch = Batch.new(tree, [style])
  for item in reverse tree.root().children() {
    if item.kind() == :name { batch.move_item(item, :end_of(tree.root())) }
  }

  report(edit since, "reverse, and print", batch.apply().tree.text() == expected)
}

// Moves each section but the last, which is indented, to the end of the file.
fn with_sections_moved(tree: Tree<Kind>) -> Tree<Kind> {
  sections = tree.root().children().filter(child => child.kind() == :section)
  var batch = Batch.new(tree, [ListStyle<Kind> { kind: :file, separator: none, space: :space }])
  for section in sections[..sections.size - 1] { batch.move_item(section, :end_of(tree.root())) }
  batch.apply().tree
}

fn try_shifts(count: Int) {
  Console.print("{count} entries that are moved further in")
  one = grammar.parse("[a]\n" + "# c\nx = 1\n".repeat(count) + "  [z]\n")
  many = grammar.parse("[a]\nx = 1\n".repeat(count) + "  [z]\n")

  var since = Clock.monotonic()
  is_shifted =
    with_sections_moved(one).text() == "  [z]\n  [a]\n" + "  # c\n  x = 1\n".repeat(count)
  report(edit since, "in one section, and print", is_shifted)
  are_shifted = with_sections_moved(many).text() == "  [z]\n" + "  [a]\n  x = 1\n".repeat(count)
  report(edit since, "a section each, and print", are_shifted)
}

// Each entry is followed by an inserted line, whose break and indentation are one space.
fn try_made_spaces(count: Int) {
  Console.print("{count} lines that are inserted")
  tree = grammar.parse("[a]\nx = 1\n".repeat(count))
  entries = tree.root().walk().filter(cursor => cursor.kind() == :entry)
  line = [Node.token(Kind.space, "\n  "), entries[0].node, Node.token(Kind.space, "\n")]

  var since = Clock.monotonic(), batch = Batch.new(tree)
  for entry in entries { batch.insert(entry.after(), line) }
  edited = batch.apply().tree
  report(edit since, "insert, and print", edited.text() == "[a]\nx = 1\n  x = 1\n\n".repeat(count))
  report(edit since, "leave blank lines out", edited.root_node().child_count() == 1 + 2 * count)
}

// Each line begins with a separator that's a word, and has a comment above it.
fn try_headings(count: Int) {
  Console.print("{count} lines that begin with a separator")
  (separator, name) = (Node.token(Kind.symbol, "and"), Node.token(Kind.name, "a"))
  (blank, line_break) = (Node.token(Kind.space, " "), Node.token(Kind.space, "\n"))
  var nodes: List<Node<Kind>> = [name]
  for _ in 0..count {
    nodes.extend([line_break, Node.token(Kind.comment, "#"), line_break, separator, blank, name])
  }

  tree = Tree.new(Node.branch(Kind.sum, nodes))
  var since = Clock.monotonic()
  var batch = Batch.new(tree, [ListStyle<Kind> { kind: :sum, separator, space: :space }])
  for item in tree.root().children()[1..] {
    if item.kind() != :name { continue }
    batch.add_item(:before(item), Node.token(Kind.name, "x"))
    batch.add_item(:after(item), Node.token(Kind.name, "y"))
  }

  is_right = batch.apply().tree.text() == "a" + "\nand x\n#\nand a and y".repeat(count)
  report(edit since, "add beside each, and print", is_right)
}

fn main() {
  count = if Env.args() is [arg] { arg.to_int() else fail BadCount {} } else { 100_000 }
  if count < 1 { fail BadCount {} }
  try_wide(count)
  try_deep(count)
  try_open_end(count)
  try_shared(count)
  try_items(count)
  try_commas(count, has_labels: false)
  try_commas(count, has_labels: true)
  try_shifts(count)
  try_made_spaces(count)
  try_headings(count)
}
