// A space that's made by hand may hold several lines, where a Builder would have cut it.

import syntax { Batch, Cursor, Node, Slot, Tree }
import ../demo/edits { find_entry }
import ../demo/grammar { Kind }
import ./helpers { all_of, moved_with_comments, outline, removed_with_comments }
import ./nested { Nested, entry, find, parse }

fn moved_after<K: syntax.Kind>(target: Cursor<K>, anchor: Cursor<K>) -> Text {
  moved_with_comments(target, anchor.after_comments()).text()
}

test "a setting that's moved after an inserted line keeps a line of its own" {
  tree = grammar.parse("[s]\n  a = 1")
  b = find_entry(grammar.parse("b = 2"), "b").node
  var batch = Batch.new(tree)
  batch.insert(find_entry(tree, "a").after(), [Node.token(Kind.space, "\n  "), b])
  edited = batch.apply().tree
  expect moved_after(find_entry(edited, "a"), find_entry(edited, "b")) == "[s]\n  b = 2\n  a = 1\n"
}

fn space(text: Str) -> Node<Nested> { Node.token(Nested.space, text) }

test "an inserted line has its own indentation" {
  tree = parse("k:\n  a\nz\n")
  var batch = Batch.new(tree)
  batch.insert(find(tree, "a").after(), [space("\n  "), entry("b")])
  edited = batch.apply().tree
  expect removed_with_comments(find(edited, "b")).text() == "k:\n  a\nz\n"
  expect moved_after(find(edited, "a"), find(edited, "b")) == "k:\n  b\n  a\nz\n"
}

test "a line owns its indentation, though that was made along with the break before its list" {
  tree = grammar.parse("[s]\na = 1\nb = 2\n")
  var batch = Batch.new(tree)
  batch.set_text(try tree.token_at(3), "\n  ")
  edited = batch.apply().tree
  expect moved_after(find_entry(edited, "a"), find_entry(edited, "b")) == "[s]\nb = 2\n  a = 1\n"
}

test "a break that's inserted in an empty list ends the line before that list" {
  tree = parse("z\nk:")
  var batch = Batch.new(tree)
  batch.insert(try all_of(tree, :block)[0].slot_at(0), [space("\n  "), entry("b")])
  edited = batch.apply().tree
  var later = Batch.new(edited)
  later.move_with_comments(find(edited, "z"), try all_of(edited, :block)[0].slot_at(0))
  expect later.apply().tree.text() == "k:\nz\n  b"
}

table Line | spelling: Str {
  setting  | "a: 1\n"
  group    | "g:\n"
  member   | "  b # c\n"
  subgroup | "  h: \n"
  deep     | "    c\n"
  remark   | "  # r\n"
  blank    | "\n"
  blanks   | " \n"
}

type Lines = List<Line> where it.size <= 6

// Returns each unbroken run of spaces, which may go into and out of lists.
fn runs_of(tree: Tree<Nested>) -> List<List<Cursor<Nested>>> {
  var runs = List<List<Cursor<Nested>>>()
  for token in all_of(tree, :space) {
    if runs.last()?.last()?.end() != token.start { runs.push([]) }
    runs[runs.size - 1].push(token)
  }

  runs
}

fn slots_of(tree: Tree<Nested>) -> List<Slot> {
  tree.root().walk().list().flat_map(node => {
    List
      .filled_by(node.node.child_count() + 1, index => node.slot_at(index))
      .filter_map(slot => slot)
  })
}

type Way = insert | replace | set_text | build

// Makes the same text, with one space for each run. It's where one of the run's tokens was, or if
// it's inserted, in any branch that has a slot there.
fn remade(tree: Tree<Nested>, way: Way, choice: u8) -> Tree<Nested> {
  var batch = Batch.new(tree), texts = Map<syntax.Pointer, Text>()
  for run in runs_of(tree) {
    (text, chosen) = (run.map(token => token.text()).join(""), run[Int(choice) % run.size])
    texts[chosen.pointer()] = text
    match way {
      :insert => {
        slots =
          slots_of(tree).filter(slot => run[0].start <= slot.offset <= run[0].start + text.size)
        batch.insert(slots[Int(choice) % slots.size], [space(text)])
      }
      :replace => batch.replace(chosen, space(text))
      :set_text => batch.set_text(chosen, text)
      :build => {}
    }

    for token in run {
      if way == :insert or token.start != chosen.start { batch.remove(token) }
    }
  }

  if way != :build { return batch.apply().tree }
  Tree.new(built(tree.root(), texts)[0], list_kinds: [Nested.settings, :block])
}

fn built(cursor: Cursor<Nested>, texts: Map<syntax.Pointer, Text>) -> List<Node<Nested>> {
  if cursor.kind() == :space { return [space(texts.get(cursor.pointer()) else return [])] }
  if cursor.node.is_token() { return [cursor.node] }
  [Node.branch(cursor.kind(), cursor.children().flat_map(child => built(child, texts)))]
}

// Two trees that are the same edit the same, whatever the call.
test "however its spaces were made, a tree is the one that parsing gives" (
  lines: Lines,
  way: Way,
  choice: u8,
) {
  source = lines.map(line => line.spelling).join("")
  tree = parse(each(source[..], source.trim_suffix("\n")))
  expect outline(remade(tree, way, choice)) == outline(tree)
}

test "a pointer to a space whose text is set finds its first line" {
  tree = parse("k:\n  a\n  b\n")
  (gap, b) = (try find(tree, "a").next_sibling(), find(tree, "b"))
  var batch = Batch.new(tree)
  batch.set_text(gap, " \r\n\n")
  rewrite = batch.apply()
  expect rewrite.tree.find(try rewrite.carry(gap.pointer())).text() == " \r\n"
  expect rewrite.carry(b.pointer()) == find(rewrite.tree, "b").pointer()
}

test "a space that's the root stays one token" {
  tree = Tree.new(space("\n "))
  var batch = Batch.new(tree)
  if each(true, false) {
    batch.set_text(tree.root(), "\n\n")
  } else {
    batch.replace(tree.root(), space("\n\n"))
  }

  expect batch.apply().tree.root_node().token_text() == "\n\n"
}

test "a missing part that's put after a space by hand stays there" {
  root = Node.branch(Nested.block, [entry("a"), space("\n"), Node.branch(Nested.entry, [])])
  expect Tree.new(root, list_kinds: [Nested.block]).root().child(1)?.text() == "\n"
}

test "a blank line that's put between a comment and the first entry leaves both outside the list" {
  tree = grammar.parse("[s]\n# on a\na = 1\nb = 2\n")
  var batch = Batch.new(tree)
  batch.insert(find_entry(tree, "a").before(), [Node.token(Kind.space, "\n")])
  rewrite = batch.apply()
  expect rewrite.tree.text() == "[s]\n# on a\n\na = 1\nb = 2\n"

  comment = try tree.token_at(4)
  carried = rewrite.tree.find(try rewrite.carry(comment.pointer()))
  expect comment.parent()?.kind() == :entries
  expect carried.text() == "# on a" and carried.parent()?.kind() == :section

  expect removed_with_comments(find_entry(rewrite.tree, "a")).text() == "[s]\n# on a\n\nb = 2\n"
}
