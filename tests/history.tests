// A tool goes on to edit the tree that a batch gave it, without parsing the text again.

import syntax { Batch, Cursor, Node, Tree }
import ../demo/edits { find_entry }
import ../demo/grammar { Kind, entries_style, parse }
import ./helpers { all_of, by_hand, moved_with_comments, outline, pick }

test "the last entry owns the break that its section was given" {
  ending = each("", " # c")
  [a, b] = all_of(parse("[a]\nx = 1\n[b]\ny = 2{ending}"), :section) else panic("there are two")
  swapped = if each(true, false) {
    moved_with_comments(b, a.before_comments())
  } else {
    moved_with_comments(a, b.after_comments())
  }

  (x, y) = (find_entry(swapped, "x"), find_entry(swapped, "y"))
  expect moved_with_comments(y, x.before_comments()).text() == "[b]\n[a]\ny = 2{ending}\nx = 1\n"
  expect moved_with_comments(x, y.after_comments()).text() == "[b]\ny = 2{ending}\nx = 1\n[a]\n"
}

test "a last heading gets its break before its empty list" {
  tree = parse("x = 1\ny = 2\n[a] # c")
  first = moved_with_comments(find_entry(tree, "x"), try all_of(tree, :entries)[1].slot_at(0))
  second = moved_with_comments(find_entry(first, "y"), try all_of(first, :entries)[1].slot_at(0))
  expect second.text() == "[a] # c\ny = 2\nx = 1\n"
}

test "text that's inserted at the end of the last line stays before its break" {
  tree = parse("[a]\n[b]\ny = 2")
  [a, b] = all_of(tree, :section) else panic("there are two")
  var batch = Batch.new(tree)
  batch.insert(each(b, find_entry(tree, "y")).after(), [Node.token(Kind.comment, "# c")])
  batch.move_with_comments(a, b.after_comments())
  expect batch.apply().tree.text() == "[b]\ny = 2# c\n[a]\n"
}

test "an added break is a space even after a batch has removed every other" {
  tree = parse("top = 0\n[s]")
  var batch = Batch.new(tree)
  batch.remove_with_comments(find_entry(tree, "top"))
  section = all_of(batch.apply().tree, :section)[0]
  expect moved_with_comments(section, section.after_comments()).token_at(3)?.kind() == :space
}

fn last_of(tree: Tree<Kind>, kind: Kind) -> Cursor<Kind> {
  all_of(tree, kind).last() else panic("the test's text has one")
}

// Replaces the last node of a kind with the one from another text, and moves section a after b.
fn replaced_and_swapped(source: Str, kind: Kind, other: Str) -> Tree<Kind> {
  tree = parse(source)
  [a, b] = all_of(tree, :section) else panic("there are two")
  var batch = Batch.new(tree)
  batch.replace(last_of(tree, kind), last_of(parse(other), kind).node)
  batch.move_with_comments(a, b.after_comments())
  batch.apply().tree
}

test "the last entry of a replacement owns the break that it was given" {
  kind = each(Kind.section, :entries)
  commented = replaced_and_swapped("[a]\nx = 1\n[b]\ny = 2 # c", kind, "[b]\ny = 3 # c")
  expect commented.text() == "[b]\ny = 3 # c\n[a]\nx = 1\n"
  expect moved_with_comments(
    find_entry(commented, "x"),
    find_entry(commented, "y").after_comments(),
  ).text() == "[b]\ny = 3 # c\nx = 1\n[a]\n"

  plain = replaced_and_swapped("[a]\nx = 1\n[b]\ny = 2", kind, "[b]\ny = 3")
  expect moved_with_comments(find_entry(plain, "y"), find_entry(plain, "x").before_comments())
      .text()
    == "[b]\n[a]\ny = 3\nx = 1\n"
}

test "a line isn't moved into a replacement that lacks the file's last break" {
  kind = each(Kind.section, :entries)
  swapped = replaced_and_swapped("[a]\nx = 1\n[b]\ny = 2\n", kind, "[b]\ny = 3 # c")
  expect swapped.text() == "[b]\ny = 3 # c\n[a]\nx = 1\n"
}

test "a break that ends up as a blank first line is in no list" {
  tree = parse("x = 1\ny = 2")
  var batch = Batch.new(tree)
  batch.remove(find_entry(tree, "y"))
  batch.move_with_comments(find_entry(tree, "x"), find_entry(tree, "y").after_comments())
  expect outline(batch.apply().tree) == outline(parse("\nx = 1\n"))
}

type Code = heading | setting | no_value | sum

data Line { code: Code, above: Bool, beside: Bool }

fn line_text(line: Line) -> Text {
  code = match line.code {
    :heading => "[s]"
    :setting => "  a = 1"
    :no_value => "b ="
    :sum => "c = a + 2"
  }

  "{if line.above { "# above\n" } else { "" }}{code}{if line.beside { " # beside" } else { "" }}\n"
}

type Action = remove | move_before | move_after | move_to_start | move_to_end

// The numbers pick among the tree's sections or entries, counting from the end.
data Change { action: Action, is_section: Bool, target: u8, anchor: u8 }

type Lines = List<Line> where it.size <= 6
type Changes = List<Change> where it.size <= 3
type History = List<Changes> where it.size <= 4

fn from_end(tree: Tree<Kind>, kind: Kind, number: u8) -> Cursor<Kind>? {
  pick(all_of(tree, kind).reversed(), number)
}

fn add(edit batch: Batch<Kind>, tree: Tree<Kind>, change: Change) {
  kind: Kind = if change.is_section { :section } else { :entry }
  target = from_end(tree, kind, change.target) else return
  anchor = from_end(tree, kind, change.anchor) else return
  list = if change.is_section {
    tree.root()
  } else {
    from_end(tree, :entries, change.anchor) else return
  }

  // A file's first child is the list of entries that have no heading.
  slot = match change.action {
    :remove => return batch.remove_with_comments(target)
    :move_before => anchor.before_comments()
    :move_after => anchor.after_comments()
    :move_to_start => list.slot_at(Int(change.is_section)) else panic("a list has a start")
    :move_to_end => list.slot_at(list.node.child_count()) else panic("a list has an end")
  }

  batch.move_with_comments(target, slot)
}

// Returns the tree as it was if the changes overlap.
fn changed(tree: Tree<Kind>, changes: [Change]) -> Tree<Kind> {
  var batch = Batch.new(tree)
  for change in changes { add(edit batch, tree, change) }
  rewrite = batch.apply() catch _ { return tree }
  for cursor in tree.root().walk() {
    carried = rewrite.carry(cursor.pointer()) else continue
    found = rewrite.tree.find(carried)
    expect found.kind() == cursor.kind() and found.node.token_text() == cursor.node.token_text()
  }

  rewrite.tree
}

// The parser is the judge, so this doesn't ask when a break is added, or where.
test "moving whole lines gives the tree that parsing would, with or without a last break" (
  lines: Lines,
  history: History,
) {
  source = "top = 0\n" + lines.map(line_text).join("")
  var ended = parse(source), open = parse(source.trim_suffix("\n"))
  for changes in history {
    (ended, open) = (changed(ended, changes), changed(open, changes))
    expect open.text().trim_suffix("\n") == ended.text().trim_suffix("\n")
    expect outline(ended) == outline(parse(ended.text()))
    expect outline(open) == outline(parse(open.text()))
  }
}

// An edit of the last node of a kind that adds no break, and takes no trivia but what it names.
type Exact = replace(Part) | remove(Part) | move_in_place(Part) | add_entry | add_comment

table Part | kind: Kind {
  section  | :section
  entries  | :entries
  entry    | :entry
  comment  | :comment
}

type Exacts = List<Exact> where it.size <= 2

// New nodes come from `other`.
fn add_exact(edit batch: Batch<Kind>, tree: Tree<Kind>, other: Tree<Kind>, change: Exact) {
  list = last_of(tree, :entries)
  end = list.slot_at(list.node.child_count()) else panic("a list has an end")
  match change {
    :replace(part) => batch.replace(
      from_end(tree, part.kind, 0) else return,
      from_end(other, part.kind, 0)?.node else return,
    )
    :remove(part) => batch.remove(from_end(tree, part.kind, 0) else return)
    :move_in_place(part) => {
      target = from_end(tree, part.kind, 0) else return
      batch.move(target, target.after())
    }
    :add_entry => {
      batch.insert(end, [
        Node.token(Kind.space, "\n"),
        from_end(other, :entry, 0)?.node else return,
      ])
    }
    :add_comment => batch.insert(end, [Node.token(Kind.comment, "# new")])
  }
}

// The lexer would join a break to a blank before it, so this only shows spaces in their branches.
fn coarse_outline(tree: Tree<Kind>) -> List<(Int, Kind, Text)> {
  outline(tree).filter(row => row.1 != :space)
}

type FewLines = List<Line> where it.size <= 2

test "an added break goes where parsing would put it, whatever else its batch does" (
  lines: FewLines,
  other_lines: FewLines,
  exacts: Exacts,
) {
  tree = parse("[a]\nx = 1\n[b]\n{lines.map(line_text).join("")}".trim_suffix("\n"))
  other_text = "[c]\n{other_lines.map(line_text).join("")}"
  other = parse(each(other_text, Text(other_text.trim_suffix("\n"))))
  var batch = Batch.new(tree)
  for change in exacts { add_exact(edit batch, tree, other, change) }

  // Some exact edits leave a tree that no parser would make, with no break added.
  edited = batch.apply() catch _ { return }
  if outline(edited.tree) != outline(parse(edited.tree.text())) { return }

  list = last_of(tree, :entries)
  if each(true, false) {
    batch.move_with_comments(all_of(tree, :section)[0], last_of(tree, :section).after_comments())
  } else {
    batch.move_with_comments(find_entry(tree, "x"), try list.slot_at(list.node.child_count()))
  }

  rewrite = batch.apply() catch _ { return }
  expect coarse_outline(rewrite.tree) == coarse_outline(parse(rewrite.tree.text()))
}

test "a line that's moved after a replacement is on a line of its own, however either text ends" (
  lines: FewLines,
  other_lines: FewLines,
) {
  source = "[a]\nx = 1\n[b]\ny = 2\n{lines.map(line_text).join("")}"
  other = "[c]\nz = 3\n{other_lines.map(line_text).join("")}{each("", "# end\n")}"
  tree = parse(source[..source.size - each(0, 1)])
  kind = each(Kind.section, :entries, :entry)
  var batch = Batch.new(tree)
  batch.replace(last_of(tree, kind), last_of(parse(other[..other.size - each(0, 1)]), kind).node)
  replaced = batch.apply().tree.text()
  batch.move_with_comments(all_of(tree, :section)[0], last_of(tree, :section).after_comments())
  expect sorted_lines(batch.apply().tree.text()) == sorted_lines(replaced)
}

fn sorted_lines(text: Str) -> List<Str> { text.lines().filter(line => line != "").sorted() }

// The same nodes, as if they'd been put together by hand.
fn unparsed(tree: Tree<Kind>) -> Tree<Kind> {
  Tree.new(tree.root_node(), list_kinds: [Kind.entries])
}

test "the last entry owns its added break in a tree that wasn't parsed" {
  [a, b] = all_of(unparsed(parse("[a]\nx = 1\n[b]\ny = 2")), :section) else panic("there are two")
  swapped = if each(true, false) {
    moved_with_comments(b, a.before_comments())
  } else {
    moved_with_comments(a, b.after_comments())
  }

  (x, y) = (find_entry(swapped, "x"), find_entry(swapped, "y"))
  expect moved_with_comments(x, y.after_comments()).text() == "[b]\ny = 2\nx = 1\n[a]\n"
}

test "a tree that wasn't parsed edits as a parsed one does" (lines: Lines, history: History) {
  source = "top = 0\n" + lines.map(line_text).join("")
  var parsed = parse(source.trim_suffix("\n")), built = unparsed(parsed)
  for changes in history {
    (parsed, built) = (changed(parsed, changes), changed(built, changes))
    expect outline(built) == outline(parsed)
  }
}

test "a kind that one batch described is still a list for later batches that have no styles" {
  built = Tree.new(by_hand(parse("[a]\nx = 1\n[b]\ny = 2").root_node()))
  tree = Batch.new(built, [entries_style()]).apply().tree
  [a, b] = all_of(tree, :section) else panic("there are two")
  swapped = moved_with_comments(b, a.before_comments())
  (x, y) = (find_entry(swapped, "x"), find_entry(swapped, "y"))
  expect moved_with_comments(x, y.after_comments()).text() == "[b]\ny = 2\nx = 1\n[a]\n"
}
