// Lists that have no brackets, or whose separator is a line break.

import syntax { Batch, Builder, Cursor, ListStyle, Node, Place, Tree }
import ../demo/edits { find_entry }
import ../demo/grammar { Kind, entries_style }
import ./commas { Commas, batch_of, find, next_token, place, style, symbol, word }
import ./drawn { Alike, Change, Choices, Target }
import ./helpers { all_of, outline, pick }

fn entries_batch(tree: Tree<Kind>) -> Batch<Kind> { Batch.new(tree, lists: [entries_style()]) }

fn entry(text: Str) -> Node<Kind> { all_of(grammar.parse(text), :entry)[0].node }

// Adds "y = 2" to the first section.
fn with_y(source: Str) -> Tree<Kind> {
  tree = grammar.parse(source)
  var batch = entries_batch(tree)
  batch.add_item(:end_of(all_of(tree, :entries)[1]), entry("y = 2"))
  batch.apply().tree
}

fn adding_y(source: Str) -> Text { with_y(source).text() }

test adding_y {
  "[a]"                 => "[a]\ny = 2\n"
  "[a]\nx = 1 # c"      => "[a]\nx = 1 # c\ny = 2\n"
  "# top\r\n  [a] # c"  => "# top\r\n  [a] # c\r\n  y = 2\r\n"
  "[a]\n\tx = 1  "      => "[a]\n\tx = 1  \n\ty = 2\n"
  "[a]\n\n# On b.\n[b]" => "[a]\ny = 2\n\n# On b.\n[b]"
  "[a]\nx = 1\n\n[b]\n" => "[a]\nx = 1\ny = 2\n\n[b]\n"
}

test "an entry that was added to a last line with no break can be moved" {
  tree = with_y("[a]\nx = 1 # c")
  var batch = entries_batch(tree)
  batch.move_item(find_entry(tree, "y"), :before(find_entry(tree, "x")))
  expect batch.apply().tree.text() == "[a]\ny = 2\nx = 1 # c\n"
}

test "a last line that has no break leaves whole, and arrives with one" {
  tree = grammar.parse("[a]\nx = 1\n  y = 2 # c")
  var batch = entries_batch(tree)
  batch.move_item(find_entry(tree, "y"), :before(find_entry(tree, "x")))
  expect batch.apply().tree.text() == "[a]\ny = 2 # c\nx = 1\n"
}

test "the last line gets one break, whatever else its batch puts after it" {
  tree = grammar.parse("[a]\n[b]\nx = 1 # c")
  [a, b] = all_of(tree, :section) else panic("there are two")
  sections = ListStyle<Kind> { kind: :file, separator: none, space: :space }
  var batch = Batch.new(tree, lists: [entries_style(), sections])
  if each(true, false) {
    batch.move_with_comments(a, b.after_comments())
  } else {
    batch.move_item(a, :end_of(tree.root()))
  }

  if each(true, false) {
    batch.add_item(:after(find_entry(tree, "x")), entry("y = 2"))
    expect batch.apply().tree.text() == "[b]\nx = 1 # c\ny = 2\n[a]\n"
  } else {
    batch.remove_item(find_entry(tree, "x"))
    expect batch.apply().tree.text() == "[b]\n[a]\n"
  }
}

test "comments and blank lines that are left at a list's end are no longer in it" {
  tree = grammar.parse("[a]\n\nx = 1\n\n# Stray.\n\ny = 2\n[b]")
  var batch = entries_batch(tree)
  for name in each("x", "y", "x y").words() { batch.remove_item(find_entry(tree, name)) }
  rewrite = batch.apply()
  expect outline(rewrite.tree) == outline(grammar.parse(rewrite.tree.text()))
  expect rewrite.carry(all_of(tree, :comment)[0].pointer())
    == all_of(rewrite.tree, :comment)[0].pointer()
}

table Line         | spelling: Str {
  heading          | "[s]\n"
  indented_heading | "  [s] # h\n"
  setting          | "a = 1\n"
  indented         | "  b = # c\n"
  remark           | "# r\n"
  blank            | "\n"
}

// With `is_of_sections`, a move takes a section and its comments to after another.
data Step { change: Change<Alike>, is_of_sections: Bool = false }

type Lines = List<Line> where it.size <= 10
type Steps = List<Step> where it.size <= 4
type History = List<Steps> where it.size <= 4

// Returns the tree as it was if the steps overlap.
fn changed(tree: Tree<Kind>, steps: [Step]) -> Tree<Kind> {
  choices = Choices { lists: all_of(tree, :entries), items: all_of(tree, :entry) }
  sections = all_of(tree, :section)
  var batch = entries_batch(tree)
  for step in steps {
    if step.is_of_sections and step.change is :move(section, after) {
      // In a file with no space, this call's break would be code, which a parse wouldn't give.
      if all_of(tree, :space).is_empty() { continue }

      slot = pick(sections, after.number)?.after_comments() else continue
      batch.move_with_comments(pick(sections, section) else continue, slot)
    } else {
      call = choices.call(step.change, _ => entry("n = 2")) else continue
      call.add_to(edit batch)
    }
  }

  rewrite = batch.apply() catch _ { return tree }
  rewrite.tree
}

test "editing entries gives the tree that parsing would" (lines: Lines, history: History) {
  source = lines.map(line => line.spelling).join("")
  var tree = grammar.parse(each(source[..], source.trim_suffix("\n")))
  for steps in history {
    fresh = changed(grammar.parse(tree.text()), steps)
    tree = changed(tree, steps)
    expect tree.text() == fresh.text()
    expect outline(tree) == outline(grammar.parse(tree.text()))
  }
}

test "adding an entry and then removing it loses no comment" (lines: Lines, target: Target) {
  source = lines.map(line => line.spelling).join("")
  tree = grammar.parse(each(source[..], source.trim_suffix("\n")))
  added = changed(tree, [Step { change: :add(Alike {}, target) }])
  var batch = entries_batch(added)
  batch.remove_item(find_entry(added, "n"))
  expect batch.apply().tree.text().count("#") == source.count("#")
}

fn adding_line(source: Str, target: Str) -> Text {
  tree = commas.parse(source)
  var batch = Batch.new(tree, lists: [style("\{", "}", none)])
  batch.add_item(place(tree, target), word("x"))
  batch.apply().tree.text()
}

test adding_line {
  " \{}", "end \{"               => " \{\n   x\n }"
  "\{ a }", "after a"            => "\{ a\nx\n}"
  "\{ a }", "before a"           => "\{\nx\na }"
  "\{\n  a // on a\n}", "end \{" => "\{\n  a // on a\n  x\n}"
}

expect adding_line("\{\n  a b\n}", "after a") fails :not_alternating

// Each line that starts with "use" has a list of words, which ends at ";" or before the next "use".
fn parse_uses(source: Str, holds_trivia: Bool) -> Tree<Commas> {
  var builder = Builder<Commas>.new(source)
  while not builder.rest().is_empty() {
    is_use = builder.rest().starts_with("use")
    emit(edit builder)
    if not is_use { continue }

    items = builder.mark()
    while not (builder.rest().is_empty() or builder.rest()[0] is ';' | 'u') { emit(edit builder) }
    if holds_trivia { builder.wrap_list(items, :list) } else { builder.wrap(items, :list) }
  }

  builder.finish(:file)
}

fn emit(edit builder: Builder<Commas>) {
  (kind, size) = next_token(builder.rest())
  builder.token(kind, size)
}

fn uses_batch(tree: Tree<Commas>) -> Batch<Commas> {
  Batch.new(tree, lists: [
    ListStyle { kind: :list, separator: symbol(","), step: "  ", space: :space },
  ])
}

fn word_at(tree: Tree<Commas>, text: Str) -> Cursor<Commas> {
  find(tree, text).walk().first_where(cursor => cursor.node.is_token()) else panic("it has text")
}

fn using(source: Str) -> Text {
  tree = parse_uses(source, holds_trivia: true)
  var batch = uses_batch(tree)
  list = tree.root().find_child(:list) else panic("the text has one")
  for name in ["x", "y"] { batch.add_item(:end_of(list), word(name)) }
  batch.apply().tree.text()
}

test using {
  "use"             => "use x, y"
  "use;"            => "use x, y;"
  "use use"         => "use x, y use"
  "use \n\nuse"     => "use x, y\n\nuse"
  "use // c\nuse"   => "use // c\n  x, y\nuse"
  "use a // c\nuse" => "use a, // c\nx, y\nuse"
  "use a /* c */;"  => "use a /* c */, x, y;"
  "use a /* c */"   => "use a, /* c */\nx, y"
}

test "a comment that's moved to the end of a list swallows nothing after it" {
  ending = each(";", "\nuse", "")
  tree = parse_uses("use\n  a, // one\n  b{ending}", holds_trivia: each(true, false))
  var batch = uses_batch(tree)
  batch.move_item(word_at(tree, "a"), :after(word_at(tree, "b")))
  text = batch.apply().tree.text()
  expect text == "use\n  b,\n  a // one{if ending == ";" { "\n  ;" } else { ending }}"
}

test "an item takes its line, even if the list doesn't hold the spaces at its ends" {
  tree = parse_uses("use\n  a,\n  b,\n  c\nuse", holds_trivia: each(true, false))
  var batch = uses_batch(tree)
  for name in ["a", "c"] { batch.remove_item(word_at(tree, name)) }
  expect batch.apply().tree.text() == "use\n  b\nuse"
}

test "a list that was given to wrap leaves its last item's comment outside, though it's described" {
  tree = parse_uses("use\n  a, // one\n  b\nuse", holds_trivia: false)
  var batch = uses_batch(tree)
  batch.move_item(word_at(tree, "a"), :after(word_at(tree, "b")))
  expect batch.apply().tree.root().find_child(:list)?.text() == "b,\n  a"
}

test "an item that's added after a comment at the end of a list doesn't take that comment" {
  expect using("use /* c */;") == "use /* c */\n  x, y;"
  expect using("use a, /* c */;") == "use a, /* c */\nx,\ny,;"
}

table Filler | spelling: Str {
  blank      | " "
  line       | "\n"
  inline     | "/* c */"
  tall       | "/* c\n*/"
  remark     | "// c\n"
}

type Fillers = List<Filler> where it.size <= 3
type Gaps = List<Fillers> where it.size <= 4

// Returns an item or a separator for each gap, in turn, with that gap after it.
fn list_text(gaps: [Fillers], separator: Str) -> Text {
  var text = ""
  for index, gap in gaps {
    text.add(if index % 2 == 0 { "a" } else { separator })
    for filler in gap { text.add(filler.spelling) }
  }

  text
}

type Bounds = no_brackets | no_opener | no_closer | no_separators

fn Bounds.source(self, first: [Filler], gaps: [Fillers], is_last: Bool) -> Text {
  inside = first.map(filler => filler.spelling).join("")
    + list_text(gaps, if self == :no_separators { "\n" } else { "," })
  ending = if is_last { "" } else { ";" }
  match self {
    :no_brackets => "use {inside}{ending}"
    :no_opener => "use {inside}]{ending}"
    :no_closer => "use [{inside}{ending}"
    :no_separators => "[{inside}]{ending}"
  }
}

fn Bounds.parse(self, source: Str, holds_trivia: Bool) -> Tree<Commas> {
  if self == :no_separators { commas.parse(source) } else { parse_uses(source, holds_trivia) }
}

fn Bounds.style(self) -> ListStyle<Commas> {
  style("[", "]", if self == :no_separators { none } else { symbol(",") })
}

fn places_in(list: Cursor<Commas>) -> List<Place<Commas>> {
  Choices { lists: [list], items: list.children().filter(child => child.kind() == :word) }.places()
}

test "in any kind of list, adding an item and then removing it loses no comment" (
  first: Fillers,
  gaps: Gaps,
  bounds: Bounds,
  is_last: Bool,
) {
  tree = bounds.parse(bounds.source(first, gaps, is_last), holds_trivia: true)
  styles = [bounds.style()]
  for target in places_in(try tree.root().find_child(:list)) {
    var addition = Batch.new(tree, styles)
    addition.add_item(target, word("x"))
    added = addition.apply().tree
    var removal = Batch.new(added, styles)
    removal.remove_item(word_at(added, "x"))
    expect removal.apply().tree.text().count("c") == tree.text().count("c")
  }
}

fn tall_item() -> Node<Commas> { commas.parse_items("x:\n\ty")[0] }

fn using_tall(source: Str) -> Text {
  tree = parse_uses(source, holds_trivia: true)
  var batch = uses_batch(tree)
  batch.add_item(:end_of(tree.root().find_child(:list) else panic("the text has one")), tall_item())
  batch.apply().tree.text()
}

test using_tall {
  " use;"       => " use x:\n \ty;"
  " use\n"      => " use x:\n \ty\n"
  " use // c\n" => " use // c\n   x:\n   \ty\n"
}

test "an item that takes over an indentation from outside its list is shifted by that" {
  tree = parse_uses("use\n a,\n   b", holds_trivia: false)
  var batch = uses_batch(tree)
  batch.remove_item(word_at(tree, "a"))
  batch.add_item(:before(word_at(tree, "b")), tall_item())
  expect batch.apply().tree.text() == "use\n x:\n \ty,\n   b"
}

test "in any kind of list, an added item's second line stays as far in from its first" (
  first: Fillers,
  gaps: Gaps,
  bounds: Bounds,
  is_last: Bool,
  holds_trivia: Bool,
) {
  tree = bounds.parse(" " + bounds.source(first, gaps, is_last), holds_trivia)
  for target in places_in(try tree.root().find_child(:list)) {
    var batch = Batch.new(tree, [bounds.style()])
    batch.add_item(target, tall_item())
    lines = batch.apply().tree.text().lines().map(line => Text(line))
    at = try lines.find_where(line => line.ends_with("x:"))
    indentation = lines[at][..lines[at].size - lines[at].trim_start().size]
    expect lines[at + 1].starts_with("{indentation}\ty")
  }
}

// Moves the first section after the second.
fn swap_sections(tree: Tree<Kind>) -> Tree<Kind> {
  sections = all_of(tree, :section)
  var batch = Batch.new(tree, [ListStyle<Kind> { kind: :file, separator: none, space: :space }])
  batch.move_item(sections[0], :after(sections[1]))
  batch.apply().tree
}

test "an entry owns the indentation that it's given when its section is shifted" {
  tree = swap_sections(grammar.parse("[a]\nx = 1\ny = 2\n  [b]\n"))
  expect tree.text() == "  [b]\n  [a]\n  x = 1\n  y = 2\n"

  var batch = Batch.new(tree)
  batch.remove_with_comments(find_entry(tree, "x"))
  expect batch.apply().tree.text() == "  [b]\n  [a]\n  y = 2\n"
}

test "shifting a section gives the tree that parsing would" (lines: Lines) {
  (first, last) = each(("[a]\n", "  [b]\n"), ("  [a]\n", "[b]\n"))
  tree = swap_sections(grammar.parse(first + lines.map(line => line.spelling).join("") + last))
  expect outline(tree) == outline(grammar.parse(tree.text()))
}

// Wraps all that's between `before` and `after` as one list.
fn parse_between(before: Str, inside: Str, after: Str) -> Tree<Commas> {
  source = "{before}{inside}{after}"
  var builder = Builder<Commas>.new(source)
  if before != "" { builder.token(:symbol, before.size) }
  items = builder.mark()
  while builder.rest().size > after.size {
    start = builder.mark()
    is_group = builder.rest().starts_with("(")
    for _ in 0..if is_group { 3 } else { 1 } { emit(edit builder) }
    if is_group { builder.wrap(start, :member) }
  }

  builder.wrap_list(items, :list)
  if after != "" { builder.token(:symbol, after.size) }
  builder.finish(:file)
}

test "a list that lacks its closing bracket can still be edited" {
  tree = parse_between("", "[a, b", "")
  var addition = batch_of(tree), removal = batch_of(tree), move = batch_of(tree)
  addition.add_item(place(tree, "end ["), word("x"))
  removal.remove_item(find(tree, "a"))
  move.move_item(find(tree, "a"), place(tree, "after b"))
  expect [addition, removal, move].map(batch => batch.apply().tree.text())
    == ["[a, b, x", "[b", "[b, a"]
}

test "a first item is parted from a symbol before its list, but one that becomes first isn't" {
  empty = parse_between("-", "", ";")
  var addition = uses_batch(empty)
  addition.add_item(:end_of(try empty.root().find_child(:list)), word("-b"))
  expect addition.apply().tree.text() == "- -b;"

  tree = parse_between("-", "(a), -b", ";")
  var removal = uses_batch(tree)
  removal.remove_item(try tree.root().find_child(:list)?.child(0))
  expect removal.apply().tree.text() == "--b;"
}
