// Lists whose separators, brackets or neighbors are words: `(a and b)`, `begin a; b end`, and
// `use a, b` up to a ";" or "stop".

import syntax { Batch, Builder, Cursor, ListStyle, Mark, Node, Overlap, Place, Role, Tree }
import ./drawn { Change, Choices }

type Wordy = name | keyword | space | comment | terms | block | uses | file

Wordy is syntax.Kind {
  fn number(self) -> Int { Int(self) }

  fn role(self) -> Role {
    match self {
      :space => :space
      :comment => :comment
      else => :code
    }
  }
}

const word_ends = ascii_set(" \n(),;/\"")

// A digit that begins a token is all of it, so "1and" is two words that touch.
fn next_token(text: Str) -> (Wordy, Int) {
  match text[0] {
    ' ' | '\n' => (:space, 1)
    '/' => (:comment, text.bytes.find_bytes("*/").map(at => at + 2) else text.size)
    '"' => (:name, text[1..].bytes.find('"').map(at => at + 2) else text.size)
    '(' | ')' | ',' | ';' => (:keyword, 1)
    '0'..='9' => (:name, 1)
    else => {
      size = text.bytes.find_in(word_ends) else text.size
      (
        if text[..size] is "and" | "begin" | "end" | "use" | "stop" { :keyword } else { :name },
        size,
      )
    }
  }
}

fn parse(source: Str) -> Tree<Wordy> {
  var builder = Builder<Wordy>.new(source), open = List<(Wordy, Mark)>()
  while not builder.rest().is_empty() {
    (kind, size) = next_token(builder.rest())
    text = Text(builder.rest()[..size])
    if text is ";" | "stop" and open.last() is some((:uses, mark)) {
      builder.wrap_list(mark, :uses)
      _ = open.pop()
    }

    if text == "(" { open.push((:terms, builder.mark())) }
    if text == "begin" { open.push((:block, builder.mark())) }
    builder.token(kind, size)
    if text == "use" { open.push((:uses, builder.mark())) }
    if text is ")" | "end" and open.pop() is some((list, mark)) { builder.wrap(mark, list) }
  }

  builder.finish(:file)
}

fn style(kind: Wordy, separator: Str, take brackets: (Text, Text)?) -> ListStyle<Wordy> {
  ListStyle { kind, separator: Node.token(Wordy.keyword, separator), brackets, space: :space }
}

fn batch_of(tree: Tree<Wordy>) -> Batch<Wordy> {
  Batch.new(tree, [
    style(:terms, "and", ("(", ")")),
    style(:block, ";", ("begin", "end")),
    style(:uses, ",", none),
  ])
}

fn lists_of(tree: Tree<Wordy>) -> List<Cursor<Wordy>> {
  tree.root().walk().filter(node => node.kind() is :terms | :block | :uses)
}

fn items_of(list: Cursor<Wordy>) -> List<Cursor<Wordy>> {
  list.children().filter(child => child.kind() is :name | :terms | :block)
}

fn item(tree: Tree<Wordy>, text: Str) -> Cursor<Wordy> {
  found = lists_of(tree).flat_map(items_of).first_where(each => each.text() == text)
  found else panic("the test names an item that's in its tree")
}

fn parsed_item(text: Str) -> Node<Wordy> { parse(text).root_node().children()[0] }

// Reads "before a", "after a", or "end" for the end of the first list.
fn place(tree: Tree<Wordy>, words: Str) -> Place<Wordy> {
  (side, text) = words.cut(' ')
  neighbor = item(tree, text else return :end_of(lists_of(tree)[0]))
  if side == "before" { :before(neighbor) } else { :after(neighbor) }
}

fn adding(text: Str, target: Str, source: Str) -> Text {
  tree = parse(source)
  var batch = batch_of(tree)
  batch.add_item(place(tree, target), parsed_item(text))
  batch.apply().tree.text()
}

test adding {
  "x", "end", "(a and b)"         => "(a and b and x)"
  `"x"`, "end", `("a")`           => `("a" and "x")`
  "x", "before (a)", "use(a), b;" => "use x, (a), b;"
  "x", "end", "(a/* c */)"        => "(a/* c */ and x)"
  "x", "end", "(\n  a\n)"         => "(\n  a and\n  x\n)"
  "x", "end", "(a and)"           => "(a and x and )"
  "(x)", "end", `("a"and"b")`     => `("a"and"b" and (x))`
  "é", "end", "begin(a)end"       => "begin(a); é end"
  "x", "end", "(1and 2)"          => "(1and 2 and x)"
}

fn moving(text: Str, target: Str, source: Str) -> Text {
  tree = parse(source)
  var batch = batch_of(tree)
  batch.move_item(item(tree, text), place(tree, target))
  batch.apply().tree.text()
}

test moving {
  "b", "before a", "(a and b)"    => "(b and a)"
  "b", "before (a)", "use(a), b;" => "use b, (a);"
  "1", "after 2", "(1and 2and 3)" => "(2and 1and 3)"
  "1", "before 1", "begin 1end"   => "begin 1end"
}

fn removing(text: Str, source: Str) -> Text {
  tree = parse(source)
  var batch = batch_of(tree)
  batch.remove_item(item(tree, text))
  batch.apply().tree.text()
}

test removing {
  "(a)", "use(a), b;"       => "use b;"
  "a", "use/* c */a, b;"    => "use b;"
  "(b)", "begin a; (b)end"  => "begin a end"
  "(a)", "use(a)stop"       => "use stop"
  "(a)", `use(a), "b";`     => `use"b";`
  "(a)", "use(a),/* c */b;" => "use/* c */b;"
}

test "the words that are parted are those of the batch's result, but a replacement stays exact" {
  tree = parse("use(a),(b),(c)stop")
  var batch = batch_of(tree)
  batch.remove_item(item(tree, "(a)"))
  batch.replace(item(tree, "(b)"), parsed_item("b"))
  batch.replace(item(tree, "(c)"), parsed_item("c"))
  expect batch.apply().tree.text() == "use b,cstop"
}

table Value  | spelling: Str {
  letter     | "a"
  accent     | "é"
  underscore | "_"
  numbered   | "B2"
  string     | `"s"`
  terms      | "(t)"
  block      | "begin(u)end"
  empty      | "()"
}

// What follows a token. A tight one is a space only between two words.
table Gap | spelling: Str {
  tight   | ""
  blank   | " "
  line    | "\n"
  remark  | "/* c */"
}

table Form | open: Str | separator: Str | close: Str {
  terms    | "("       | "and"          | ")"
  block    | "begin"   | ";"            | "end"
  uses     | "use"     | ","            | "stop"
}

data Entry { before: Gap, value: Value, after: Gap }
type Entries = List<Entry> where it.size <= 3
data Sample { form: Form, entries: Entries, has_last_separator: Bool }

fn append(edit text: Text, token: Str) {
  is_word_open = text.size > 0 and not word_ends.has(text[text.size - 1])
  text.add(if is_word_open and not word_ends.has(token[0]) { " {token}" } else { Text(token) })
}

fn Sample.source(self) -> Text {
  var text = Text(@form.open)
  for index, entry in @entries {
    text.add(entry.before.spelling)
    append(edit text, entry.value.spelling)
    text.add(entry.after.spelling)
    if index < @entries.size - 1 or @has_last_separator { append(edit text, @form.separator) }
  }

  append(edit text, @form.close)
  text
}

type Changes = List<Change<Value>> where it.size <= 4
type History = List<Changes> where it.size <= 3

// Returns the tree as it was if the changes overlap.
fn changed(tree: Tree<Wordy>, changes: [Change<Value>]) -> Tree<Wordy> {
  choices = Choices { lists: lists_of(tree), items: lists_of(tree).flat_map(items_of) }
  var batch = batch_of(tree)
  for change in changes {
    call = choices.call(change, value => parsed_item(value.spelling)) else continue
    call.add_to(edit batch)
  }

  rewrite = batch.apply() catch Overlap(_) { return tree }
  rewrite.tree
}

fn words_of(tree: Tree<Wordy>) -> List<Text> {
  tokens = tree.root().walk().filter(each => each.node.is_token() and each.kind() != :space)
  tokens.map(token => token.text())
}

// The lexer is the judge, so this doesn't ask where a space is added.
test "after any calls on items, the text still reads as the tree's tokens" (
  first: Sample,
  second: Sample,
  history: History,
) {
  var tree = parse("{first.source()}\n{second.source()}")
  for changes in history {
    fresh = changed(parse(tree.text()), changes)
    tree = changed(tree, changes)
    expect words_of(parse(tree.text())) == words_of(tree)
    expect tree.text() == fresh.text()
  }
}
