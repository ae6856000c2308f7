// Added breaks that are tokens of code. The language is like that of a .env file. It has no spaces,
// and each entry holds its line's break.

import syntax { Batch, Builder, Cursor, Node, Overlap, Role, Tree }
import ./helpers { all_of, moved_with_comments, outline }

type Env = word | symbol | newline | comment | entry | values | entries | file

Env is syntax.Kind {
  fn number(self) -> Int { Int(self) }

  fn role(self) -> Role {
    if self == :comment { :comment } else { :code }
  }
}

const word_ends = ascii_set("=,\r\n")

fn emit(edit builder: Builder<Env>) {
  rest = builder.rest().bytes
  match rest[0] {
    '\r' | '\n' => builder.token(:newline, rest.find('\n').map(at => at + 1) else rest.size)
    '#' => builder.token(:comment, rest.find('\n').map(at => at + 1) else rest.size)
    '=' | ',' => builder.token(:symbol, 1)
    else => builder.token(:word, rest.find_in(word_ends) else rest.size)
  }
}

// Parsers differ in what they put around the entries, and around an entry's values.
type Grammar = listed | wrapped | unwrapped | with_value_lists

fn parse(source: Str, grammar: Grammar = :listed) -> Tree<Env> {
  var builder = Builder<Env>.new(source)
  entries = builder.mark()
  while builder.rest().get(0) is some(first) {
    entry = builder.mark()
    emit(edit builder)
    if first is '#' | '\r' | '\n' { continue }

    if builder.rest().starts_with("=") { emit(edit builder) }
    values = builder.mark()
    while builder.rest().get(0) is some(next) and next is not '\r' | '\n' { emit(edit builder) }
    if grammar == :with_value_lists {
      builder.wrap_list(values, :values)
    } else {
      builder.wrap(values, :values)
    }

    if not builder.rest().is_empty() { emit(edit builder) }
    builder.wrap(entry, :entry)
  }

  match grammar {
    :listed | :with_value_lists => builder.wrap_list(entries, :entries)
    :wrapped => builder.wrap(entries, :entries)
    :unwrapped => {}
  }

  builder.finish(:file)
}

fn entries_of(tree: Tree<Env>) -> List<Cursor<Env>> { all_of(tree, :entry) }

test "the last entry takes its added break along when it's moved again" {
  [a, b] = entries_of(parse("A=1\nB=2")) else panic("there are two")
  swapped = moved_with_comments(b, a.before_comments())
  expect swapped.text() == "B=2\nA=1\n"

  [first, second] = entries_of(swapped) else panic("there are two")
  expect moved_with_comments(second, first.after_comments()).text() == "B=2\nA=1\n"
  expect moved_with_comments(first, second.after_comments()).text() == "A=1\nB=2\n"
}

table Line  | spelling: Str {
  plain     | "B=2\n"
  empty     | "C=\n"
  several   | "D=3,4\n"
  commented | "#c\nE=5\n"
  set_apart | "\nF=6\n"
}

// The numbers pick among the entries, counting from the end.
type Change = remove(u8) | move_before(u8, u8) | move_after(u8, u8)
type Lines = List<Line> where 1 <= it.size <= 3
type Changes = List<Change> where it.size <= 2
type History = List<Changes> where it.size <= 4

// Returns the tree as it was if the changes overlap.
fn changed(tree: Tree<Env>, changes: [Change]) -> Tree<Env> {
  entries = entries_of(tree).reversed()
  if entries.is_empty() { return tree }

  var batch = Batch.new(tree)
  for change in changes {
    (:remove(number) | :move_before(number, _) | :move_after(number, _)) = change
    target = entries[Int(number) % entries.size]
    match change {
      :remove(_) => batch.remove_with_comments(target)
      :move_before(_, at) =>
        batch.move_with_comments(target, entries[Int(at) % entries.size].before_comments())
      :move_after(_, at) =>
        batch.move_with_comments(target, entries[Int(at) % entries.size].after_comments())
    }
  }

  rewrite = batch.apply() catch Overlap(_) { return tree }
  rewrite.tree
}

fn entry_texts(tree: Tree<Env>) -> List<Text> { entries_of(tree).map(entry => entry.text()) }

test "after any moves of whole lines, each entry is one line and holds its own break" (
  lines: Lines,
  history: History,
  grammar: Grammar,
) {
  source = "A=1\n" + lines.map(line => line.spelling).join("")
  var ended = parse(source, grammar), open = parse(source.trim_suffix("\n"), grammar)
  for changes in history {
    (ended, open) = (changed(ended, changes), changed(open, changes))
    expect open.text().trim_suffix("\n") == ended.text().trim_suffix("\n")
    expect entry_texts(open) == entry_texts(parse(open.text(), grammar))
  }
}

test "an added break has the kind and the place of the file's own" {
  grammar = each(Grammar.all)
  [a, b] = entries_of(parse("A=1\r\n\r\n#c\r\nB=2,3", grammar)) else panic("there are two")
  swapped = moved_with_comments(a, b.after_comments())
  expect outline(swapped) == outline(parse("\r\n#c\r\nB=2,3\r\nA=1\r\n", grammar))
}

fn entry(texts: [Str]) -> Node<Env> {
  Node.branch(
    Env.entry,
    texts.map(text => Node.token(if text == "\n" { Env.newline } else { :word }, text)),
  )
}

test "a break goes beside an entry if the file's others do" {
  line_break = Node.token(Env.newline, "\n")
  tree = Tree.new(Node.branch(Env.file, [entry(["a"]), line_break, entry(["b"])]))
  b = entries_of(tree)[1]
  expect moved_with_comments(b, b.after_comments())
      .root_node()
      .children()
      .map(child => child.kind())
    == [:entry, :newline, :entry, :newline]
}

test "an entry holds the break that's left on its shared line" {
  tree = Tree.new(Node.branch(Env.file, [entry(["a;"]), entry(["b", "\n"]), entry(["c", "\n"])]))
  var batch = Batch.new(tree)
  batch.remove_with_comments(entries_of(tree)[1])
  expect entry_texts(batch.apply().tree) == ["a;\n", "c\n"]
}
