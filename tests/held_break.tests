// A language like that of a .env file. It has no spaces, and each entry holds its line's break as a
// token of code.

import syntax { Batch, Builder, Cursor, Role, Slot, Tree }

type Env = word | symbol | newline | comment | entry | values | entries | file

Env is syntax.Kind {
  fn number(self) -> Int { Int(self) }

  fn role(self) -> Role {
    if self == :comment { :comment } else { :code }
  }
}

const word_ends = ascii_set("=,\r\n")

fn emit(edit builder: Builder<Env>) {
  rest = builder.rest().bytes
  match rest[0] {
    '\r' | '\n' => builder.token(:newline, rest.find('\n').map(at => at + 1) else rest.size)
    '#' => builder.token(:comment, rest.find('\n').map(at => at + 1) else rest.size)
    '=' | ',' => builder.token(:symbol, 1)
    else => builder.token(:word, rest.find_in(word_ends) else rest.size)
  }
}

fn parse(source: Str) -> Tree<Env> {
  var builder = Builder<Env>.new(source)
  entries = builder.mark()
  while builder.rest().get(0) is some(first) {
    entry = builder.mark()
    emit(edit builder)
    if first is '#' | '\r' | '\n' { continue }

    while builder.rest().get(0) is some(next) and next is not '\r' | '\n' { emit(edit builder) }
    if not builder.rest().is_empty() { emit(edit builder) }
    builder.wrap(entry, :entry)
  }

  builder.wrap_list(entries, :entries)
  builder.finish(:file)
}

fn entries_of(tree: Tree<Env>) -> List<Cursor<Env>> {
  tree.root().walk().filter(cursor => cursor.kind() == :entry)
}

fn moved(target: Cursor<Env>, slot: Slot) -> Tree<Env> {
  var batch = Batch.new(target.tree)
  batch.move_with_comments(target, slot)
  batch.apply().tree
}

test "the last entry takes its added break along when it's moved again" {
  [a, b] = entries_of(parse("A=1\nB=2")) else panic("there are two")
  swapped = moved(b, a.before_comments())
  expect swapped.text() == "B=2\nA=1\n"

  [first, second] = entries_of(swapped) else panic("there are two")
  expect moved(second, first.after_comments()).text() == "B=2\nA=1\n"
  expect moved(first, second.after_comments()).text() == "A=1\nB=2\n"
}
