// A language whose settings nest by indentation. `key:` is followed by a block of entries, which
// may be empty. `key: value` and a bare word have none.

import syntax { Batch, Builder, Cursor, ListStyle, Node, Role, Tree }
import ./helpers { all_of }

pub type Nested = word | colon | space | comment | entry | block | settings | file

pub Nested is syntax.Kind {
  fn number(self) -> Int { Int(self) }

  fn role(self) -> Role {
    match self {
      :space => :space
      :comment => :comment
      else => :code
    }
  }
}

const spaces = ascii_set(" \n")
const word_ends = ascii_set(" \n:#")

pub fn parse(source: Str) -> Tree<Nested> {
  var builder = Builder<Nested>.new(source)
  parse_entries(edit builder, source, :settings, 0)
  builder.finish(:file)
}

fn parse_entries(edit builder: Builder<Nested>, source: Str, kind: Nested, least_column: Int) {
  max_depth 100

  entries = builder.mark()
  loop {
    while builder.rest().get(0) is ' ' | '\n' | '#' { emit(edit builder) }
    column = builder.offset - (source[..builder.offset].bytes.find_last('\n') else -1) - 1
    if builder.rest().is_empty() or column < least_column { break }

    entry = builder.mark()
    emit(edit builder)
    if builder.rest().starts_with(":") {
      emit(edit builder)
      if builder.rest().cut('\n').0.cut('#').0.is_blank() {
        parse_entries(edit builder, source, :block, column + 1)
      } else {
        while builder.rest().starts_with(" ") { emit(edit builder) }
        emit(edit builder)
      }
    }

    builder.wrap(entry, :entry)
  }

  builder.wrap_list(entries, kind)
}

fn emit(edit builder: Builder<Nested>) {
  rest = builder.rest().bytes
  match rest[0] {
    ' ' | '\n' => builder.token(:space, rest.skip(0, spaces))
    '#' => builder.token(:comment, rest.find_or_end('\n'))
    ':' => builder.token(:colon, 1)
    else => builder.token(:word, rest.find_in(word_ends) else rest.size)
  }
}

pub fn batch_of(tree: Tree<Nested>) -> Batch<Nested> {
  Batch.new(tree, lists: [
    ListStyle { kind: :settings, separator: none, space: :space },
    ListStyle { kind: :block, separator: none, step: "  ", space: :space },
  ])
}

// Returns the first entry that has this key.
pub fn find(tree: Tree<Nested>, key: Str) -> Cursor<Nested> {
  found = all_of(tree, :entry).first_where(entry => entry.child(0)?.text() == key)
  found else panic("the test names an entry that's in its tree")
}

pub fn entry(source: Str) -> Node<Nested> { all_of(parse(source), :entry)[0].node }
