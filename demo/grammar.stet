// The kinds and the parser for a small language of settings:
//
//     # A comment.
//     [server]
//     port = 8080
//     url = "http://" + host + ":" + port

import syntax { BuildError, Builder, ListStyle, Role, Tree }

pub type Kind =
  | space
  | comment
  | name
  | literal
  | symbol
  | file
  | section
  | heading
  | entries
  | entry
  | sum
  | missing
  | error

pub Kind is syntax.Kind {
  fn number(self) -> Int { Int(self) }

  fn role(self) -> Role {
    match self {
      :space => :space
      :comment => :comment
      else => :code
    }
  }
}

// A section's entries are parted by line breaks, and aren't indented.
pub fn entries_style() -> ListStyle<Kind> {
  ListStyle { kind: :entries, separator: none, space: :space }
}

const blanks = ascii_set(" \t")
const spaces = ascii_set(" \t\r\n")
const line_ends = ascii_set("\r\n")
const word_ends = ascii_set(" \t\r\n#\"[]=+")

// Any text parses. What doesn't fit the grammar goes in `error` nodes.
pub fn parse(source: Str) -> Tree<Kind> fails BuildError {
  var builder = Builder<Kind>.new(source)
  parse_entries(edit builder)
  while not builder.rest().is_empty() { parse_section(edit builder) }
  builder.finish(:file)
}

fn parse_section(edit builder: Builder<Kind>) {
  start = builder.mark()
  emit(edit builder)
  if next_on_line(edit builder) == :name { emit(edit builder) }
  _ = eat(edit builder, "]")
  parse_rest_of_line(edit builder)
  builder.wrap(start, :heading)

  parse_entries(edit builder)
  builder.wrap(start, :section)
}

fn parse_entries(edit builder: Builder<Kind>) {
  start = builder.mark()
  loop {
    while peek(builder.rest()) is some((:space | :comment, _)) { emit(edit builder) }
    if builder.rest().is_empty() or builder.rest().starts_with("[") { break }
    parse_entry(edit builder)
  }

  builder.wrap_list(start, :entries)
}

fn parse_entry(edit builder: Builder<Kind>) {
  start = builder.mark()
  if next_on_line(edit builder) == :name {
    emit(edit builder)
    if eat(edit builder, "=") { parse_value(edit builder) }
  }

  parse_rest_of_line(edit builder)
  builder.wrap(start, :entry)
}

// The first operand is emitted before the parser knows that it's part of a sum.
fn parse_value(edit builder: Builder<Kind>) {
  start = builder.mark()
  parse_operand(edit builder)
  while eat(edit builder, "+") {
    parse_operand(edit builder)
    builder.wrap(start, :sum)
  }
}

fn parse_operand(edit builder: Builder<Kind>) {
  if next_on_line(edit builder) is :name | :literal {
    emit(edit builder)
  } else {
    builder.wrap(builder.mark(), :missing)
  }
}

fn parse_rest_of_line(edit builder: Builder<Kind>) {
  if next_on_line(edit builder) is none { return }

  start = builder.mark()
  while next_on_line(edit builder) is not none { emit(edit builder) }
  builder.wrap(start, :error)
}

fn eat(edit builder: Builder<Kind>, symbol: Str) -> Bool {
  is_next = next_on_line(edit builder) == :symbol and builder.rest().starts_with(symbol)
  if is_next { emit(edit builder) }
  is_next
}

// Emits any blanks before the next token of code, and returns its kind, if this line has one.
fn next_on_line(edit builder: Builder<Kind>) -> Kind? {
  indent = builder.rest().bytes.skip(0, blanks)
  (kind, _) = try peek(builder.rest()[indent..])
  if kind is :space | :comment { return none }
  if indent > 0 { builder.token(:space, indent) }
  kind
}

fn emit(edit builder: Builder<Kind>) {
  (kind, size) = peek(builder.rest()) else panic("the caller has seen a token")
  builder.token(kind, size)
}

// Returns the kind and size of the token that the text starts with.
fn peek(text: [u8]) -> (Kind, Int)? {
  match try text.first() {
    ' ' | '\t' | '\r' | '\n' => (:space, text.skip(0, spaces))
    '#' => (:comment, text.find_in(line_ends) else text.size)
    '[' | ']' | '=' | '+' => (:symbol, 1)
    '"' => (:literal, string_size(text))
    '0'..='9' => (:literal, text.find_in(word_ends) else text.size)
    else => (:name, text.find_in(word_ends) else text.size)
  }
}

// A string that isn't closed stops at the end of its line.
fn string_size(text: [u8]) -> Int {
  end = 1 + (text[1..].find_in(ascii_set("\"\r\n")) else (text.size - 1))
  if text.get(end) == '"' { end + 1 } else { end }
}
