// A language for the tests of items. It has words, `key: value` members, lists in three kinds of
// bracket, // line comments and /* block comments */.

import syntax { Batch, Builder, CommentRule, Cursor, ListStyle, Mark, Node, Place, Role, Tree }

pub type Commas = word | symbol | space | comment | member | list | file

pub Commas is syntax.Kind {
  fn number(self) -> Int { Int(self) }

  fn role(self) -> Role {
    match self {
      :space => :space
      :comment => :comment
      :word | :symbol | :member | :list | :file => :code
    }
  }
}

pub fn word(text: Str) -> Node<Commas> { Node.token(Commas.word, text) }

pub fn symbol(text: Str) -> Node<Commas> { Node.token(Commas.symbol, text) }

pub fn space(text: Str) -> Node<Commas> { Node.token(Commas.space, text) }

pub fn style(open: Str, close: Str, separator: Node<Commas>?) -> ListStyle<Commas> {
  ListStyle {
    kind: :list,
    separator,
    brackets: (Text(open), Text(close)),
    step: "  ",
    space: :space,
  }
}

pub fn styles() -> List<ListStyle<Commas>> {
  [style("[", "]", symbol(",")), style("(", ")", symbol(",")), style("\{", "}", symbol(","))]
}

// Lexers differ in how much of a line's ending they count as part of its comment.
pub type Lexer = without_break | with_return | with_break

const spaces = ascii_set(" \t\r\n")
const word_ends = ascii_set(" \t\r\n()[]\{},;:/")

pub fn next_token(text: Str, lexer: Lexer = :without_break) -> (Commas, Int) {
  if text.starts_with("/*") {
    return (:comment, text.bytes.find_bytes("*/").map(at => at + 2) else text.size)
  }

  match text[0] {
    '/' => (
      :comment,
      match lexer {
        :without_break => text.bytes.find_in(ascii_set("\r\n")) else text.size
        :with_return => text.bytes.find_or_end('\n')
        :with_break => text.bytes.find('\n').map(at => at + 1) else text.size
      },
    )
    '(' | ')' | '[' | ']' | '{' | '}' | ',' | ';' | ':' => (:symbol, 1)
    ' ' | '\t' | '\r' | '\n' => (:space, text.bytes.skip(0, spaces))
    else => (:word, text.bytes.find_in(word_ends) else text.size)
  }
}

pub fn parse(
  source: Str,
  take rule: CommentRule<Commas> = syntax.by_lines,
  lexer: Lexer = :without_break,
) -> Tree<Commas> {
  // What has begun and hasn't ended yet, and where the last value began.
  var builder = Builder<Commas>.new(source, rule), open = List<(Commas, Mark)>()
  var value = builder.mark()
  while builder.rest().get(0) is some(first) {
    (kind, size) = next_token(builder.rest(), lexer)
    if kind == :word { value = builder.mark() }
    if first is '(' | '[' | '{' { open.push((:list, builder.mark())) }
    if first == ':' { open.push((:member, value)) }
    builder.token(kind, size)

    is_closing = first is ')' | ']' | '}'
    if is_closing and open.pop() is some((_, mark)) { builder.wrap(mark, :list) }
    if (is_closing or kind == :word) and open.last() is some((:member, mark)) {
      builder.wrap(mark, :member)
      _ = open.pop()
    }
  }

  builder.finish(:file)
}

// Returns the first node below the root whose text starts with this.
pub fn find(tree: Tree<Commas>, start: Str) -> Cursor<Commas> {
  found =
    tree.root().walk().first_where(cursor => cursor.depth > 0 and cursor.text().starts_with(start))
  found else panic("the test names a node that's in its tree")
}

// Reads "before a", "after a" or "end [".
pub fn place(tree: Tree<Commas>, words: Str) -> Place<Commas> {
  (side, start) = words.cut(' ')
  cursor = find(tree, start else panic("a place has two words"))
  match side {
    "before" => :before(cursor)
    "after" => :after(cursor)
    else => :end_of(cursor)
  }
}

pub fn batch_of(tree: Tree<Commas>) -> Batch<Commas> { Batch.new(tree, lists: styles()) }

// Returns the code at the top level of a text, as new items.
pub fn parse_items(source: Str) -> List<Node<Commas>> {
  parse(source).root_node().children().filter(node => not node.is_trivia())
}

// Each of these applies one batch. It takes the items first, then any place as `place` reads it,
// and last what's edited. Old items are named as for `find`, with spaces between them.

pub fn with_added(items: [Node<Commas>], target: Str, tree: Tree<Commas>) -> Tree<Commas> {
  var batch = batch_of(tree)
  for item in items { batch.add_item(place(tree, target), item) }
  batch.apply().tree
}

pub fn with_moved(items: Str, target: Str, tree: Tree<Commas>) -> Tree<Commas> {
  var batch = batch_of(tree)
  for item in items.words() { batch.move_item(find(tree, item), place(tree, target)) }
  batch.apply().tree
}

pub fn without(items: Str, tree: Tree<Commas>) -> Tree<Commas> {
  var batch = batch_of(tree)
  for item in items.words() { batch.remove_item(find(tree, item)) }
  batch.apply().tree
}

// The same, from text to text.

pub fn adding(items: Str, target: Str, source: Str) -> Text {
  with_added(parse_items(items), target, parse(source)).text()
}

pub fn moving(items: Str, target: Str, source: Str) -> Text {
  with_moved(items, target, parse(source)).text()
}

pub fn removing(items: Str, source: Str) -> Text { without(items, parse(source)).text() }

// A settings file in the style of JSON, with comments above its members and beside them.
pub const settings = "\{\n  // Size.\n  \"size\": 12, // points\n  \"font\": \"Mono\", // fixed\n  \"wrap\": true // soft\n}\n"
