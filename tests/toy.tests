// A toy language that the tests share. It has words, (groups), # line comments and <block
// comments>.

import syntax { Builder, CommentRule, Cursor, Mark, Node, Role, Tree }

pub type Toy = word | space | comment | group | list | file

pub Toy is syntax.Kind {
  fn number(self) -> Int { Int(self) }

  fn role(self) -> Role {
    match self {
      :space => :space
      :comment => :comment
      :word | :group | :list | :file => :code
    }
  }
}

pub fn word(text: Str) -> Node<Toy> { Node.token(Toy.word, text) }

pub fn space(text: Str) -> Node<Toy> { Node.token(Toy.space, text) }

pub fn comment(text: Str) -> Node<Toy> { Node.token(Toy.comment, text) }

pub fn group(children: [Node<Toy>]) -> Node<Toy> { Node.branch(Toy.group, children) }

const spaces = ascii_set(" \t\r\n")
const word_ends = ascii_set(" \t\r\n()#<")

pub fn parse(source: Str, take rule: CommentRule<Toy> = syntax.by_lines) -> Tree<Toy> {
  var builder = Builder<Toy>.new(source, rule), open = List<Mark>()
  while builder.rest().get(0) is some(first) {
    (kind, size) = next_token(builder.rest())
    if first == '(' { open.push(builder.mark()) }
    builder.token(kind, size)
    if first == ')' and open.pop() is some(mark) { builder.wrap(mark, :group) }
  }

  builder.finish(:file)
}

pub fn next_token(text: Str) -> (Toy, Int) {
  match text[0] {
    '(' | ')' => (:word, 1)
    '#' => (:comment, text.bytes.find_in(ascii_set("\r\n")) else text.size)
    '<' => (:comment, text.bytes.find('>').map(at => at + 1) else text.size)
    ' ' | '\t' | '\r' | '\n' => (:space, text.bytes.skip(0, spaces))
    else => (:word, text.bytes.find_in(word_ends) else text.size)
  }
}

// Shows a node's shape, with brackets around each branch and bars between its children.
pub fn shape(node: Node<Toy>) -> Text {
  if node.is_token() { node.text() } else { "[{node.children().map(shape).join("|")}]" }
}

// Returns the first node below the root that has this text.
pub fn find(tree: Tree<Toy>, text: Str) -> Cursor<Toy> {
  found = tree.root().walk().first_where(cursor => cursor.depth > 0 and cursor.text() == text)
  found else panic("the test names a node that's in its tree")
}

// The text of a node and of the trivia that belongs to it.
pub fn owned_text(cursor: Cursor<Toy>) -> Text {
  (cursor.leading_trivia() + [cursor] + cursor.trailing_trivia()).map(part => part.text()).join("")
}

// Random text seldom nests, so generated tests build their source from pieces.
pub table Piece | spelling: Str {
  letter        | "a"
  accent        | "é"
  open          | "("
  close         | ")"
  blank         | " "
  line          | "\n"
  remark        | "#r\n"
  aside         | "<s>"
}

pub fn source_of(pieces: [Piece]) -> Text { pieces.map(piece => piece.spelling).join("") }
