// A toy language that the tests share. It has words, (groups), # line comments and <block
// comments>.

import syntax { Builder, Mark, Node, Role, Tree }

pub type Toy = word | space | comment | group | list | file

pub Toy is syntax.Kind {
  fn number(self) -> Int { Int(self) }

  fn role(self) -> Role {
    match self {
      :space => :space
      :comment => :comment
      :word | :group | :list | :file => :code
    }
  }
}

pub fn word(text: Str) -> Node<Toy> { Node.token(Toy.word, text) }

pub fn group(children: [Node<Toy>]) -> Node<Toy> { Node.branch(Toy.group, children) }

const spaces = ascii_set(" \t\r\n")
const word_ends = ascii_set(" \t\r\n()#<")

pub fn parse(source: Str) -> Tree<Toy> {
  var builder = Builder<Toy>.new(source), open = List<Mark>()
  while builder.rest().get(0) is some(first) {
    (kind, size) = next_token(builder.rest())
    if first == '(' { open.push(builder.mark()) }
    builder.token(kind, size)
    if first == ')' and open.pop() is some(mark) { builder.wrap(mark, :group) }
  }

  builder.finish(:file)
}

fn next_token(text: Str) -> (Toy, Int) {
  match text[0] {
    '(' | ')' => (:word, 1)
    '#' => (:comment, text.bytes.find_in(ascii_set("\r\n")) else text.size)
    '<' => (:comment, text.bytes.find('>').map(at => at + 1) else text.size)
    ' ' | '\t' | '\r' | '\n' => (:space, text.bytes.skip(0, spaces))
    else => (:word, text.bytes.find_in(word_ends) else text.size)
  }
}

// Shows a node's shape, with brackets around each branch and bars between its children.
pub fn shape(node: Node<Toy>) -> Text {
  if node.is_token() { node.text() } else { "[{node.children().map(shape).join("|")}]" }
}
