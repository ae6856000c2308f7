// The kinds that the tests share.

import syntax { Node, Role }

pub type Toy = word | space | comment | group | list | file

pub Toy is syntax.Kind {
  fn number(self) -> Int { Int(self) }

  fn role(self) -> Role {
    match self {
      :space => :space
      :comment => :comment
      :word | :group | :list | :file => :code
    }
  }
}

pub fn word(text: Str) -> Node<Toy> { Node.token(Toy.word, text) }

pub fn group(children: [Node<Toy>]) -> Node<Toy> { Node.branch(Toy.group, children) }
