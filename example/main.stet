import syntax { Batch, Builder, ListStyle, Node, Role, Tree }

type Kind = word | symbol | space | comment | list | file

Kind is syntax.Kind {
  fn number(self) -> Int { Int(self) }

  fn role(self) -> Role {
    match self {
      :space => :space
      :comment => :comment
      else => :code
    }
  }
}

fn parse(source: Str) -> Tree<Kind> {
  var builder = Builder<Kind>.new(source)
  start = builder.mark()
  while builder.rest().get(0) is some(first) {
    rest = builder.rest().bytes
    match first {
      ' ' | '\n' => builder.token(:space, 1)
      '#' => builder.token(:comment, rest.find_or_end('\n'))
      '[' | ']' | ',' => builder.token(:symbol, 1)
      else => builder.token(:word, rest.find_in(ascii_set(" \n#[],")) else rest.size)
    }
  }

  builder.wrap(start, :list)
  builder.finish(:file)
}

const shopping = """
  [
    milk,   # Two pints.
    soap,
    # For the cake.
    eggs
  ]
  """

fn main() {
  tree = parse(shopping)
  list = tree.root().find_child(:list) else return
  [milk, soap, eggs] = list.children().filter(child => child.kind() == :word) else return

  comma = Node.token(Kind.symbol, ",")
  style = ListStyle<Kind> { kind: :list, separator: comma, brackets: ("[", "]"), space: :space }
  var batch = Batch.new(tree, lists: [style])
  batch.set_text(milk, "cream")
  batch.remove_item(soap)
  batch.move_item(eggs, :before(milk))
  batch.add_item(:end_of(list), Node.token(Kind.word, "tea"))
  rewrite = batch.apply()
  Console.print(rewrite.tree.text())

  if rewrite.carry(eggs.pointer()) is some(carried) {
    Console.print("The eggs went from byte {eggs.start} to {rewrite.tree.find(carried).start}.")
  }
}
