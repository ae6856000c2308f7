// Lists whose separators, brackets or neighbors are words: `(a and b)`, `begin a; b end`, and
// `use a, b` up to a ";" or "stop".

import syntax { Batch, Builder, Cursor, ListStyle, Mark, Node, Place, Role, Tree }

type Wordy = name | keyword | space | comment | terms | block | uses | file

Wordy is syntax.Kind {
  fn number(self) -> Int { Int(self) }

  fn role(self) -> Role {
    match self {
      :space => :space
      :comment => :comment
      else => :code
    }
  }
}

const word_ends = ascii_set(" \n(),;/\"")

// A digit that begins a token is all of it, so "1and" is two words that touch.
fn next_token(text: Str) -> (Wordy, Int) {
  match text[0] {
    ' ' | '\n' => (:space, 1)
    '/' => (:comment, text.bytes.find_bytes("*/").map(at => at + 2) else text.size)
    '"' => (:name, text[1..].bytes.find('"').map(at => at + 2) else text.size)
    '(' | ')' | ',' | ';' => (:keyword, 1)
    '0'..='9' => (:name, 1)
    else => {
      size = text.bytes.find_in(word_ends) else text.size
      (
        if text[..size] is "and" | "begin" | "end" | "use" | "stop" { :keyword } else { :name },
        size,
      )
    }
  }
}

fn parse(source: Str) -> Tree<Wordy> {
  var builder = Builder<Wordy>.new(source), open = List<(Wordy, Mark)>()
  while not builder.rest().is_empty() {
    (kind, size) = next_token(builder.rest())
    text = Text(builder.rest()[..size])
    if text is ";" | "stop" and open.last() is some((:uses, mark)) {
      builder.wrap_list(mark, :uses)
      _ = open.pop()
    }

    if text == "(" { open.push((:terms, builder.mark())) }
    if text == "begin" { open.push((:block, builder.mark())) }
    builder.token(kind, size)
    if text == "use" { open.push((:uses, builder.mark())) }
    if text is ")" | "end" and open.pop() is some((list, mark)) { builder.wrap(mark, list) }
  }

  builder.finish(:file)
}

fn style(kind: Wordy, separator: Str, take brackets: (Text, Text)?) -> ListStyle<Wordy> {
  ListStyle { kind, separator: Node.token(Wordy.keyword, separator), brackets, space: :space }
}

fn batch_of(tree: Tree<Wordy>) -> Batch<Wordy> {
  Batch.new(tree, [
    style(:terms, "and", ("(", ")")),
    style(:block, ";", ("begin", "end")),
    style(:uses, ",", none),
  ])
}

fn lists_of(tree: Tree<Wordy>) -> List<Cursor<Wordy>> {
  tree.root().walk().filter(node => node.kind() is :terms | :block | :uses)
}

fn items_of(list: Cursor<Wordy>) -> List<Cursor<Wordy>> {
  list.children().filter(child => child.kind() is :name | :terms | :block)
}

fn item(tree: Tree<Wordy>, text: Str) -> Cursor<Wordy> {
  found = lists_of(tree).flat_map(items_of).first_where(each => each.text() == text)
  found else panic("the test names an item that's in its tree")
}

fn parsed_item(text: Str) -> Node<Wordy> { parse(text).root_node().children()[0] }

// Reads "before a", "after a", or "end" for the end of the first list.
fn place(tree: Tree<Wordy>, words: Str) -> Place<Wordy> {
  (side, text) = words.cut(' ')
  neighbor = item(tree, text else return :end_of(lists_of(tree)[0]))
  if side == "before" { :before(neighbor) } else { :after(neighbor) }
}

fn adding(text: Str, target: Str, source: Str) -> Text {
  tree = parse(source)
  var batch = batch_of(tree)
  batch.add_item(place(tree, target), parsed_item(text))
  batch.apply().tree.text()
}

test adding {
  "x", "end", "(a and b)"         => "(a and b and x)"
  `"x"`, "end", `("a")`           => `("a" and "x")`
  "x", "before (a)", "use(a), b;" => "use x, (a), b;"
}

fn moving(text: Str, target: Str, source: Str) -> Text {
  tree = parse(source)
  var batch = batch_of(tree)
  batch.move_item(item(tree, text), place(tree, target))
  batch.apply().tree.text()
}

test moving {
  "b", "before a", "(a and b)"    => "(b and a)"
  "b", "before (a)", "use(a), b;" => "use b, (a);"
}

fn removing(text: Str, source: Str) -> Text {
  tree = parse(source)
  var batch = batch_of(tree)
  batch.remove_item(item(tree, text))
  batch.apply().tree.text()
}

test removing {
  "(a)", "use(a), b;"      => "use b;"
  "a", "use/* c */a, b;"   => "use b;"
  "(b)", "begin a; (b)end" => "begin a end"
}
