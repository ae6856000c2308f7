// Lists that are put together by hand from odd parts, which no parser of these tests would make.

import syntax { Batch, Cursor, ListStyle, Node, Tree }
import ./commas { Commas, space, symbol, word }
import ./drawn { Change, Choices }

type Odd =
  | word
  | missing
  | empty_token
  | holds_break
  | holds_comment
  | holds_indentation
  | tall
  | holds_list

type Filler = blank | line | lines | return_only | comment | comment_line | empty_space
type Fillers = List<Filler> where it.size <= 3
data Entry { odd: Odd, before: Fillers, after: Fillers }
type Entries = List<Entry> where it.size <= 3

data OddList {
  entries: Entries,
  first: Fillers,
  has_opener: Bool,
  has_closer: Bool,
  outside: Fillers,
}

fn odd_node(odd: Odd) -> Node<Commas> {
  match odd {
    :word => word("w")
    :missing => Node.branch(Commas.member, [])
    :empty_token => word("")
    :holds_break => Node.branch(Commas.member, [word("w"), space("\n")])
    :holds_comment => Node.branch(Commas.member, [word("w"), Node.token(Commas.comment, "//")])
    :holds_indentation => Node.branch(Commas.member, [space(" "), word("w")])
    :tall =>
      Node.branch(Commas.member, [word("w\n"), space("\n "), word("w"), space("\n"), space(" ")])
    :holds_list => {
      lines = Node.branch(Commas.list, [word("w"), space("\n")])
      Node.branch(Commas.member, [space("\n"), Node.branch(Commas.member, []), lines])
    }
  }
}

fn filler_nodes(fillers: [Filler]) -> List<Node<Commas>> {
  fillers.map(filler => match filler {
    :blank => space(" ")
    :line => space("\n")
    :lines => space("\n\n ")
    :return_only => space("\r")
    :comment => Node.token(Commas.comment, "/*\n*/")
    :comment_line => Node.token(Commas.comment, "//\n")
    :empty_space => space("")
  })
}

fn list_nodes(list: OddList, separator: Node<Commas>) -> List<Node<Commas>> {
  var nodes = List<Node<Commas>>()
  if list.has_opener { nodes.push(symbol("[")) }
  nodes += filler_nodes(list.first)
  for index, entry in list.entries {
    if index > 0 { nodes.push(separator) }
    nodes += filler_nodes(entry.before) + [odd_node(entry.odd)] + filler_nodes(entry.after)
  }

  if list.has_closer { nodes.push(symbol("]")) }
  filler_nodes(list.outside) + [Node.branch(Commas.list, nodes)]
}

fn items_of(list: Cursor<Commas>) -> List<Cursor<Commas>> {
  list.children().filter(child => child.kind() is :word | :member)
}

type Changes = List<Change<Odd>> where it.size <= 4

test "any list that's accepted keeps its items, with one comma between each two" (
  first: OddList,
  second: OddList,
  changes: Changes,
  has_commas: Bool,
  holds_trivia: Bool,
) {
  separator = if has_commas { symbol(",") } else { space("\n") }
  root = Node.branch(Commas.file, list_nodes(first, separator) + list_nodes(second, separator))
  list_kinds: List<Commas> = if holds_trivia { [:list] } else { [] }
  tree = Tree.new(root, list_kinds: list_kinds)
  lists = tree.root().children().filter(child => child.kind() == :list)
  items = lists.flat_map(items_of)
  choices = Choices { lists, items }

  style = ListStyle<Commas> {
    kind: :list,
    separator: if has_commas { separator } else { none },
    brackets: ("[", "]"),
    step: " ",
    space: :space,
  }

  var batch = Batch.new(tree, [style]), count = items.size, removed = Set<syntax.Pointer>()
  for change in changes {
    call = choices.call(change, odd_node) else continue
    call.add_to(edit batch)
    if call is :add(_, _) { count += 1 }
    if call is :remove(item) { removed.add(item.pointer()) }
  }

  rewrite = batch.apply() catch _ { return }
  edited = rewrite.tree.root().children().filter(child => child.kind() == :list)
  expect edited.flat_map(items_of).size == count - removed.size
  for item in items {
    expect (rewrite.carry(item.pointer()) is none) == removed.has(item.pointer())
  }

  for list in edited {
    code =
      list.children().filter(child => not child.node.is_trivia() and child.text() is not "[" | "]")
    expected = List.filled(items_of(list).size, "i").join(if has_commas { "," } else { "" })
    expect code.map(child => if child.kind() == :symbol { "," } else { "i" }).join("") == expected
  }
}
