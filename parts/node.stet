// Green nodes, which have no position and no parent.

part of syntax

// What a kind of token is for. Spaces and comments together are called trivia.
pub type Role = code | space | comment

// Your type of node kinds opts in with a line such as `MyKind is syntax.Kind { … }`.
pub trait Kind: Plain + Equal {
  // A number that no other kind has. For a variant whose cases hold nothing, it's `Int(self)`.
  number(self) -> Int uses nothing

  // Only a token's kind is asked for this, since a branch always counts as code.
  role(self) -> Role uses nothing
}

// A token, which holds text, or a branch, which holds other nodes. A copy shares all of its memory.
pub type Node<K: Kind> { green: Frozen<Green<K>> }

type Green<K: Kind> {
  kind: K,
  width: Size,
  // How many steps the tour takes through this node.
  steps: Size,
  // A hash of the kinds, the shape and the text.
  fingerprint: u64,
  // How many bytes follow the last "\n", or the whole width if there's none.
  last_line_width: Size,
  // The kind of the last space token. With these two, making a line break needs no search.
  space_kind: K?,
  code_or_break: CodeOrBreak,
  maker: Maker,
  // Whether `Node.branch` was given trivia at the edge of a branch, here or further in. That may
  // have to be regrouped.
  has_edge_trivia: Bool,
  contents: Contents<K>,
}
  claim @width == printed_contents(@contents).size
  claim @steps == tour_of(@kind, @contents).size
  claim is_last_line(printed_contents(@contents), @last_line_width)
  claim if @contents is :branch(children) { is_laid_out(children) }

// Which comes last in a text, of code and a line break. Blanks after a break aren't code.
type CodeOrBreak = neither | code | line_break

type Contents<K: Kind> = token(Text) | branch(List<Child<K>>)

// The offset and position count from the parent's. They let a search skip most of a wide branch.
type Child<K: Kind> { node: Node<K>, offset: Size, position: Size }

pub fn Node.token(kind: K, text: Str) -> Node<K> {
  claim result.is_token() and result.kind() == kind and result.printed() == text.bytes
  claim identical(result.tour(), [:token(kind, text.bytes)])

  fingerprint = token_fingerprint(kind, text)
  green = Green {
    kind,
    width: text.size,
    steps: 1,
    fingerprint,
    last_line_width: text.size - (text.bytes.find_last('\n') else -1) - 1,
    space_kind: if kind.role() == :space { kind } else { none },
    code_or_break: code_or_break_in(kind.role(), text),
    maker: :wrap,
    has_edge_trivia: false,
    contents: :token(text),
  }

  Node { green: Frozen.of(green) }
}

fn code_or_break_in(role: Role, text: Str) -> CodeOrBreak {
  if text.cut_last('\n').1 is some(last_line) and (role != :code or last_line.is_blank()) {
    return :line_break
  }

  if role == :code and not text.is_empty() { :code } else { :neither }
}

fn token_fingerprint<K: Kind>(kind: K, text: Str) -> u64 {
  xxh.xxh64(text, u64.wrap(kind.number()))
}

// A space among the nodes is cut after each "\n", as a Builder's is.
pub fn Node.branch(kind: K, nodes: [Node<K>]) -> Node<K> {
  claim not result.is_token() and result.kind() == kind
  claim result.printed() == printed_all(nodes)
  claim identical(result.tour(), [:enter(kind)] + tour_all(cut_spaces(nodes)) + [:leave])

  children = cut_spaces(nodes)
  var has_edge_trivia = false
  for index, child in children {
    if child.green.has_edge_trivia or is_at_edge(children, index) { has_edge_trivia = true }
  }

  branch_of(kind, :hand, children, has_edge_trivia)
}

fn branch_of<K: Kind>(
  kind: K,
  maker: Maker,
  nodes: [Node<K>],
  has_edge_trivia: Bool = false,
) -> Node<K> {
  claim not result.is_token() and result.kind() == kind
  claim result.printed() == printed_all(nodes)
  claim identical(result.tour(), [:enter(kind)] + tour_all(nodes) + [:leave])

  var children = List<Child<K>>(), width = 0, position = 1
  var last_line_width = 0, space_kind: K? = none
  var fingerprint = splitmix.mix(u64.wrap(kind.number()) +% splitmix.increment)
  children.reserve(nodes.size)
  for index, node in nodes {
    invariant children.size == index and is_laid_out(children)
    invariant printed_entries(children) == printed_all(nodes[..index])
    invariant identical(tour_entries(children), tour_all(nodes[..index]))
    invariant width == printed_entries(children).size
    invariant position == 1 + tour_entries(children).size

    children.push(Child { node, offset: width, position })
    width += node.width()
    position += node.steps()
    if node.has_line_break() { last_line_width = 0 }
    last_line_width += node.green.last_line_width
    space_kind = node.green.space_kind else space_kind
    fingerprint = splitmix.mix(fingerprint +% splitmix.increment) ^ node.green.fingerprint
  }

  fingerprint = splitmix.mix(fingerprint)
  green = Green {
    kind,
    width,
    steps: position + 1,
    fingerprint,
    last_line_width,
    space_kind,
    code_or_break: last_code_or_break(nodes),
    maker,
    has_edge_trivia,
    contents: :branch(children),
  }

  Node { green: Frozen.of(green) }
}

pub fn Node.kind(self) -> K { @green.kind }

// The size of the node's text, in bytes.
pub fn Node.width(self) -> Size {
  claim result == @printed().size

  @green.width
}

fn Node.steps(self) -> Size { @green.steps }

// There are five things to ask of a node about line breaks, and none of them needs a search.

// Says whether the node's text has a "\n" anywhere.
fn Node.has_line_break(self) -> Bool { @green.last_line_width < @green.width }

// Says whether the node's text ends with "\n".
pub fn Node.ends_line(self) -> Bool {
  claim result == (@printed().last() == '\n')

  @has_line_break() and @green.last_line_width == 0
}

// The same for a run of nodes, or none if they have no text.
fn last_ends_line<K: Kind>(nodes: [Node<K>]) -> Bool? {
  nodes.last_where(node => node.width() > 0)?.ends_line()
}

// Says which of the two comes last in the node's text. Unlike `ends_line`, it looks past trivia.
fn Node.code_or_break(self) -> CodeOrBreak { @green.code_or_break }

// The same for a run of nodes.
fn last_code_or_break<K: Kind>(nodes: [Node<K>]) -> CodeOrBreak {
  nodes.last_where(node => node.code_or_break() != :neither)?.code_or_break() else :neither
}

// Says whether this is a token that's there to end a line. It may have blanks too, and in some
// grammars it's code.
fn Node.is_break(self) -> Bool {
  @has_line_break() and (@role() == :space or @token_text()?.is_blank() == true)
}

// Says whether this is a token that's exactly "\n" or "\r\n", as any break that a batch adds is.
spec fn Node.is_newline(self) -> Bool { @is_token() and is_newline_text(@printed()) }

spec fn is_newline_text(text: [u8]) -> Bool { text == "\n".bytes or text == "\r\n".bytes }

pub fn Node.is_token(self) -> Bool { @green.contents is :token(_) }

pub fn Node.role(self) -> Role {
  if @is_token() { @kind().role() } else { :code }
}

pub fn Node.is_trivia(self) -> Bool { @role() != :code }

// Returns a token's text without copying it, or none for a branch.
pub fn Node.token_text(self) -> Str? {
  if @green.contents is :token(text) { text[..] } else { none }
}

pub fn Node.child_count(self) -> Size { @entries().size }

pub fn Node.children(self) -> List<Node<K>> {
  claim printed_all(result) == printed_entries(@entries())
  claim identical(tour_all(result), tour_entries(@entries()))

  @entries().map(child => child.node)
}

fn Node.entries(self) -> [Child<K>] {
  if @green.contents is :branch(children) { children[..] } else { [] }
}

// Returns the text of all the node's tokens, spaces and comments included.
pub fn Node.text(self) -> Text {
  claim result.bytes == @printed()

  var text = "", waiting: List<Node<K>> = [self]
  while waiting.pop() is some(node) {
    invariant text.bytes + printed_stack(waiting) == @printed()

    if node.token_text() is some(piece) { text.add(piece) }
    push_children(edit waiting, node)
  }

  text
}

// Pushes a node's children on a stack, so that the first is on top.
fn push_children<K: Kind>(edit stack: List<Node<K>>, node: Node<K>) {
  claim printed_stack(stack) == printed_entries(node.entries()) + printed_stack(old stack)
  claim stack.size >= old stack.size and identical(stack[..old stack.size], old stack)
  claim identical(tour_stack(stack[old stack.size..]), tour_entries(node.entries()))

  children = node.entries()
  for child in reverse children { stack.push(child.node) }
}

// The claims call a node's text `printed`. These definitions are never compiled.

pub spec fn Node.printed(self) -> [u8] { printed_contents(@green.contents) }

spec fn printed_contents<K: Kind>(contents: Contents<K>) -> [u8] {
  match contents {
    :token(text) => text.bytes
    :branch(children) => children.flat_map(child => printed_contents(child.node.green.contents))
  }
}

pub spec fn printed_all<K: Kind>(nodes: [Node<K>]) -> [u8] {
  nodes.flat_map(node => node.printed())
}

spec fn printed_entries<K: Kind>(children: [Child<K>]) -> [u8] {
  children.flat_map(child => printed_contents(child.node.green.contents))
}

// The text of a stack of nodes, starting from its top.
spec fn printed_stack<K: Kind>(stack: [Node<K>]) -> [u8] {
  top = stack.last() else return []
  top.printed() + printed_stack(stack[..stack.size - 1])
}

spec fn is_last_line(text: [u8], width: Int) -> Bool {
  0 <= width <= text.size
    and (width == text.size or text[text.size - width - 1] == '\n')
    and every at in text.size - width..text.size { text[at] != '\n' }
}
