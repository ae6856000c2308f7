// Lists, as a caller describes them.

part of syntax

// Describes one kind of list, for the calls of a Batch that add, remove and move items. The list's
// children that are code, and aren't its brackets or separators, are its items.
pub data ListStyle<K: Kind> {
  kind: K,
  // The token that goes between two items, or none if a line break does.
  separator: Node<K>?,
  // The text of the tokens that open and close the list, which are among its children.
  brackets: (Text, Text)? = none,
  // How much further in the items of an empty list go than its opening line.
  step: Text = "",
  // The kind of token for new spaces, since a file may have none to copy.
  space: K,
}

fn ListStyle.is_usable(self) -> Bool {
  is_code_token = @separator.map(token => token.is_token() and not token.is_trivia()) else true
  is_code_token and @space.role() == :space and @step.is_blank() and not @step.has('\n')
}

fn ListStyle.is_separator(self, node: Node<K>) -> Bool {
  separator = @separator else return false
  node.kind() == separator.kind() and node.token_text() == separator.token_text()
}

fn ListStyle.can_be_item(self, node: Node<K>) -> Bool {
  not node.is_trivia() and not @is_separator(node)
}

// A call on an item that makes no sense for what it names.
pub type BadListEdit = not_a_list | not_an_item | not_alternating

BadListEdit is Shown {
  fn text(self) -> Text {
    match self {
      :not_a_list => "the batch has no style for that kind of list"
      :not_an_item => "only code that's neither a bracket nor a separator can be an item"
      :not_alternating => "the list's items and separators don't alternate"
    }
  }
}

// One list's style, and the range of its children that's inside its brackets.
type Frame<K: Kind> { style: ListStyle<K>, start: Size, end: Size }

// Fails unless the node is a described list, whose items and separators alternate.
fn frame_of<K: Kind>(list: Node<K>, styles: [ListStyle<K>]) -> Frame<K> fails BadListEdit {
  children = list.entries()
  first = children.find_where(child => not child.node.is_trivia())
  last = children.find_last_where(child => not child.node.is_trivia())
  opening = if first is some(index) { children[index].node.token_text() } else { none }
  candidates = styles.filter(style => style.kind == list.kind() and not list.is_token())
  opened =
    candidates.first_where(style => style.brackets is some((open, _)) and opening == open[..])
  style = (opened else candidates.first()) else fail :not_a_list

  var frame = Frame { style, start: 0, end: children.size }
  if opened is not none and first is some(index) { frame.start = index + 1 }
  if style.brackets is some((_, close)) and last is some(index) and index >= frame.start {
    if children[index].node.token_text() == close[..] { frame.end = index }
  }

  if not style.alternates(children[frame.start..frame.end]) { fail :not_alternating }
  frame
}

// Says whether an item comes first, and there's one separator between each two.
fn ListStyle.alternates(self, children: [Child<K>]) -> Bool {
  var is_item_due = true
  for child in children {
    node = child.node
    if @is_separator(node) {
      if is_item_due { return false }
      is_item_due = true
    } else if node.is_trivia() {
      if @separator is none and line_breaks(node) > 0 { is_item_due = true }
    } else {
      if not is_item_due { return false }
      is_item_due =
        @separator is none and (node.code_or_break() == :line_break or node.width() == 0)
    }
  }

  true
}

// What a child is to its list. A space that ends a line is a break, and any other is a blank.
type Part = bracket | item | separator | comment | blank | line_break

fn Frame.part_of(self, index: Size, node: Node<K>) -> Part {
  match node.role() {
    :space => if node.ends_line() { :line_break } else { :blank }
    :comment => :comment
    :code if not @start <= index < @end => :bracket
    :code => if @style.is_separator(node) { :separator } else { :item }
  }
}
