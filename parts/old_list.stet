// A list as the old tree has it: its lines, its items, and whose each comment is.

part of syntax

type OldList<K: Kind> {
  cursor: Cursor<K>,
  frame: Frame<K>,
  pieces: List<OldPiece<K>> = [],
  items: List<Item> = [],
}

// One of a list's children, or one line of a space that was made by hand and has several.
type OldPiece<K: Kind> {
  node: Node<K>,
  part: Part,
  // Its index among the children, unless it's only a part of one.
  child: Size?,
  // The item that this is, or whose comment or separator it is.
  owner: Size?,
  // How many of the list's lines have ended before it. A break in the middle of a node ends none.
  row: Size,
}

type Item {
  child: Size,
  // The indexes of its own piece, and of the first and last that go where it goes.
  at: Size,
  first: Size,
  last: Size,
}

fn OldList.new(cursor: Cursor<K>, frame: Frame<K>) -> OldList<K> {
  var list = OldList { cursor, frame }, row = 0
  owners = comment_owners(cursor, frame)
  for index, child in cursor.node.entries() {
    if not child.node.has_inner_break() {
      list.add(edit row, child.node, frame.part_of(index, child.node), index, owners[index])
      continue
    }

    var lines = List<Node<K>>(), cache = TokenCache<K> {}
    push_lines(edit lines, edit cache, child.node.kind(), child.node.text())
    for line in lines {
      list.add(edit row, line, frame.part_of(index, line), none, none)
    }
  }

  list.find_extents()
  list
}

fn Node.has_inner_break(self) -> Bool {
  @role() == :space and line_breaks(self) > Int(@ends_line())
}

fn OldList.add(edit self, edit row: Int, node: Node<K>, part: Part, child: Size?, owner: Size?) {
  var piece = OldPiece { node, part, child, owner, row }
  if part == :item and child is some(index) {
    piece.owner = @items.size
    @items.push(Item { child: index, at: @pieces.size, first: @pieces.size, last: @pieces.size })
  } else if part == :separator and @pieces[@items[@items.size - 1].at].row == row {
    // A separator on a later line, as in "a\n, b", is left for whichever item needs it.
    piece.owner = @items.size - 1
  }

  @pieces.push(piece)
  if node.ends_line() { row += 1 }
}

fn OldList.find_extents(edit self) {
  for at, piece in @pieces {
    edit item = @items[piece.owner else continue]
    (item.first, item.last) = (min(item.first, at), max(item.last, at))
  }
}

// For each child that's a comment, returns the item that the rule gives it to, either directly or
// through the separator after that item.
fn comment_owners<K: Kind>(list: Cursor<K>, frame: Frame<K>) -> List<Size?> {
  children = list.node.entries()
  var owners = List<Size?>(), item_count = 0, earlier: Size? = none
  while owners.size < children.size {
    start = owners.size
    end = start
      + (children[start..].find_where(child => not child.node.is_trivia())
        else (children.size - start))
    next = children.get(end).map(child => frame.part_of(end, child.node))
    if next == :item { item_count += 1 }
    later: Size? = if next is :item | :separator { item_count - 1 } else { none }

    has_comment = children[start..end].any(child => child.node.role() == :comment)
    attachment = if has_comment { list.attachment_at(start) } else { Attachment {} }
    for at in start..end {
      owners.push(match children[at].node.role() {
        :comment if at < start + attachment.to_before => earlier
        :comment if at >= end - attachment.to_after => later
        else => none
      })
    }

    if next is not none { owners.push(none) }
    earlier = later
  }

  owners
}

fn OldList.ends_in_separator(self) -> Bool {
  @pieces.last_where(piece => piece.part is :item | :separator)?.part == :separator
}
