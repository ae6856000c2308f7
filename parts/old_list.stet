// A list as the old tree has it: its lines, its items, and whose each comment is.

part of syntax

type OldList<K: Kind> {
  cursor: Cursor<K>,
  frame: Frame<K>,
  first_line: Line,
  pieces: List<OldPiece<K>> = [],
  items: List<Item> = [],
}

// One of a list's children.
type OldPiece<K: Kind> {
  node: Node<K>,
  part: Part,
  // The item that this is, or whose comment or separator it is.
  owner: Size?,
  // The side of a comment that has the code which it belongs to.
  given_to: Side?,
  // The item whose new separator would come after this comment.
  label_of: Size? = none,
  // How many of the list's lines have ended before it. A break in the middle of a node ends none.
  row: Size,
  // The offset of the line that it starts on, which no break inside a comment changes.
  line_start: Size,
}

type Item {
  // The indexes of its own piece, and of the first and last that go where it goes, but for those of
  // its heading.
  at: Size,
  first: Size,
  last: Size,
  heading: Heading? = none,
}

fn OldList.new(cursor: Cursor<K>, frame: Frame<K>, first_line: Line) -> OldList<K> {
  var list = OldList { cursor, frame, first_line }, row = 0, line_start = first_line.start
  owners = comment_owners(cursor, frame)
  for index, entry in cursor.node.entries() {
    (node, part) = (entry.node, frame.part_of(index, entry.node))
    (owner, given_to) = owners[index]
    list.add(OldPiece { node, part, owner, given_to, row, line_start })
    if node.ends_line() { row += 1 }
    if node.ends_line() or (part == :item and node.has_line_break()) {
      line_start = cursor.start + entry.offset + node.last_line()
    }
  }

  list.take_comments_from_bracket()
  list.find_headings()
  list.find_extents()
  list.find_labels()
  list
}

fn OldList.add(edit self, take piece: OldPiece<K>) {
  at = @pieces.size
  if piece.part == :item {
    piece.owner = @items.size
    @items.push(Item { at, first: at, last: at })
  } else if piece.part == :separator and @pieces[@items[@items.size - 1].at].row == piece.row {
    // A separator on a later line, as in "a\n, b", is left for whichever item needs it.
    piece.owner = @items.size - 1
  }

  @pieces.push(piece)
}

fn OldList.find_extents(edit self) {
  for at, piece in @pieces {
    edit item = @items[piece.owner else continue]
    if item.heading is some(heading) and at < heading.separator { continue }
    (item.first, item.last) = (min(item.first, at), max(item.last, at))
  }
}

// For each child that's a comment, returns the item that the rule gives it to, either directly or
// through the separator after that item. With it comes the side that it's given to, which may have
// a bracket and no item.
fn comment_owners<K: Kind>(list: Cursor<K>, frame: Frame<K>) -> List<(Size?, Side?)> {
  children = list.node.entries()
  var owners = List<(Size?, Side?)>(), item_count = 0, earlier: Size? = none
  while owners.size < children.size {
    start = owners.size
    end = start
      + (children[start..].find_where(child => not child.node.is_trivia())
        else (children.size - start))
    next = children.get(end).map(child => frame.part_of(end, child.node))
    if next == :item { item_count += 1 }
    later: Size? = if next is :item | :separator { item_count - 1 } else { none }

    has_comment = children[start..end].any(child => child.node.role() == :comment)
    attachment = if has_comment { list.attachment_at(start) } else { Attachment {} }
    for at in start..end {
      owners.push(match children[at].node.role() {
        :comment if start > 0 and at < start + attachment.to_before => (earlier, :before)
        :comment if next is not none and at >= end - attachment.to_after => (later, :after)
        else => (none, none)
      })
    }

    if next is not none { owners.push((none, none)) }
    earlier = later
  }

  owners
}

fn OldList.ends_in_separator(self) -> Bool {
  @pieces.last_where(piece => piece.part is :item | :separator)?.part == :separator
}

// Says whether the trivia at the list's ends is regrouped after an edit. That's so if it lacks a
// bracket, and holds that trivia as a Builder's would.
fn OldList.regroups_ends(self) -> Bool {
  children = @cursor.node.entries()
  holds_trivia =
    children.first()?.node.is_trivia() == true or children.last()?.node.is_trivia() == true
  (@frame.start == 0 or @frame.end == children.size) and (@cursor.is_list() or not holds_trivia)
}

fn OldList.ends_file(self) -> Bool { @cursor.end() == @cursor.tree.node.width() }

// Says whether a line starts after this many pieces.
fn OldList.is_line_start(self, at: Size) -> Bool {
  earlier = @pieces[..at].last_where(piece => piece.node.width() > 0)
  earlier?.node.ends_line() else (@cursor.start == @first_line.start)
}

// The indentation of the line that a piece starts on, or else of the last piece's.
fn OldList.indentation_at(self, at: Size) -> Text {
  start = (@pieces.get(at) else @pieces.last())?.line_start else @first_line.start
  if start == @first_line.start { @first_line.indentation } else { @cursor.indentation_at(start) }
}

// Says whether only an indentation comes before the list on its first line.
fn OldList.starts_line(self) -> Bool {
  @cursor.start <= @first_line.start + @first_line.indentation.size
}

// Says whether all that comes before a piece on its line can be passed over.
fn OldList.is_first_on_line(self, at: Size, is_passed: fn(OldPiece<K>) -> Bool) -> Bool {
  row = @pieces[at].row
  earlier = @pieces[..at].last_where(piece => piece.row < row or not is_passed(piece))
  if earlier is some(piece) { piece.row < row } else { @starts_line() }
}

fn OldList.is_first_code_on_line(self, at: Size) -> Bool {
  @is_first_on_line(at, piece => piece.node.is_trivia())
}

fn OldList.is_last_on_line(self, at: Size) -> Bool {
  if @pieces[at].node.ends_line() { return true }

  next = @pieces.get(@skip_blanks(at + 1)) else return @cursor.ahead_of(@cursor.end()) != :text
  next.node.is_break()
}

fn OldList.skip_blanks(self, start: Size) -> Size {
  @pieces[start..].find_where(piece => piece.part != :blank).map(at => start + at) else @pieces.size
}

fn OldList.blanks_from(self, start: Size) -> Text {
  @pieces[start..@skip_blanks(start)].map(piece => piece.node.text()).join("")
}

// Says whether an item starts its line, and shares it with no other.
fn OldList.is_alone(self, index: Size) -> Bool {
  at = @items[index].at
  is_shared = @items.get(index + 1) is some(next) and @pieces[next.at].row == @pieces[at].row
  not is_shared and @is_first_code_on_line(at)
}

// Says whether a piece is the first comment of a line that has no code.
fn OldList.starts_comment_line(self, at: Size) -> Bool {
  if @pieces[at].part != :comment or not @is_first_on_line(at, piece => piece.part == :blank) {
    return false
  }

  end = @pieces[at..].first_where(piece => not piece.node.is_trivia() or piece.node.ends_line())
    else return @is_last_on_line(@pieces.size - 1)

  end.node.is_trivia()
}

// Says whether a piece is a comment, or ends in one, that's the last thing on its line.
fn OldList.ends_line_in_comment(self, at: Size) -> Bool {
  @pieces[at].part is :comment | :item
    and @is_last_on_line(at)
    and @pieces[at].node.ends_in_comment()
}
