// Where the items that are sent to a place go among a list's old pieces, and how they're laid out.

part of syntax

type Side = before | after

type Spot {
  // How many of the old pieces come before it.
  at: Size,
  side: Side,
  // Whether each item gets a line, or they all join the one that's there.
  has_own_lines: Bool,
  indentation: Text,
}

// Returns the spot beside an item. If that stays, nothing comes between it and its comments.
fn OldList.spot_beside(self, index: Size, side: Side, stays: Bool) -> Spot {
  if stays and side == :after and @spot_after_late_comment(index) is some(spot) { return spot }

  item = @items[index]
  end = if stays { @last_to_stay(index) } else { item.last }
  if @frame.style.separator is none or @is_alone(index) {
    at = if side == :before { @line_start_before(item.first) } else { @line_end_after(end) }
    return Spot { at, side, has_own_lines: true, indentation: @indentation_at(item.at) }
  }

  (first, last) = if stays { (item.first, end) } else { @extent_on_line(index) }
  if side == :before {
    return Spot { at: first, side, has_own_lines: false, indentation: @indentation_at(item.at) }
  }

  is_after_comment = stays and @pieces[last].part == :comment and @is_last_on_line(last)
  var at = if is_after_comment { @line_end_after(last) } else { last + 1 }

  // A comment that leaves may hold the break of the line that's joined.
  if not stays and @pieces[last].part == :comment and @pieces[last].node.ends_line() { at = last }
  indentation = @indentation_at(if @pieces[last].node.ends_line() { last } else { last + 1 })
  Spot { at, side, has_own_lines: false, indentation }
}

// Returns a spot if an item's last comment is only its own through its separator, and would go to
// an item that came next.
fn OldList.spot_after_late_comment(self, index: Size) -> Spot? {
  last = @items[index].last
  if @pieces[last].part != :comment { return none }

  indentation = @indentation_at(last)
  next = @pieces[last..].find_where(piece => not piece.node.is_trivia())
  if @pieces[last].given_to == :after {
    // It's before a separator on a later line, as in "a\n// c\n,\nb".
    separator = last + (next else panic("the comment was given to it"))
    return Spot { at: separator + 1, side: :after, has_own_lines: false, indentation }
  }

  // It ends a list with no closing bracket, as in "use a, /* c */;".
  if next is not none or not @ends_in_separator() or @is_last_on_line(last) { return none }
  Spot { at: @line_end_after(last), side: :after, has_own_lines: true, indentation }
}

// The first and last of an item's pieces that are on its own line.
fn OldList.extent_on_line(self, index: Size) -> (Size, Size) {
  item = @items[index]
  var first = item.at, last = item.at
  for at in item.first..=item.last {
    if @pieces[at].owner == index and @pieces[at].row == @pieces[item.at].row {
      (first, last) = (min(first, at), max(last, at))
    }
  }

  (first, last)
}

// Goes back to the start of a piece's line, if only spaces and stray comments are in the way.
fn OldList.line_start_before(self, at: Size) -> Size {
  start = (@pieces[..at].find_last_where(piece => not piece.is_filler(:before)) else -1) + 1
  if @is_line_start(start) { start } else { at }
}

// Goes on past the break of a piece's line in the same way, or else just past the piece.
fn OldList.line_end_after(self, at: Size) -> Size {
  if @pieces[at].node.ends_line() { return at + 1 }

  distance = @pieces[at + 1..].find_where(piece => not piece.is_filler(:after))
    else return if @ends_file() { @pieces.size } else { at + 1 }

  end = @pieces[at + 1 + distance]
  if end.is_stray(:after) and end.node.ends_line() { at + distance + 2 } else { at + 1 }
}

// Says whether a new item can go on this side of a piece, and not part it from an item or a
// bracket.
fn OldPiece.is_stray(self, side: Side) -> Bool {
  @node.is_trivia() and @owner is none and @given_to != side
}

fn OldPiece.is_filler(self, side: Side) -> Bool { @is_stray(side) and not @node.ends_line() }

// Returns the spot for the first items of a list that's empty.
fn OldList.spot_in_empty(self) -> Spot {
  inside = @frame.start
  closer = @pieces[inside..].find_where(piece => piece.part == :bracket).map(at => inside + at)

  // An item would take any comment that it shared a line with.
  has_own_lines = @frame.style.separator is none
    or (closer is some(at) and @is_first_code_on_line(at))
    or @pieces.any(piece => piece.part == :comment)
  if inside == 0 {
    is_next_line = has_own_lines or @is_line_start(0)
    indentation = if is_next_line { @step_in_from_code() } else { @first_line.indentation }
    return Spot { at: 0, side: :after, has_own_lines, indentation }
  }

  opening_line = @indentation_at(inside - 1)
  if not has_own_lines {
    return Spot { at: inside, side: :after, has_own_lines, indentation: opening_line }
  }

  indentation = opening_line + @frame.style.step
  opener_end = @pieces.find_last_where(piece => piece.given_to == :before) else (inside - 1)
  Spot { at: @line_end_after(opener_end), side: :after, has_own_lines, indentation }
}

// A list with no brackets is opened by the code before it, such as a section's heading.
fn OldList.step_in_from_code(self) -> Text {
  code = @cursor.token_before(@cursor.position, node => not node.is_trivia() and node.width() > 0)
    else return @first_line.indentation

  line = if @is_line_start(0) { code.line() } else { @first_line }
  line.indentation + @frame.style.step
}

// The blanks after the separator of the first two items that share a line, or else one space.
fn OldList.spacing(self) -> Text {
  for index in 1..@items.size {
    (earlier, later) = (@items[index - 1].at, @items[index].at)
    if @pieces[earlier].row != @pieces[later].row { continue }
    separator = @pieces[earlier..later].find_where(piece => piece.part == :separator) else continue
    return @blanks_from(earlier + separator + 1)
  }

  " "
}

fn OldList.blanks_from(self, start: Size) -> Text {
  @pieces[start..@skip_blanks(start)].map(piece => piece.node.text()).join("")
}

fn Drafter.arrive(edit self, list: OldList<K>, spot: Spot, arrivals: [Arrival<K>]) {
  if list.item_parted_at(spot.at) is some(item) and not @is_taken[item] { @parted.add(item) }
  @copy_until(list, spot.at)

  // The blanks at the end of a last line with no break stay on it.
  starts_line = list.is_line_start(spot.at)
  if spot.has_own_lines and spot.at == list.pieces.size and list.ends_file() and not starts_line {
    @drafts.push(:new_break)
  }

  needs_line = (starts_line and spot.side == :after) or @is_on_pinned_line()
  for index, arrival in arrivals {
    if spot.has_own_lines or (index == 0 and needs_line) {
      @drafts.push(:start_line(spot.indentation))
    } else if spot.side == :after {
      @add_blank(list, if index == 0 and list.items.is_empty() { list.padding() } else { @spacing })
    }

    @bring(list, arrival, spot.indentation, gets_break: spot.has_own_lines and starts_line)
    if not spot.has_own_lines and spot.side == :before { @add_blank(list, @spacing) }
  }

  if not spot.has_own_lines {
    if starts_line and spot.side == :after { @drafts.push(:new_break) }
  } else if not starts_line
      and (spot.side == :before or list.frame.style.separator is none or list.items.is_empty()) {
    @drafts.push(:end_line(list.indentation_at(spot.at)))
  }
}

// What goes before the first item of an empty list, so that "[ ]" becomes "[ a ]".
fn OldList.padding(self) -> Text {
  is_padded = @pieces.size > 2 and @pieces[1..@pieces.size - 1].all(piece => piece.part == :blank)
  if is_padded { @blanks_from(1) } else { "" }
}

// Gives its first items to a list that has a separator token, and no brackets to keep them apart
// from the code around it.
fn Drafter.arrive_bare(edit self, list: OldList<K>, arrivals: [Arrival<K>]) {
  cursor = list.cursor
  spot = list.spot_in_empty()
  is_after_sibling = cursor.gap_start() > 0
  has_line = list.is_line_start(0) and (is_after_sibling or cursor.depth <= 1)
  if has_line {
    // A Builder puts an empty list after the break of the line that opens it.
    is_item = @lists.get(find_list(@lists, cursor.above?.position else 0))?.cursor.position
      == cursor.above?.position
    @drafts.push(
      if is_after_sibling and not is_item {
        :rejoin_line(spot.indentation)
      } else {
        :start_line(spot.indentation)
      }
    )
  } else if cursor.follows_comment_on_line() {
    // The first item would take the comment if it joined that line.
    @drafts.push(:start_line(list.step_in_from_code()))
  } else if cursor.byte_at(cursor.start - 1) is some(byte) and not needs_no_space.has(byte) {
    @add_blank(list, " ")
  }

  for index, arrival in arrivals {
    if index > 0 { @add_blank(list, @spacing) }
    @bring(list, arrival, spot.indentation, gets_break: false)
  }

  if has_line {
    @drafts.push(:new_break)
  } else if cursor.byte_at(cursor.start) is some(byte) and not takes_no_space.has(byte) {
    @add_blank(list, " ")
  }
}

// What an item can come right after, and right before, without becoming one token with it.
const needs_no_space = ascii_set(" \t\r\n([\{<")
const takes_no_space = ascii_set(" \t\r\n)]}>,;:")

fn Drafter.bring(
  edit self,
  list: OldList<K>,
  arrival: Arrival<K>,
  indentation: Str,
  gets_break: Bool,
) {
  match arrival {
    :new(node) => @bring_new(node, indentation, gets_break)
    :moved(from, item) => @bring_moved(list, from, item, indentation, gets_break)
  }
}

fn Drafter.add_blank(edit self, list: OldList<K>, text: Str) {
  if text.is_empty() { return }
  @drafts.push(:piece(Piece { node: Node.token(list.frame.style.space, text), part: :blank }))
}

fn Drafter.bring_new(edit self, node: Node<K>, indentation: Str, gets_break: Bool) {
  @drafts.push(:piece(Piece { node, part: :item, leads: true }))
  if node.ends_in_comment() { @drafts.push(:end_comment(indentation)) }
  if gets_break { @drafts.push(:new_break) }
}

// Brings an item of the old list `from`, with its comments, and its separator if that suits.
fn Drafter.bring_moved(
  edit self,
  list: OldList<K>,
  from: Size,
  index: Size,
  indentation: Str,
  gets_break: Bool,
) {
  source = @lists[from]
  item = source.items[index]
  leads_with_separator = item.heading is not none and @follows_leading_separator(list)
  @bring_owned(list, from, index, item.last, indentation, leads_with_separator)
  if gets_break and not (source.is_alone(index) and @bring_line_end(from, item.last)) {
    @drafts.push(:new_break)
  }
}

// Brings an item's pieces as far as `last`, and the separator after its heading if that's wanted.
fn Drafter.bring_owned(
  edit self,
  list: OldList<K>,
  from: Size,
  index: Size,
  last: Size,
  indentation: Str,
  leads_with_separator: Bool,
) {
  source = @lists[from]
  item = source.items[index]
  var previous: Size? = none
  for at in (item.heading?.first else item.first)..=last {
    (piece, is_leading) = (source.pieces[at], at == item.heading?.separator)
    if piece.owner != index and not is_leading { continue }

    if previous is some(earlier) {
      @bring_gap(list, from, earlier, at, indentation)
    } else if source.starts_comment_line(at)
        or (leads_with_separator and source.is_first_code_on_line(at)) {
      @drafts.push(:start_line(indentation))
    }

    is_unsuited = piece.part == :separator and not list.frame.style.is_separator(piece.node)
    if is_unsuited or (is_leading and not leads_with_separator) {
      @drafts.push(:gone)
    } else {
      @bring_piece(from, at, leads: previous is none)
    }

    if source.ends_line_in_comment(at) { @drafts.push(:end_comment(indentation)) }
    previous = at
  }
}

// Parts two of a moved item's pieces as they were parted, but leaves what's nobody's behind.
fn Drafter.bring_gap(
  edit self,
  list: OldList<K>,
  from: Size,
  earlier: Size,
  later: Size,
  indentation: Str,
) {
  source = @lists[from]
  if source.pieces[earlier].row == source.pieces[later].row {
    for at in earlier + 1..source.skip_blanks(earlier + 1) { @bring_piece(from, at) }
  } else if source.is_first_on_line(later, piece => piece.part == :blank) {
    if source.pieces[earlier].node.is_trivia() { _ = @bring_line_end(from, earlier) }
    @drafts.push(:start_line(indentation))
  } else {
    // The comment followed a separator that began its line.
    @add_blank(list, " ")
  }
}

// Brings the blanks and the break after a piece. Returns false if they don't follow it.
fn Drafter.bring_line_end(edit self, from: Size, last: Size) -> Bool {
  source = @lists[from]
  end = source.skip_blanks(last + 1)
  if source.pieces[last].node.ends_line() or source.pieces.get(end)?.part != :line_break {
    return false
  }

  for at in last + 1..=end { @bring_piece(from, at) }
  true
}

fn Drafter.bring_piece(edit self, from: Size, at: Size, leads: Bool = false) {
  piece = @lists[from].pieces[at]
  source: Source = :moved(from, at)
  is_label = piece.label_of is not none
  @drafts.push(:piece(Piece { node: piece.node, part: piece.part, source, leads, is_label }))
}
