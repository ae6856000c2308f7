// Where the items that are sent to a place go among a list's old pieces, and on which line.

part of syntax

type Side = before | after

type Spot {
  // How many of the old pieces come before it.
  at: Size,
  side: Side,
  // Whether each item gets a line, or they all join the one that's there.
  has_own_lines: Bool,
  indentation: Text,
}

// Returns the spot beside an item. If that stays, nothing comes between it and its comments.
fn OldList.spot_beside(self, index: Size, side: Side, stays: Bool) -> Spot {
  if stays and side == :after and @spot_after_late_comment(index) is some(spot) { return spot }

  item = @items[index]
  end = if stays { @last_to_stay(index) } else { item.last }
  if @frame.style.separator is none or @is_alone(index) {
    at = if side == :before { @line_start_before(item.first) } else { @line_end_after(end) }
    return Spot { at, side, has_own_lines: true, indentation: @indentation_at(item.at) }
  }

  (first, last) = if stays { (item.first, end) } else { @extent_on_line(index) }
  if side == :before {
    return Spot { at: first, side, has_own_lines: false, indentation: @indentation_at(item.at) }
  }

  is_after_comment = stays and @pieces[last].part == :comment and @is_last_on_line(last)
  var at = if is_after_comment { @line_end_after(last) } else { last + 1 }

  // A comment that leaves may hold the break of the line that's joined.
  if not stays and @pieces[last].part == :comment and @pieces[last].node.ends_line() { at = last }
  indentation = @indentation_at(if @pieces[last].node.ends_line() { last } else { last + 1 })
  Spot { at, side, has_own_lines: false, indentation }
}

// Returns a spot if an item's last comment is only its own through its separator, and would go to
// an item that came next.
fn OldList.spot_after_late_comment(self, index: Size) -> Spot? {
  last = @items[index].last
  if @pieces[last].part != :comment { return none }

  indentation = @indentation_at(last)
  next = @pieces[last..].find_where(piece => not piece.node.is_trivia())
  if @pieces[last].given_to == :after {
    // It's before a separator on a later line, as in "a\n// c\n,\nb".
    separator = last + (next else panic("the comment was given to it"))
    return Spot { at: separator + 1, side: :after, has_own_lines: false, indentation }
  }

  // It ends a list with no closing bracket, as in "use a, /* c */;".
  if next is not none or not @ends_in_separator() or @is_last_on_line(last) { return none }
  Spot { at: @line_end_after(last), side: :after, has_own_lines: true, indentation }
}

// The first and last of an item's pieces that are on its own line.
fn OldList.extent_on_line(self, index: Size) -> (Size, Size) {
  item = @items[index]
  var first = item.at, last = item.at
  for at in item.first..=item.last {
    if @pieces[at].owner == index and @pieces[at].row == @pieces[item.at].row {
      (first, last) = (min(first, at), max(last, at))
    }
  }

  (first, last)
}

// Goes back to the start of a piece's line, if only spaces and stray comments are in the way.
fn OldList.line_start_before(self, at: Size) -> Size {
  start = (@pieces[..at].find_last_where(piece => not piece.is_filler(:before)) else -1) + 1
  if @is_line_start(start) { start } else { at }
}

// Goes on past the break of a piece's line in the same way, or else just past the piece.
fn OldList.line_end_after(self, at: Size) -> Size {
  if @pieces[at].node.ends_line() { return at + 1 }

  distance = @pieces[at + 1..].find_where(piece => not piece.is_filler(:after))
    else return if @ends_file() { @pieces.size } else { at + 1 }

  end = @pieces[at + 1 + distance]
  if end.is_stray(:after) and end.node.ends_line() { at + distance + 2 } else { at + 1 }
}

// Says whether a new item can go on this side of a piece, and not part it from an item or a
// bracket.
fn OldPiece.is_stray(self, side: Side) -> Bool {
  @node.is_trivia() and @owner is none and @given_to != side
}

fn OldPiece.is_filler(self, side: Side) -> Bool { @is_stray(side) and not @node.ends_line() }

// Returns the spot for the first items of a list that's empty.
fn OldList.spot_in_empty(self) -> Spot {
  inside = @frame.start
  closer = @pieces[inside..].find_where(piece => piece.part == :bracket).map(at => inside + at)

  // An item would take any comment that it shared a line with.
  has_own_lines = @frame.style.separator is none
    or (closer is some(at) and @is_first_code_on_line(at))
    or @pieces.any(piece => piece.part == :comment)
  if inside == 0 {
    is_next_line = has_own_lines or @is_line_start(0)
    indentation = if is_next_line { @step_in_from_code() } else { @first_line.indentation }
    return Spot { at: 0, side: :after, has_own_lines, indentation }
  }

  opening_line = @indentation_at(inside - 1)
  if not has_own_lines {
    return Spot { at: inside, side: :after, has_own_lines, indentation: opening_line }
  }

  indentation = opening_line + @frame.style.step
  opener_end = @pieces.find_last_where(piece => piece.given_to == :before) else (inside - 1)
  Spot { at: @line_end_after(opener_end), side: :after, has_own_lines, indentation }
}

// A list with no brackets is opened by the code before it, such as a section's heading.
fn OldList.step_in_from_code(self) -> Text {
  code = @cursor.token_before(@cursor.position, node => not node.is_trivia() and node.width() > 0)
    else return @first_line.indentation

  line = if @is_line_start(0) { code.line() } else { @first_line }
  line.indentation + @frame.style.step
}
