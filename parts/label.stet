// A label is a comment that follows an item, and has code after it on its line, as in
// `f(true /* verbose */)`. A separator before it would hand it to that code.

part of syntax

// A comment rule can't tell a closing bracket from the next item, and may give it the last item's
// comments. This gives them back, as far as they're on that item's line.
fn OldList.take_comments_from_bracket(edit self) {
  item = @items.last() else return
  next = @pieces[item.at + 1..].first_where(piece => not piece.node.is_trivia()) else return
  if next.part != :bracket or next.row != @pieces[item.at].row { return }

  for edit piece in @pieces[item.at + 1..] {
    if piece.node.has_line_break() { break }
    if piece.given_to == :after { (piece.owner, piece.given_to) = (@items.size - 1, :before) }
  }
}

fn OldList.find_labels(edit self) {
  // This is none until it's known. Most lists end in code or a break, and never have to look.
  var is_code_ahead: Bool? = none
  open_item: Size? = if @items.is_empty() or @ends_in_separator() { none } else { @items.size - 1 }
  for at in reverse 0..@pieces.size {
    node = @pieces[at].node
    if node.ends_line() { is_code_ahead = false }
    if node.is_visible_code() { is_code_ahead = true }
    if node.role() != :comment { continue }

    // The last item's line may have comments that are nobody's, and no separator before them yet.
    index = (@pieces[at].owner else open_item) else continue
    item = @items[index]
    is_near = @pieces[at].owner is not none or @pieces[at].row == @pieces[item.at].row
    if at < item.at or not is_near { continue }

    is_code_ahead = is_code_ahead else @cursor.has_code_after_on_line()
    if is_code_ahead == true { @pieces[at].label_of = index }
  }
}

// The last piece that has to stay with an item, when others are put after it.
fn OldList.last_to_stay(self, index: Size) -> Size {
  var last = @items[index].last
  for at in last + 1..@pieces.size {
    if not @pieces[at].node.is_trivia() { break }
    if @pieces[at].label_of == index { last = at }
  }

  last
}
