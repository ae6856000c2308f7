// Drafts the pieces that one item brings to its new place. A moved one has its comments, and may
// have its separator and the end of its line.

part of syntax

fn Drafter.bring(
  edit self,
  list: OldList<K>,
  arrival: Arrival<K>,
  indentation: Str,
  gets_break: Bool,
) {
  match arrival {
    :new(node) => @bring_new(node, indentation, gets_break)
    :moved(from) => @bring_moved(list, from.list, from.item, indentation, gets_break)
  }
}

fn Drafter.bring_new(edit self, node: Node<K>, indentation: Str, gets_break: Bool) {
  @drafts.push(:piece(Piece { node, part: :item, leads: true }))
  if node.ends_in_comment() { @drafts.push(:end_comment(indentation)) }
  if gets_break { @drafts.push(:new_break) }
}

// Brings an item of the old list `from`, with its comments, and its separator if that suits.
fn Drafter.bring_moved(
  edit self,
  list: OldList<K>,
  from: Size,
  index: Size,
  indentation: Str,
  gets_break: Bool,
) {
  source = @lists[from]
  item = source.items[index]
  leads_with_separator = item.heading is not none and @follows_leading_separator(list)
  @bring_owned(list, from, index, item.last, indentation, leads_with_separator)
  if gets_break and not (source.is_alone(index) and @bring_line_end(from, item.last)) {
    @drafts.push(:new_break)
  }
}

// Brings an item's pieces as far as `last`, and the separator after its heading if that's wanted.
fn Drafter.bring_owned(
  edit self,
  list: OldList<K>,
  from: Size,
  index: Size,
  last: Size,
  indentation: Str,
  leads_with_separator: Bool,
) {
  source = @lists[from]
  item = source.items[index]
  var previous: Size? = none
  for at in (item.heading?.first else item.first)..=last {
    (piece, is_leading) = (source.pieces[at], at == item.heading?.separator)
    if piece.owner != index and not is_leading { continue }

    if previous is some(earlier) {
      @bring_gap(list, from, earlier, at, indentation)
    } else if source.starts_comment_line(at)
        or (leads_with_separator and source.is_first_code_on_line(at)) {
      @drafts.push(:start_line(indentation))
    }

    is_unsuited = piece.part == :separator and not list.frame.style.is_separator(piece.node)
    if is_unsuited or (is_leading and not leads_with_separator) {
      @drafts.push(:gone)
    } else {
      @bring_piece(from, at, leads: previous is none)
    }

    if source.ends_line_in_comment(at) { @drafts.push(:end_comment(indentation)) }
    previous = at
  }
}

// Parts two of a moved item's pieces as they were parted, but leaves what's nobody's behind.
fn Drafter.bring_gap(
  edit self,
  list: OldList<K>,
  from: Size,
  earlier: Size,
  later: Size,
  indentation: Str,
) {
  source = @lists[from]
  if source.pieces[earlier].row == source.pieces[later].row {
    for at in earlier + 1..source.skip_blanks(earlier + 1) { @bring_piece(from, at) }
  } else if source.is_first_on_line(later, piece => piece.part == :blank) {
    if source.pieces[earlier].node.is_trivia() { _ = @bring_line_end(from, earlier) }
    @drafts.push(:start_line(indentation))
  } else {
    // The comment followed a separator that began its line.
    @add_blank(list, " ")
  }
}

// Brings the blanks and the break after a piece. Returns false if they don't follow it.
fn Drafter.bring_line_end(edit self, from: Size, last: Size) -> Bool {
  source = @lists[from]
  end = source.skip_blanks(last + 1)
  if source.pieces[last].node.ends_line() or source.pieces.get(end)?.part != :line_break {
    return false
  }

  for at in last + 1..=end { @bring_piece(from, at) }
  true
}

fn Drafter.bring_piece(edit self, from: Size, at: Size, leads: Bool = false) {
  piece = @lists[from].pieces[at]
  source: Source = :moved(ChildIndex { list: from, child: at })
  is_label = piece.label_of is not none
  @drafts.push(:piece(Piece { node: piece.node, part: piece.part, source, leads, is_label }))
}
