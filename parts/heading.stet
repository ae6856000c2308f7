// Where a separator begins an item's line, the comments that the rule gives to that separator from
// before it are the item's heading, as in "a\n// on b\n, b".

part of syntax

// The indexes of a heading's first comment, and of the separator that it comes before.
type Heading { first: Size, separator: Size }

fn OldList.find_headings(edit self) {
  for index in 1..@items.size {
    (start, end) = (@items[index - 1].at + 1, @items[index].at)
    separator =
      start + (@pieces[start..end].find_where(piece => piece.part == :separator) else continue)
    if @pieces[separator].owner is not none or @pieces[separator].row != @pieces[end].row {
      continue
    }

    first = start
      + (@pieces[start..separator].find_where(piece => piece.given_to == :after) else continue)
    @items[index].heading = Heading { first, separator }
    for edit piece in @pieces[first..separator] {
      if piece.part == :comment { piece.owner = index }
    }
  }
}

// Returns the item that would be parted from its heading if something came after `at` pieces.
fn OldList.item_parted_at(self, at: Size) -> Size? {
  index = @items.partition_point(item => item.first < at)
  if (try @items.get(index)?.heading).first < at { index } else { none }
}

// Puts the heading of an item that stays right before it, along with a separator for its line.
fn Drafter.lower_heading(edit self, list: OldList<K>, index: Size) {
  item = list.items[index]
  separator = item.heading?.separator else panic("it was parted from one")
  from = find_list(@lists, list.cursor.position)
  @bring_owned(
    list,
    from,
    index,
    separator,
    list.indentation_at(item.at),
    leads_with_separator: true,
  )
  @add_blank(list, list.blanks_from(separator + 1))
}

// Says whether what's drafted next would come right after a separator that begins its line.
fn Drafter.follows_leading_separator(self, list: OldList<K>) -> Bool {
  last = @drafts.last_where(next => next is not :gone and not next.is_part(:blank))
  last is some(:piece(Piece { part: :separator, source: :kept(at), .. }))
    and list.pieces[at].owner is none
}

// Says whether a piece is a separator with no item on its line, through which an earlier item that
// stays has a comment. Without it, that comment could become another's heading.
fn Drafter.is_pinned(self, list: OldList<K>, at: Size) -> Bool {
  if list.pieces[at].part != :separator or list.pieces[at].owner is not none { return false }

  last =
    list.pieces[..at].last_where(piece => piece.part is not :blank | :line_break) else return false
  item = last.owner else return false
  last.given_to == :after and list.items[item].at < at and not @is_taken[item]
}

fn Draft.is_pinned(self) -> Bool {
  self is :piece(piece) and piece.part == :separator and piece.is_pinned
}

// An item that came next on such a separator's line would take the comment.
fn Drafter.is_on_pinned_line(self) -> Bool {
  last = @drafts.last_where(next => match next {
    :piece(piece) => not piece.node.is_trivia() or piece.node.ends_line()
    else => next is not :gone
  })

  last?.is_pinned() == true
}
