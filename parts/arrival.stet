// Drafts the blanks and lines around the items that arrive at one spot (spot.stet). What each item
// brings with it is in bring.stet.

part of syntax

fn Drafter.arrive(edit self, list: OldList<K>, spot: Spot, arrivals: [Arrival<K>]) {
  if list.item_parted_at(spot.at) is some(item) and not @is_taken[item] { @parted.add(item) }
  @copy_until(list, spot.at)

  // The blanks at the end of a last line with no break stay on it.
  starts_line = list.is_line_start(spot.at)
  if spot.has_own_lines and spot.at == list.pieces.size and list.ends_file() and not starts_line {
    @drafts.push(:new_break)
  }

  needs_line = (starts_line and spot.side == :after) or @is_on_pinned_line()
  for index, arrival in arrivals {
    if spot.has_own_lines or (index == 0 and needs_line) {
      @drafts.push(:start_line(spot.indentation))
    } else if spot.side == :after {
      @add_blank(list, if index == 0 and list.items.is_empty() { list.padding() } else { @spacing })
    }

    @bring(list, arrival, spot.indentation, gets_break: spot.has_own_lines and starts_line)
    if not spot.has_own_lines and spot.side == :before { @add_blank(list, @spacing) }
  }

  if not spot.has_own_lines {
    if starts_line and spot.side == :after { @drafts.push(:new_break) }
  } else if not starts_line
      and (spot.side == :before or list.frame.style.separator is none or list.items.is_empty()) {
    @drafts.push(:end_line(list.indentation_at(spot.at)))
  }
}

// Gives its first items to a list that has a separator token, and no brackets to keep them apart
// from the code around it. seam.stet says when they get a space.
fn Drafter.arrive_bare(edit self, list: OldList<K>, arrivals: [Arrival<K>]) {
  cursor = list.cursor
  spot = list.spot_in_empty()
  is_after_sibling = cursor.gap_start() > 0
  has_line = list.is_line_start(0) and (is_after_sibling or cursor.depth <= 1)
  if has_line {
    // A Builder puts an empty list after the break of the line that opens it, so the items go back
    // on that line. But if the list is itself an item of an edited list, it keeps its own.
    is_item = cursor.above is some(parent) and has_list_at(@lists, parent.position)
    @drafts.push(
      if is_after_sibling and not is_item {
        :rejoin_line(spot.indentation)
      } else {
        :start_line(spot.indentation)
      }
    )
  } else if cursor.follows_comment_on_line() {
    // The first item would take the comment if it joined that line.
    @drafts.push(:start_line(list.step_in_from_code()))
  } else if cursor.needs_space_before_list(cursor.start) {
    @add_blank(list, " ")
  }

  for index, arrival in arrivals {
    if index > 0 { @add_blank(list, @spacing) }
    @bring(list, arrival, spot.indentation, gets_break: false)
  }

  if has_line {
    @drafts.push(:new_break)
  } else if cursor.needs_space_after_list(cursor.start) {
    @add_blank(list, " ")
  }
}

// The blanks after the separator of the first two items that share a line, or else one space.
fn OldList.spacing(self) -> Text {
  for index in 1..@items.size {
    (earlier, later) = (@items[index - 1].at, @items[index].at)
    if @pieces[earlier].row != @pieces[later].row { continue }
    separator = @pieces[earlier..later].find_where(piece => piece.part == :separator) else continue
    return @blanks_from(earlier + separator + 1)
  }

  " "
}

// What goes before the first item of an empty list, so that "[ ]" becomes "[ a ]".
fn OldList.padding(self) -> Text {
  is_padded = @pieces.size > 2 and @pieces[1..@pieces.size - 1].all(piece => piece.part == :blank)
  if is_padded { @blanks_from(1) } else { "" }
}
