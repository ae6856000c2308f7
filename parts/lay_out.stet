// Works out the new children of each list that a batch's calls on items edit. A list is read
// (old_list.stet), its new contents are drafted in order (draft.stet), and then its spaces and
// lines are decided (writer.stet).

part of syntax

// What becomes of the list at a position on the old tour.
type NewList<K: Kind> {
  position: Size,
  children: List<Piece<K>>,
  // Each of these has how many of the children come before it.
  needs: List<(Size, Need)>,
  shifts: List<(Size, Shift)>,
  seams: List<Seam>,
  // Whether it comes last in the file, and leaves no line open there.
  ends_last_line: Bool,
  regroups_ends: Bool,
  line_break: Node<K>,
  space: K,
}

// Returns the lists that the calls edit, in the order of the text.
fn Batch.edited_lists(self) -> List<Cursor<K>> {
  claim every list in result { identical(list.tree, @tree) }

  var lists = List<Cursor<K>>(), near = @tree.root()
  for position in @frames.keys().sorted() {
    near = near.seek(position)
    lists.push(near)
  }

  lists
}

fn Batch.read_lists(self, cursors: [Cursor<K>]) -> List<OldList<K>> {
  var lists = List<OldList<K>>()
  for cursor in cursors {
    lists.push(OldList.new(cursor, @frames[cursor.position], cursor.line(lists.last()?.first_line)))
  }

  lists
}

fn find_list<K: Kind>(lists: [OldList<K>], position: Size) -> Size {
  lists.partition_point(list => list.cursor.position < position)
}

fn has_list_at<K: Kind>(lists: [OldList<K>], position: Size) -> Bool {
  lists.get(find_list(lists, position))?.cursor.position == position
}

fn OldList.find_item(self, item: Cursor<K>) -> Size {
  @items.partition_point(other => other.at < item.index)
}

// Returns what the calls ask of each list.
fn Batch.requests(self, lists: [OldList<K>]) -> List<Requests<K>> {
  var requests = lists.map(list => Requests<K> { is_taken: List.filled(list.items.size, false) })
  for change in @item_edits {
    var arrival: Arrival<K> = :new(change.node)
    if change.taken is some(item) {
      list = find_list(lists, item.list_position())
      index = lists[list].find_item(item)
      requests[list].is_taken[index] = true
      arrival = :moved(ItemIndex { list, item: index })
    }

    if change.place is some(place) {
      list = find_list(lists, place.list_position())
      requests[list].send(lists[list], place, arrival)
    }
  }

  requests
}

fn Requests.send(edit self, list: OldList<K>, place: Place<K>, take arrival: Arrival<K>) {
  key: (Size, Side) = match place {
    :before(item) => (list.find_item(item), :before)
    :after(item) => (list.find_item(item), :after)
    :end_of(_) if list.items.is_empty() => return @into_empty.push(arrival)
    :end_of(_) => (list.items.size - 1, :after)
  }

  @beside.get_or_insert(key, []).push(arrival)
}

fn Batch.lay_out(self, lists: [OldList<K>]) -> List<NewList<K>> {
  var new_lists = List<NewList<K>>()
  last_break = @tree.last_break()
  requests = @requests(lists)
  may_shift = @item_edits.any(change => change.place is not none and change.node.has_line_break())
  merged = if may_shift { merged_lines(lists, requests) } else { Map<Size, Line>() }
  for index, list in lists {
    space = list.frame.style.space
    line_break = @tree.break_like(last_break.kind else space, last_break.is_crlf)
    var writer = Writer.new(list)
    for next in draft(lists, list, requests[index], line_break) { writer.write(next) }
    writer.finish(list)
    shifts = writer.find_shifts(lists, list, merged)
    seams = find_seams(lists, list, writer.written)
    new_lists.push(NewList {
      position: list.cursor.position,
      children: writer.written,
      needs: writer.needs,
      shifts,
      seams,
      ends_last_line: list.ends_file() and writer.is_line_empty,
      regroups_ends: list.regroups_ends(),
      line_break,
      space,
    })
  }

  new_lists
}

// A new list, once the edits have been made. It turns the indexes in its plan into positions on the
// tour of the tree that also has the added breaks.
type LandedList<K: Kind> {
  plan: read NewList<K>,
  // This is of the tree that doesn't have them yet, since one would throw the indexes off.
  cursor: Cursor<K>,
  breaks: read Pass<K>,
}

// Finds the lists in `edited`, which is the tree that `edits` gave.
fn find_landed<K: Kind>(
  lists: [NewList<K>],
  edited: Tree<K>,
  edits: Pass<K>,
  breaks: Pass<K>,
) -> List<LandedList<K>> {
  claim result.size == lists.size

  var landed = List<LandedList<K>>(), near = edited.root()
  for plan in lists {
    near = near.seek(edits.carry(plan.position) else panic("a list that's edited stays"))
    landed.push(LandedList { plan, cursor: near, breaks })
  }

  landed
}

fn LandedList.position(self) -> Size { @past_breaks(@cursor.position) }

// The position after `count` of the list's new children.
fn LandedList.position_after(self, count: Size) -> Size {
  @past_breaks(@cursor.span_of_children(count, count).from)
}

fn LandedList.past_breaks(self, position: Size) -> Size {
  @breaks.carry(position) else panic("adding breaks takes nothing out")
}
