// Turns a batch's calls on items into splices, so that they're applied as its other edits are.

part of syntax

// Returns the lists that the calls edit, in the order of the text.
fn Batch.edited_lists(self) -> List<Cursor<K>> {
  claim every list in result { identical(list.tree, @tree) }

  var lists = List<Cursor<K>>(), near = @tree.root()
  for position in @frames.keys().sorted() {
    near = near.seek(position)
    lists.push(near)
  }

  lists
}

fn Batch.read_lists(self, cursors: [Cursor<K>]) -> List<OldList<K>> {
  var lists = List<OldList<K>>()
  for cursor in cursors {
    lists.push(OldList.new(cursor, @frames[cursor.position], cursor.line(lists.last()?.first_line)))
  }

  lists
}

fn find_list<K: Kind>(lists: [OldList<K>], position: Size) -> Size {
  lists.partition_point(list => list.cursor.position < position)
}

fn OldList.find_item(self, item: Cursor<K>) -> Size {
  @items.partition_point(other => other.at < item.index)
}

// Returns what the calls ask of each list.
fn Batch.requests(self, lists: [OldList<K>]) -> List<Requests<K>> {
  var requests = lists.map(list => Requests<K> { is_taken: List.filled(list.items.size, false) })
  for change in @item_edits {
    var arrival: Arrival<K> = :new(change.node)
    if change.taken is some(item) {
      list = find_list(lists, item.list_position())
      index = lists[list].find_item(item)
      requests[list].is_taken[index] = true
      arrival = :moved(list, index)
    }

    if change.place is some(place) {
      list = find_list(lists, place.list_position())
      requests[list].send(lists[list], place, arrival)
    }
  }

  requests
}

fn Requests.send(edit self, list: OldList<K>, place: Place<K>, take arrival: Arrival<K>) {
  key: (Size, Side) = match place {
    :before(item) => (list.find_item(item), :before)
    :after(item) => (list.find_item(item), :after)
    :end_of(_) if list.items.is_empty() => return @into_empty.push(arrival)
    :end_of(_) => (list.items.size - 1, :after)
  }

  @beside.get_or_insert(key, []).push(arrival)
}

// Applies a batch that has calls on items.
fn Batch.apply_with_items(self) -> Rewrite<K> fails Overlap {
  claim if succeeds { identical(result.edits.old_root, @tree.node) }
  claim if succeeds and @is_for(@tree) { are_faithful(@tree.node.tour(), result.edits.splices) }

  @refuse_named_overlap()
  cursors = @edited_lists()
  lists = @read_lists(cursors)
  @refuse_edits_among_children(lists)

  new_lists = @lay_out(lists)
  batch = @with_children(cursors, new_lists)
  batch.apply_splices().tidied(new_lists, batch.made_trivia(first_own: @size))
}

// Puts right the spaces of these lists, and the trivia at the positions that the edits `made`.
fn Rewrite.tidied(self, lists: [NewList<K>], made: [Size]) -> Rewrite<K> {
  proved require @tidying is none
  claim identical(result.edits, @edits) and identical(result.breaks, @breaks)
  claim if lists.is_empty() {
    result.tidying is some(tidying) and tidying.spaces.splices.is_empty()
  }

  var spacing = @tree.meet_needs(@place_needs(lists))
  line_count = spacing.splices.size
  spacing.space_seams(self, lists)
  spacing.shift_items(self, lists)
  spaces = Pass.new(@tree.node, spacing.sorted_splices())
  spaced = Tree { ..@tree, node: spaces.root }
  loose = lists.filter_map(list => {
    if list.has_loose_ends {
      spaces.carry(try @breaks.carry(try @edits.carry(list.position)))
    } else {
      none
    }
  })

  new_spaces = spacing.splices[line_count..].filter_map(splice => {
    if splice.span.from == splice.span.to { spaces.carry(splice.span.to) } else { none }
  })

  made_spaces = made.filter_map(position => spaces.carry(try @breaks.carry(position)))
  ends = spaced.settled(loose, new_spaces + made_spaces)
  Rewrite { ..self, tree: Tree { ..@tree, node: ends.root }, tidying: Tidying { spaces, ends } }
}

// What becomes of the list at a position on the old tour.
type NewList<K: Kind> {
  position: Size,
  children: List<Piece<K>>,
  // Each of these has how many of the children come before it.
  needs: List<(Size, Need)>,
  shifts: List<(Size, Shift)>,
  seams: List<Seam>,
  // Whether it comes last in the file, and leaves no line open there.
  ends_last_line: Bool,
  has_loose_ends: Bool,
  line_break: Node<K>,
  space: K,
}

fn Batch.lay_out(self, lists: [OldList<K>]) -> List<NewList<K>> {
  var new_lists = List<NewList<K>>()
  last_break = @tree.last_break()
  requests = @requests(lists)
  may_shift = @item_edits.any(change => change.place is not none and change.node.has_line_break())
  merged = if may_shift { merged_lines(lists, requests) } else { Map<Size, Line>() }
  for index, list in lists {
    space = list.frame.style.space
    line_break = @tree.break_like(last_break.kind else space, last_break.is_crlf)
    var writer = Writer.new(list)
    for next in draft(lists, list, requests[index], line_break) { writer.write(next) }
    writer.finish(list)
    shifts = writer.find_shifts(lists, list, merged)
    seams = find_seams(lists, list, writer.written)
    new_lists.push(NewList {
      position: list.cursor.position,
      children: writer.written,
      needs: writer.needs,
      shifts,
      seams,
      ends_last_line: list.ends_file() and writer.is_line_empty,
      has_loose_ends: list.has_loose_ends(),
      line_break,
      space,
    })
  }

  new_lists
}

type Fate = removed | moved | kept

// Says what becomes of each old child of each list. A space can be wanted both where it was and
// where its item goes. Then it's kept, and the item gets a copy.
fn fates_of<K: Kind>(lists: [Cursor<K>], new_lists: [NewList<K>]) -> List<List<Fate>> {
  var fates = lists.map(list => List.filled(list.node.child_count(), Fate.removed))
  for index, list in new_lists {
    for piece in list.children {
      match piece.source {
        :kept(child) => fates[index][child] = :kept
        :moved(from, child) => if fates[from][child] == :removed { fates[from][child] = :moved }
        :added => {}
      }
    }
  }

  fates
}

// Returns a batch that has splices in place of this one's calls on items. Each list is one edit.
fn Batch.with_children(self, lists: [Cursor<K>], new_lists: [NewList<K>]) -> Batch<K> {
  proved require every list in lists { identical(list.tree, @tree) }
  claim identical(result.tree, @tree)
  claim if @is_for(@tree) { result.is_for(@tree) }

  var batch = Batch {
    tree: @tree,
    splices: @splices,
    size: @size,
    takes_last_line: @takes_last_line or new_lists.any(list => list.ends_last_line),
  }

  fates = fates_of(lists, new_lists)
  for index, list in lists {
    batch.remove_children(list, fates[index])
    batch.add_children(lists, fates, list, new_lists[index].children)
    batch.size += 1
  }

  batch
}

fn Batch.remove_children(edit self, list: Cursor<K>, fates: [Fate]) {
  claim @extends(old self)

  var start = 0
  for end in 0..fates.size + 1 {
    if fates.get(end) == :removed { continue }
    if start < end { @add_splice(list.span_of_children(start, end), []) }
    start = end + 1
  }
}

// Puts each run of pieces that aren't kept right before the next that is.
fn Batch.add_children(
  edit self,
  lists: [Cursor<K>],
  fates: [List<Fate>],
  list: Cursor<K>,
  pieces: [Piece<K>],
) {
  proved require every source in lists { identical(source.tree, @tree) }
  claim @extends(old self)

  var start = 0
  for end in 0..pieces.size + 1 {
    next_child = match pieces.get(end)?.source {
      some(:kept(child)) => child
      none => list.node.child_count()
      else => continue
    }

    if start < end {
      @add_pieces(
        lists,
        fates,
        list.slot_at(next_child) else panic("a list has that slot"),
        pieces[start..end],
      )
    }

    start = end + 1
  }
}

// Pieces that were neighbors are moved together, and new ones are inserted together.
fn Batch.add_pieces(
  edit self,
  lists: [Cursor<K>],
  fates: [List<Fate>],
  slot: Slot,
  pieces: [Piece<K>],
) {
  proved require every source in lists { identical(source.tree, @tree) }
  claim @extends(old self)

  var start = 0
  while start < pieces.size {
    origin = pieces[start].origin(fates)
    var end = start + 1
    while pieces.get(end) is some(next)
        and next.origin(fates) == origin.map(((from, child)) => (from, Size(child + end - start))) {
      end += 1
    }

    if origin is some((from, child)) {
      @move_children(lists[from], child, child + end - start, slot)
    } else {
      @add_splice(slot.span(), pieces[start..end].map(piece => piece.node))
    }

    start = end
  }
}

fn Piece.origin(self, fates: [List<Fate>]) -> (Size, Size)? {
  if @source is :moved(from, child) and fates[from][child] == :moved { (from, child) } else { none }
}

fn Batch.move_children(edit self, parent: Cursor<K>, start: Size, end: Size, slot: Slot) {
  require start < end
  proved require identical(parent.tree, @tree)
  claim @extends(old self)
  claim if lose_nothing(old @splices) { lose_nothing(@splices) }

  first = child_of(Frozen.of(parent), start)
  moved = first.siblings(start, end)
  proof run_has_no_holes(first, start, moved)
  @add_move(span_of(moved), moved.map(cursor => cursor.node), slot)
}

fn Cursor.span_of_children(self, start: Size, end: Size) -> Span {
  children = @node.entries()
  (first, after) = (children.get(start), children.get(end))
  Span {
    from: @position + (first?.position else (@node.steps() - 1)),
    to: @position + (after?.position else (@node.steps() - 1)),
    start: @start + (first?.offset else @node.width()),
    end: @start + (after?.offset else @node.width()),
  }
}

// What the file's last break is like. It only has a kind if it's a space.
type LastBreak<K: Kind> { kind: K?, is_crlf: Bool }

fn Tree.last_break(self) -> LastBreak<K> {
  offset = @node.last_line() - 1
  is_space = @token_at(offset)?.node.role() == :space
  kind = if is_space { @token_at(offset)?.kind() } else { none }
  LastBreak { kind, is_crlf: @byte_at(offset - 1) == '\r' }
}
