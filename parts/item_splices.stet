// Turns a batch's calls on items into splices, so that they're applied as its other edits are.

part of syntax

// Returns the lists that the calls edit, in the order of the text.
fn Batch.old_lists(self) -> List<OldList<K>> {
  var lists = List<OldList<K>>(), near = @tree.root()
  for position in @frames.keys().sorted() {
    near = near.seek(position)
    lists.push(OldList.new(near, @frames[position], near.line(lists.last()?.first_line)))
  }

  lists
}

fn find_list<K: Kind>(lists: [OldList<K>], position: Size) -> Size {
  lists.partition_point(list => list.cursor.position < position)
}

fn OldList.find_item(self, item: Cursor<K>) -> Size {
  @items.partition_point(other => other.child < item.index)
}

// Returns what the calls ask of each list.
fn Batch.requests(self, lists: [OldList<K>]) -> List<Requests<K>> {
  var requests = lists.map(list => Requests<K> { is_taken: List.filled(list.items.size, false) })
  for change in @item_edits {
    arrival = Arrival { node: change.node }
    if change.taken is some(item) {
      list = find_list(lists, item.list_position())
      requests[list].is_taken[lists[list].find_item(item)] = true
    }

    if change.place is some(place) {
      list = find_list(lists, place.list_position())
      requests[list].send(lists[list], place, arrival)
    }
  }

  requests
}

fn Requests.send(edit self, list: OldList<K>, place: Place<K>, take arrival: Arrival<K>) {
  key: (Size, Side) = match place {
    :before(item) => (list.find_item(item), :before)
    :after(item) => (list.find_item(item), :after)
    :end_of(_) if list.items.is_empty() => return @into_empty.push(arrival)
    :end_of(_) => (list.items.size - 1, :after)
  }

  @beside.get_or_insert(key, []).push(arrival)
}

// Applies a batch that has calls on items.
fn Batch.apply_with_items(self) -> Rewrite<K> fails Overlap {
  @refuse_named_overlap()
  lists = @old_lists()
  @refuse_edits_among_children(lists)

  var batch = Batch {
    tree: @tree,
    splices: @splices,
    size: @size,
    takes_last_line: @takes_last_line,
  }

  var needs = List<ListNeeds<K>>()
  last_break = @tree.last_break()
  for index, requests in @requests(lists) {
    list = lists[index]
    space = list.frame.style.space
    line_break = @tree.break_like(last_break.kind else space, last_break.is_crlf)
    var writer = Writer<K> {}
    for next in draft(list, requests, line_break) { writer.write(next) }
    writer.finish()
    batch.rewrite_children(list.cursor, writer.written)
    needs.push(ListNeeds { position: list.cursor.position, needs: writer.needs, line_break, space })
  }

  rewrite = batch.apply_splices()
  rewrite.tidied(rewrite.tree.meet_needs(rewrite.place_needs(needs)))
}

// Adds the splices that give a list these children, as one edit.
fn Batch.rewrite_children(edit self, list: Cursor<K>, pieces: [Piece<K>]) {
  var next_child = 0, start = 0
  for end in 0..=pieces.size {
    kept = match pieces.get(end)?.source {
      some(:kept(child)) => child
      none => list.node.child_count()
      else => continue
    }

    if next_child < kept { @add_splice(list.span_of_children(next_child, kept), []) }
    if start < end {
      @add_splice(list.span_of_children(kept, kept), pieces[start..end].map(piece => piece.node))
    }

    (next_child, start) = (kept + 1, end + 1)
  }

  @size += 1
}

fn Cursor.span_of_children(self, start: Size, end: Size) -> Span {
  children = @node.entries()
  (first, after) = (children.get(start), children.get(end))
  Span {
    from: @position + (first?.position else (@node.steps() - 1)),
    to: @position + (after?.position else (@node.steps() - 1)),
    start: @start + (first?.offset else @node.width()),
    end: @start + (after?.offset else @node.width()),
  }
}

// What the file's last break is like. It only has a kind if it's a space.
type LastBreak<K: Kind> { kind: K?, is_crlf: Bool }

fn Tree.last_break(self) -> LastBreak<K> {
  offset = @node.last_line() - 1
  is_space = @token_at(offset)?.node.role() == :space
  kind = if is_space { @token_at(offset)?.kind() } else { none }
  LastBreak { kind, is_crlf: @byte_at(offset - 1) == '\r' }
}
