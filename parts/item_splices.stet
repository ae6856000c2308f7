// Turns a batch's calls on items into splices, so that they're applied as its other edits are.

part of syntax

// Returns the lists that the calls edit, in the order of the text.
fn Batch.old_lists(self) -> List<OldList<K>> {
  var lists = List<OldList<K>>(), near = @tree.root()
  for position in @frames.keys().sorted() {
    near = near.seek(position)
    lists.push(OldList.new(near, @frames[position]))
  }

  lists
}

// Returns the index of the list at a position, and of its item that's a given child.
fn find_item<K: Kind>(lists: [OldList<K>], item: Cursor<K>) -> (Size, Size) {
  index = lists.partition_point(list => list.cursor.position < item.list_position())
  (index, lists[index].items.partition_point(other => other.child < item.index))
}

// Returns what the calls ask of each item of each list.
fn Batch.requests(self, lists: [OldList<K>]) -> List<List<Request>> {
  var requests = lists.map(list => List.filled(list.items.size, Request {}))
  for change in @item_edits {
    (list, item) = find_item(lists, change.taken)
    requests[list][item].is_taken = true
  }

  requests
}

// Returns a batch that has splices in place of this one's calls on items.
fn Batch.with_item_splices(self) -> Batch<K> fails Overlap {
  @refuse_named_overlap()
  lists = @old_lists()
  @refuse_edits_among_children(lists)

  var batch = Batch {
    tree: @tree,
    splices: @splices,
    size: @size,
    takes_last_line: @takes_last_line,
  }

  for index, requests in @requests(lists) {
    list = lists[index]
    var writer = Writer<K> {}
    for next in draft(list, requests, @tree.new_break(list.frame.style.space)) {
      writer.write(next)
    }

    writer.finish()
    batch.rewrite_children(list.cursor, writer.written)
  }

  batch
}

// Adds the splices that give a list these children, as one edit.
fn Batch.rewrite_children(edit self, list: Cursor<K>, pieces: [Piece<K>]) {
  var next_child = 0, start = 0
  for end in 0..=pieces.size {
    kept = match pieces.get(end)?.source {
      some(:kept(child)) => child
      none => list.node.child_count()
      else => continue
    }

    if next_child < kept { @add_splice(list.span_of_children(next_child, kept), []) }
    if start < end {
      @add_splice(list.span_of_children(kept, kept), pieces[start..end].map(piece => piece.node))
    }

    (next_child, start) = (kept + 1, end + 1)
  }

  @size += 1
}

fn Cursor.span_of_children(self, start: Size, end: Size) -> Span {
  children = @node.entries()
  (first, after) = (children.get(start), children.get(end))
  Span {
    from: @position + (first?.position else (@node.steps() - 1)),
    to: @position + (after?.position else (@node.steps() - 1)),
    start: @start + (first?.offset else @node.width()),
    end: @start + (after?.offset else @node.width()),
  }
}

// Makes a break like the file's last, of the same kind if that's a space.
fn Tree.new_break(self, space: K) -> Node<K> {
  last_break = @node.width() - @node.green.last_line_width - 1
  kind = if @token_at(last_break) is some(token) and token.node.role() == :space {
    token.kind()
  } else {
    space
  }

  @break_like(kind, is_crlf: @byte_at(last_break - 1) == '\r')
}
