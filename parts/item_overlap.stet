// Which calls on items overlap. That's judged by what they name, and not by the spaces and
// separators that they come to touch, so one batch can edit neighbors.

part of syntax

// Fails if two edits take one item, or one is inside an item or a list that another takes.
fn Batch.refuse_named_overlap(self) fails Overlap {
  var named = Batch { tree: @tree, splices: @splices }
  for change in @item_edits {
    named.size = change.number
    if change.taken is some(item) { named.add_splice(item.span(), []) }
    if change.place is some(place) { named.add_splice(place.span(), []) }
  }

  refuse_overlap(named.sorted_splices())
}

// Fails if one of the other calls edits a list's own children, except to replace an item.
fn Batch.refuse_edits_among_children(self, lists: [OldList<K>]) fails Overlap {
  by_start = @splices.group_by(splice => splice.span.from)
  for list in lists {
    for index in 0..=list.cursor.node.child_count() {
      splices = by_start.get(list.cursor.span_of_children(index, index).from) else continue
      other = splices.first_where(splice => not list.is_item_replaced(index, splice)) else continue
      own = @first_edit_of(list.cursor.position)
      fail Overlap {
        first: min(own, other.edit_number),
        second: max(own, other.edit_number),
        offset: other.span.start,
      }
    }
  }
}

fn OldList.is_item_replaced(self, index: Size, splice: Splice<K>) -> Bool {
  child = @cursor.node.entries().get(index) else return false
  @frame.part_of(index, child.node) == :item
    and splice.span == @cursor.span_of_children(index, index + 1)
    and splice.nodes.size == 1
}

fn Batch.first_edit_of(self, list: Size) -> Size {
  first = @item_edits.first_where(change => {
    change.taken?.list_position() == list or change.place?.list_position() == list
  })

  first?.number else panic("only a list that's edited is remembered")
}
