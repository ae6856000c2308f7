// The calls that add, remove and move the items of a list. What each does to the text depends on
// the others, so they're only recorded, and `apply` lays each list out once.

part of syntax

// Where an item is put: beside another, or after the last item of a list.
pub type Place<K: Kind> = before(Cursor<K>) | after(Cursor<K>) | end_of(Cursor<K>)

// One call. It takes an item out of its list, or puts a node in a place. A move does both.
type ItemEdit<K: Kind> { number: Size, node: Node<K>, taken: Cursor<K>?, place: Place<K>? }

// Adds an item, with the separator, spaces and line break that it needs there. Items that are sent
// to one place come in the order of the calls. Write an item of several lines as if it stood at the
// left margin, and they're all indented to suit.
pub fn Batch.add_item(edit self, place: Place<K>, item: Node<K>) fails WrongTree | BadListEdit {
  claim if succeeds { @records(old self, item, none, place) } else { identical(self, old self) }

  @remember(@list_for(place, item))
  @item_edits.push(ItemEdit { number: @size, node: item, taken: none, place })
  @size += 1
}

// Removes an item, with its comments and its separator.
pub fn Batch.remove_item(edit self, item: Cursor<K>) fails WrongTree | BadListEdit {
  claim if succeeds { @records(old self, item.node, item, none) } else { identical(self, old self) }

  @remember(@list_of(item))
  @item_edits.push(ItemEdit { number: @size, node: item.node, taken: item, place: none })
  @size += 1
}

// Moves an item and its comments, within its list or to another. Pointers to them follow. The
// item's later lines are shifted as far as its first is.
pub fn Batch.move_item(edit self, item: Cursor<K>, place: Place<K>) fails WrongTree | BadListEdit {
  claim if succeeds {
    @records(old self, item.node, item, place)
  } else {
    identical(self, old self)
  }

  (from, to) = (@list_of(item), @list_for(place, item.node))
  @remember(from)
  @remember(to)
  @item_edits.push(ItemEdit { number: @size, node: item.node, taken: item, place })
  @size += 1
}

// A list that a call may edit, by its position on the tour.
type CheckedList<K: Kind> { position: Size, frame: Frame<K> }

fn Batch.list_of(self, item: Cursor<K>) -> CheckedList<K> fails WrongTree | BadListEdit {
  @check_tree(item.tree.fingerprint())
  list = @check_list(item.parent() else fail BadListEdit.not_an_item)
  if list.frame.part_of(item.index, item.node) != :item { fail BadListEdit.not_an_item }
  list
}

fn Batch.list_for(self, place: Place<K>, item: Node<K>) -> CheckedList<K>
    fails WrongTree | BadListEdit {
  list = match place {
    :before(neighbor) | :after(neighbor) => @list_of(neighbor)
    :end_of(cursor) => @check_list(cursor)
  }

  if not list.frame.style.can_be_item(item) { fail BadListEdit.not_an_item }
  list
}

fn Batch.check_list(self, list: Cursor<K>) -> CheckedList<K> fails WrongTree | BadListEdit {
  @check_tree(list.tree.fingerprint())
  frame = @frames.get(list.position) else frame_of(list.node, @styles)
  CheckedList { position: list.position, frame }
}

fn Batch.remember(edit self, take list: CheckedList<K>) { @frames[list.position] = list.frame }

// The position of the list that holds this item.
fn Cursor.list_position(self) -> Size { @above?.position else panic("an item is in a list") }

fn Place.list_position(self) -> Size {
  match self {
    :before(item) | :after(item) => item.list_position()
    :end_of(list) => list.position
  }
}

// An empty span that's in the list, and in none of its items.
fn Place.span(self) -> Span {
  match self {
    :before(item) => item.before().span()
    :after(item) => item.after().span()
    :end_of(list) => list.span_of_children(0, 0)
  }
}

// Says whether this batch is `before` with one more call on an item.
spec fn Batch.records(
  self,
  before: Batch<K>,
  node: Node<K>,
  taken: Cursor<K>?,
  place: Place<K>?,
) -> Bool {
  identical(@tree, before.tree)
    and identical(@splices, before.splices)
    and @size == before.size + 1
    and identical(
      @item_edits,
      before.item_edits + [ItemEdit { number: before.size, node, taken, place }],
    )
}
