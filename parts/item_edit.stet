// The calls that add, remove and move the items of a list. What each does to the text depends on
// the others, so they're only recorded, and `apply` lays each list out once.

part of syntax

type ItemEdit<K: Kind> { number: Size, taken: Cursor<K> }

// Removes an item, with its comments and its separator.
pub fn Batch.remove_item(edit self, item: Cursor<K>) fails WrongTree | BadListEdit {
  @remember(@list_of(item))
  @item_edits.push(ItemEdit { number: @size, taken: item })
  @size += 1
}

// A list that a call may edit, by its position on the tour.
type CheckedList<K: Kind> { position: Size, frame: Frame<K> }

fn Batch.list_of(self, item: Cursor<K>) -> CheckedList<K> fails WrongTree | BadListEdit {
  @check_tree(item.tree.fingerprint())
  list = @check_list(item.parent() else fail BadListEdit.not_an_item)
  if list.frame.part_of(item.index, item.node) != :item { fail BadListEdit.not_an_item }
  list
}

fn Batch.check_list(self, list: Cursor<K>) -> CheckedList<K> fails WrongTree | BadListEdit {
  @check_tree(list.tree.fingerprint())
  frame = @frames.get(list.position) else frame_of(list.node, @styles)
  CheckedList { position: list.position, frame }
}

fn Batch.remember(edit self, take list: CheckedList<K>) { @frames[list.position] = list.frame }

// The position of the list that holds this item.
fn Cursor.list_position(self) -> Size { @above?.position else panic("an item is in a list") }
