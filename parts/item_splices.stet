// Turns lists that were laid out into splices, so that they're applied as a batch's other edits
// are.

part of syntax

type Fate = removed | moved | kept

// Says what becomes of each old child of each list. A space can be wanted both where it was and
// where its item goes. Then it's kept, and the item gets a copy.
fn fates_of<K: Kind>(lists: [Cursor<K>], new_lists: [NewList<K>]) -> List<List<Fate>> {
  var fates = lists.map(list => List.filled(list.node.child_count(), Fate.removed))
  for index, list in new_lists {
    for piece in list.children {
      match piece.source {
        :kept(child) => fates[index][child] = :kept
        :moved(from) => {
          edit fate = fates[from.list][from.child]
          if fate == :removed { fate = :moved }
        }
        :added => {}
      }
    }
  }

  fates
}

// Returns a batch that has splices in place of this one's calls on items. Each list is one edit.
fn Batch.with_children(self, lists: [Cursor<K>], new_lists: [NewList<K>]) -> Batch<K> {
  proved require every list in lists { identical(list.tree, @tree) }
  claim identical(result.tree, @tree)
  claim if @is_for(@tree) { result.is_for(@tree) }

  var batch = Batch {
    tree: @tree,
    splices: @splices,
    size: @size,
    takes_last_line: @takes_last_line or new_lists.any(list => list.ends_last_line),
  }

  fates = fates_of(lists, new_lists)
  for index, list in lists {
    batch.remove_children(list, fates[index])
    batch.add_children(lists, fates, list, new_lists[index].children)
    batch.size += 1
  }

  batch
}

fn Batch.remove_children(edit self, list: Cursor<K>, fates: [Fate]) {
  claim @extends(old self)

  var start = 0
  for end in 0..fates.size + 1 {
    if fates.get(end) == :removed { continue }
    if start < end { @add_splice(list.span_of_children(start, end), []) }
    start = end + 1
  }
}

// Puts each run of pieces that aren't kept right before the next that is.
fn Batch.add_children(
  edit self,
  lists: [Cursor<K>],
  fates: [List<Fate>],
  list: Cursor<K>,
  pieces: [Piece<K>],
) {
  proved require every source in lists { identical(source.tree, @tree) }
  claim @extends(old self)

  var start = 0
  for end in 0..pieces.size + 1 {
    next_child = match pieces.get(end)?.source {
      some(:kept(child)) => child
      none => list.node.child_count()
      else => continue
    }

    if start < end {
      @add_pieces(
        lists,
        fates,
        list.slot_at(next_child) else panic("a list has that slot"),
        pieces[start..end],
      )
    }

    start = end + 1
  }
}

// Pieces that were neighbors are moved together, and new ones are inserted together.
fn Batch.add_pieces(
  edit self,
  lists: [Cursor<K>],
  fates: [List<Fate>],
  slot: Slot,
  pieces: [Piece<K>],
) {
  proved require every source in lists { identical(source.tree, @tree) }
  claim @extends(old self)

  var start = 0
  while start < pieces.size {
    origin = pieces[start].origin(fates)
    var end = start + 1
    while pieces.get(end) is some(next) and next.origin(fates) == origin?.later_by(end - start) {
      end += 1
    }

    if origin is some(from) {
      @move_children(lists[from.list], from.child, from.child + end - start, slot)
    } else {
      @add_splice(slot.span(), pieces[start..end].map(piece => piece.node), is_placed: true)
    }

    start = end
  }
}

fn Piece.origin(self, fates: [List<Fate>]) -> ChildIndex? {
  if @source is :moved(from) and fates[from.list][from.child] == :moved { from } else { none }
}
