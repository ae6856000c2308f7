// The steps that take a batch to its new tree.

part of syntax

// Makes a new tree with all of the edits, or fails if any two overlap. The new tree shares every
// node with the old one, except for those on the paths from the edits to the root. Two
// calls on items overlap as item_overlap.stet says.
pub fn Batch.apply(self) -> Rewrite<K> fails Overlap {
  claim if @item_edits.is_empty() { fails == has_overlap(@splices) }
  claim if succeeds and @item_edits.is_empty() {
    identical(result.edits.old_root, @tree.node)
      and identical(result.edits.splices, @sorted_splices())
      and are_paid_by(@owed_breaks(@sorted_splices()), @sorted_splices(), result.breaks.splices)
      and if result.tidying is some(tidying) {
        tidying.spaces.splices.is_empty() and @splices.any(splice => splice.may_misplace())
      } else {
        true
      }
  }

  claim if succeeds { identical(result.edits.old_root, @tree.node) }
  claim if succeeds and @is_for(@tree) { are_faithful(@tree.node.tour(), result.edits.splices) }

  if not @item_edits.is_empty() { return @apply_with_items() }

  rewrite = @apply_splices()
  made = @tree.layout.unplaced_trivia(@sorted_splices())
  if made.is_empty() { rewrite } else { rewrite.tidied([], made) }
}

fn Batch.apply_splices(self) -> Rewrite<K> fails Overlap {
  claim fails == has_overlap(@splices)
  claim if succeeds {
    identical(result.edits.old_root, @tree.node)
      and identical(result.edits.splices, @sorted_splices())
      and are_paid_by(@owed_breaks(@sorted_splices()), @sorted_splices(), result.breaks.splices)
      and result.tidying is none
  }

  claim if succeeds and @is_for(@tree) { are_faithful(@tree.node.tour(), result.edits.splices) }

  sorted = @sorted_splices()
  refuse_overlap(sorted)
  edits = Pass.new(@tree.node, sorted)
  edited = Tree { node: edits.root, layout: @tree.layout }
  owed = @owed_breaks(sorted)
  holder = if owed.is_empty() { none } else { @tree.break_holder() }
  breaks = Pass.new(edited.node, edited.place_breaks(sorted, owed, holder))
  Rewrite {
    tree: Tree { node: breaks.root, layout: @tree.layout },
    old_fingerprint: @tree.fingerprint(),
    edits,
    breaks,
    tidying: none,
  }
}

// Applies a batch that has calls on items.
fn Batch.apply_with_items(self) -> Rewrite<K> fails Overlap {
  claim if succeeds { identical(result.edits.old_root, @tree.node) }
  claim if succeeds and @is_for(@tree) { are_faithful(@tree.node.tour(), result.edits.splices) }

  @refuse_named_overlap()
  cursors = @edited_lists()
  lists = @read_lists(cursors)
  @refuse_edits_among_children(lists)

  new_lists = @lay_out(lists)
  batch = @with_children(cursors, new_lists)
  batch.apply_splices().tidied(new_lists, @tree.layout.unplaced_trivia(batch.sorted_splices()))
}

// Puts right the spaces of these lists, and the trivia at the positions that the edits `made`.
fn Rewrite.tidied(self, lists: [NewList<K>], made: [Size]) -> Rewrite<K> {
  proved require @tidying is none
  claim identical(result.edits, @edits) and identical(result.breaks, @breaks)
  claim if lists.is_empty() {
    result.tidying is some(tidying) and tidying.spaces.splices.is_empty()
  }

  landed = @find_landed(lists)
  var spacing = @tree.meet_needs(place_needs(landed))
  spacing.space_seams(landed)
  spacing.shift_items(landed)
  sorted = spacing.sorted_splices()
  spaces = Pass.new(@tree.node, sorted)
  spaced = Tree { ..@tree, node: spaces.root }
  loose = landed.filter_map(list => {
    if list.plan.has_loose_ends { spaces.carry(list.position()) } else { none }
  })

  new_spaces = @tree.layout.unplaced_trivia(sorted)
  made_spaces = made.filter_map(position => spaces.carry(try @breaks.carry(position)))
  ends = spaced.settled(loose, new_spaces + made_spaces)
  Rewrite { ..self, tree: Tree { ..@tree, node: ends.root }, tidying: Tidying { spaces, ends } }
}

fn Batch.sorted_splices(self) -> List<Splice<K>> {
  claim is_permutation(result, @splices) and is_in_order(result)
  claim has_overlap(result) == has_overlap(@splices) and are_accounted_for(result)
  claim every splice in result { splice.may_be_in(@tree) }

  @splices.sorted_by(splice => (splice.span.from, splice.span.to, Int(splice.anchor)))
}

// In sorted splices, if any two overlap then so do two neighbors.
fn refuse_overlap<K: Kind>(splices: [Splice<K>]) fails Overlap {
  claim if is_in_order(splices) { fails == has_overlap(splices) }

  for index in 1..splices.size {
    // So far, each splice ends before any later one begins.
    invariant every j in 0..index {
      every i in 0..j { splices[i].span.to <= splices[j].span.from }
    }

    (earlier, later) = (splices[index - 1], splices[index])
    if later.span.from < earlier.span.to {
      fail Overlap {
        first: min(earlier.edit_number, later.edit_number),
        second: max(earlier.edit_number, later.edit_number),
        offset: later.span.start,
      }
    }
  }
}

// Two spans overlap if they share a step, or if one is a slot that's inside the other.
spec fn has_overlap<K: Kind>(splices: [Splice<K>]) -> Bool {
  any j in 0..splices.size {
    any i in 0..j {
      splices[i].span.from < splices[j].span.to and splices[j].span.from < splices[i].span.to
    }
  }
}

spec fn is_in_order<K: Kind>(splices: [Splice<K>]) -> Bool {
  every j in 0..splices.size {
    every i in 0..j {
      (splices[i].span.from, splices[i].span.to) <= (splices[j].span.from, splices[j].span.to)
    }
  }
}
