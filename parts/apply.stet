// The steps that take a batch to its new tree.
//
//   1. Calls on items become splices, as the other edits already are (lay_out.stet).
//   2. The splices are made (rebuild.stet).
//   3. Lines that would run together are given breaks (added_break.stet).
//   4. The edited lists get the spaces that depend on the text around them (needs.stet, seam.stet
//      and shift.stet).
//   5. Trivia at the edges of lists is regrouped into the branches where it belongs (regroup.stet).
//
// Each step from the second on is a Pass over the tree that the one before it gave, since it has to
// read that text. A pointer is carried through the passes in turn.

part of syntax

// Makes a new tree with all of the edits, or fails if any two overlap. The new tree shares every
// node with the old one, except for those on the paths from the edits to the root. Two calls on
// items overlap as item_overlap.stet says.
pub fn Batch.apply(self) -> Rewrite<K> fails Overlap {
  claim if @item_edits.is_empty() { fails == has_overlap(@splices) }
  claim if succeeds and @item_edits.is_empty() {
    identical(result.edits.old_root, @tree.node)
      and identical(result.edits.splices, @sorted_splices())
      and are_paid_by(@owed_breaks(@sorted_splices()), @sorted_splices(), result.breaks.splices)
      and if result.tidying is some(tidying) {
        tidying.spaces.splices.is_empty() and @splices.any(splice => splice.may_misplace())
      } else {
        true
      }
  }

  // Whatever is put in, all the code stays in the branches that the edits and their breaks gave it.
  claim if succeeds and @item_edits.is_empty() {
    identical(without_trivia(result.tree.node.tour()), without_trivia(result.breaks.root.tour()))
  }

  claim if succeeds { identical(result.edits.old_root, @tree.node) }
  claim if succeeds { identical(result.tree.layout.rule, @tree.layout.rule) }
  claim if succeeds and @is_for(@tree) { are_faithful(@tree.node.tour(), result.edits.splices) }

  if @item_edits.is_empty() { return @apply_splices([]) }

  @refuse_named_overlap()
  cursors = @edited_lists()
  old_lists = @read_lists(cursors)
  @refuse_edits_among_children(old_lists)
  new_lists = @lay_out(old_lists)
  @with_children(cursors, new_lists).apply_splices(new_lists)
}

// Takes steps 2 to 5. `lists` are those that step 1 laid out.
fn Batch.apply_splices(self, lists: [NewList<K>]) -> Rewrite<K> fails Overlap {
  claim fails == has_overlap(@splices)
  claim if succeeds {
    identical(result.edits.old_root, @tree.node)
      and identical(result.tree.layout, @tree.layout)
      and identical(result.edits.splices, @sorted_splices())
      and are_paid_by(@owed_breaks(@sorted_splices()), @sorted_splices(), result.breaks.splices)
  }

  claim if succeeds and lists.is_empty() and result.tidying is some(tidying) {
    tidying.spaces.splices.is_empty() and @splices.any(splice => splice.may_misplace())
  }

  claim if succeeds and @is_for(@tree) { are_faithful(@tree.node.tour(), result.edits.splices) }

  sorted = @sorted_splices()
  refuse_overlap(sorted)
  edits = Pass.new(@tree.node, sorted)

  edited = @tree.with_root(edits.root)
  breaks = Pass.new(edits.root, @tree.place_breaks(sorted, @owed_breaks(sorted), edited))

  unplaced = @tree.layout.unplaced_trivia(sorted)
  if lists.is_empty() and unplaced.is_empty() { return Rewrite.new(@tree, edits, breaks, none) }

  landed = find_landed(lists, edited, edits, breaks)
  spacing = @tree.with_root(breaks.root).spacing_for(landed)
  spaces = Pass.new(breaks.root, spacing)

  ends = landed.filter(list => list.plan.regroups_ends).map(list => list.position())
  regrouping = @tree.with_root(spaces.root).regroup(
    spaces.carry_all(ends),
    spaces.carry_all(breaks.carry_all(unplaced)) + @tree.layout.unplaced_trivia(spacing),
  )

  Rewrite.new(@tree, edits, breaks, Tidying { spaces, regrouping })
}

// Returns the splices of step 4, in order. Lines are started first, since a break also parts words.
fn Tree.spacing_for(self, lists: [LandedList<K>]) -> List<Splice<K>> {
  claim are_accounted_for(result) and every splice in result { splice.only_puts_spaces() }
  claim if lists.is_empty() { result.is_empty() }

  if lists.is_empty() { return [] }

  var batch = @meet_needs(place_needs(lists))
  batch.space_seams(lists)
  batch.shift_items(lists)
  batch.sorted_splices()
}

fn Batch.sorted_splices(self) -> List<Splice<K>> {
  claim is_permutation(result, @splices) and is_in_order(result)
  claim has_overlap(result) == has_overlap(@splices) and are_accounted_for(result)
  claim every splice in result { splice.may_be_in(@tree) }

  @splices.sorted_by(splice => (splice.span.from, splice.span.to, Int(splice.anchor)))
}

// In sorted splices, if any two overlap then so do two neighbors.
fn refuse_overlap<K: Kind>(splices: [Splice<K>]) fails Overlap {
  claim if is_in_order(splices) { fails == has_overlap(splices) }

  for index in 1..splices.size {
    // So far, each splice ends before any later one begins.
    invariant every j in 0..index {
      every i in 0..j { splices[i].span.to <= splices[j].span.from }
    }

    (earlier, later) = (splices[index - 1], splices[index])
    if later.span.from < earlier.span.to {
      fail Overlap {
        first: min(earlier.edit_number, later.edit_number),
        second: max(earlier.edit_number, later.edit_number),
        offset: later.span.start,
      }
    }
  }
}

// Two spans overlap if they share a step, or if one is a slot that's inside the other.
spec fn has_overlap<K: Kind>(splices: [Splice<K>]) -> Bool {
  any j in 0..splices.size {
    any i in 0..j {
      splices[i].span.from < splices[j].span.to and splices[j].span.from < splices[i].span.to
    }
  }
}

spec fn is_in_order<K: Kind>(splices: [Splice<K>]) -> Bool {
  every j in 0..splices.size {
    every i in 0..j {
      (splices[i].span.from, splices[i].span.to) <= (splices[j].span.from, splices[j].span.to)
    }
  }
}
