// The result of a batch, which carries pointers from the old tree to the new one.

part of syntax

pub type Rewrite<K: Kind> {
  pub readonly tree: Tree<K>,
  old_fingerprint: u64,
  // The passes of apply.stet, in order. Most batches need none of the tidying.
  edits: Pass<K>,
  breaks: Pass<K>,
  tidying: Tidying<K>?,
}
  claim @old_fingerprint == @edits.old_root.green.fingerprint
  claim identical(@breaks.old_root, @edits.root)
  claim match @tidying {
    none => identical(@tree.node, @breaks.root)
    some(tidying) => identical(tidying.spaces.old_root, @breaks.root)
      and identical(@tree.node, tidying.regrouping.root)
  }
  claim every splice in @breaks.splices { splice.only_adds_break() }

fn Rewrite.new(
  old_tree: Tree<K>,
  take edits: Pass<K>,
  take breaks: Pass<K>,
  take tidying: Tidying<K>?,
) -> Rewrite<K> {
  proved require identical(edits.old_root, old_tree.node) and identical(breaks.old_root, edits.root)
  proved require every splice in breaks.splices { splice.only_adds_break() }
  proved require if tidying is some(passes) { identical(passes.spaces.old_root, breaks.root) }

  tree = old_tree.with_root(tidying?.regrouping.root else breaks.root)
  Rewrite { tree, old_fingerprint: old_tree.fingerprint(), edits, breaks, tidying }
}

// Lines are ended, indented and shifted, and words are parted. Then trivia is regrouped.
type Tidying<K: Kind> { spaces: Pass<K>, regrouping: Pass<K> }
  claim identical(@regrouping.old_root, @spaces.root)
  claim every splice in @spaces.splices { splice.only_puts_spaces() }
  claim @regrouping.only_regroups()

// Says whether a pass keeps the text and every node, and at most changes which branches hold
// trivia.
spec fn Pass.only_regroups(self) -> Bool {
  @root.printed() == @old_root.printed()
    and identical(without_trivia(@root.tour()), without_trivia(@old_root.tour()))
    and are_faithful(@old_root.tour(), @splices)
    and lose_nothing(@splices)
}

spec fn Splice.only_puts_spaces(self) -> Bool {
  @origin is none and every node in @nodes { node.role() == :space }
}

// What one list of splices made of a tree.
type Pass<K: Kind> {
  root: Node<K>,
  // In order of `from`. A position that none of these has is gone.
  survivors: List<Survivor>,
  // What was applied, and to what.
  old_root: ProofOnly<Node<K>>,
  splices: ProofOnly<List<Splice<K>>>,
}
  // The splices' ranges are replaced, and all the text, kinds and shape outside them are kept.
  claim @root.printed() == spliced(@old_root.printed(), @splices)
  claim identical(@root.tour(), spliced_tour(@old_root.tour(), @splices))
  claim are_within(@splices, @old_root.tour().size)
  claim are_survivors_of(@survivors, @old_root.tour().size, @splices)

// A range of the old tour that's still there, and where it begins on the new one.
type Survivor { from: Size, to: Size, new_from: Size }

// The splices have to be in order, and not overlap.
fn Pass.new(old_root: Node<K>, splices: [Splice<K>]) -> Pass<K> {
  proved require are_accounted_for(splices)
  claim identical(result.old_root, old_root) and identical(result.splices, splices)

  Pass {
    root: rebuild(old_root, splices),
    survivors: find_survivors(old_root, splices),
    old_root: proof_only(old_root),
    splices: proof_only(copy splices),
  }
}

// Turns a pointer for the old tree into one for the new tree. Returns none if its node was removed
// or replaced, or was inside one that was.
pub fn Rewrite.carry(self, pointer: Pointer) -> Pointer? fails WrongTree {
  spec old_tour = @edits.old_root.tour()
  claim fails == (pointer.fingerprint != @edits.old_root.green.fingerprint)
  claim if succeeds and result is not none {
    survives(old_tour.size, @edits.splices, pointer.position)
  }

  // After calls on items, a space can also be taken out as the lines are put right.
  claim if succeeds
      and result is none
      and survives(old_tour.size, @edits.splices, pointer.position) {
    @tidying is some(tidying) and not tidying.spaces.splices.is_empty()
  }

  // It goes to where its own node went, and never to a twin.
  claim if succeeds and result is some(carried) {
    carried.fingerprint == @tree.node.green.fingerprint
      and @untidied(carried.position) is some(untidied)
      and @breaks.source_of(untidied) is some(edited)
      and @edits.source_of(edited) == pointer.position
  }

  // The new tree has a node of the same kind there.
  claim if succeeds and result is some(carried) and are_faithful(old_tour, @edits.splices) {
    are_alike(old_tour[pointer.position], @tree.node.tour()[carried.position])
  }

  if pointer.fingerprint != @old_fingerprint { fail WrongTree {} }

  var position = try @breaks.carry(try @edits.carry(pointer.position))
  if @tidying is some(tidying) { position = try tidying.carry(position) }
  Pointer { fingerprint: @tree.fingerprint(), position }
}

fn Tidying.carry(self, position: Size) -> Size? {
  claim if @spaces.splices.is_empty() and position < @spaces.old_root.tour().size {
    result is not none
  }

  claim if result is some(carried) {
    @source_of(carried) == position
      and are_alike(@spaces.old_root.tour()[position], @regrouping.root.tour()[carried])
  }

  spaced = try @spaces.carry(position)
  prove times_put_back(@regrouping.splices, spaced) >= times_taken(@regrouping.splices, spaced)
  @regrouping.carry(spaced)
}

spec fn Tidying.source_of(self, position: Int) -> Int? {
  @spaces.source_of(try @regrouping.source_of(position))
}

spec fn Rewrite.untidied(self, position: Int) -> Int? {
  if @tidying is some(tidying) { tidying.source_of(position) } else { position }
}

fn Pass.carry(self, position: Size) -> Size? {
  spec size = @old_root.tour().size
  claim (result is not none) == survives(size, @splices, position)
  claim if result is some(carried) {
    @source_of(carried) == position and carried < @root.tour().size
  }

  claim if result is some(carried) and are_faithful(@old_root.tour(), @splices) {
    are_alike(@old_root.tour()[position], @root.tour()[carried])
  }

  after = @survivors.partition_point(survivor => survivor.from <= position)
  proof only_last_holds(@survivors, after, position)
  survivor = try @survivors.get(after - 1)
  if position >= survivor.to { return none }
  proof each_stop_has_source(@old_root.tour(), @splices, size)
  prove if are_faithful(@old_root.tour(), @splices) {
    come_from(@root.tour(), @old_root.tour(), sources(size, @splices))
  } by {
    sources_are_alike(@old_root.tour(), @splices, size)
  }

  survivor.new_from + (position - survivor.from)
}

// Leaves out those that are gone.
fn Pass.carry_all(self, positions: [Size]) -> List<Size> {
  positions.filter_map(position => @carry(position))
}

spec fn Pass.source_of(self, position: Int) -> Int? {
  sources(@old_root.tour().size, @splices).get(position)
}

// The splices have to be in order, and not overlap.
fn find_survivors<K: Kind>(root: Node<K>, splices: [Splice<K>]) -> List<Survivor> {
  proved require are_within(splices, root.tour().size) and are_accounted_for(splices)
  claim are_survivors_of(result, root.tour().size, splices)

  var survivors = List<Survivor>(), from = 0, new_from = 0
  for index, splice in splices {
    spec done = splices[..index]

    invariant from == to_of_last(done) and new_from == sources_so_far(done).size
    invariant every survivor in survivors { survivor.is_in(sources_so_far(done)) }
    invariant every at: Int {
      times_kept(survivors, at) + times_taken(done, at)
        == Int(0 <= at < from) + times_put_back(done, at)
    }

    proof begins_within(splices, root.tour().size, index)
    proof steps_add_up(splice.nodes)
    survivors.push(Survivor { from, to: splice.span.from, new_from })
    new_from += splice.span.from - from
    from = splice.span.to

    if splice.origin is some(origin) {
      survivors.push(Survivor { from: origin.from, to: splice.break_at else origin.to, new_from })
      if splice.break_at is some(cut) {
        after_break = new_from + (cut - origin.from) + 1
        survivors.push(Survivor { from: cut, to: origin.to, new_from: after_break })
      }
    }

    new_from += splice.nodes.sum(node => node.steps())
  }

  survivors.push(Survivor { from, to: root.steps(), new_from })
  prove every survivor in survivors { survivor.is_in(sources(root.tour().size, splices)) }
  prove every at: Int {
    times_kept(survivors, at) == Int(survives(root.tour().size, splices, at))
  } by {
    is_taken_once(splices, root.tour().size, at)
  }

  survivors.retain(survivor => survivor.from < survivor.to)
  survivors.sort_by_int(survivor => survivor.from)
  survivors
}
