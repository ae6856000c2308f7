// The result of a batch, which carries pointers from the old tree to the new one.

part of syntax

pub type Rewrite<K: Kind> {
  pub readonly tree: Tree<K>,
  old_fingerprint: u64,
  // In order of `from`. A position that none of these has is gone.
  survivors: List<Survivor>,
  // What was applied, and to what.
  old_root: ProofOnly<Node<K>>,
  splices: ProofOnly<List<Splice<K>>>,
}
  // The splices' ranges are replaced, and all the text, kinds and shape outside them are kept.
  claim @tree.node.printed() == spliced(@old_root.printed(), @splices)
  claim identical(@tree.node.tour(), spliced_tour(@old_root.tour(), @splices))
  claim @old_fingerprint == @old_root.green.fingerprint
  claim are_within(@splices, @old_root.tour().size)
  claim are_survivors_of(@survivors, @old_root.tour().size, @splices)

// A range of the old tour that's still there, and where it begins on the new one.
type Survivor { from: Size, to: Size, new_from: Size }

// Turns a pointer for the old tree into one for the new tree. Returns none if its node was removed
// or replaced, or was inside one that was.
pub fn Rewrite.carry(self, pointer: Pointer) -> Pointer? fails WrongTree {
  spec size = @old_root.tour().size
  claim fails == (pointer.fingerprint != @old_root.green.fingerprint)
  claim if succeeds {
    (result is not none) == survives(size, @splices, pointer.position)
  }

  // It goes to where its own node went, and never to a twin.
  claim if succeeds and result is some(carried) {
    carried.fingerprint == @tree.node.green.fingerprint
      and sources(size, @splices).get(carried.position) == pointer.position
  }

  // The new tree has a node of the same kind there.
  claim if succeeds and result is some(carried) and are_faithful(@old_root.tour(), @splices) {
    are_alike(@old_root.tour()[pointer.position], @tree.node.tour()[carried.position])
  }

  if pointer.fingerprint != @old_fingerprint { fail WrongTree {} }

  after = @survivors.partition_point(survivor => survivor.from <= pointer.position)
  proof only_last_holds(@survivors, after, pointer.position)
  survivor = try @survivors.get(after - 1)
  if pointer.position >= survivor.to { return none }
  position = survivor.new_from + (pointer.position - survivor.from)
  prove if are_faithful(@old_root.tour(), @splices) {
    come_from(@tree.node.tour(), @old_root.tour(), sources(size, @splices))
  } by {
    sources_are_alike(@old_root.tour(), @splices, size)
  }

  Pointer { fingerprint: @tree.fingerprint(), position }
}

// The splices have to be in order, and not overlap.
fn find_survivors<K: Kind>(root: Node<K>, splices: [Splice<K>]) -> List<Survivor> {
  proved require are_within(splices, root.tour().size) and are_accounted_for(splices)
  claim are_survivors_of(result, root.tour().size, splices)

  var survivors = List<Survivor>(), from = 0, new_from = 0
  for index, splice in splices {
    spec done = splices[..index]

    invariant from == to_of_last(done) and new_from == sources_so_far(done).size
    invariant every survivor in survivors { survivor.is_in(sources_so_far(done)) }
    invariant every at: Int {
      times_kept(survivors, at) + times_taken(done, at)
        == Int(0 <= at < from) + times_put_back(done, at)
    }

    proof begins_within(splices, root.tour().size, index)
    proof steps_add_up(splice.nodes)
    survivors.push(Survivor { from, to: splice.span.from, new_from })
    new_from += splice.span.from - from
    from = splice.span.to

    if splice.origin is some(origin) {
      survivors.push(Survivor { from: origin.from, to: splice.break_at else origin.to, new_from })
      if splice.break_at is some(cut) {
        after_break = new_from + (cut - origin.from) + 1
        survivors.push(Survivor { from: cut, to: origin.to, new_from: after_break })
      }
    }

    new_from += splice.nodes.sum(node => node.steps())
  }

  survivors.push(Survivor { from, to: root.steps(), new_from })
  prove every survivor in survivors { survivor.is_in(sources(root.tour().size, splices)) }
  prove every at: Int {
    times_kept(survivors, at) == Int(survives(root.tour().size, splices, at))
  } by {
    is_taken_once(splices, root.tour().size, at)
  }

  survivors.retain(survivor => survivor.from < survivor.to)
  survivors.sort_by_int(survivor => survivor.from)
  survivors
}
