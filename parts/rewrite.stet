// The result of a batch, which carries pointers from the old tree to the new one.

part of syntax

pub type Rewrite<K: Kind> {
  pub readonly tree: Tree<K>,
  old_fingerprint: u64,
  // In order of `from`. A position that none of these has is gone.
  survivors: List<Survivor>,
  // What was applied, and to what.
  old_root: ProofOnly<Node<K>>,
  splices: ProofOnly<List<Splice<K>>>,
}
  // The splices' ranges are replaced, and all the text, kinds and shape outside them are kept.
  claim @tree.node.printed() == spliced(@old_root.printed(), @splices)
  claim identical(@tree.node.tour(), spliced_tour(@old_root.tour(), @splices))

// A range of the old tour that's still there, and where it begins on the new one.
type Survivor { from: Size, to: Size, new_from: Size }

// Turns a pointer for the old tree into one for the new tree. Returns none if its node was removed
// or replaced, or was inside one that was.
pub fn Rewrite.carry(self, pointer: Pointer) -> Pointer? fails WrongTree {
  if pointer.fingerprint != @old_fingerprint { fail WrongTree {} }

  after = @survivors.partition_point(survivor => survivor.from <= pointer.position)
  survivor = try @survivors.get(after - 1)
  if pointer.position >= survivor.to { return none }
  position = survivor.new_from + (pointer.position - survivor.from)
  Pointer { fingerprint: @tree.fingerprint(), position }
}

// The splices have to be in order, and not overlap.
fn find_survivors<K: Kind>(root: Node<K>, splices: [Splice<K>]) -> List<Survivor> {
  var survivors = List<Survivor>(), from = 0, new_from = 0
  for splice in splices {
    survivors.push(Survivor { from, to: splice.span.from, new_from })
    new_from += splice.span.from - from
    from = splice.span.to

    if splice.origin is some(origin) {
      survivors.push(Survivor { from: origin.from, to: origin.to, new_from })
    }

    new_from += splice.nodes.sum(node => node.steps())
  }

  survivors.push(Survivor { from, to: root.steps(), new_from })
  survivors.retain(survivor => survivor.from < survivor.to)
  survivors.sort_by_int(survivor => survivor.from)
  survivors
}
