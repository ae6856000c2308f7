// For the proof that what a rebuilder has built, and what's ahead of it, make up the right tour.

part of syntax

spec fn Rebuilder.tour_so_far(self) -> [Stop<K>] { tour_built(@built, @entered) }

spec fn are_nested<K: Kind>(entered: [Entered<K>], ahead_size: Int, built_size: Int) -> Bool {
  every j in 0..entered.size {
    entered[j].ahead_size <= ahead_size
      and entered[j].built_size <= built_size
      and every i in 0..j {
        entered[i].ahead_size <= entered[j].ahead_size
          and entered[i].built_size <= entered[j].built_size
      }
  }
}

spec fn tour_ahead<K: Kind>(ahead: [Node<K>], entered: [Entered<K>]) -> [Stop<K>] {
  decreases entered.size

  branch = entered.last() else return tour_stack(ahead)
  if branch.ahead_size > ahead.size { return [] }
  outside = tour_ahead(ahead[..branch.ahead_size], entered[..entered.size - 1])
  tour_stack(ahead[branch.ahead_size..]) + [:leave] + outside
}

spec fn tour_built<K: Kind>(built: [Node<K>], entered: [Entered<K>]) -> [Stop<K>] {
  decreases entered.size

  branch = entered.last() else return tour_all(built)
  if branch.built_size > built.size { return [] }
  outside = tour_built(built[..branch.built_size], entered[..entered.size - 1])
  outside + [:enter(branch.kind)] + tour_all(built[branch.built_size..])
}

proof fn built_grows<K: Kind>(built: [Node<K>], entered: [Entered<K>], nodes: [Node<K>]) {
  require (entered.last()?.built_size else 0) <= built.size
  claim identical(tour_built(built + nodes, entered), tour_built(built, entered) + tour_all(nodes))

  if entered.last() is some(branch) {
    prove identical((built + nodes)[branch.built_size..], built[branch.built_size..] + nodes)
  }
}

proof fn top_is_next<K: Kind>(ahead: [Node<K>], entered: [Entered<K>]) {
  claim if (entered.last()?.ahead_size else 0) < ahead.size {
    identical(
      tour_ahead(ahead, entered),
      ahead[ahead.size - 1].tour() + tour_ahead(ahead[..ahead.size - 1], entered),
    )
  }
}
