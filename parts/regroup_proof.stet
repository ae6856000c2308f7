// For the proof that regrouping leaves all of the code in its branches.

part of syntax

spec fn Cursor.has_only_trivia(self, start: Int, end: Int) -> Bool {
  every at, child in @node.entries() { not start <= at < end or child.node.is_trivia() }
}

spec fn Batch.only_edits_trivia(self) -> Bool {
  every splice in @splices { splice.only_edits_trivia(@tree.node.tour()) }
}

// Says whether all that a splice takes out of this tour, and all that it puts in, is trivia.
spec fn Splice.only_edits_trivia(self, tour: [Stop<K>]) -> Bool {
  without_trivia(between(tour, @span.from, @span.to)).is_empty()
    and without_trivia(tour_all(@nodes)).is_empty()
}

proof fn code_stays<K: Kind>(tour: [Stop<K>], splices: [Splice<K>]) {
  require are_within(splices, tour.size)
  require every splice in splices { splice.only_edits_trivia(tour) }
  claim identical(without_trivia(spliced_tour(tour, splices)), without_trivia(tour))

  code_stays_so_far(tour, splices, tour.size)
  prove identical(tour, tour[..to_of_last(splices)] + tour[to_of_last(splices)..])
}

proof fn code_stays_so_far<K: Kind>(tour: [Stop<K>], splices: [Splice<K>], limit: Int) {
  require are_within(splices, limit), limit <= tour.size
  require every splice in splices { splice.only_edits_trivia(tour) }
  claim identical(
    without_trivia(spliced_tour_so_far(tour, splices)),
    without_trivia(between(tour, 0, to_of_last(splices))),
  )

  if splices.last() is some(last) {
    earlier = splices[..splices.size - 1]
    code_stays_so_far(tour, earlier, last.span.from)
    prove identical(
      tour[..last.span.to],
      tour[..to_of_last(earlier)]
        + tour[to_of_last(earlier)..last.span.from]
        + tour[last.span.from..last.span.to],
    )
  }
}

proof fn trivia_has_no_code<K: Kind>(nodes: [Node<K>]) {
  claim if nodes.all(node => node.is_trivia()) { without_trivia(tour_all(nodes)).is_empty() }

  if nodes.last() is some(last) { trivia_has_no_code(nodes[..nodes.size - 1]) }
}
