// For the proof that a rewrite's survivors are the positions that its splices keep or move.

part of syntax

// Says whether each splice's nodes have room for their origin, and whether whatever is put back
// has been taken out.
spec fn are_accounted_for<K: Kind>(splices: [Splice<K>]) -> Bool {
  (every splice in splices { splice.fits_origin() }) and every position: Int {
    times_put_back(splices, position) <= times_taken(splices, position)
  }
}

spec fn lose_nothing<K: Kind>(splices: [Splice<K>]) -> Bool {
  every position: Int {
    times_put_back(splices, position) >= times_taken(splices, position)
  }
}

spec fn Splice.fits_origin(self) -> Bool {
  origin = @origin else return true
  has_room(@nodes, origin, @break_at)
}

spec fn has_room<K: Kind>(nodes: [Node<K>], origin: Span, break_at: Size?) -> Bool {
  position = break_at else return origin.to - origin.from <= tour_all(nodes).size
  origin.from <= position <= origin.to and origin.to - origin.from < tour_all(nodes).size
}

spec fn times_taken<K: Kind>(splices: [Splice<K>], position: Int) -> Int {
  splices.count(splice => splice.takes(position))
}

spec fn times_put_back<K: Kind>(splices: [Splice<K>], position: Int) -> Int {
  splices.count(splice => splice.puts_back(position))
}

spec fn times_kept(survivors: [Survivor], position: Int) -> Int {
  survivors.count(survivor => survivor.from <= position < survivor.to)
}

spec fn Survivor.is_in(self, sources: [Int]) -> Bool {
  @new_from + (@to - @from) <= sources.size
    and every at in @new_from..@new_from + (@to - @from) { sources[at] == @from + (at - @new_from) }
}

// Says whether the survivors are in order, hold each position that survives once, and take it to
// where it went.
spec fn are_survivors_of<K: Kind>(survivors: [Survivor], size: Int, splices: [Splice<K>]) -> Bool {
  (every survivor in survivors {
    survivor.from < survivor.to and survivor.is_in(sources(size, splices))
  })
    and (every j in 0..survivors.size {
      every i in 0..j { survivors[i].from <= survivors[j].from }
    })
    and every position: Int {
      times_kept(survivors, position) == if survives(size, splices, position) { 1 } else { 0 }
    }
}

proof fn is_taken_once<K: Kind>(splices: [Splice<K>], limit: Int, position: Int) {
  require are_within(splices, limit)
  claim times_taken(splices, position) <= if 0 <= position < limit { 1 } else { 0 }

  if splices.last() is some(last) {
    is_taken_once(splices[..splices.size - 1], last.span.from, position)
  }
}

proof fn begins_within<K: Kind>(splices: [Splice<K>], limit: Int, count: Int) {
  require are_within(splices, limit), 0 <= count < splices.size
  claim to_of_last(splices[..count]) <= splices[count].span.from

  if count < splices.size - 1 {
    begins_within(splices[..splices.size - 1], splices[splices.size - 1].span.from, count)
  }
}

// A run of siblings makes up all of the tour from its first to its last.
proof fn run_has_no_holes<K: Kind>(cursor: Cursor<K>, start: Int, run: [Cursor<K>]) {
  require run.size > 0, cursor.are_siblings_from(start, run), cursor.above is not none
  decreases run.size

  spec last = run[run.size - 1]
  spec run_tour = tour_all(run.map(each => each.node))
  claim last.position + last.node.steps() == run[0].position + run_tour.size
  claim has_at(cursor.tree.node.tour(), run_tour, run[0].position)

  if run.size > 1 and cursor.above is some(parent) {
    run_has_no_holes(cursor, start, run[..run.size - 1])
    children_adjoin(parent.node, last.index - 1)
    prove identical(
      run.map(each => each.node),
      run[..run.size - 1].map(each => each.node) + [last.node],
    )
  }
}

// Of the survivors that begin by a position, only the last can hold it.
proof fn only_last_holds(survivors: [Survivor], after: Int, position: Size) {
  require every survivor in survivors { survivor.from < survivor.to }
  require every j in 0..survivors.size {
    every i in 0..j { survivors[i].from <= survivors[j].from }
  }

  require every at: Int { times_kept(survivors, at) <= 1 }
  require 0 <= after <= survivors.size
  require after == 0 or survivors[after - 1].from <= position
  require after == survivors.size or position < survivors[after].from
  claim (times_kept(survivors, position) > 0) == (after > 0 and position < survivors[after - 1].to)

  if after > 0 {
    last = survivors[after - 1]
    prove times_kept(survivors, last.from) <= 1
  }
}

proof fn steps_add_up<K: Kind>(nodes: [Node<K>]) {
  claim nodes.sum(node => node.steps()) == tour_all(nodes).size
}

proof fn widths_add_up<K: Kind>(nodes: [Node<K>]) {
  claim nodes.sum(node => node.width()) == printed_all(nodes).size
}

proof fn each_stop_has_source<K: Kind>(tour: [Stop<K>], splices: [Splice<K>], limit: Int) {
  require are_within(splices, limit), limit <= tour.size
  claim spliced_tour_so_far(tour, splices).size == sources_so_far(splices).size

  if splices.last() is some(last) {
    each_stop_has_source(tour, splices[..splices.size - 1], last.span.from)
  }
}

proof fn sources_are_alike<K: Kind>(tour: [Stop<K>], splices: [Splice<K>], limit: Int) {
  require are_within(splices, limit), limit <= tour.size, are_faithful(tour, splices)
  claim come_from(spliced_tour_so_far(tour, splices), tour, sources_so_far(splices))

  if splices.last() is some(last) {
    sources_are_alike(tour, splices[..splices.size - 1], last.span.from)
  }
}

spec fn come_from<K: Kind>(new_tour: [Stop<K>], tour: [Stop<K>], origins: [Int]) -> Bool {
  new_tour.size == origins.size and every at, source in origins {
    source < 0 or (source < tour.size and are_alike(tour[source], new_tour[at]))
  }
}
