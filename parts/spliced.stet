// What the claims say that splices do. These definitions are never compiled.

part of syntax

// What the splices would do to plain text: each one's bytes are replaced, and the rest are kept.
spec fn spliced<K: Kind>(text: [u8], splices: [Splice<K>]) -> [u8] {
  spliced_so_far(text, splices) + between(text, end_of_last(splices), text.size)
}

spec fn spliced_so_far<K: Kind>(text: [u8], splices: [Splice<K>]) -> [u8] {
  last = splices.last() else return []
  earlier = splices[..splices.size - 1]
  kept = between(text, end_of_last(earlier), last.span.start)
  spliced_so_far(text, earlier) + kept + printed_all(last.nodes)
}

spec fn end_of_last<K: Kind>(splices: [Splice<K>]) -> Int { splices.last()?.span.end else 0 }

spec fn between<T: Exact>(items: [T], start: Int, end: Int) -> [T] {
  if 0 <= start <= end <= items.size { items[start..end] } else { [] }
}

// What the splices would do to a tour, in the same way.
spec fn spliced_tour<K: Kind>(tour: [Stop<K>], splices: [Splice<K>]) -> [Stop<K>] {
  spliced_tour_so_far(tour, splices) + between(tour, to_of_last(splices), tour.size)
}

spec fn spliced_tour_so_far<K: Kind>(tour: [Stop<K>], splices: [Splice<K>]) -> [Stop<K>] {
  last = splices.last() else return []
  earlier = splices[..splices.size - 1]
  kept = between(tour, to_of_last(earlier), last.span.from)
  spliced_tour_so_far(tour, earlier) + kept + tour_all(last.nodes)
}

spec fn to_of_last<K: Kind>(splices: [Splice<K>]) -> Int { splices.last()?.span.to else 0 }

// Says whether each splice ends before the next begins, and the last by position `limit`.
spec fn are_within<K: Kind>(splices: [Splice<K>], limit: Int) -> Bool {
  last = splices.last() else return limit >= 0
  last.span.to <= limit and are_within(splices[..splices.size - 1], last.span.from)
}

// What the splices would do to a list of the old tour's positions. So for each position on the new
// tour, this has the one that it came from, or -1 if it's new.
spec fn sources<K: Kind>(size: Int, splices: [Splice<K>]) -> [Int] {
  sources_so_far(splices) + range_list(to_of_last(splices), size)
}

spec fn sources_so_far<K: Kind>(splices: [Splice<K>]) -> [Int] {
  last = splices.last() else return []
  earlier = splices[..splices.size - 1]
  sources_so_far(earlier) + range_list(to_of_last(earlier), last.span.from) + last.sources()
}

spec fn Splice.sources(self) -> [Int] {
  range_list(0, tour_all(@nodes).size).map(at => @source_of(at))
}

spec fn Splice.source_of(self, step: Int) -> Int {
  origin = @origin else return -1
  position = origin.from + step
  if position < (@break_at else origin.to) { return position }
  if @break_at is some(cut) and cut < position <= origin.to { position - 1 } else { -1 }
}

// Says whether a position of the old tour is left alone, moved or renamed.
spec fn survives<K: Kind>(size: Int, splices: [Splice<K>], position: Int) -> Bool {
  0 <= position < size
    and (not splices.any(splice => splice.takes(position))
      or splices.any(splice => splice.puts_back(position)))
}

spec fn Splice.takes(self, position: Int) -> Bool { @span.from <= position < @span.to }

spec fn Splice.puts_back(self, position: Int) -> Bool {
  @origin is some(origin) and origin.from <= position < origin.to
}
