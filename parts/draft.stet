// A list's new contents, in order, before its spaces and lines are put right.

part of syntax

type Draft<K: Kind> =
  | piece(Piece<K>)
  // Where code or a comment used to be.
  | gone
  // What comes next starts a line, with this indentation.
  | start_line(Text)
  // The same, if anything has come before it on the line that it used to start.
  | keep_line_start(Text)
  // What comes next goes back on the line before, or starts a line if a comment ends that one.
  | rejoin_line(Text)
  // If more comes on this comment's line, it goes on the next, with this indentation.
  | end_comment(Text)
  // The same for a whole line, which gets a break even if it's the file's last.
  | end_line(Text)
  | new_break

type Piece<K: Kind> {
  node: Node<K>,
  part: Part,
  source: Source = :added,
  // Whether it's the first of an item and its comments.
  leads: Bool = false,
  // Whether it's a label of the item before it.
  is_label: Bool = false,
  // Whether it's a separator that has to be the one which is kept.
  is_pinned: Bool = false,
}

// Where a piece comes from. One that's kept has its index among the list's old children.
type Source = kept(Size) | moved(ChildIndex) | added

// The index of one of the batch's old lists, and of a child or an item in that.
type ChildIndex { list: Size, child: Size }
type ItemIndex { list: Size, item: Size }

fn ChildIndex.later_by(self, count: Size) -> ChildIndex {
  ChildIndex { list: @list, child: @child + count }
}

fn Source.follows(self, earlier: Source) -> Bool {
  match earlier {
    :kept(child) => self == :kept(child + 1)
    :moved(from) => self == :moved(from.later_by(1))
    :added => false
  }
}

fn Draft.is_part(self, part: Part) -> Bool { self is :piece(piece) and piece.part == part }

fn Draft.is_label(self) -> Bool { self is :piece(piece) and piece.is_label }

// What a batch's calls ask of one list. Each item's index is the key for what arrives beside it.
type Requests<K: Kind> {
  is_taken: List<Bool>,
  beside: Map<(Size, Side), List<Arrival<K>>> = Map(),
  into_empty: List<Arrival<K>> = [],
}

type Arrival<K: Kind> = new(Node<K>) | moved(ItemIndex)

type Drafter<K: Kind> {
  lists: [OldList<K>],
  is_taken: [Bool],
  line_break: Node<K>,
  spacing: Text,
  drafts: List<Draft<K>> = [],
  // The items that stay, whose headings have to move down past what arrives.
  parted: Set<Size> = Set(),
  // How many of the old pieces have been drafted.
  done: Size = 0,
}

fn draft<K: Kind>(
  lists: [OldList<K>],
  list: OldList<K>,
  requests: Requests<K>,
  line_break: Node<K>,
) -> List<Draft<K>> {
  var drafter = Drafter { lists, is_taken: requests.is_taken, line_break, spacing: list.spacing() }
  if not requests.into_empty.is_empty() {
    if list.frame.style.separator is none or list.pieces.any(piece => piece.part == :bracket) {
      drafter.arrive(list, list.spot_in_empty(), requests.into_empty)
    } else {
      drafter.arrive_bare(list, requests.into_empty)
    }
  }

  for item, is_taken in requests.is_taken {
    for side in Side.all {
      arrivals = requests.beside.get((item, side)) else continue
      drafter.arrive(list, list.spot_beside(item, side, stays: not is_taken), arrivals)
    }
  }

  drafter.copy_until(list, list.pieces.size)
  punctuate(drafter.drafts, list.frame.style.separator, list.ends_in_separator())
}

fn Drafter.copy_until(edit self, list: OldList<K>, end: Size) {
  require @done <= end

  for at in @done..end {
    piece = list.pieces[at]
    if piece.owner is some(item) and @parted.has(item) and at == list.items[item].first {
      @lower_heading(list, item)
    }

    if @is_leaving(list, at) {
      @drop(piece.node)
    } else if piece.part == :line_break
        and list.pieces[..at].find_last_where(other => other.node.width() > 0) is some(last)
        and @is_leaving(list, last)
        and list.pieces[last].node.ends_in_return() {
      @drafts.push(:piece(Piece { node: Node.token(piece.node.kind(), "\r\n"), part: :line_break }))
    } else {
      @keep(list, at)
    }
  }

  @done = end
}

fn Drafter.keep(edit self, list: OldList<K>, at: Size) {
  piece = list.pieces[at]
  leads = piece.owner is some(item) and list.items[item].first == at
  is_label = piece.label_of is some(item) and not @is_taken[item]
  if list.starts_comment_line(at) { @drafts.push(:keep_line_start(list.indentation_at(at))) }
  @drafts.push(:piece(Piece {
    node: piece.node,
    part: piece.part,
    source: :kept(at),
    leads,
    is_label,
    is_pinned: @is_pinned(list, at),
  }))

  if not piece.node.ends_line() and list.ends_line_in_comment(at) {
    @drafts.push(:end_comment(list.indentation_at(at)))
  }
}

fn Drafter.is_leaving(self, list: OldList<K>, at: Size) -> Bool {
  item = list.pieces[at].owner else return false
  @is_taken[item] or (at < list.items[item].first and @parted.has(item))
}

fn Drafter.add_blank(edit self, list: OldList<K>, text: Str) {
  if text.is_empty() { return }
  @drafts.push(:piece(Piece { node: Node.token(list.frame.style.space, text), part: :blank }))
}

// A node may hold the end of its line, which other code could still need.
fn Drafter.drop(edit self, node: Node<K>) {
  if node.width() > 0 { @drafts.push(:gone) }
  if node.ends_line() {
    @drafts.push(:piece(Piece { node: @line_break, part: :line_break }))
  }
}

// A lexer that only looks for "\n" leaves a "\r" at the end of each line comment.
fn Node.ends_in_return(self) -> Bool { @token_text()?.ends_with("\r") else false }

// Leaves one separator after each item but the last, and after the last if the list ends in one.
fn punctuate<K: Kind>(
  drafts: [Draft<K>],
  separator: Node<K>?,
  ends_in_one: Bool,
) -> List<Draft<K>> {
  claim identical(items_in(result), items_in(drafts))
  claim count_of(result, :separator) == match separator {
    none => 0
    some(_) => max(count_of(drafts, :item) - Int(not ends_in_one), 0)
  }

  // Each item has as many separators before it as items, so there's one between each two.
  claim if separator is not none { is_punctuated(result) }

  var punctuated = List<Draft<K>>(), start = 0
  while start < drafts.size {
    // The part that's done has its items in order, and its separators.
    invariant identical(items_in(punctuated), items_in(drafts[..start]))
    invariant start == 0 or start == drafts.size or drafts[start].is_part(:item)
    invariant count_of(punctuated, :item) == count_of(drafts[..start], :item)
    invariant count_of(punctuated, :separator) == match separator {
      none => 0
      some(_) => max(count_of(punctuated, :item) - Int(start == drafts.size and not ends_in_one), 0)
    }

    invariant if separator is not none { is_punctuated(punctuated) }

    next_item = drafts[start + 1..].find_where(next => next.is_part(:item))
    end = if next_item is some(distance) { start + 1 + distance } else { drafts.size }
    is_wanted = drafts[start].is_part(:item) and (next_item is not none or ends_in_one)
    segment = punctuate_item(drafts[start..end], if is_wanted { separator } else { none })
    prove count_of(drafts[start + 1..end], :item) == 0
    prove identical(drafts[start..end], [drafts[start]] + drafts[start + 1..end])
    prove identical(drafts[..end], drafts[..start] + drafts[start..end])
    proof stays_punctuated(punctuated, segment)
    punctuated += segment
    start = end
  }

  punctuated
}

// The drafts go from an item up to the next. Of several separators, a pinned one is kept. Or else
// the last is, since one that begins a line is laid out with the item after it. A new one goes
// right after the item's labels.
fn punctuate_item<K: Kind>(drafts: [Draft<K>], wanted: Node<K>?) -> List<Draft<K>> {
  proved require drafts.size > 0
  claim identical(items_in(result), items_in(drafts))
  claim count_of(result, :item) == count_of(drafts, :item)
  claim count_of(result, :separator) == Int(wanted is not none)
  claim if drafts[0].is_part(:item) { result.size > 0 and result[0].is_part(:item) }

  // No label comes after a new separator.
  claim if not drafts.any(next => next.is_part(:separator)) {
    every at, next in result {
      if next.is_part(:separator) { not result[at + 1..].any(later => later.is_label()) }
    }
  }

  node = wanted else return without_separators(drafts)
  pinned = drafts.find_where(next => next.is_pinned())
  if (pinned else drafts.find_last_where(next => next.is_part(:separator))) is some(kept) {
    return without_separators(drafts[..kept])
      + [drafts[kept]]
      + without_separators(drafts[kept + 1..])
  }

  last_label = drafts.find_last_where(next => next.is_label()) else 0
  item_end = last_label + if drafts.get(last_label + 1) is some(:end_comment(_)) { 2 } else { 1 }
  prove identical(drafts, drafts[..item_end] + drafts[item_end..])
  separator: Draft<K> = :piece(Piece { node, part: :separator })
  without_separators(drafts[..item_end]) + [separator] + without_separators(drafts[item_end..])
}

fn without_separators<K: Kind>(drafts: [Draft<K>]) -> List<Draft<K>> {
  claim identical(items_in(result), items_in(drafts))
  claim count_of(result, :item) == count_of(drafts, :item) and count_of(result, :separator) == 0
  claim if drafts.first()?.is_part(:item) == true { result.first()?.is_part(:item) == true }

  drafts.map(next => if next.is_part(:separator) { Draft<K>.gone } else { next })
}

spec fn items_in<K: Kind>(drafts: [Draft<K>]) -> [Draft<K>] {
  drafts.filter(next => next.is_part(:item))
}

spec fn count_of<K: Kind>(drafts: [Draft<K>], part: Part) -> Int {
  drafts.count(next => next.is_part(part))
}

spec fn is_punctuated<K: Kind>(drafts: [Draft<K>]) -> Bool {
  every at, next in drafts {
    if next.is_part(:item) {
      count_of(drafts[..at], :separator) == count_of(drafts[..at], :item)
    }
  }
}

proof fn stays_punctuated<K: Kind>(done: [Draft<K>], segment: [Draft<K>]) {
  spec first_items = Int(segment.first()?.is_part(:item) == true)
  claim if is_punctuated(done)
      and count_of(done, :separator) == count_of(done, :item)
      and count_of(segment, :item) == first_items {
    is_punctuated(done + segment)
  }
}
