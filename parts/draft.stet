// A list's new contents, in order, before its spaces and lines are put right.

part of syntax

type Draft<K: Kind> =
  | piece(Piece<K>)
  // Where code or a comment used to be.
  | gone

type Piece<K: Kind> {
  node: Node<K>,
  part: Part,
  source: Source = :added,
  // Whether it's the first of an item and its comments.
  leads: Bool = false,
}

// Where a piece comes from. One that's kept has its index among the list's old children.
type Source = kept(Size) | added

fn Draft.is_part(self, part: Part) -> Bool { self is :piece(piece) and piece.part == part }

// What a batch's calls ask of one item of a list.
type Request { is_taken: Bool = false }

type Drafter<K: Kind> { line_break: Node<K>, drafts: List<Draft<K>> = [] }

fn draft<K: Kind>(list: OldList<K>, requests: [Request], line_break: Node<K>) -> List<Draft<K>> {
  var drafter = Drafter { line_break }
  for at, piece in list.pieces {
    if piece.owner is some(item) and requests[item].is_taken {
      drafter.drop(piece.node)
    } else {
      drafter.keep(list, at)
    }
  }

  punctuate(drafter.drafts, list.ends_in_separator())
}

fn Drafter.keep(edit self, list: OldList<K>, at: Size) {
  piece = list.pieces[at]
  source: Source = if piece.child is some(child) { :kept(child) } else { :added }
  leads = piece.owner is some(item) and list.items[item].first == at
  @drafts.push(:piece(Piece { node: piece.node, part: piece.part, source, leads }))
}

// A node may hold the end of its line, or just the "\r" of it, which other code could still need.
fn Drafter.drop(edit self, node: Node<K>) {
  if node.width() > 0 { @drafts.push(:gone) }
  if node.ends_line() {
    @drafts.push(:piece(Piece { node: @line_break, part: :line_break }))
  } else if node.ends_in_return() {
    @drafts.push(:piece(Piece { node: Node.token(@line_break.kind(), "\r"), part: :blank }))
  }
}

// A lexer that only looks for "\n" leaves a "\r" at the end of each line comment.
fn Node.ends_in_return(self) -> Bool { @token_text()?.ends_with("\r") else false }

// Leaves one separator after each item but the last, and after the last if the list ends in one.
fn punctuate<K: Kind>(drafts: [Draft<K>], ends_in_one: Bool) -> List<Draft<K>> {
  var punctuated = List<Draft<K>>(), start = 0
  while start < drafts.size {
    next_item = drafts[start + 1..].find_where(next => next.is_part(:item))
    end = if next_item is some(distance) { start + 1 + distance } else { drafts.size }
    is_wanted = drafts[start].is_part(:item) and (next_item is not none or ends_in_one)
    punctuate_item(edit punctuated, drafts[start..end], is_wanted)
    start = end
  }

  punctuated
}

// The drafts go from an item up to the next. Of several separators the last is kept, since one that
// begins a line is laid out with the item after it.
fn punctuate_item<K: Kind>(edit out: List<Draft<K>>, drafts: [Draft<K>], is_wanted: Bool) {
  last = drafts.find_last_where(next => next.is_part(:separator))
  for at, next in drafts {
    is_spare = next.is_part(:separator) and not (is_wanted and last == at)
    out.push(if is_spare { :gone } else { next })
  }
}
