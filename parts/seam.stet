// When the calls on items put a space between two pieces of code. There are two rules.
//
// An empty list with no brackets has no spacing to copy, so its first items are set off from the
// code around them, unless that's punctuation that usually touches. So `-;` becomes `- -b;`.
//
// Anywhere else the old spacing is trusted, and only words that have been brought together are
// parted. So removing `(a)` from `-(a), -b;` gives `--b;`. One of the words may be outside the
// list, or come from another edit, so they're read in the tree that the edits give.

part of syntax

const openers_and_spaces = ascii_set(" \t\r\n([\{<")
const closers_and_spaces = ascii_set(" \t\r\n)]}>,;:")

// The first rule, for an empty list at this offset. The search sets out from this node.
fn Cursor.needs_space_before_list(self, offset: Size) -> Bool {
  @byte_at(offset - 1) is some(byte) and not openers_and_spaces.has(byte)
}

fn Cursor.needs_space_after_list(self, offset: Size) -> Bool {
  @byte_at(offset) is some(byte) and not closers_and_spaces.has(byte)
}

// A place among a list's new children that may need a space, by the second rule.
type Seam {
  // How many of the children come before it.
  index: Size,
  // Whether it's on a side of a new separator that has a word character there.
  is_always_spaced: Bool,
}

fn is_word_byte(byte: u8) -> Bool {
  byte is 'a'..='z' | 'A'..='Z' | '0'..='9' | '_' | 0x80..=0xff
}

// Leaves out the places where both sides were already neighbors.
fn find_seams<K: Kind>(lists: [OldList<K>], list: OldList<K>, pieces: [Piece<K>]) -> List<Seam> {
  var seams = List<Seam>(), old_end: Size? = list.cursor.start
  for index in 0..=pieces.size {
    (earlier, later) = (pieces.get(index - 1), pieces.get(index))
    (ends_word, starts_word) = (earlier?.has_word_on(:after), later?.has_word_on(:before))
    old_start = if later is some(piece) { piece.old_start(lists, list) } else { list.cursor.end() }
    is_always_spaced = (ends_word == true and earlier?.is_new_separator() == true)
      or (starts_word == true and later?.is_new_separator() == true)
    is_new = old_start is none or old_start != old_end
    if is_always_spaced or (is_new and ends_word != false and starts_word != false) {
      seams.push(Seam { index, is_always_spaced })
    }

    old_end = old_start.map(start => Size(start + (later?.node.width() else 0)))
  }

  seams
}

// Returns none for an item, which another edit may change, and for a piece with no text.
fn Piece.has_word_on(self, side: Side) -> Bool? {
  if @part == :item { return none }

  text = try @node.token_text()
  is_word_byte(try text.get(if side == :before { 0 } else { text.size - 1 }))
}

fn Piece.is_new_separator(self) -> Bool { @part == :separator and @source == :added }

fn Piece.old_start(self, lists: [OldList<K>], list: OldList<K>) -> Size? {
  match @source {
    :kept(child) => list.cursor.span_of_children(child, child).start
    :moved(from) => lists[from.list].cursor.span_of_children(from.child, from.child).start
    :added => none
  }
}

// Adds the spaces that these lists' seams need. The batch already has the breaks that their lines
// need.
fn Batch.space_seams(edit self, lists: [LandedList<K>]) {
  claim if (old self).only_puts_spaces() { @only_puts_spaces() }

  // Nested lists can have any number of seams at one offset.
  var spaced = Set.of(@splices.map(splice => splice.span.start)), seen = Set<(Size, Bool)>()
  var near = @tree.root()
  for list in lists {
    for seam in list.plan.seams {
      position = list.position_after(seam.index)
      near = near.seek(position)
      offset = if near.position == position { near.start } else { near.end() }
      if spaced.has(offset) or seen.has((offset, seam.is_always_spaced)) { continue }

      seen.add((offset, seam.is_always_spaced))
      if seam.needs_space(near, offset) {
        // A seam may be at the edge of a list, and its space then belongs outside.
        @add_space(position, offset, Node.token(list.plan.space, " "), is_placed: false)
        spaced.add(offset)
      }
    }
  }
}

fn Seam.needs_space<K: Kind>(self, near: Cursor<K>, offset: Size) -> Bool {
  sides = [offset - 1, offset]
  if @is_always_spaced {
    return not sides.any(at => near.byte_at(at)?.is_space() == true)
  }

  sides.all(at => near.has_word_at(at))
}

fn Cursor.has_word_at(self, offset: Int) -> Bool {
  token = @token_holding(offset) else return false
  not token.node.is_trivia() and is_word_byte(token.own_text()[offset - token.start])
}
