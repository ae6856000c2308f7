// Turns a list's drafts into its new children. It decides which spaces and lines go with what's
// gone.

part of syntax

type Writer<K: Kind> {
  written: List<Piece<K>> = [],
  // The blanks since the last thing that was written or gone.
  blanks: List<Piece<K>> = [],
  // If anything has gone since the last thing that was written, the blanks that came before it.
  earlier_blanks: List<Piece<K>>? = none,
  is_line_empty: Bool = false,
}

fn Writer.write(edit self, next: Draft<K>) {
  match next {
    :gone => {
      if @earlier_blanks is none { @earlier_blanks = @blanks }
      @blanks.clear()
    }
    :piece(piece) => match piece.part {
      :blank => @blanks.push(piece)
      :line_break => @write_break(piece)
      :bracket | :item | :separator | :comment => @write_text(piece)
    }
  }
}

fn Writer.write_break(edit self, piece: Piece<K>) {
  is_emptied = @is_line_empty and @earlier_blanks is not none
  if not is_emptied {
    @written.extend(@blanks)
    @written.push(piece)
  }

  @drop_blanks()
  @is_line_empty = true
}

fn Writer.write_text(edit self, piece: Piece<K>) {
  @write_blanks(keeps_earlier: piece.leads)
  @written.push(piece)
  if piece.node.width() > 0 { @is_line_empty = piece.node.ends_line() }
}

// Of the blanks on both sides of what's gone, one side's stay. Those before it do if they're an
// indentation, follow the opening bracket or are wanted for the next item.
fn Writer.write_blanks(edit self, keeps_earlier: Bool) {
  is_first = @is_line_empty or (@written.last()?.part else :bracket) == :bracket
  if @earlier_blanks is some(earlier) and (keeps_earlier or is_first) {
    @written.extend(earlier)
  } else {
    @written.extend(@blanks)
  }

  @drop_blanks()
}

fn Writer.drop_blanks(edit self) {
  @blanks.clear()
  @earlier_blanks = none
}

fn Writer.finish(edit self) { @write_blanks(keeps_earlier: false) }
