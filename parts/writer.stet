// Turns a list's drafts into its new children. It decides which spaces and lines go with what's
// gone, and where a line has to start.

part of syntax

type Writer<K: Kind> {
  written: List<Piece<K>> = [],
  // The blanks since the last thing that was written or gone.
  blanks: List<Piece<K>> = [],
  // If anything has gone since the last thing that was written, the blanks that came before it.
  earlier_blanks: List<Piece<K>>? = none,
  is_line_empty: Bool,
  // Whether the list's first line has an indentation that's outside the list.
  is_indented: Bool,
  has_dropped_line: Bool = false,
  // Each has how many pieces were written before it.
  needs: List<(Size, Need)> = [],
  // What's needed if more is written before the next break.
  owed: Need? = none,
  // Whether what has just arrived holds its line's break, or the "\r" of one.
  is_break_held: Bool = false,
}

fn Writer.new(list: OldList<K>) -> Writer<K> {
  is_line_empty = list.starts_line()
  Writer { is_line_empty, is_indented: is_line_empty and not list.is_line_start(0) }
}

fn Writer.write(edit self, next: Draft<K>) {
  match next {
    :gone => {
      if @earlier_blanks is none { @earlier_blanks = @blanks }
      @blanks.clear()
    }
    :piece(piece) => match piece.part {
      :blank => @blanks.push(piece)
      :line_break => @write_break(piece)
      :bracket | :item | :separator | :comment => @write_text(piece)
    }
    :start_line(indentation) => @start_line(indentation)
    :keep_line_start(indentation) => if not @is_line_empty { @start_line(indentation) }
    :rejoin_line(indentation) =>
      @needs.push((@written.size, Need { demand: :same_line, indentation }))
    :end_comment(indentation) => @owed = Need { demand: :comment_end, indentation }
    :end_line(indentation) => @owed = Need { demand: :line_end, indentation }
    :new_break => @write_break(none)
  }
}

fn Writer.start_line(edit self, indentation: Str) {
  @needs.push((@written.size, Need { demand: :line_start, indentation }))
  @drop_blanks()
  @owed = none
  @is_line_empty = true
}

// Ends the line with an old break, or else with a new one.
fn Writer.write_break(edit self, piece: Piece<K>?) {
  is_emptied = @is_line_empty and @earlier_blanks is not none
  if @is_break_held or (not is_emptied and @would_pad_comment(piece)) {
    @start_line("")
  } else if is_emptied {
    @has_dropped_line = true
  } else {
    @written.extend(@blanks)
    if piece is some(old_break) { @written.push(old_break) } else { @start_line("") }
  }

  @drop_blanks()
  (@owed, @is_line_empty, @is_break_held) = (none, true, false)
}

// Blanks that didn't follow a line comment before would become a part of it.
fn Writer.would_pad_comment(self, line_break: Piece<K>?) -> Bool {
  comment = @written.last() else return false
  next = (@blanks.first() else line_break) else return false
  text = (@blanks.first_where(blank => blank.node.width() > 0) else line_break)?.node.token_text()
  is_padded = text?.get(0) is some(byte) and blanks.has(byte)
  not @is_line_empty
    and comment.part == :comment
    and is_padded
    and not next.source.follows(comment.source)
}

fn Writer.write_text(edit self, piece: Piece<K>) {
  if @owed.take() is some(need) and not piece.node.is_break() { @start_line(need.indentation) }
  if @is_indented and @written.is_empty() and @has_dropped_line { @drop_blanks() }
  @write_blanks(keeps_earlier: piece.leads)
  @written.push(piece)

  node = piece.node
  @is_break_held = piece.source is not :kept(_) and (node.ends_line() or node.ends_in_return())
  if node.width() > 0 { @is_line_empty = node.ends_line() and not @is_break_held }
}

// Of the blanks on both sides of what's gone, one side's stay. Those before it do if they're an
// indentation, follow the opening bracket or are wanted for the next item.
fn Writer.write_blanks(edit self, keeps_earlier: Bool) {
  is_first = @is_line_empty or (@written.last()?.part else :bracket) == :bracket
  if @earlier_blanks is some(earlier) and (keeps_earlier or is_first) {
    @written.extend(earlier)
  } else {
    @written.extend(@blanks)
  }

  @drop_blanks()
}

fn Writer.drop_blanks(edit self) {
  @blanks.clear()
  @earlier_blanks = none
}

// A list with no closing bracket may end in the middle of a line.
fn Writer.finish(edit self, list: OldList<K>) {
  if @earlier_blanks is not none {
    ahead = list.cursor.ahead_of(list.cursor.end())
    if @is_line_empty and ahead != :text { @drop_blanks() }

    // The emptied line's break is outside the list, so it stands in for the one before.
    if @is_line_empty and ahead == :line_break and @written.last()?.part == :line_break {
      _ = @written.pop()
      @owed = Need { demand: :comment_end, indentation: "" }
    }
  }

  @write_blanks(keeps_earlier: false)
  if @owed is some(need) { @needs.push((@written.size, need)) }
}
