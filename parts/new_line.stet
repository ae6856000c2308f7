// Finds the line that each item of several lines arrives on. It's read from the list as that was
// laid out from the old tree, so the batch's other kinds of edit make no difference.

part of syntax

// The offset of the text after the indentation counts from the list's start, so it may be negative.
type NewLine { indentation: Text, text_start: Int }

fn Line.seen_from(self, offset: Int) -> NewLine {
  NewLine { indentation: @indentation, text_start: @start + @indentation.size - offset }
}

fn Piece.is_tall_arrival(self) -> Bool {
  @part == :item and @source is not :kept(_) and @node.has_line_break()
}

// A line that begins in an item or a comment that leaves becomes a part of the line where that
// began. Returns what each such line becomes a part of, by its start.
fn merged_lines<K: Kind>(lists: [OldList<K>], requests: [Requests<K>]) -> Map<Size, Line> {
  var leaving = List<(Size, Line)>()
  for index, list in lists {
    for at, piece in list.pieces {
      if not piece.node.has_line_break() or piece.node.ends_line() { continue }
      if piece.owner is some(item) and requests[index].is_taken[item] {
        cursor = child_of(Frozen.of(list.cursor), at)
        leaving.push((cursor.start + piece.node.last_line(), cursor.line(list.first_line)))
      }
    }
  }

  var merged = Map<Size, Line>()
  leaving.sort_by_int(((start, _)) => start)
  for (start, line) in leaving { merged[start] = merged.get(line.start) else line }
  merged
}

// Returns the items whose indentation has changed, by their indexes among what was written.
fn Writer.find_shifts(
  self,
  lists: [OldList<K>],
  list: OldList<K>,
  merged: Map<Size, Line>,
) -> List<(Size, Shift)> {
  if not @written.any(piece => piece.is_tall_arrival()) { return [] }

  node = branch_of(list.cursor.kind(), :wrap, @written.map(piece => piece.node))
  laid_out = Frozen.of(list.cursor.tree.with_root(node).root())
  var shifts = List<(Size, Shift)>(), earlier: Cursor<K>? = none, joined = ""
  for index, piece in @written {
    if not piece.is_tall_arrival() { continue }

    item = child_of(laid_out, index)
    line = @line_of(item, list, merged)
    from = piece.source.old_indentation(lists)
    var stays = item.start <= line.text_start and item.begins_with_space()
    if earlier is some(other) and other.start < line.text_start < other.end() {
      // It's on the last line of another arrival, so it joins the old line that that one did.
      stays = line.indentation == from and shifts.last()?.0 != other.index
    } else {
      joined = line.indentation
    }

    if from != joined and not stays { shifts.push((index, Shift { from, to: joined })) }
    earlier = item
  }

  shifts
}

fn Cursor.begins_with_space(self) -> Bool { @token_holding(@start)?.node.role() == :space }

fn Source.old_indentation<K: Kind>(self, lists: [OldList<K>]) -> Text {
  :moved(from) = self else return ""
  list = lists[from.list]
  child_of(Frozen.of(list.cursor), from.child).line(list.first_line).indentation
}

// Returns the line that an item of the laid out list starts on, once the needs have been met.
fn Writer.line_of(self, item: Cursor<K>, list: OldList<K>, merged: Map<Size, Line>) -> NewLine {
  last_need = @needs.get(@needs.partition_point(((index, _)) => index <= item.index) - 1)
  var child = item
  loop {
    if last_need is some((index, need)) and index == child.index and not @has_indented(child) {
      if need.demand == :same_line and list.rejoined_line() is some(line) {
        return (merged.get(line.start) else line).seen_from(list.cursor.start)
      }

      // A line that has spaces of its own is given no more.
      if child.begins_with_space() { return child.line_from(child.start) }
      return NewLine { indentation: need.indentation, text_start: child.start }
    }

    child = child.previous_sibling() else break
    if @last_line_in(child, list, merged) is some(line) { return line }
  }

  if list.is_line_start(0) { return child.line_from(0) }
  (merged.get(list.first_line.start) else list.first_line).seen_from(list.cursor.start)
}

// Says whether a child already has an indentation before it, which a need would leave as it is.
fn Writer.has_indented(self, child: Cursor<K>) -> Bool {
  last = child.token_holding(child.start - 1) else return @is_indented
  last.node.is_blank() and last.is_indentation()
}

// The line before an empty list, if its first items can go back on that.
fn OldList.rejoined_line(self) -> Line? {
  end = try @cursor.token_before(@cursor.position, node => node.width() > 0)
  if end.code_to_rejoin(@cursor.position + 1) is none { none } else { end.line() }
}

// Returns the line after a child's last break, not counting those that leave from a list inside it.
fn Writer.last_line_in(
  self,
  child: Cursor<K>,
  list: OldList<K>,
  merged: Map<Size, Line>,
) -> NewLine? {
  if not child.node.has_line_break() { return none }

  if @written[child.index].source is :kept(index) {
    old_start = list.cursor.span_of_children(index, index).start
    if merged.get(old_start + child.node.last_line()) is some(line) {
      return if line.start > old_start { line.seen_from(old_start - child.start) } else { none }
    }
  }

  child.line_from(child.start + child.node.last_line())
}

fn Cursor.line_from(self, start: Size) -> NewLine {
  Line { start, indentation: @indentation_at(start) }.seen_from(0)
}
