// Finds the line that each item of several lines arrives on. It's read from the list as that was
// laid out from the old tree, so the batch's other kinds of edit make no difference.

part of syntax

// The offset of the text after the indentation counts from the list's start, so it may be negative.
type NewLine { indentation: Text, text_start: Int }

fn Line.seen_from(self, offset: Size) -> NewLine {
  NewLine { indentation: @indentation, text_start: @start + @indentation.size - offset }
}

fn Piece.is_tall_arrival(self) -> Bool {
  @part == :item and @source is not :kept(_) and @node.has_line_break()
}

// Returns the items whose indentation has changed, by their indexes among what was written.
fn Writer.find_shifts(self, lists: [OldList<K>], list: OldList<K>) -> List<(Size, Shift)> {
  if not @written.any(piece => piece.is_tall_arrival()) { return [] }

  node = Node.branch(list.cursor.kind(), @written.map(piece => piece.node))
  laid_out = Frozen.of(Tree { ..list.cursor.tree, node }.root())
  var shifts = List<(Size, Shift)>()
  for index, piece in @written {
    if not piece.is_tall_arrival() { continue }

    from = piece.source.old_indentation(lists)
    to = @line_of(list, child_of(laid_out, index)).indentation
    if from != to { shifts.push((index, Shift { from, to })) }
  }

  shifts
}

fn Source.old_indentation<K: Kind>(self, lists: [OldList<K>]) -> Text {
  :moved(from, child) = self else return ""
  child_of(Frozen.of(lists[from].cursor), child).line(lists[from].first_line).indentation
}

// Returns the line that a child of the laid out list starts on, once the needs have been met.
fn Writer.line_of(self, list: OldList<K>, child: Cursor<K>) -> NewLine {
  line = child.line()
  earlier_needs = @needs.partition_point(((index, _)) => index <= child.index)
  if @needs.get(earlier_needs - 1) is some((index, need)) {
    first = child.sibling(index) else panic("the need is before a child")
    if first.start >= line.start {
      return NewLine { indentation: need.indentation, text_start: first.start }
    }
  }

  is_begun_outside = line.start == 0 and not list.is_line_start(0)
  if is_begun_outside { list.first_line.seen_from(list.cursor.start) } else { line.seen_from(0) }
}
