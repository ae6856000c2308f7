// The default comment rule.

part of syntax

// Gives a node the rest of its last line, with the line break. It also gives it its indentation,
// and the comment lines above it as far up as a blank line. So a node that's alone on its lines
// owns those whole lines.
//
// A comment between two nodes on one line goes to the later, unless that's a token and the earlier
// is a branch, as in `f(x) /* note */ ;`.
pub fn by_lines<K: Kind>(gap: Gap<K>) -> Attachment {
  claim result.to_before + result.to_after <= gap.trivia.size

  var to_before = 0
  if not gap.starts_line {
    first_break =
      gap.trivia.find_where(token => line_breaks(token) > 0) else return within_line(gap)
    to_before = first_break + 1
  }

  Attachment { to_before, to_after: count_above(gap.trivia[to_before..]) }
}

// Counts the tokens of the last line, and of the unbroken run of comment lines above it.
fn count_above<K: Kind>(trivia: [Node<K>]) -> Size {
  var start = last_line_start(trivia)
  while start > 0 and line_breaks(trivia[start - 1]) == 1 {
    above = last_line_start(trivia[..start - 1])
    if not trivia[above..start].any(token => token.role() == :comment) { break }
    start = above
  }

  trivia.size - start
}

fn last_line_start<K: Kind>(trivia: [Node<K>]) -> Size {
  (trivia.find_last_where(token => line_breaks(token) > 0) else -1) + 1
}

// In a gap that isn't a tree's, a space may have several. Those inside a comment don't count.
fn line_breaks<K: Kind>(token: Node<K>) -> Size {
  if token.role() == :space and token.token_text() is some(text) { return text.count("\n") }
  Int(token.ends_line())
}

fn within_line<K: Kind>(gap: Gap<K>) -> Attachment {
  whole = Attachment { to_before: gap.trivia.size }
  after = gap.after else return whole

  // Some grammars have a token of code for the end of a line, or of the file.
  if after.token_text() is some(text) and text.is_blank() { return whole }

  if after.is_token() and gap.before is some(before) and not before.is_token() {
    last = gap.trivia.find_last_where(token => token.role() == :comment) else return Attachment {}
    Attachment { to_before: last + 1 }
  } else {
    first = gap.trivia.find_where(token => token.role() == :comment) else return Attachment {}
    Attachment { to_after: gap.trivia.size - first }
  }
}
