// Reads the lines around a node. Each search sets out from that node, so it's cheap if they're
// near.

part of syntax

// One line of the text, as seen from a node at `position` that starts on it.
type Line { start: Size = 0, indentation: Text = "", position: Size = 0 }

const blanks = ascii_set(" \t")

// Returns the line that this node starts on. The search stops at a line that's known from earlier
// in the tree, so that many lists on one long line don't each search all of it.
fn Cursor.line(self, known: Line? = none) -> Line {
  start = @line_start(known else Line {})
  indentation = if known is some(line) and line.start == start {
    line.indentation
  } else {
    @indentation_at(start)
  }

  Line { start, indentation, position: @position }
}

fn Cursor.line_start(self, known: Line) -> Size {
  var cursor = self
  while cursor.position > known.position and cursor.parent() is some(parent) {
    for child in reverse parent.node.entries()[..cursor.index] {
      if child.node.has_line_break() { return parent.start + child.offset + child.node.last_line() }
      if parent.position + child.position <= known.position { return known.start }
    }

    cursor = parent
  }

  known.start
}

// The offset in this node at which its last line starts.
fn Node.last_line(self) -> Size { @width() - @green.last_line_width }

fn Cursor.indentation_at(self, line_start: Size) -> Text {
  var indentation = "", near = self
  while near.token_holding(line_start + indentation.size) is some(token) {
    rest = token.own_text()[line_start + indentation.size - token.start..]
    size = rest.bytes.skip(0, blanks)
    indentation.add(rest[..size])
    if size < rest.size { break }
    near = token
  }

  indentation
}

fn Cursor.own_text(self) -> Str { @node.token_text() else panic("it's a token") }

// Like `Tree.token_at`, from this node.
fn Cursor.token_holding(self, offset: Int) -> Cursor<K>? {
  claim if result is some(token) { identical(token.tree, @tree) }

  if not 0 <= offset < @tree.node.width() { return none }

  var cursor = self
  while not cursor.start <= offset < cursor.end() { cursor = try cursor.parent() }
  while not cursor.node.is_token() {
    index =
      cursor.node.entries().partition_point(child => cursor.start + child.offset <= offset) - 1
    cursor = child_of(Frozen.of(cursor), index)
  }

  cursor
}

fn Cursor.byte_at(self, offset: Int) -> u8? {
  token = try @token_holding(offset)
  token.own_text().get(offset - token.start)
}

// What comes first from an offset on, after any blanks.
type Ahead = text | line_break | end_of_file

fn Cursor.ahead_of(self, offset: Size) -> Ahead {
  var token = @token_holding(offset) else return :end_of_file
  while token.node.is_blank() {
    token = token.token_holding(token.end()) else return :end_of_file
  }

  if token.node.is_break() { :line_break } else { :text }
}

fn Cursor.follows_comment_on_line(self) -> Bool {
  last =
    @token_before(@position, node => node.width() > 0 and not node.is_blank()) else return false
  last.node.role() == :comment and not last.node.ends_line()
}

fn Cursor.has_code_after_on_line(self) -> Bool {
  var token = @token_holding(@end()) else return false
  while token.node.is_trivia() and not token.node.has_line_break() {
    token = token.token_holding(token.end()) else return false
  }

  token.node.is_visible_code()
}

// A token of code for the end of a line, or of the file, isn't visible.
fn Node.is_visible_code(self) -> Bool {
  not @is_trivia() and not (@token_text()?.is_blank() else (@width() == 0))
}

fn Node.is_blank(self) -> Bool { @role() == :space and not @has_line_break() }

fn Node.ends_in_comment(self) -> Bool {
  var node = self
  while node.entries().last_where(child => child.node.width() > 0 and not child.node.is_blank())
      is some(last) {
    node = last.node
  }

  node.role() == :comment
}
