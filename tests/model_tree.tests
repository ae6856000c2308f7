// The slow model's trees, in which every node has an id, and its reading of the comment rules.

import syntax { Node }
import ./helpers { Rule }
import ./toy { Toy }

// A token has text, and a branch doesn't. A node that an edit made has no id.
pub data Model { kind: Toy, id: Int? = none, text: Text? = none, children: List<Model> = [] }

pub type Growth = token | empty_token | open | close | blank | line | crlf | remark | ended_token

pub fn leaf(kind: Toy, text: Str) -> Model { Model { kind, text: copy text } }

pub fn grow(steps: [Growth]) -> Model {
  var open: List<List<Model>> = [[]]
  for index, step in steps + List.filled(steps.size, Growth.close) {
    grown = match step {
      :token => leaf(:word, "t{index % 3}")
      :empty_token => leaf(if index % 2 == 0 { :word } else { :space }, "")
      :ended_token => leaf(:word, "e\n")
      :blank => leaf(:space, " ")
      :line => leaf(:space, "\n")
      :crlf => leaf(:space, "\r\n")
      :remark => leaf(:comment, "#{index % 3}")
      :open => {
        open.push([])
        continue
      }
      :close => {
        if open.size == 1 { continue }
        Model { kind: if index % 2 == 0 { :group } else { :list }, children: open.pop() else [] }
      }
    }

    open[open.size - 1].push(grown)
  }

  Model { kind: :file, children: open[0] }
}

// Gives each node its index in `flatten` as its id.
pub fn number(edit model: Model, edit next: Int) {
  model.id = next
  next += 1
  for edit child in model.children { number(edit child, edit next) }
}

pub fn id_of(model: Model) -> Int { model.id else panic("the model was numbered") }

pub fn flatten(model: Model) -> List<Model> { [model] + model.children.flat_map(flatten) }

// The text of the tokens in a flattened list.
pub fn token_text(nodes: [Model]) -> Text { nodes.filter_map(node => node.text).join("") }

pub fn model_text(models: [Model]) -> Text { token_text(models.flat_map(flatten)) }

pub fn to_node(model: Model) -> Node<Toy> {
  if model.text is some(text) { return Node.token(model.kind, text) }
  Node.branch(model.kind, model.children.map(to_node))
}

// Returns the id of a node's parent, and the node's index among its children.
pub fn place_of(nodes: [Model], id: Int) -> (Int, Int) {
  for parent, node in nodes {
    if node.children.find_where(child => child.id == id) is some(index) { return (parent, index) }
  }

  panic("only the root has no parent")
}

// All of the text that comes before one of a branch's children, or before its end.
pub fn text_before(nodes: [Model], parent: Int, index: Int) -> Text {
  token_text(nodes[..parent]) + model_text(nodes[parent].children[..index])
}

// Where a break at the end of the text belongs, as a branch's id and an index in it. That's right
// after trivia. After code, it's before the next token, or else at the end of the root.
pub fn break_place(nodes: [Model]) -> (Int, Int)? {
  last = try nodes.find_last_where(node => (node.text else "") != "")
  if last == 0 { return none }

  var id = last
  loop {
    (parent, index) = place_of(nodes, id)
    if not is_code(nodes[last]) { return (parent, index + 1) }

    later = nodes[parent].children[index + 1..]
    next = later.find_where(node => flatten(node).any(part => part.text is not none))
    if next is not none or parent == 0 { return (parent, index + 1 + (next else later.size)) }
    id = parent
  }
}

// The id that marks a break which a batch adds outside the nodes that it moves.
pub const added = -1

data Row { depth: Int, model: Model }

fn rows_of(model: Model, depth: Int) -> List<Row> {
  [Row { depth, model }] + model.children.flat_map(child => rows_of(child, depth + 1))
}

fn from_rows(rows: [Row]) -> Model {
  inside = rows[1..].find_where(row => row.depth <= rows[0].depth) else (rows.size - 1)
  starts = List.filled_by(inside, at => at + 1).filter(at => rows[at].depth == rows[0].depth + 1)
  Model { ..rows[0].model, children: starts.map(at => from_rows(rows[at..])) }
}

// Moves each added break back over the empty tokens since the last text, and out of the branches
// that have begun since then. One that starts the text is a child of the root, right before the
// rest.
pub fn backed_up(model: Model) -> Model {
  var rows = rows_of(model, 0)
  for at in 0..rows.size {
    if rows[at].model.id != added { continue }
    last = rows[..at].find_last_where(has_text)
    start = (last else 0) + 1
    end = if last is none {
      at + 1 + (rows[at + 1..].find_where(has_text) else continue)
    } else {
      start + (rows[start..].find_where(row => row.model.text is not none) else continue)
    }

    var place = start
    for next in start..=end {
      if rows[next].depth <= rows[place].depth { place = next }
    }

    rows.insert(place, Row { depth: rows[place].depth, model: rows[at].model })
    _ = rows.remove(if place <= at { at + 1 } else { at })
  }

  from_rows(rows)
}

// Moves each added break that's code, and ends a line of code, into a branch that has just ended.
pub fn tucked(model: Model, holder: Toy?) -> Model {
  var rows = rows_of(model, 0)
  for at in 0..rows.size {
    if rows[at].model.id != added or not is_code(rows[at].model) { continue }
    last = rows[..at].find_last_where(has_text) else continue
    if not is_code(rows[last].model) or model_text([rows[last].model]).ends_with("\n") { continue }

    var chosen: Int? = none
    for branch in reverse 0..last {
      if end_of(rows, branch) <= last { continue }

      has_ended = end_of(rows, branch) <= at
      if rows[branch].model.kind == holder {
        chosen = if has_ended { branch } else { none }
        break
      }

      has_line = is_whole_lines(old_text(rows[..branch])) or old_text(rows[branch..last]).has('\n')
      if chosen is none and has_ended and (has_line or rows[branch].depth == 1) { chosen = branch }
      if old_text(rows[last + 1..end_of(rows, branch)]) != "" { break }
    }

    branch = chosen else continue
    line_break = rows.remove(at).model
    rows.insert(end_of(rows, branch), Row { depth: rows[branch].depth + 1, model: line_break })
  }

  from_rows(rows)
}

// The index of the first row after a node.
fn end_of(rows: [Row], at: Int) -> Int {
  rows[at + 1..].find_where(row => row.depth <= rows[at].depth).map(n => at + 1 + n) else rows.size
}

fn old_text(rows: [Row]) -> Text {
  token_text(rows.map(row => row.model).filter(model => model.id != added))
}

// The id of the token of code that's only a break, if one ends the last ended line of code.
pub fn code_break(nodes: [Model]) -> Int? {
  var found: Int? = none, has_code = false
  for id, node in nodes {
    text = node.text else continue
    is_break = text.has('\n') and text.is_blank()
    has_code = has_code or (is_code(node) and text != "" and not is_break)
    if not text.has('\n') { continue }
    if has_code {
      found = if is_code(node) and is_break { id } else { none }
    }

    has_code = false
  }

  found
}

fn has_text(row: Row) -> Bool { (row.model.text else "") != "" }

pub fn is_whole_lines(text: Str) -> Bool { text.is_empty() or text.ends_with("\n") }

pub fn is_comment(model: Model) -> Bool { model.kind == :comment }

pub fn is_code(model: Model) -> Bool { model.kind is not :space | :comment }

// Returns the range of a node's siblings that it makes up along with its trivia.
pub fn owned_range(nodes: [Model], id: Int, rule: Rule) -> (Int, Int) {
  (parent, index) = place_of(nodes, id)
  if not is_code(nodes[id]) { return (index, index + 1) }

  siblings = nodes[parent].children
  start = (siblings[..index].find_last_where(is_code) else -1) + 1
  end = siblings[index + 1..].find_where(is_code).map(at => index + 1 + at) else siblings.size
  match rule {
    :previous => (index, end)
    :next => (start, index + 1)
    :default => (
      index - shares(nodes, parent, start, index).1,
      index + 1 + shares(nodes, parent, index + 1, end).0,
    )
  }
}

// The default rule, as README.md and NOTES.md word it. Returns how many of a run of trivia go to
// the node before it, and how many to the node after.
fn shares(nodes: [Model], parent: Int, start: Int, end: Int) -> (Int, Int) {
  siblings = nodes[parent].children
  var lines: List<List<Model>> = [[]]
  for token in siblings[start..end] {
    lines[lines.size - 1].push(token)
    if model_text([token]).ends_with("\n") { lines.push([]) }
  }

  starts_line = is_whole_lines(text_before(nodes, parent, start))
  if lines.size == 1 and not starts_line {
    return share_line(siblings.get(start - 1), lines[0], siblings.get(end))
  }

  rest_of_line = if starts_line { 0 } else { lines.remove(0).size }
  var above = (lines.pop() else []).size
  while lines.pop() is some(line) and line.any(is_comment) { above += line.size }
  (rest_of_line, above)
}

fn share_line(before: Model?, trivia: [Model], after: Model?) -> (Int, Int) {
  later = after else return (trivia.size, 0)
  if later.text == "" { return (trivia.size, 0) }

  comments = List.filled_by(trivia.size, at => at).filter(at => is_comment(trivia[at]))
  if comments.is_empty() { return (0, 0) }

  follows_branch = before is some(earlier) and earlier.text is none
  if follows_branch and later.text is not none { return (comments[comments.size - 1] + 1, 0) }
  (0, trivia.size - comments[0])
}
