// Edits that are collected against one tree, and then applied all at once.

part of syntax

// Every edit names nodes of the tree as it was, so none has to allow for another. A call that fails
// adds nothing to the batch.
pub type Batch<K: Kind> {
  tree: Tree<K>,
  splices: List<Splice<K>> = [],
  // How many edits have been added, which is also the number of the next one.
  pub readonly size: Size = 0,
  // Whether it moves or removes a last line that has no line break. See last_line.stet.
  takes_last_line: Bool = false,
  styles: List<ListStyle<K>> = [],
  item_edits: List<ItemEdit<K>> = [],
  // The lists that those edit, by position. Each is only checked once, however many calls name it.
  frames: Map<Size, Frame<K>> = Map(),
}
  claim every splice in @splices { splice.may_be_in(@tree) }
  claim are_accounted_for(@splices)

// Puts nodes in place of a run of siblings. Either may be empty.
type Splice<K: Kind> {
  span: Span,
  nodes: List<Node<K>>,
  // The old nodes that these are, if they aren't new.
  origin: Span?,
  // The position in the origin at which they were given the last line's break.
  break_at: Size?,
  anchor: Anchor,
  edit_number: Size,
  // Whether it follows the last line, and mustn't run into it if that has no line break.
  wants_break: Bool,
  // The break that takes the old nodes' place if code stays on their line. See shared_line.stet.
  break_left: Node<K>?,
  // Whether its spaces were put in the branch where they belong. Any others are regrouped.
  is_placed: Bool,
}

// A run of siblings, as positions on the tour and as bytes.
type Span { from: Size, to: Size, start: Size, end: Size } where from <= to

fn Splice.steps_gained(self) -> Int { @nodes.sum(node => node.steps()) - (@span.to - @span.from) }

fn Splice.adds_text(self) -> Bool { @nodes.any(node => node.width() > 0) }

// An edit that makes no sense for its node.
pub type BadEdit = outside_root | not_a_token

BadEdit is Shown {
  fn text(self) -> Text {
    match self {
      :outside_root => "a tree has one root, which can only be replaced"
      :not_a_token => "only a token's text can be set"
    }
  }
}

// Two edits of one node, or an edit inside a node that another replaces, removes or moves. Edits
// are numbered from 0 in the order that they were added, and a move into itself has one number
// twice. `offset` is where in the old text they begin to overlap.
pub data Overlap { first: Size, second: Size, offset: Size }

Overlap is Shown {
  fn text(self) -> Text { "edits {@first} and {@second} overlap at byte {@offset}" }
}

// `lists` describes the kinds of list whose items the batch may add, remove and move. In each,
// the separator has to be a token of code, the step has to be blanks, and `space` a kind of space.
pub fn Batch.new(tree: Tree<K>, lists: [ListStyle<K>] = []) -> Batch<K> {
  require lists.all(style => style.is_usable())
  claim result.tree.has_root_and_rule_of(tree) and result.size == 0 and result.splices.is_empty()
  claim result.item_edits.is_empty()

  Batch { tree: tree.described(lists), styles: copy lists }
}

// Puts another node in this one's place. The trivia around it stays.
pub fn Batch.replace(edit self, target: Cursor<K>, node: Node<K>) fails WrongTree {
  claim succeeds == @accepts_node(target)
  claim if succeeds { @follows(old self) } else { identical(self, old self) }
  claim if succeeds {
    @added_to(old self) is [only] and only.replaces([target], target.stand_ins(node))
  }

  @check_tree(target.tree.fingerprint())
  @add_splice(target.span(), target.stand_ins(node))
  @size += 1
}

// Changes a token's text, as in a rename. It stays the same node, so pointers to it survive. If
// it's a space that's cut into lines, they find the first.
pub fn Batch.set_text(edit self, target: Cursor<K>, text: Str) fails WrongTree | BadEdit {
  spec is_cut = target.node.role() == :space and target.above is not none
  claim succeeds == (@accepts_node(target) and target.node.is_token())
  claim if succeeds { @follows(old self) } else { identical(self, old self) }
  claim if succeeds {
    @added_to(old self) is [only]
      and only.span.covers([target])
      and only.origin == only.span
      and only.break_at is none
      and only.nodes.size > 0
      and only.nodes.all(node => node.is_token() and identical(node.kind(), target.kind()))
      and (if is_cut { are_lines(only.nodes) } else { only.nodes.size == 1 })
      and printed_all(only.nodes) == text.bytes
      and only.is_exact()
  }

  @check_tree(target.tree.fingerprint())
  if not target.node.is_token() { fail BadEdit.not_a_token }
  tokens = target.stand_ins(Node.token(target.kind(), text))
  @add_splice(target.span(), tokens, origin: target.span())
  @size += 1
}

// Removes a node. The trivia around it stays.
pub fn Batch.remove(edit self, target: Cursor<K>) fails WrongTree | BadEdit {
  claim succeeds == @accepts_child(target)
  claim if succeeds { @follows(old self) } else { identical(self, old self) }
  claim if succeeds {
    @added_to(old self) is [only] and only.replaces([target], [])
  }

  @check_child(target)
  @add_splice(target.span(), [])
  @size += 1
}

// Removes a node, and the spaces and comments that belong to it. If that takes the break of a line
// on which earlier code stays, the line is given another.
pub fn Batch.remove_with_comments(edit self, target: Cursor<K>) fails WrongTree | BadEdit {
  claim succeeds == @accepts_child(target)
  claim if succeeds { @follows(old self) } else { identical(self, old self) }
  claim if succeeds {
    @added_to(old self) is [only] and only.removes(target.with_trivia())
  }

  @check_child(target)
  removed = target.with_trivia()
  if lacks_line_break(target, removed) { @takes_last_line = true }
  @add_splice(span_of(removed), [], break_left: break_left_by(removed))
  @size += 1
}

// Inserts nodes, with no spaces or separators but the ones that you give. Edits that use the same
// slot don't overlap, and their nodes come out in the order of the calls.
pub fn Batch.insert(edit self, slot: Slot, nodes: [Node<K>]) fails WrongTree | BadEdit {
  claim succeeds == @accepts_slot(slot)
  claim if succeeds { @follows(old self) } else { identical(self, old self) }
  claim if succeeds {
    @added_to(old self) is [only]
      and only.is_at(slot)
      and identical(only.nodes, cut_spaces(nodes))
      and only.origin is none
      and only.is_exact()
  }

  @check_slot(slot)
  @add_splice(slot.span(), cut_spaces(nodes), anchor: slot.anchor)
  @size += 1
}

// Moves a node to a slot, and leaves the trivia around it behind. Pointers into the node follow it.
pub fn Batch.move(edit self, target: Cursor<K>, slot: Slot) fails WrongTree | BadEdit {
  claim succeeds == (@accepts_child(target) and @accepts_slot(slot))
  claim if succeeds { @follows(old self) } else { identical(self, old self) }
  claim if succeeds {
    @added_to(old self) is [removal, arrival]
      and removal.replaces([target], [])
      and arrival.is_at(slot)
      and identical(arrival.nodes, [target.node])
      and arrival.origin == removal.span
      and arrival.break_at is none
      and arrival.is_exact()
  }

  @check_child(target)
  @check_slot(slot)
  @add_move(target.span(), [target.node], slot)
  @size += 1
}

// Moves a node, and the spaces and comments that belong to it. To keep the nodes around the slot
// with their own comments, get it from `before_comments` or `after_comments`.
//
// Code that stays on the node's line keeps a break, as in `remove_with_comments`. If the file's
// last line has none, it's given one where it would otherwise run into another line, or its comment
// would swallow code.
pub fn Batch.move_with_comments(edit self, target: Cursor<K>, slot: Slot)
    fails WrongTree | BadEdit {
  claim succeeds == (@accepts_child(target) and @accepts_slot(slot))
  claim if succeeds { @follows(old self) } else { identical(self, old self) }
  claim if succeeds {
    @added_to(old self) is [removal, arrival]
      and removal.removes(target.with_trivia())
      and arrival.is_at(slot)
      and arrival.brings(target.with_trivia())
      and arrival.break_left is none
  }

  @check_child(target)
  @check_slot(slot)
  moved = target.with_trivia()
  proof run_has_no_holes(target, moved[0].index, moved)
  span = span_of(moved)
  var nodes = moved.map(cursor => cursor.node)
  var break_at: Size? = none
  if lacks_line_break(target, moved) {
    position = min(@tree.place_for_last_break(), span.to)
    nodes = with_break(nodes, position - span.from, @tree.break_for_last_line())
    break_at = position
    @takes_last_line = true
  }

  wants_break = slot.offset == @tree.node.width() and needs_own_line(target, nodes)
  @add_move(span, nodes, slot, break_at, wants_break, break_left_by(moved))
  @size += 1
}

fn Batch.check_tree(self, fingerprint: u64) fails WrongTree {
  if fingerprint != @tree.fingerprint() { fail WrongTree {} }
}

fn Batch.check_slot(self, slot: Slot) fails WrongTree | BadEdit {
  @check_tree(slot.fingerprint)
  if not 0 < slot.position < @tree.node.steps() { fail BadEdit.outside_root }
}

fn Batch.check_child(self, target: Cursor<K>) fails WrongTree | BadEdit {
  @check_tree(target.tree.fingerprint())
  if target.depth == 0 { fail BadEdit.outside_root }
}

fn Batch.add_splice(
  edit self,
  span: Span,
  take nodes: List<Node<K>>,
  origin: Span? = none,
  anchor: Anchor = :by_index,
  break_at: Size? = none,
  wants_break: Bool = false,
  break_left: Node<K>? = none,
  is_placed: Bool = false,
) {
  proved require not wants_break or span.is_end_of(@tree)
  proved require if break_left is some(token) { token.is_newline() }
  proved require if origin is some(taken) {
    has_room(nodes, taken, break_at) and every at in taken.from..taken.to {
      taken == span or times_put_back(@splices, at) < times_taken(@splices, at)
    }
  }

  @splices.push(Splice {
    span,
    nodes,
    origin,
    break_at,
    anchor,
    edit_number: @size,
    wants_break,
    break_left,
    is_placed,
  })
}

fn Batch.add_move(
  edit self,
  span: Span,
  take nodes: List<Node<K>>,
  slot: Slot,
  break_at: Size? = none,
  wants_break: Bool = false,
  break_left: Node<K>? = none,
) {
  proved require not wants_break or slot.span().is_end_of(@tree)
  proved require if break_left is some(token) { token.is_newline() }
  proved require has_room(nodes, span, break_at)

  @add_splice(span, [], break_left: break_left)
  @add_splice(slot.span(), nodes, span, slot.anchor, break_at, wants_break)
}

fn Batch.move_children(edit self, parent: Cursor<K>, start: Size, end: Size, slot: Slot) {
  require start < end
  proved require identical(parent.tree, @tree)
  claim @extends(old self)
  claim if lose_nothing(old @splices) { lose_nothing(@splices) }
  claim if (old self).only_edits_trivia() and parent.has_only_trivia(start, end) {
    @only_edits_trivia()
  }

  first = child_of(Frozen.of(parent), start)
  moved = first.siblings(start, end)
  proof run_has_no_holes(first, start, moved)
  nodes = moved.map(cursor => cursor.node)
  prove if parent.has_only_trivia(start, end) { nodes.all(node => node.is_trivia()) }
  proof trivia_has_no_code(nodes)
  prove identical(
    between(@tree.node.tour(), span_of(moved).from, span_of(moved).to),
    tour_all(nodes),
  )
  @add_move(span_of(moved), nodes, slot)
}

fn Cursor.span(self) -> Span {
  Span { from: @position, to: @position + @node.steps(), start: @start, end: @end() }
}

fn Cursor.span_of_children(self, start: Size, end: Size) -> Span {
  children = @node.entries()
  (first, after) = (children.get(start), children.get(end))
  Span {
    from: @position + (first?.position else (@node.steps() - 1)),
    to: @position + (after?.position else (@node.steps() - 1)),
    start: @start + (first?.offset else @node.width()),
    end: @start + (after?.offset else @node.width()),
  }
}

fn span_of<K: Kind>(siblings: [Cursor<K>]) -> Span {
  (first, last) = (siblings[0], siblings[siblings.size - 1])
  Span { ..last.span(), from: first.position, start: first.start }
}
