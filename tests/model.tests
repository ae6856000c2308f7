// Compares batches with a slow model, in which every node has an id and edits name those ids. It
// knows nothing of offsets or positions.

import syntax { Batch, Cursor, Overlap, Slot, Tree }
import ./helpers { Rule, pick }
import ./model_line { Event, Part, has_open_code, leaves_break }
import ./model_tree {
  Growth, Model, added, backed_up, break_place, code_break, flatten, grow, id_of, is_code,
  is_comment, is_whole_lines, leaf, model_text, number, owned_range, place_of, text_before, to_node,
  token_text, tucked,
}
import ./toy { Toy }

// The numbers in an edit pick among the tree's nodes.
type Edit =
  | replace(u8, Fresh)
  | set_text(u8)
  | remove(u8)
  | remove_with_comments(u8)
  | insert(SlotPick, Fresh)
  | move(u8, SlotPick)
  | move_with_comments(u8, SlotPick)

// The calls that give a slot, in the order that their nodes come out when they share a place.
type Side = after | after_comments | slot_at | before_comments | before

data SlotPick { side: Side, node: u8, index: u8 }

type Fresh = token | empty | nested
type Edits = List<Edit> where it.size <= 6
type Rounds = List<Edits> where it.size <= 4

// A branch's id, and an index among its children.
data Place { parent: Int, index: Int, side: Side }

data Arrival { place: Place, models: List<Model>, wants_own_line: Bool = false }

// What a batch does to the model.
data Plan {
  rule: Rule,
  // The tree's first version, flattened.
  first: List<Model>,
  // The old tree, flattened.
  nodes: List<Model>,
  // Each node that's taken out of its place, with what takes that place.
  taken: List<(Int, List<Model>)> = [],
  // The siblings that each edit with comments takes, as their parent and a range.
  runs: List<(Int, Int, Int)> = [],
  arrivals: List<Arrival> = [],
  edit_count: Int = 0,
  // Whether the text ends in a line that has no break, and that stays where it is.
  is_open: Bool,
  // Where that line's break belongs, as a branch's id and an index in it.
  own_place: (Int, Int)? = none,
  // The first of the siblings that end that line, if they're taken with comments.
  last_line: Int? = none,
  // Whether `rewritten` has met no edit since the place where that line's break belongs.
  is_just_past_break: Bool = false,
  // Whether that was so when it met the first arrival that needs the break.
  can_break_in_place: Bool = false,
}

fn fresh_model(fresh: Fresh) -> Model {
  match fresh {
    :token => leaf(:word, "new")
    :empty => grow([])
    :nested => grow([:open, :token, :close, :token])
  }
}

fn rewritten(model: Model, edit plan: Plan) -> List<Model> {
  parent = id_of(model)
  if plan.taken.first_where(taken => taken.0 == parent) is some(taken) {
    plan.is_just_past_break = false
    return taken.1
  }

  var children = List<Model>()
  for index in 0..=model.children.size {
    for arrival in plan.arrivals_at(parent, index) {
      if plan.is_open and arrival.wants_own_line and plan.is_at_end(parent, index) {
        children.push(Model { ..plan.line_break(), id: added })
        plan.is_open = false
        plan.can_break_in_place = plan.is_just_past_break
      }

      children.extend(arrival.models)
      plan.is_just_past_break = false
    }

    if plan.is_open and plan.own_place == (parent, index) { plan.is_just_past_break = true }

    if model.children.get(index) is some(child) { children.extend(rewritten(child, edit plan)) }
  }

  [Model { ..model, children }]
}

fn Plan.arrivals_at(self, parent: Int, index: Int) -> List<Arrival> {
  here = @arrivals.filter(each => (each.place.parent, each.place.index) == (parent, index))
  here.sorted_by(each => Int(each.place.side))
}

fn Plan.parts_of(self, model: Model) -> List<Part> {
  id = id_of(model)
  if @taken.first_where(taken => taken.0 == id) is some((_, after)) {
    for (parent, start, end) in @runs {
      before = copy @nodes[parent].children[start..end]
      if before[0].id == id { return [Part { event: :taken_with_comments, id, before }] }
      if before.any(sibling => sibling.id == id) { return [] }
    }

    event: Event = if after.is_empty() { :taken } else { :replaced }
    return [Part { event, id, before: [model], after }]
  }

  if model.text is not none {
    return [Part { event: :kept, id, before: [model], after: [model] }]
  }

  var parts = List<Part>()
  for index in 0..=model.children.size {
    for arrival in @arrivals_at(id, index) {
      parts.push(Part { event: :arrived, id: arrival.models[0].id, after: arrival.models })
    }

    if model.children.get(index) is some(child) { parts.extend(@parts_of(child)) }
  }

  parts
}

// Adds the breaks that shared lines keep, and sees whether the edits leave the last line open.
fn Plan.end_lines(edit self) {
  parts = @parts_of(@nodes[0])
  for at, part in parts {
    if not leaves_break(parts, at) { continue }
    (line, _) = model_text(part.before).cut('\n')
    holder = part.before.flat_map(flatten).filter(token => (token.text else "").has('\n'))[0]
    line_break = Model { ..@break_after(line, holder.kind), id: added }
    for edit taken in @taken {
      if taken.0 == part.id { taken.1 = [line_break] }
    }
  }

  text_end = (parts.find_last_where(part => model_text(part.before) != "") else -1) + 1
  first = text_end
    + (parts[text_end..].find_where(part => {
      @runs.any(((parent, start, _)) => @nodes[parent].children[start].id == part.id)
        and model_text(part.after).ends_with("\n")
    }) else return)

  last = parts[..first].last_where(part => model_text(part.before + part.after) != "") else return
  has_lost_break = is_whole_lines(token_text(@nodes))
    and last.event == :replaced
    and last.before[0].text is none
    and model_text(last.before) != ""
    and not is_whole_lines(model_text(last.after))

  is_rest_open =
    @last_line is not none and parts[first].id != @last_line and has_open_code(parts[..first])

  if has_lost_break or is_rest_open {
    @is_open = true
    for edit arrival in @arrivals {
      arrival.wants_own_line = arrival.models[0].id == parts[first].id
    }
  }
}

// The last line's break goes in its own place if it can, and else right before what needs it.
fn outcome(model: Model, edit plan: Plan) -> Model {
  plan.end_lines()
  first_try = rewritten(model, edit plan)[0]
  if not plan.can_break_in_place { return first_try }

  (parent, index) = plan.own_place else panic("the first try passed that place")
  place = Place { parent, index, side: :before }
  plan.arrivals.push(Arrival { place, models: [Model { ..plan.line_break(), id: added }] })
  rewritten(model, edit plan)[0]
}

fn Plan.is_at_end(self, parent: Int, index: Int) -> Bool {
  text_before(@nodes, parent, index) == token_text(@nodes)
}

fn Plan.line_break(self) -> Model {
  (earlier_lines, last_line) = token_text(@nodes).cut_last('\n')
  @break_after(if last_line is none { "" } else { earlier_lines }, @last_kind())
}

fn Plan.holder(self) -> Toy? { @nodes[place_of(@nodes, try code_break(@nodes)).0].kind }

fn Plan.find_own_place(self) -> (Int, Int)? {
  (branch, at) = try break_place(@nodes)
  ended = with_child(@nodes[0], branch, at, Model { ..@line_break(), id: added })
  place_of(flatten(tucked(ended, @holder())), added)
}

fn Plan.break_after(self, line: Str, kind_if_no_space: Toy) -> Model {
  has_space = (@first + @nodes).any(node => node.kind == :space)
  leaf(
    if has_space { :space } else { kind_if_no_space },
    if line.ends_with("\r") { "\r\n" } else { "\n" },
  )
}

// The kind of the token that the text ends in.
fn Plan.last_kind(self) -> Toy {
  @nodes.last_where(node => (node.text else "") != "")?.kind else :file
}

// Edits overlap if anything else happens at or inside a node that's taken, or if something arrives
// among the siblings that one edit takes.
fn Plan.overlaps(self) -> Bool {
  splits_run = @runs.any(((parent, start, end)) => {
    @arrivals.any(each => each.place.parent == parent and start < each.place.index < end)
  })

  splits_run or @taken.any(((id, _)) => {
    inside = flatten(@nodes[id]).map(id_of)
    @taken.count(other => inside.has(other.0)) > 1
      or @arrivals.any(each => inside.has(each.place.parent))
  })
}

// Takes out a node and its trivia. Returns those, with a break if they end the last line.
fn Plan.take_with_trivia(edit self, id: Int) -> List<Model> {
  (parent, index) = place_of(@nodes, id)
  (start, end) = owned_range(@nodes, id, @rule)
  siblings = copy @nodes[parent].children
  for sibling in siblings[start..end] { @taken.push((id_of(sibling), [])) }
  @runs.push((parent, start, end))

  is_line = is_whole_lines(text_before(@nodes, parent, start))
    or siblings[index + 1..end].any(is_comment)
    or (@nodes[id].text is none and @last_kind() == :comment)
  is_unended = not is_whole_lines(model_text(siblings[start..end]))
  if not (is_line and is_unended and @is_at_end(parent, end)) { return siblings[start..end] }

  (@is_open, @last_line) = (false, siblings[start].id)
  (branch, at) = @own_place else panic("the line has text")
  is_inside = flatten(@nodes[id]).map(id_of).has(branch) or (branch == parent and at <= end)
  if not is_inside { return siblings[start..end] + [@line_break()] }

  ended = with_child(@nodes[parent], branch, at, @line_break())
  ended.children[start..end + Int(branch == parent)]
}

fn with_child(model: Model, branch: Int, index: Int, child: Model) -> Model {
  var children = model.children.map(each => with_child(each, branch, index, child))
  if model.id == branch { children.insert(index, child) }
  Model { ..model, children }
}

// Adds an edit to both the batch and the plan, unless the tree has no node that it could be for.
fn add(change: Edit, cursors: [Cursor<Toy>], edit batch: Batch<Toy>, edit plan: Plan) {
  match change {
    :replace(pick, fresh) => {
      id = plan.choose(pick, _ => true) else return
      batch.replace(cursors[id], to_node(fresh_model(fresh)))
      plan.taken.push((id, [fresh_model(fresh)]))
    }
    :set_text(pick) => {
      id = plan.choose(pick, node => node.text is not none) else return
      batch.set_text(cursors[id], "renamed")
      plan.taken.push((id, [Model { ..plan.nodes[id], text: "renamed" }]))
    }
    :remove(pick) => {
      id = plan.choose_child(pick) else return
      batch.remove(cursors[id])
      plan.taken.push((id, []))
    }
    :remove_with_comments(pick) => {
      id = plan.choose_child(pick) else return
      batch.remove_with_comments(cursors[id])
      _ = plan.take_with_trivia(id)
    }
    :insert(at, fresh) => {
      (place, slot) = plan.choose_slot(at, cursors) else return
      batch.insert(slot, [to_node(fresh_model(fresh))])
      plan.arrivals.push(Arrival { place, models: [fresh_model(fresh)] })
    }
    :move(pick, at) => {
      id = plan.choose_child(pick) else return
      (place, slot) = plan.choose_slot(at, cursors) else return
      batch.move(cursors[id], slot)
      plan.taken.push((id, []))
      plan.arrivals.push(Arrival { place, models: [plan.nodes[id]] })
    }
    :move_with_comments(pick, at) => {
      id = plan.choose_child(pick) else return
      (place, slot) = plan.choose_slot(at, cursors) else return
      batch.move_with_comments(cursors[id], slot)
      models = plan.take_with_trivia(id)
      text = model_text(models)
      is_swallowed = plan.last_kind() == :comment and is_code(plan.nodes[id]) and text != ""
      wants_own_line = text.ends_with("\n") or is_swallowed
      plan.arrivals.push(Arrival { place, models, wants_own_line })
    }
  }

  plan.edit_count += 1
}

// Small numbers are drawn most, so half of them count from the end, where the last line is.
fn pick_index(pick: u8, count: Int) -> Int {
  index = Int(pick) / 2 % count
  if pick % 2 == 0 { index } else { count - 1 - index }
}

fn Plan.choose(self, pick: u8, suits: fn(Model) -> Bool) -> Int? {
  suitable = @nodes.filter(suits)
  if suitable.is_empty() { none } else { suitable[pick_index(pick, suitable.size)].id }
}

fn Plan.choose_child(self, pick: u8) -> Int? { @choose(pick, node => node.id != 0) }

fn Plan.choose_slot(self, pick: SlotPick, cursors: [Cursor<Toy>]) -> (Place, Slot)? {
  side = pick.side
  if side == :slot_at {
    branch = try @choose(pick.node, node => node.text is none)
    at = pick_index(pick.index, @nodes[branch].children.size + 1)
    slot = cursors[branch].slot_at(at) else panic("the model has this slot")
    return (Place { parent: branch, index: at, side }, slot)
  }

  id = try @choose_child(pick.node)
  (parent, index) = place_of(@nodes, id)
  (start, end) = owned_range(@nodes, id, @rule)
  match side {
    :before => (Place { parent, index, side }, cursors[id].before())
    :after => (Place { parent, index: index + 1, side }, cursors[id].after())
    :before_comments => (Place { parent, index: start, side }, cursors[id].before_comments())
    else => (Place { parent, index: end, side }, cursors[id].after_comments())
  }
}

// Applies some edits to both the model and the tree, and compares all that can be seen of them.
fn check_round(edit model: Model, edit tree: Tree<Toy>, first: Model, rule: Rule, edits: [Edit]) {
  var next_id = 0, batch = Batch.new(tree)
  number(edit model, edit next_id)
  old_text = model_text([model])
  var plan = Plan {
    rule,
    first: flatten(first),
    nodes: flatten(model),
    is_open: not is_whole_lines(old_text),
  }

  plan.own_place = plan.find_own_place()
  cursors = tree.root().walk().list()
  for change in edits { add(change, cursors, edit batch, edit plan) }
  expect batch.size == plan.edit_count
  if plan.overlaps() {
    expect batch.apply() fails Overlap { .. }
    return
  }

  rewrite = batch.apply()
  expected = tucked(backed_up(outcome(model, edit plan)), plan.holder())
  expect rewrite.tree.text() == model_text([expected]) and tree.text() == old_text
  expect toy.shape(rewrite.tree.root_node()) == toy.shape(to_node(expected))

  new_cursors = rewrite.tree.root().walk().list()
  expect new_cursors.map(cursor => cursor.kind()) == flatten(expected).map(node => node.kind)

  new_ids = flatten(expected).map(node => node.id)
  for id, cursor in cursors {
    carried = new_ids.find(id).map(index => new_cursors[index].pointer())
    expect rewrite.carry(cursor.pointer()) == carried
  }

  (model, tree) = (copy expected, rewrite.tree)
}

test "batches agree with the model on overlaps, text, shape and pointers" (
  growth: List<Growth>,
  rule: Rule,
  rounds: Rounds,
) {
  var model = grow(growth), tree = Tree.new(to_node(model), rule.rule<Toy>())
  for edits in rounds {
    check_round(edit model, edit tree, grow(growth), rule, edits)
  }
}

// Drawn trees seldom have several edits on one line, so these lines are short, and all shared.
test "batches on shared lines agree with the model" (ending: Growth, rule: Rule, edits: Edits) {
  start = if each(true, false) {
    grow([:token, :token, :line, :token, :token, ending])
  } else {
    grow([
      :token,
      :open,
      :token,
      :crlf,
      :token,
      :close,
      :token,
      :line,
      :token,
      :open,
      :token,
      ending,
    ])
  }

  // Each node in turn is removed as well.
  for target in 0..flatten(start).size - 1 {
    var model = copy start, tree = Tree.new(to_node(start), rule.rule<Toy>())
    check_round(edit model, edit tree, start, rule, edits + [:remove_with_comments(u8(2 * target))])
  }
}

type Short = List<Growth> where it.size <= 8

// Drawn edits seldom bring a node to the very end of a file, so this tries every node and slot.
test "each move with comments in a small tree agrees with the model" (growth: Short, rule: Rule) {
  start = grow(growth)
  picks = List.filled_by(flatten(start).size, index => u8(2 * index))
  for target in picks {
    for node in picks {
      for side in Side.all {
        var model = copy start, tree = Tree.new(to_node(start), rule.rule<Toy>())
        change: Edit = :move_with_comments(target, SlotPick { side, node, index: 1 })
        check_round(edit model, edit tree, start, rule, [change])
      }
    }
  }
}

test "each node owns the trivia that the model gives it" (growth: List<Growth>, rule: Rule) {
  var model = grow(growth), next_id = 0
  number(edit model, edit next_id)
  nodes = flatten(model)
  for id, cursor in Tree.new(to_node(model), rule.rule<Toy>()).root().walk().list() {
    if id == 0 { continue }
    start = cursor.index - cursor.leading_trivia().size
    end = cursor.index + 1 + cursor.trailing_trivia().size
    expect (start, end) == owned_range(nodes, id, rule)
  }
}
