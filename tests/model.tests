// Compares batches with a slow model, in which every node has an id and edits name those ids. It
// knows nothing of offsets or positions.

import syntax { Batch, Cursor, Node, Overlap, Tree }
import ./toy { Toy }

// A token has text, and a branch doesn't. A node that an edit made has no id.
data Model { id: Int?, text: Text?, children: List<Model> = [] }

// The numbers in an edit pick among the tree's nodes.
type Edit =
  | replace(u8, Fresh)
  | set_text(u8)
  | remove(u8)
  | insert(u8, u8, Fresh)
  | move(u8, u8, u8)

type Fresh = token | empty | nested
type Edits = List<Edit> where it.size <= 6
type Rounds = List<Edits> where it.size <= 4
type Growth = token | empty_token | open | close

// What a batch does to the model. A key of `arrivals` is a branch's id and an index among its
// children.
data Plan {
  // Each node that's taken out of its place, with what takes that place.
  taken: List<(Int, List<Model>)> = [],
  arrivals: Map<(Int, Int), List<Model>> = Map(),
}

fn grow(steps: [Growth]) -> Model {
  var open: List<List<Model>> = [[]]
  for index, step in steps + List.filled(steps.size, Growth.close) {
    match step {
      :token => open[open.size - 1].push(Model { id: none, text: "t{index % 3}" })
      :empty_token => open[open.size - 1].push(Model { id: none, text: "" })
      :open => open.push([])
      :close => if open.size > 1 and open.pop() is some(children) {
        open[open.size - 1].push(Model { id: none, text: none, children })
      }
    }
  }

  Model { id: none, text: none, children: open[0] }
}

fn fresh_model(fresh: Fresh) -> Model {
  match fresh {
    :token => Model { id: none, text: "new" }
    :empty => grow([])
    :nested => grow([:open, :token, :close, :token])
  }
}

// Gives each node its index in `flatten` as its id.
fn number(edit model: Model, edit next: Int) {
  model.id = next
  next += 1
  for edit child in model.children { number(edit child, edit next) }
}

fn flatten(model: Model) -> List<Model> { [model] + model.children.flat_map(flatten) }

fn model_text(model: Model) -> Text { flatten(model).filter_map(each => each.text).join("") }

fn to_node(model: Model) -> Node<Toy> {
  if model.text is some(text) { toy.word(text) } else { toy.group(model.children.map(to_node)) }
}

fn rewritten(model: Model, plan: Plan) -> List<Model> {
  id = model.id else panic("the model was numbered")
  if plan.taken.first_where(taken => taken.0 == id) is some(taken) { return taken.1 }

  var children = List<Model>()
  for index in 0..=model.children.size {
    if plan.arrivals.get((id, index)) is some(arrived) { children.extend(arrived) }
    if model.children.get(index) is some(child) { children.extend(rewritten(child, plan)) }
  }

  [Model { ..model, children }]
}

// Edits overlap if anything else happens at or inside a node that's taken.
fn overlaps(nodes: [Model], plan: Plan) -> Bool {
  plan.taken.any(((id, _)) => {
    inside = flatten(nodes[id]).filter_map(node => node.id)
    plan.taken.count(other => inside.has(other.0)) > 1
      or plan.arrivals.any((slot, _) => inside.has(slot.0))
  })
}

// Adds an edit to both the batch and the plan, unless the tree has no node that it could be for.
fn add(
  change: Edit,
  nodes: [Model],
  cursors: [Cursor<Toy>],
  edit batch: Batch<Toy>,
  edit plan: Plan,
) {
  match change {
    :replace(pick, fresh) => {
      id = Int(pick) % nodes.size
      batch.replace(cursors[id], to_node(fresh_model(fresh)))
      plan.taken.push((id, [fresh_model(fresh)]))
    }
    :set_text(pick) => if choose(nodes, pick, node => node.text is not none) is some(id) {
      batch.set_text(cursors[id], "renamed")
      plan.taken.push((id, [Model { id, text: "renamed" }]))
    }
    :remove(pick) => if choose(nodes, pick, node => node.id != 0) is some(id) {
      batch.remove(cursors[id])
      plan.taken.push((id, []))
    }
    :insert(pick, at, fresh) => if choose_slot(nodes, pick, at) is some((parent, index)) {
      batch.insert(slot_of(cursors[parent], index), [to_node(fresh_model(fresh))])
      plan.arrivals.get_or_insert((parent, index), []).push(fresh_model(fresh))
    }
    :move(moved, pick, at) => {
      id = choose(nodes, moved, node => node.id != 0) else return
      (parent, index) = choose_slot(nodes, pick, at) else return
      batch.move(cursors[id], slot_of(cursors[parent], index))
      plan.taken.push((id, []))
      plan.arrivals.get_or_insert((parent, index), []).push(nodes[id])
    }
  }
}

fn choose(nodes: [Model], pick: u8, suits: fn(Model) -> Bool) -> Int? {
  suitable = nodes.filter(suits)
  if suitable.is_empty() { none } else { suitable[Int(pick) % suitable.size].id }
}

fn choose_slot(nodes: [Model], pick: u8, at: u8) -> (Int, Int)? {
  parent = try choose(nodes, pick, node => node.text is none)
  (parent, Int(at) % (nodes[parent].children.size + 1))
}

fn slot_of(parent: Cursor<Toy>, index: Int) -> syntax.Slot {
  parent.slot_at(index) else panic("the model has this slot")
}

test "batches agree with the model on overlaps, text, shape and pointers" (
  growth: List<Growth>,
  rounds: Rounds,
) {
  var model = grow(growth), tree = Tree.new(to_node(model))
  for edits in rounds {
    var next_id = 0, batch = Batch.new(tree), plan = Plan {}
    number(edit model, edit next_id)
    (nodes, cursors) = (flatten(model), tree.root().walk().list())
    for change in edits { add(change, nodes, cursors, edit batch, edit plan) }
    if overlaps(nodes, plan) {
      expect batch.apply() fails Overlap { .. }
      continue
    }

    rewrite = batch.apply()
    expected = rewritten(model, plan)[0]
    expect rewrite.tree.text() == model_text(expected) and tree.text() == model_text(model)
    expect toy.shape(rewrite.tree.root_node()) == toy.shape(to_node(expected))

    new_ids = flatten(expected).map(node => node.id)
    new_pointers = rewrite.tree.root().walk().map(cursor => cursor.pointer())
    for id, cursor in cursors {
      expect rewrite.carry(cursor.pointer()) == new_ids.find(id).map(index => new_pointers[index])
    }

    (model, tree) = (copy expected, rewrite.tree)
  }
}
