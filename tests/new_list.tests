// An edit can bring in a kind of list that the file didn't have when it was parsed.

import syntax { Cursor, Node, Overlap, Place, Tree }
import ./helpers { all_of, by_hand, outline, pick }
import ./nested { Nested, batch_of, entry, find, parse }

fn end_of(tree: Tree<Nested>, key: Str) -> Place<Nested> {
  :end_of(find(tree, key).find_child(:block) else panic("the test names a group"))
}

fn added(tree: Tree<Nested>, place: Place<Nested>, item: Node<Nested>) -> Tree<Nested> {
  var batch = batch_of(tree)
  batch.add_item(place, item)
  batch.apply().tree
}

fn moved(item: Cursor<Nested>, place: Place<Nested>) -> Tree<Nested> {
  var batch = batch_of(item.tree)
  batch.move_item(item, place)
  batch.apply().tree
}

test "a setting stays out of a new group whose member is removed" {
  var tree = parse("port: 80\n")
  tree = added(tree, :before(find(tree, "port")), entry("font:\n"))
  tree = added(tree, end_of(tree, "font"), entry("face:\n  size: 12\n"))
  var batch = batch_of(tree)
  batch.remove_item(find(tree, "face"))
  expect batch.apply().tree.text() == "font:\nport: 80\n"
}

test "a setting takes its comments into a new group and out again" {
  var tree = parse("# on port\nport: 80 # why\n")
  tree = added(tree, :before(find(tree, "port")), entry("net:\n"))
  tree = moved(find(tree, "port"), end_of(tree, "net"))
  tree = moved(find(tree, "port"), :before(find(tree, "net")))
  expect tree.text() == "# on port\nport: 80 # why\nnet:\n"
}

table Setting | spelling: Str {
  plain       | "a: 1\n"
  commented   | "# above\nb: 2 # beside\n"
  empty_group | "g:\n"
  group       | "h: # beside\n  # above\n  i:\n    c: 3\n"
}

// Where a new item comes from.
type Maker = parser | hand

fn Maker.make(self, node: Node<Nested>) -> Node<Nested> {
  if self == :parser { node } else { by_hand(node) }
}

type Side = before | after | end

// The numbers pick among the tree's entries, or its lists.
type Change =
  | add(Setting, Maker, Side, u8)
  | remove(u8)
  | move(u8, Side, u8)
  | move_with_comments(u8)

type Settings = List<Setting> where it.size <= 2
type History = List<Change> where it.size <= 6

fn pick_place(tree: Tree<Nested>, side: Side, number: u8) -> Place<Nested>? {
  match side {
    :before => :before(try pick(all_of(tree, :entry), number))
    :after => :after(try pick(all_of(tree, :entry), number))
    :end => :end_of(try pick(all_of(tree, :block) + all_of(tree, :settings), number))
  }
}

// Returns none if the tree has nothing for the change, or it's a move into the item itself.
fn changed(tree: Tree<Nested>, change: Change) -> Tree<Nested>? {
  var batch = batch_of(tree)
  entries = all_of(tree, :entry)
  match change {
    :add(setting, maker, side, at) =>
      batch.add_item(try pick_place(tree, side, at), maker.make(entry(setting.spelling)))
    :remove(item) => batch.remove_item(try pick(entries, item))
    :move(item, side, at) =>
      batch.move_item(try pick(entries, item), try pick_place(tree, side, at))
    :move_with_comments(item) => {
      target = try pick(entries, item)
      list = try target.parent()
      batch.move_with_comments(target, try list.slot_at(list.node.child_count()))
    }
  }

  rewrite = batch.apply() catch Overlap(_) { return none }
  rewrite.tree
}

test "edits give the tree that parsing would, whatever lists the file began with" (
  settings: Settings,
  history: History,
) {
  source = "top: 0\n" + settings.map(setting => setting.spelling).join("")
  var tree = parse(each(source[..], source.trim_suffix("\n")))
  for change in history {
    edited = changed(tree, change) else continue
    expect edited.text() == changed(parse(tree.text()), change)?.text()
    expect outline(edited) == outline(parse(edited.text()))
    tree = edited
  }
}
