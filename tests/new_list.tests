// An edit can bring in a kind of list that the file didn't have when it was parsed.

import syntax { Cursor, Node, Overlap, Place, Tree }
import ./drawn { Change, Choices }
import ./helpers { all_of, by_hand, outline, pick }
import ./nested { Nested, batch_of, entry, find, parse }

fn end_of(tree: Tree<Nested>, key: Str) -> Place<Nested> {
  :end_of(find(tree, key).find_child(:block) else panic("the test names a group"))
}

fn added(tree: Tree<Nested>, place: Place<Nested>, item: Node<Nested>) -> Tree<Nested> {
  var batch = batch_of(tree)
  batch.add_item(place, item)
  batch.apply().tree
}

fn moved(item: Cursor<Nested>, place: Place<Nested>) -> Tree<Nested> {
  var batch = batch_of(item.tree)
  batch.move_item(item, place)
  batch.apply().tree
}

test "a setting stays out of a new group whose member is removed" {
  var tree = parse("port: 80\n")
  tree = added(tree, :before(find(tree, "port")), entry("font:\n"))
  tree = added(tree, end_of(tree, "font"), entry("face:\n  size: 12\n"))
  var batch = batch_of(tree)
  batch.remove_item(find(tree, "face"))
  expect batch.apply().tree.text() == "font:\nport: 80\n"
}

test "a setting takes its comments into a new group and out again" {
  var tree = parse("# on port\nport: 80 # why\n")
  tree = added(tree, :before(find(tree, "port")), entry("net:\n"))
  tree = moved(find(tree, "port"), end_of(tree, "net"))
  tree = moved(find(tree, "port"), :before(find(tree, "net")))
  expect tree.text() == "# on port\nport: 80 # why\nnet:\n"
}

table Setting | spelling: Str {
  plain       | "a: 1\n"
  commented   | "# above\nb: 2 # beside\n"
  empty_group | "g:\n"
  group       | "h: # beside\n  # above\n  i:\n    c: 3\n"
}

// Where a new item comes from.
type Maker = parser | hand

fn Maker.make(self, node: Node<Nested>) -> Node<Nested> {
  if self == :parser { node } else { by_hand(node) }
}

data NewItem { setting: Setting, maker: Maker }

// The number picks an entry, which goes to the end of its own list.
type Step = on_item(Change<NewItem>) | move_with_comments(u8)

type Settings = List<Setting> where it.size <= 2
type History = List<Step> where it.size <= 9

// Returns none if the tree has nothing for the step, or it's a move into the item itself.
fn changed(tree: Tree<Nested>, step: Step) -> Tree<Nested>? {
  var batch = batch_of(tree)
  entries = all_of(tree, :entry)
  match step {
    :on_item(change) => {
      choices = Choices { lists: all_of(tree, :block) + all_of(tree, :settings), items: entries }
      call = try choices.call(change, new => new.maker.make(entry(new.setting.spelling)))
      call.add_to(edit batch)
    }
    :move_with_comments(item) => {
      target = try pick(entries, item)
      list = try target.parent()
      batch.move_with_comments(target, try list.slot_at(list.node.child_count()))
    }
  }

  rewrite = batch.apply() catch Overlap(_) { return none }
  rewrite.tree
}

test "edits give the tree that parsing would, whatever lists the file began with" (
  settings: Settings,
  history: History,
) {
  source = "top: 0\n" + settings.map(setting => setting.spelling).join("")
  var tree = parse(each(source[..], source.trim_suffix("\n")))
  for step in history {
    edited = changed(tree, step) else continue
    expect edited.text() == changed(parse(tree.text()), step)?.text()
    expect outline(edited) == outline(parse(edited.text()))
    tree = edited
  }
}
