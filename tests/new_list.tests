// An edit can bring in a kind of list that the file didn't have when it was parsed.

import syntax { Cursor, Node, Place, Tree }
import ./nested { Nested, batch_of, entry, find, parse }

fn end_of(tree: Tree<Nested>, key: Str) -> Place<Nested> {
  :end_of(find(tree, key).find_child(:block) else panic("the test names a group"))
}

fn added(tree: Tree<Nested>, place: Place<Nested>, item: Node<Nested>) -> Tree<Nested> {
  var batch = batch_of(tree)
  batch.add_item(place, item)
  batch.apply().tree
}

fn moved(item: Cursor<Nested>, place: Place<Nested>) -> Tree<Nested> {
  var batch = batch_of(item.tree)
  batch.move_item(item, place)
  batch.apply().tree
}

test "a setting stays out of a new group whose member is removed" {
  var tree = parse("port: 80\n")
  tree = added(tree, :before(find(tree, "port")), entry("font:\n"))
  tree = added(tree, end_of(tree, "font"), entry("face:\n  size: 12\n"))
  var batch = batch_of(tree)
  batch.remove_item(find(tree, "face"))
  expect batch.apply().tree.text() == "font:\nport: 80\n"
}

test "a setting takes its comments into a new group and out again" {
  var tree = parse("# on port\nport: 80 # why\n")
  tree = added(tree, :before(find(tree, "port")), entry("net:\n"))
  tree = moved(find(tree, "port"), end_of(tree, "net"))
  tree = moved(find(tree, "port"), :before(find(tree, "net")))
  expect tree.text() == "# on port\nport: 80 # why\nnet:\n"
}
