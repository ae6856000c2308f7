// This file is only here for its proofs. The package's users can't import it.

import ./syntax { Batch, Builder, Cursor, Kind, ListStyle, Mark, Node, Place, Pointer, Slot, Tree }

// Anything that a parser can ask of a builder.
pub type Step<K: Kind> = token(K, Int) | wrap(Mark, K) | wrap_list(Mark, K)

// Whatever a parser does, even if it ignores failures, a tree that it finishes prints its source.
// And it does finish, if its tokens reach the end of the source.
pub fn parse_and_print<K: Kind>(source: Str, steps: [Step<K>], root: K) -> Text? {
  claim if result is some(text) { text == source }
  claim (result is not none) == (emitted(source, steps) == source.size)

  var builder = Builder<K>.new(source)
  for index, step in steps {
    invariant builder.offset == emitted(source, steps[..index])

    match step {
      :token(kind, size) => builder.token(kind, size) catch _ { continue }
      :wrap(mark, kind) => builder.wrap(mark, kind) catch _ { continue }
      :wrap_list(mark, kind) => builder.wrap_list(mark, kind) catch _ { continue }
    }
  }

  tree = builder.finish(root) catch _ { return none }
  tree.text()
}

// How many bytes the steps' tokens cover, leaving out any that don't end between two characters.
spec fn emitted<K: Kind>(source: [u8], steps: [Step<K>]) -> Int {
  last = steps.last() else return 0
  start = emitted(source, steps[..steps.size - 1])
  if last is :token(_, size) and size >= 0 and is_between_chars(source, start + size) {
    start + size
  } else {
    start
  }
}

// In UTF-8, only the bytes from 0x80 to 0xbf continue a character.
spec fn is_between_chars(source: [u8], at: Int) -> Bool {
  at == source.size or (0 <= at < source.size and not 0x80 <= source[at] <= 0xbf)
}

// Replacing a node changes its own text, and none before or after it.
pub fn replace_and_print<K: Kind>(target: Cursor<K>, node: Node<K>) -> Text {
  spec text = target.tree.root_node().printed()
  claim succeeds and result.bytes == text[..target.start] + node.printed() + text[target.end()..]

  var batch = Batch.new(target.tree)
  batch.replace(target, node)
  batch.apply().tree.text()
}

// Anything that a tool can ask of a batch.
pub type Edit<K: Kind> =
  | replace(Pointer, Node<K>)
  | set_text(Pointer, Text)
  | remove(Pointer)
  | remove_with_comments(Pointer)
  | insert(Slot, List<Node<K>>)
  | move(Pointer, Slot)
  | move_with_comments(Pointer, Slot)
  | add_item(Place<K>, Node<K>)
  | remove_item(Pointer)
  | move_item(Pointer, Place<K>)

// Whatever a batch does, a pointer that it doesn't report as gone finds a node of the same kind.
pub fn edit_and_follow<K: Kind>(
  bookmark: Cursor<K>,
  edits: [Edit<K>],
  lists: [ListStyle<K>],
) -> Cursor<K>? {
  claim succeeds
  claim if succeeds and result is some(found) {
    identical(found.kind(), bookmark.kind()) and found.node.is_token() == bookmark.node.is_token()
  }

  tree = bookmark.tree
  var batch = Batch.new(tree, lists)
  for change in edits {
    invariant batch.is_for(tree)

    add(edit batch, tree, change) catch _ { continue }
  }

  rewrite = batch.apply() catch _ { return none }
  rewrite.tree.find(try rewrite.carry(bookmark.pointer()))
}

fn add<K: Kind>(edit batch: Batch<K>, tree: Tree<K>, change: Edit<K>) {
  claim if (old batch).is_for(tree) { batch.is_for(tree) }

  match change {
    :replace(target, node) => batch.replace(tree.find(target), node)
    :set_text(target, text) => batch.set_text(tree.find(target), text)
    :remove(target) => batch.remove(tree.find(target))
    :remove_with_comments(target) => batch.remove_with_comments(tree.find(target))
    :insert(slot, nodes) => batch.insert(slot, nodes)
    :move(target, slot) => batch.move(tree.find(target), slot)
    :move_with_comments(target, slot) => batch.move_with_comments(tree.find(target), slot)
    :add_item(place, node) => batch.add_item(place, node)
    :remove_item(target) => batch.remove_item(tree.find(target))
    :move_item(target, place) => batch.move_item(tree.find(target), place)
  }
}
