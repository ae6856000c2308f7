// What a settings editor and a refactoring tool would do with a tree.

import syntax { Batch, Cursor, Node, Tree }
import ./grammar { Kind }

pub data NoSuchSetting { name: Text }

// Returns the first entry that has this name.
pub fn find_entry(tree: Tree<Kind>, name: Str) -> Cursor<Kind> fails NoSuchSetting {
  found = tree.root().walk().first_where(cursor => {
    cursor.kind() == :entry and cursor.child(0)?.node.token_text() == name
  })

  found else fail NoSuchSetting { name }
}

// Gives a setting a literal as its value, even if its line lacks a value or an "=".
pub fn set(edit batch: Batch<Kind>, entry: Cursor<Kind>, literal: Str) {
  parts = entry.children().filter(child => not child.node.is_trivia())
  value = Node.token(Kind.literal, literal)
  space = Node.token(Kind.space, " ")
  match parts {
    [_, equals, old_value, ..] if equals.kind() == :symbol => batch.replace(old_value, value)
    else => batch.insert(parts[0].after(), [space, Node.token(Kind.symbol, "="), space, value])
  }
}

// Renames a setting and its uses, but not a section, a string or a comment that has the same word.
pub fn rename(edit batch: Batch<Kind>, tree: Tree<Kind>, name: Str, new_name: Str) {
  for cursor in tree.root().walk() {
    is_match = cursor.kind() == :name and cursor.node.token_text() == name
    if is_match and cursor.parent()?.kind() is :entry | :sum { batch.set_text(cursor, new_name) }
  }
}
