// Which branches are lists, in the sense of `wrap_list`: they have no brackets, and hold the trivia
// of their first and last items. A caller has three ways to say so, which reach different branches.
//
//   - Giving a kind to `wrap_list` or `Tree.new` declares that every branch of that kind is a list,
//     in all versions of the tree, however the branch was made.
//   - A branch from `wrap_list` is a list in any tree. An edit may bring it into one whose own parse
//     never met that kind, so the branch has to remember this itself.
//   - Describing a kind to a batch, with no brackets, only makes lists of branches that were made by
//     hand. A parser that gave one to `wrap` chose to leave its comments outside.

part of syntax

// Where a branch came from. One that's rebuilt around an edit stays what it was.
type Maker = wrap | wrap_list | hand

type KnownLists<K: Kind> { declared: List<K>, described: List<K> = [] }

fn KnownLists.has(self, branch: Node<K>) -> Bool {
  @declared.has(branch.kind()) or match branch.green.maker {
    :wrap => false
    :wrap_list => true
    :hand => @described.has(branch.kind())
  }
}

// Such a tree can still have been given a branch from `wrap_list`, but only a search would find it.
fn KnownLists.has_no_kinds(self) -> Bool { @declared.is_empty() and @described.is_empty() }

fn KnownLists.describe(edit self, styles: [ListStyle<K>]) {
  for style in styles {
    has_brackets = styles.any(other => other.kind == style.kind and other.brackets is not none)
    if not has_brackets { @described.push_unique(style.kind) }
  }
}

fn Cursor.is_list(self) -> Bool { @tree.layout.lists.has(@node) }

fn Cursor.has_list(self) -> Bool { @walk().any(part => part.is_list()) }
