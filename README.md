# syntax
This Stet package lets a program change a handwritten file without disturbing the rest of it. You
bring the kinds of node and a parser. You get a tree that keeps every space, comment and syntax
error, and prints exactly the text that it came from. It suits a refactoring tool that renames and
moves things, or a settings editor that changes one value.

## An example
Add the package to your project with `stet add PATH/TO/THIS/FOLDER me/syntax`. This program parses a
list and makes four edits to it. Save it as src/main.stet, and run it with `stet run src/main.stet`.

```stet
import me/syntax { Batch, Builder, ListStyle, Node, Role, Tree }

type Kind = word | symbol | space | comment | list | file

Kind is syntax.Kind {
  fn number(self) -> Int { Int(self) }

  fn role(self) -> Role {
    match self {
      :space => :space
      :comment => :comment
      else => :code
    }
  }
}

fn parse(source: Str) -> Tree<Kind> {
  var builder = Builder<Kind>.new(source)
  start = builder.mark()
  while builder.rest().get(0) is some(first) {
    rest = builder.rest().bytes
    match first {
      ' ' | '\n' => builder.token(:space, 1)
      '#' => builder.token(:comment, rest.find_or_end('\n'))
      '[' | ']' | ',' => builder.token(:symbol, 1)
      else => builder.token(:word, rest.find_in(ascii_set(" \n#[],")) else rest.size)
    }
  }

  builder.wrap(start, :list)
  builder.finish(:file)
}

const shopping = """
  [
    milk,   # Two pints.
    soap,
    # For the cake.
    eggs
  ]
  """

fn main() {
  tree = parse(shopping)
  list = tree.root().find_child(:list) else return
  [milk, soap, eggs] = list.children().filter(child => child.kind() == :word) else return

  comma = Node.token(Kind.symbol, ",")
  style = ListStyle<Kind> { kind: :list, separator: comma, brackets: ("[", "]"), space: :space }
  var batch = Batch.new(tree, lists: [style])
  batch.set_text(milk, "cream")
  batch.remove_item(soap)
  batch.move_item(eggs, :before(milk))
  batch.add_item(:end_of(list), Node.token(Kind.word, "tea"))
  rewrite = batch.apply()
  Console.print(rewrite.tree.text())

  if rewrite.carry(eggs.pointer()) is some(carried) {
    Console.print("The eggs went from byte {eggs.start} to {rewrite.tree.find(carried).start}.")
  }
}
```
```text
[
  # For the cake.
  eggs,
  cream,   # Two pints.
  tea
]
The eggs went from byte 53 to 22.
```

You can also run it from this folder, with `stet run example/main.stet`. For a fuller program, run
`stet run demo/main.stet`. That demo has a parser that recovers from errors, and edits a settings
file with it. `stet test --scripts` runs the tests, and `stet prove` checks the proofs.

## Everyday jobs
Offsets and widths count bytes of UTF-8. Spaces and comments together are called *trivia*.

**Parse a file.** Your parser drives a `Builder`. It cuts each `token` off the source, takes a
`mark` where a branch may begin, and calls `wrap` once it knows what the branch is. Wrap from the
same mark again to nest to the left, as in `a + b + c`. Trivia at a branch's ends stays outside it,
so use `wrap_list` for a list that has no brackets, such as a section's entries. Its first and last
items then keep their comments. For a part that's absent, wrap nothing, since an empty token counts
as code and can draw in a neighbor's comments.

You can also put a tree together from `Node.token` and `Node.branch`. Say which kinds are lists, as
in `Tree.new(root, list_kinds: [Kind.entries])`, and it edits as a parsed one does.

**Find a node.** A `Cursor` is a node with its place in a tree. Get one from `tree.root()`,
`token_at` or `covering`, and move on with `children`, `find_child`, `parent`, `next_sibling`,
`ancestors` or `walk`. It tells you its `kind`, `text`, `start`, `end` and `comments`.

**Change it.** Add your edits to a `Batch`, and call `apply`. That returns a new tree, and the old
one stays usable. If two edits are of one node, or one is inside a node that another replaces,
removes or moves, it fails with `Overlap` and makes none of them.

- `set_text`, `replace`, `insert`, `remove` and `move` change exactly what you name. To say where a
  node goes, use a cursor's `before`, `after`, `before_comments`, `after_comments` or `slot_at`.
- `remove_with_comments` and `move_with_comments` take the node's comments and line along. They add
  a line break where two lines would otherwise run together, so removing b from `a; b\nc` gives
  `a; \nc`. You can go on editing without parsing again.
- `add_item`, `remove_item` and `move_item` are the *calls on items*. They also look after a list's
  separators, spaces and indentation.

**Edit a list.** Describe each kind of list to the batch with a `ListStyle`, as the example does. A
`separator` of none means that line breaks part the items, and `step` is how much further in the
items of an empty list go. A list's items are its children that are code, apart from its brackets
and separators. A call fails with `BadListEdit` if it names no such item or list, or if the list's
items and separators don't alternate.

An item goes `:before(item)`, `:after(item)` or to the `:end_of(list)`. Places are those of the old
tree, and items that are sent to one place come in the order of the calls. So to sort a list, move
each item to its end. An item takes its comments along, and is laid out like its new neighbors. The
last item has a separator if the list ended in one. Write a new item of several lines as if it stood
at the left margin, and all of its lines are indented to suit. NOTES.md has the fine points.

Two calls on items overlap only if they take one item, or one is inside an item that the other
takes. The other calls may replace an item that stays, or edit inside one. Any other edit among that
list's children is an overlap.

**Keep track of a node.** A cursor's `pointer` is a small name for its node. Pass it to `carry`
after each rewrite, and then to the new tree's `find`. It follows moves and `set_text`, and `carry`
returns none once its node is removed or replaced, as the indentation of a shifted line is. A
pointer, cursor or slot that's used with another version of the tree fails with `WrongTree`.

**Choose whose a comment is.** By default, a node has its indentation, the comment lines right above
it, and the rest of its last line. To change that, pass your own `CommentRule` to `Builder.new`.
It's given each run of trivia with the nodes on both sides, and says how many tokens each one gets.

## Cost
A batch rebuilds each branch on the paths from its edits to the root once, and shares the rest.
Nothing recurses, so a tree can be any depth. On one core, a file of 50 MB with a million entries
took about 1 s to parse, 0.25 s to print, and 0.3 ms for each edit.

The calls on items lay out the whole of each list that they edit, so put many of them in one batch.
In a list of 100,000 commented lines, it took 0.4 s to add one item, and 1 s to reverse them all. An
item's lines are only visited if its indentation changes. A node that you make by hand is searched
for trivia at a list's edge as it enters a tree that has lists.

## Limits
**Some things aren't supported.**
- Source has to be UTF-8, and a lone "\r" ends no line.
- If you lex a string in parts, make none of them a space or just a break, or it's taken for layout.
- An edit inside a node that's moved is an overlap, so the two need a batch each.
- Pointers have no saved form, and a replaced node is gone even if its replacement looks the same.
- Trees are told apart by a 64-bit hash, which wouldn't stop text that was crafted to collide. Those
  with the same kinds, shape and text accept each other's pointers. So after two identical lines are
  swapped, a pointer that wasn't carried finds the twin.

Each of the rest can give text that you didn't want, with no warning.

**A batch doesn't know your grammar.**
- A comment that ended its line still does after a call on items, and one that had a line to itself
  still has. So moving `a, // one` into `[b, c]` gives `[b, a, // one\nc]`, though some grammars
  allow no break there.
- A new item is kept off the line of a comment that it would otherwise take. Adding x to
  `f(/* none */)` gives `f(\n  x\n/* none */)`.
- The calls on items keep words apart, but other tokens can come to touch, such as `-` and `-`, or a
  word and a string. The other calls add no space or separator at all.
- Moving a last line gives it a break even if it stays where it is, as in sorting a sorted file.

**Code can end up in a comment.**
- `insert`, `move` and `replace` are exact, and never add a break. Inserting `b` after the comments
  of a last line `a #x` gives `a #xb`. A branch that ends in a list holds its last break, so its
  replacement needs one too.
- If a break is a token of code that's beside a node, and not in it, the default rule gives the node
  its line comment but not that break. In `a\nb // c\n`, `move_with_comments` of b before a gives
  `b // ca\n\n`.
- If a tree that you built by hand wasn't told of a list, an added break can land outside that list,
  and a later move can run into that line.

**A comment can go with the wrong node.**
- A comment that's an item's only through its separator can become another item's after a move, and
  be removed with that one. That's one above a separator with no item on its line, or after the last
  separator of a list with no closing bracket. In `use a, b, /* c */;`, moving b before a gives
  `use b, /* c */ a,;`.
- Where the separator is a "\n" token, a last line with no break is parted from its comment. Adding
  x to `a\nb // on b` gives `a\nb\n // on b\nx`.
- By default, a file's header goes with the first node unless a blank line follows it, even if it's
  a `#!` line.
- A separator owns the comment after it, so in `a, # on a` the comment stays when
  `move_with_comments` moves a. In `f(a /* on a */)`, if a is a token, that call and `comments`
  count the comment as the bracket's. The calls on items treat both comments as a's.
- If a list with no brackets was given to `wrap`, the comments of its first and last items are
  outside it, and stay where they are. One that's moved to either end is left outside too.
- `wrap_list` can't see the code that follows, so the comment rule is told that there's none. By
  default its last item then gets all the trivia up to the end of its line. If a list ends at a in
  `a /* on b */ b`, the comment is a's.
- If an item ends in a list with no brackets, a comment that comes to follow it stays outside it,
  though a new parse would put it in that list.
- Under a comment rule of your own, a new item can take an old comment, which is then removed with
  it.

**Indentation can be wrong.**
- Only spaces are shifted, so a line that begins inside a string or a block comment keeps its text.
  That leaves such a comment ragged, and an item that begins on its last line isn't shifted at all.
  A string that has to be further in than its key, as after YAML's `run: |`, may no longer be.
- Two items of several lines that join one line are shifted alike. Adding `f(\n  x)` and `g(\n  y)`
  to `[]` gives `[f(\n  x), g(\n  y)]`.
- Layout is judged on the old tree. If another edit of the batch changes the indentation of a line
  that an item joins, the item's later lines still suit the old one.
- An item that begins with a list with no brackets, as a CSS rule begins with its selectors, holds
  its own indentation once it's parsed. It keeps that when it's moved, so the result can differ from
  that on a tree which wasn't parsed again.
- Lines only move whole if the comment rule gives each node its indentation and its break, as the
  default does. Under one that gives all trivia to the earlier node, removing a from
  `k:\n  a: 1\nb: 2\n` gives `k:\n  b: 2\n`, which changes the nesting.

**The end of a list can be wrong.**
- A list that was emptied forgets that its items ended in a separator, and a style can't ask for
  one. Removing a from `{\n  a;\n}` and then adding x gives `{\n  x\n}`.
- A line comment that's moved to the end of a list with no brackets can gain a blank. In
  `use a, // c\n b ;`, moving a after b leaves the comment as `// c `. A later move can then differ
  from that on a new parse.

## What's proved
- **Printing.** Whatever calls a parser makes, a tree that it finishes prints exactly its source. A
  token is refused only if it doesn't end between two characters of the source, and `finish` only if
  some of the source is left. A mark that was just made is accepted.
- **Positions.** A node's width is the size of its text, and a cursor's offset counts all the text
  before its node. `token_at` and `covering` find a node that holds what you ask for, whenever the
  text has it.
- **Adding an edit.** Each call records just what you name, along with that node's trivia if it has
  `comments` in its name. A call that's refused leaves the batch as it was. Apart from the calls on
  items, one is refused only for another tree's node or slot, for the root or a slot beside it, or
  for `set_text` on a branch. A space that you pass to `set_text`, `replace` or `insert` is cut at
  its line breaks, unless it's the root, and its text is kept.
- **Applying a batch that has no calls on items.** It's refused exactly when two edits overlap. If
  none do, every edit is made, and all the text and kinds outside them are kept. All the code
  outside them stays in its branches. Trivia can change branches, but only if an edit puts in a
  space or a hand-made branch. The only text that's added by itself is a line break, for a call with
  `comments` in its name. It's where that call took out a break or moved something to the end of the
  text, or after a moved last line that had none.
- **Pointers.** `find` returns the node at a pointer's place in its tree. With no calls on items,
  `carry` returns none exactly when the node was removed or replaced, or was inside one that was.
  Otherwise it leads to that same node in the new tree. After calls on items, it leads to a node of
  the same kind, or to none.
- **Two steps of laying out a list.** Putting in separator tokens keeps the items in order, and
  leaves one between each two. The last item gets one only if the list was found to end in one, and
  a new one never comes before a comment that was found to belong ahead of it. Working out a shifted
  line's spaces replaces the old indentation with the new, and keeps the rest. Spaces that don't
  begin with the old indentation are left as they are.
- **Comments.** Every batch keeps its tree's comment rule. For `comments` and the edits that have it
  in their names, a node only owns trivia that's right beside it, and no token is owned by two
  nodes. The default rule never gives away more tokens than there are.

The proofs are about calls that return. Three things are checked on every call, which panics if one
is false: that an edit's positions and offsets agree, that the text is kept when trivia changes
branches, and that a comment rule of your own gives away no more than there is.

The proofs are made for the kinds in this folder, or for a sample type, and for the comment rules
that this package passes. To have one proved for yours, put a claim on your function that makes the
call.

## What's only tested
- **The rest of a batch that has calls on items.** That includes which calls are refused or overlap,
  the order of the items, whose each comment is, the layout, and that words stay apart. It also
  includes that the batch's other edits are made, that the text outside the lists is kept, and that
  a pointer to a moved item finds that very node. Runs of generated batches are compared with a
  model of each list and with a new parse, and the exact spaces are tested by examples.
- **That lines don't run together.** When a break is needed, which branch it goes in, and whether
  it's "\n" or "\r\n" are compared with a slow model and with a new parse.
- **Which node a comment goes to,** the order of inserts in one place, and that the old tree is
  unchanged. These are compared with the slow model, under three comment rules.
- **That a space or a tree that you make by hand edits as a parsed one does.**
- **The shape that `wrap` and `wrap_list` give a tree,** when a mark goes stale, and moving around
  with cursors.
- **That `apply` doesn't panic,** and that different trees get different hashes.
- **Cost.** It's tested on trees that are too large to visit, and on large and deep files in
  test/large.stet.
