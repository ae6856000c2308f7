# syntax
Lossless red-green syntax trees for Stet, over node kinds of your own. A tree keeps every space,
comment and syntax error, so a refactoring tool or a settings editor can change one node and leave
the rest of a handwritten file alone.

Add it to your project with `stet add PATH/TO/THIS/FOLDER me/syntax`. This program parses lines of
words, renames one word, and moves a line along with its comments:

```stet
import me/syntax { Batch, Builder, Role, Tree }

type Kind = word | space | comment | line | file

Kind is syntax.Kind {
  fn number(self) -> Int { Int(self) }

  fn role(self) -> Role {
    match self { :space => :space; :comment => :comment; else => :code }
  }
}

fn parse(source: Str) -> Tree<Kind> {
  var builder = Builder<Kind>.new(source)
  while not builder.rest().is_empty() {
    start = builder.mark()
    var has_words = false
    while builder.rest().get(0) is some(first) {
      rest = builder.rest().bytes
      match first {
        ' ' | '\n' => builder.token(:space, 1)
        '#' => builder.token(:comment, rest.find_or_end('\n'))
        else => {
          builder.token(:word, rest.find_in(ascii_set(" \n#")) else rest.size)
          has_words = true
        }
      }

      if first == '\n' { break }
    }

    if has_words { builder.wrap(start, :line) }
  }

  builder.finish(:file)
}

fn main() {
  tree = parse("buy   milk\n# Before noon.\ncall Ann  # urgent\n")
  [buy, call] = tree.root().children().filter(child => child.kind() == :line) else return
  bookmark = call.pointer()

  var batch = Batch.new(tree)
  for cursor in buy.walk() {
    if cursor.node.token_text() == "milk" { batch.set_text(cursor, "tea") }
  }

  batch.move_with_comments(call, buy.before_comments())
  rewrite = batch.apply()
  Console.print(rewrite.tree.text())

  if rewrite.carry(bookmark) is some(carried) {
    Console.print("The call is now at byte {rewrite.tree.find(carried).start}.")
  }
}
```
```text
# Before noon.
call Ann  # urgent
buy   tea

The call is now at byte 15.
```

demo/ is a fuller program, with a parser that recovers from errors and a settings editor.

## What's in it
Offsets and widths count bytes of UTF-8. Spaces and comments are called *trivia*.

| Type | What it is | Main calls |
|-|-|-|
| `Builder` | What your parser drives. It cuts tokens off the source, and wraps what was emitted since a mark | `token`, `mark`, `wrap`, `wrap_list`, `finish` |
| `Node` | An immutable token or branch, which trees share | `kind`, `width`, `text`, `children`, `Node.token`, `Node.branch` |
| `Tree` | One version of a file | `root`, `text`, `token_at`, `covering`, `find` |
| `Cursor` | A node with its position and ancestry | `start`, `end`, `parent`, `children`, `find_child`, `next_sibling`, `ancestors`, `walk`, `comments`, `pointer` |
| `Slot` | A place to insert or move to | A cursor's `before`, `after`, `before_comments`, `after_comments`, `slot_at` |
| `Batch` | Edits of one tree | `replace`, `set_text`, `insert`, `remove`, `move`, `remove_with_comments`, `move_with_comments`, `add_item`, `remove_item`, `move_item`, `apply` |
| `ListStyle` | What a kind of list looks like, for the calls on items | `Batch.new(tree, lists: […])` |
| `Place` | Where an item goes | `:before(item)`, `:after(item)`, `:end_of(list)` |
| `Pointer` | A name for a node, which you can store | `rewrite.carry`, `tree.find` |

**Building.** Wrap from the same mark again to nest to the left, as in `a + b + c`. Trivia at a
branch's ends stays outside it. For a list that has no brackets, such as a section's entries, use
`wrap_list`, so that its first and last items keep their comments. For a part that's absent, wrap
nothing: an empty token counts as code, and can draw a neighbor's comments into its branch.

To put a tree together by hand, say which kinds are lists, as in
`Tree.new(root, list_kinds: [Kind.entries])`, and it edits as a parsed one does. Describing a kind
to a batch, with no brackets, makes it a list from then on. Without either, a line break that a
batch adds can land outside such a list, and a later move can run into that line. What a parser gave
to `wrap_list` is a list in any tree that it's put in.

A space that you make edits as its text would in a parsed file, whether you insert it, replace a
node with it, set its text or build a tree with it. So it's cut after each line break, and at the
edge of a list, it and the trivia beside it go in or out as a parser would have put them.

**Comments.** Pass a `CommentRule` to `Builder.new`. It's given each run of trivia with the nodes on
both sides, and says how many of its tokens each one gets. The default, `by_lines`, gives a node its
indentation, the comment lines right above it, and the rest of its last line. Only the calls that
have `comments` or `item` in their names change the text of any trivia but what you name.

**Rewriting.** `apply` returns a new tree, and the old one stays usable. It fails with `Overlap` if
two edits are of one node, or one is inside a node that another replaces, removes or moves. A batch
doesn't know your grammar, so only the calls on items look after commas.

**Items.** Describe each kind of list to the batch, and it keeps the separators, comments and layout
right as you add, remove and move items:

```stet fragment
arrays = ListStyle<Kind> {
  kind: :array,
  separator: Node.token(Kind.comma, ","),  // With none, a line break is the separator.
  brackets: ("[", "]"),
  step: "  ",
  space: :space,  // The kind of token for new spaces.
}

var batch = Batch.new(tree, lists: [arrays])
batch.remove_item(first)
batch.move_item(second, :after(third))
batch.add_item(:end_of(list), Node.token(Kind.word, "new"))
```

- A list's items are its children that are code, apart from its brackets and separators. Places and
  layout are judged on the old tree, and items that are sent to one place come in the order of the
  calls. So to sort a list, move each item to its end.
- Each item but the last ends up with one separator, and the last has one if the list ended in one.
- An item takes along the comments that the rule gives to it or to the separator after it. If the
  closing bracket comes next, on the line where the item ends, it also takes those that the rule
  gives to the bracket, up to any of several lines. Other comments and blank lines stay.
- Where a separator is first on its line and an item follows there, the comments before the
  separator that the rule gives to it are that item's instead. So in `[ a\n// on b\n, b\n]`, the
  comment moves with b and is removed with it, and no other item that arrives or leaves takes it.
- A new separator comes after each comment that followed its item and had code after it on its line,
  and before any other. So adding x to `f(a /* on a */)` gives `f(a /* on a */, x)`, while
  `a // on a` becomes `a, // on a`.
- Beside an item that has a line to itself, an item gets its own line too. Beside any other it joins
  that line, spaced as the list's first two items that share one. In an empty list, items share the
  opening line unless the closing bracket starts a line or the list has a comment. Where breaks are
  the separator, an item always gets a whole line.
- An item's later lines are shifted along with its first. Its old indentation is that of the line
  where it began, or empty if it's added, so write a new item as if it stood at the left margin. Its
  new indentation is that of the line that it's given or joins. Where a later line's spaces begin
  with the old, compared as text, that much is replaced by the new. Other lines and blank ones stay.
- A word character is a letter, a digit, an underscore or any character outside ASCII. Where these
  calls would newly make two tokens of code touch, with one of those on both sides, a space goes
  between them. A new separator that begins or ends in one gets a space on that side, unless a space
  or a break is there. Other tokens can still touch, such as `-` and `-`, or a word and a string.
- A call fails with `BadListEdit` if it names no described list or item, or if that list's items and
  separators don't alternate.
- Two of these calls overlap only if they take one item, or one is inside an item that the other
  takes. The other calls may replace an item that stays, or edit inside one. Any other edit among
  that list's children is an overlap.

**Line breaks.** Apart from the calls on items, the only text that a batch adds by itself is a line
break, and only for a call that has `comments` in its name. A node that's taken off a line leaves a
break behind if earlier code stays there, so removing `b` from `a; b\nc` gives `a; \nc`. A last line
that has no break gets one if it's moved, or a line is moved after it. The break goes where your
parser would have put it, so you can go on editing without parsing again.

**Pointers.** Carry a pointer through each rewrite. It follows moves and `set_text`, and `carry`
returns none once its node is removed or replaced, as the indentation of a shifted line is. A
pointer, cursor or slot that's used with another version of the tree fails with `WrongTree`. That's
detected by a 64-bit hash, which catches mistakes but wouldn't stop text that was crafted to
collide.

**Cost.** A batch rebuilds each branch on the paths from its edits to the root once, and shares the
rest. Nothing recurses, so a tree can be any depth. On one core, a file of 50 MB with a million
entries took about 1 s to parse, 0.25 s to print, and 0.3 ms for each edit. The calls on items
lay out the whole of each list that they edit, once for each batch. For a list of 100,000 commented
lines, that took 0.4 s to add one item, and 1 s to reverse them all, so put many calls in one batch.
An item's lines are only visited if its indentation changes, and shifting 200,000 took 0.3 s.
What you make by hand is looked through for trivia at a list's edge as it enters a tree with lists.

## What may surprise you
- A comment that ended its line still does after a call on items, and one that had a line to itself
  still has. That can break a line: moving `a, // one` into `[b, c]` gives `[b, a, // one\nc]`. Some
  grammars allow no break there, so check the result if yours is one.
- A new item is kept off the line of a comment that it would otherwise take, and lose when it's
  removed. So adding x to `f(/* none */)` gives `f(\n  x\n/* none */)`. That adding and removing an
  item loses no comment is only promised for the default rule.
- Only the calls on items take a comment back from a closing bracket. In `f(a /* on a */)`, if a is
  a token, `comments` and `move_with_comments` count it as the bracket's.
- Wrap a list that has no brackets with `wrap_list`. Otherwise the comments of its first and last
  items are outside it, and stay where they are. One that's moved to either end is left outside too.
- If you lex a string in parts, make none of them a space or just a break, or it's taken for layout.
- Layout is judged on the old tree. So if another edit of the batch changes the indentation of a
  line that an item joins, the item's later lines still suit the old one.
- If an item ends in a list with no brackets, a comment that comes to follow it stays outside it,
  though a new parse would put it in that list.
- Moving a last line gives it a break even if it stays where it is, as in sorting a sorted file.
- Source has to be UTF-8, and a lone "\r" ends no line.
- `wrap_list` can't see the code that follows. If a list ends at `a` in `a /* on b */ b`, the
  comment is a's.
- A separator owns the comment after it, so in `a, # on a` the comment stays when
  `move_with_comments` moves `a`. `move_item` keeps them together.
- A replaced node is gone, even if its replacement looks the same. An edit inside a node that's
  moved is an overlap, so the two need a batch each.
- Pointers have no saved form. Trees with the same kinds, shape and text accept each other's, so
  after two identical lines are swapped, a pointer that wasn't carried finds the twin.

## Limits
Each of these can give text that you didn't want, with no warning.

**Code can end up in a comment.**
- `insert`, `move` and `replace` are exact, and never add a break. Inserting `b` after the comments
  of a last line `a #x` gives `a #xb`. A branch that ends in a list holds its last break, so its
  replacement needs one too.
- If a break is a token of code that's beside a node, and not in it, the default rule gives the node
  its line comment but not that break. In `a\nb // c\n`, `move_with_comments` of b before a gives
  `b // ca\n\n`.

**A comment can go with the wrong node.**
- A comment that's an item's only through its separator can become another item's after a move, and
  be removed with that one. That's one above a separator with no item on its line, or after the last
  separator of a list with no closing bracket. In `use a, b, /* c */;`, moving b before a gives
  `use b, /* c */ a,;`.
- Where the separator is a "\n" token, a last line with no break is parted from its comment. Adding
  x to `a\nb // on b` gives `a\nb\n // on b\nx`.
- By default, a file's header goes with the first node unless a blank line follows it, even if it's
  a `#!` line.

**Indentation can be wrong.**
- Only spaces are shifted, so a line that begins inside a string or a block comment keeps its text.
  That leaves such a comment ragged, and an item that begins on its last line isn't shifted at all.
  A string that has to be further in than its key, as after YAML's `run: |`, may no longer be.
- Two items of several lines that join one line are shifted alike. Adding `f(\n  x)` and `g(\n  y)`
  to `[]` gives `[f(\n  x), g(\n  y)]`.
- An item that begins with a list with no brackets, as a CSS rule begins with its selectors, holds
  its own indentation once it's parsed. It keeps that when it's moved, so the result can differ from
  that on a tree which wasn't parsed again.
- Lines only move whole if the comment rule gives each node its indentation and its break, as the
  default does. Under one that gives all trivia to the earlier node, removing a from
  `k:\n  a: 1\nb: 2\n` gives `k:\n  b: 2\n`, which changes the nesting.

**The end of a list can be wrong.**
- A list that was emptied forgets that its items ended in a separator, and a style can't ask for
  one. Removing a from `{\n  a;\n}` and then adding x gives `{\n  x\n}`.
- A line comment that's moved to the end of a list with no brackets can gain a blank. In
  `use a, // c\n b ;`, moving a after b leaves the comment as `// c `. A later move can then differ
  from that on a new parse.

## What's proved
- **Printing.** Whatever calls a parser makes, a tree that it finishes prints exactly its source. A
  token is refused only if it doesn't end between two characters of the source, and `finish` only if
  some of the source is left. A mark that was just made is accepted.
- **Positions.** A node's width is the size of its text, and a cursor's offset counts all the text
  before its node. `token_at` and `covering` find a node that holds what you ask for, whenever the
  text has it.
- **Edits.** Leaving aside the calls on items, each edit records just the node or slot that you
  name, along with that node's trivia if it has `comments` in its name. It's refused only for
  another tree's node or slot, for the root or a slot beside it, or for `set_text` on a branch, and
  then it leaves the batch as it was. A space that you pass is cut into spaces that have the same
  text, and no break but at their ends, unless it's to be the root.
- **Batches with no calls on items.** `apply` is refused exactly when two edits overlap. If none do,
  every edit is made, and all the text and kinds outside them are kept. So is the shape, unless an
  edit puts in a space or a hand-made branch, whose trivia is then regrouped. The only text that's
  added by itself is a line break, and only for a call with `comments` in its name. It's where that
  call took out a break or moved something to the end of the text, or after a moved last line that
  had none. When a break is needed, which branch it goes in, and whether it's "\n" or "\r\n", is
  only tested. So it's only tested that lines don't run together.
- **Pointers.** `find` returns the node at a pointer's place in its tree. With no calls on items,
  `carry` returns none exactly when the node was removed or replaced, or was inside one that was.
  Otherwise it leads to that same node in the new tree. After calls on items, it's proved to lead to
  a node of the same kind, or to none. It's only tested that an item, its parts and its comments
  aren't reported gone, and that a pointer to a moved one finds that very node.
- **Items.** A call on an item records just what you name, and if it's refused it leaves the batch
  as it was. Of what `apply` then does to a list, two steps are proved:
  - Putting in separator tokens keeps the items in order, and leaves one between each two. The last
    item gets one only if the list was found to end in one. A new separator never comes before a
    comment that was found to belong ahead of it.
  - Working out a shifted line's spaces replaces the old indentation with the new, and keeps the
    rest. Spaces that don't begin with the old indentation are left as they are.
- **Comments.** For `comments` and the edits that have it in their names, a node only owns trivia
  that's right beside it, and no token is owned by two nodes. The default rule is proved not to give
  away more than a gap has. For a rule of your own, that's checked on every call, and one that does
  panics.

Where the proofs stop:
- The rest of a batch that has calls on items is only tested. That includes which calls are refused
  or overlap, the order of the items, whose each comment is, and the layout. So it's only tested
  that the right lines are shifted by the right amount, that the text outside the lists is kept, and
  that the batch's other edits are made.
- The proofs are about calls that return. `apply` checks on every call that each edit covers a run
  of siblings whose byte offsets match, and panics if not. That it doesn't panic is only tested.
- Regrouping trivia at a list's edge is proved to lose no node. That it keeps the text is checked
  on every call, which panics if not. That only trivia changes branches, and goes where a parser
  would put it, is only tested. So it's only tested that a space you make edits as a parsed one.
- "Another tree" means one with another 64-bit hash. That different trees get different hashes is
  only tested.
- The proofs are made for the demo's kinds, or for a sample type, and for the comment rules that
  this package passes. To have one proved for yours, put a claim on your function that makes the
  call.

The rest is only tested:
- Batches are compared with a slow model, on generated trees with trivia, three comment rules, every
  kind of edit and slot, shared lines, and last lines with no break. That covers which node a
  comment goes to, the order of inserts in one place, and that the old tree is unchanged. Other
  tests read the new text, to see that no comment has swallowed code and no two lines were joined.
- Where an added break goes is compared with a new parse. That's done for runs of batches that move
  whole lines, for other edits at the end of the file, and for removals from shared lines. A tree
  from `Tree.new` is compared with a parsed one. So are the entries of files that have no spaces,
  and whose breaks are tokens of code.
- Nested settings are compared with a new parse after each of a run of edits, whichever lists the
  file began with. So are trees whose spaces were inserted, replaced, set or built by hand.
- Runs of batches on items are compared with a model of each list's items, on generated lists with
  commas, under three comment rules and three lexers. The new text is parsed, to see that each
  comment is whole, is beside its item and still ends or has its line, and that the text outside the
  lists is the same. Each batch is also compared with the same batch on a new parse. For the demo's
  entries, the whole tree is compared with a new parse. The exact spaces are tested by examples.
- Under the default rule, a comment between an item and its comma or bracket on one line is followed
  through runs of batches, to see that it stays with that item and is removed with it. So is one
  that's above a line which begins with a comma and an item.
- Runs of batches on lists whose separators, brackets and neighbors are words are lexed again, to
  see that no two words were joined.
- An item is added to generated lists and removed again, to see that no comment is lost. That's done
  under three rules for lists with brackets and commas, and under the default for other lists. A
  rule of your own could still give an old comment to the new item.
- Items of several lines are sent to every place in generated lists, and the new text is read, to
  see that their later lines went as far as the first, and that none changed if that didn't. In
  batches of several calls, that's checked for the items that start a line. A shifted section of the
  demo's is compared with a new parse.
- The shape that `wrap` gives a tree, and when a mark goes stale, are compared with another model.
  `wrap_list` is compared with the same text in no list, and a parse that has absent parts with one
  that has none. So it's only tested that a branch doesn't hold its neighbor's comments.
- Moving around with cursors is tested by examples and on generated text.
- Cost is tested on trees that are too large to visit, and on large and deep files in
  test/large.stet. Both include shared lines, a last line with no break, spaces that are made by
  hand, and calls on items.
