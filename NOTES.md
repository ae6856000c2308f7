# Notes

## Rules that must always hold
Each exception here is under "Limits" in README.md.

1. Printing my tree gives back my source, byte for byte, however broken it is.
2. A rewrite changes nothing outside the nodes that I told it to touch, or the lists whose items I
   edit. The only text that it adds by itself is a line break, or a separator or a space for the
   calls on items. A space that I put at a list's edge can take the old trivia beside it into or out
   of that list, but no text changes and no pointer is lost.
3. If two of my edits overlap, none of the batch happens. If none do, all of it does.
4. My old tree, with its cursors and pointers, works after a rewrite as it did before.
5. A pointer finds the node that I made it for, or says that it can't. It never finds another. The
   exception is a pointer that wasn't carried, in a tree with the same kinds, shape and text.
6. A small edit to a large file is cheap, and no tree is too deep to use.
7. A declaration or an item that I move takes its own comments along, and nobody else's. After any
   calls on items, no comment swallows code or is parted from its item. Under the default rule:
   - That includes a comment between an item and its comma or closing bracket, all on one line.
   - It includes one that has its own line, right above a line that begins with a separator and an
     item.
   - Adding an item and then removing it loses no comment that was in the file.

   The exceptions are under "A comment can go with the wrong node".
8. Moving or removing whole lines never makes two of them run together, in this batch or a later
   one. Code that stays keeps its line's break when a later node on that line is moved or removed
   with comments. The exceptions are a break of code that's beside its node, a hand-made list that
   the tree wasn't told of, and a comment rule that doesn't give a node its break.
9. A list that the calls on items change has just the items that I asked for, in order, with one
   separator between each two. Those calls never join two words into one.
10. After calls on items, or once I've made a space by hand, later batches give the text that they'd
    give on a new parse. The exceptions are an item that begins or ends in a list with no brackets,
    a line comment that's moved to the end of such a list, and a list that the tree wasn't told of.
11. A line that's shifted is as far in from its item's first line as it was before, and an item
    whose indentation stays the same keeps its text, byte for byte. The exceptions are under
    "Indentation can be wrong".

## Other rules that a user would notice

### Building a tree
- A space is cut after each "\n", whether a Builder emits it or it's made by hand and enters a
  branch. A Builder emits nothing for an empty one, but one that's made by hand is kept. A space
  that's the root stays whole. If `set_text` gives a space several lines, its pointer finds the
  first.
- Wrapping no code leaves an empty branch right after the last code. An empty `wrap_list` goes after
  the trivia that belongs to that code. A branch that begins with empty ones takes them up to its
  first real code, so that they bring no trivia in.
- A mark is refused once the code before it has been wrapped.
- A branch holds its first and last items' trivia, as a list with no brackets, in three cases:
  - Its kind was given to `wrap_list` or `Tree.new` when the tree's first version was made.
  - It came from `wrap_list`, whichever tree it's in now.
  - It was made by hand, and a batch of this tree or an earlier version had styles for its kind,
    none with brackets.
- Where `insert`, `replace` or `set_text` puts a space at the edge of such a list, all the trivia
  between the code on both sides is regrouped into the branches that a Builder would have put it in.
  So is trivia at a list's edge in a hand-made branch, as that enters a tree that knows any kind of
  list. It all stays where it is if a hand-made branch there that isn't a list begins or ends in
  some of it, or has some right before a missing part.

### Whose a comment is
- Comments only belong to their siblings, and the rule is asked anew for each version of a tree.
- By default, a comment between two nodes on one line goes to the later, unless that's a token and
  the earlier is a branch.
- An item has the comments that the rule gives to it or to the separator after it. If the closing
  bracket comes next, on the line where the item ends, it also has those that the rule gives to the
  bracket, up to any of several lines. Other comments and blank lines stay when it goes.
- Where a separator is first on its line and an item follows there, the comments before the
  separator that the rule gives to it are that item's instead, as in `[ a\n// on b\n, b\n]`. A
  separator is first on its line even if a comment comes before it there, as in `/* on b */ , b`.

### Edits
- The root can be replaced, but not removed, moved or given a sibling.
- Inserts and moves to one place don't overlap. They come out by how their slots were got (`after`,
  `after_comments`, `slot_at`, `before_comments`, `before`), and then in the order of the calls.

### Added line breaks
- A node that's removed or moved with its comments leaves a break behind, if code comes before them
  on the line where they start, and they have a break with no code after it. That's so under any
  rule, whichever token holds the break. An empty token doesn't count as earlier code, and a line
  that's moved to just before the node joins the shared line. No break is left in two cases:
  - The batch removes all of the earlier code, or moves it off the line. Replaced code stays, and
    code that arrives from elsewhere doesn't count. If a node of several lines goes, the code before
    it counts for the line that it ended on.
  - The batch ends the line right before the node, or the node's own text is the next to arrive
    after it, as in a move to where it already is.
- If the last line has no break, `move_with_comments` adds one:
  - after what it moves, if that's the last line, or is code that takes the line's closing comment.
  - before what it moves to the end of the file, if that's a line, or is code that would follow a
    comment, even if another edit has ended or emptied the last line. That's left out if the batch
    also moves or removes the last line with its comments, unless other code stays on that line and
    what arrives is a line.
  - before a line that it moves there, also if the file lost its last break when the batch replaced
    the branch that held it.
- A break that's left behind is "\n" or "\r\n" as the first in the node and its trivia is, and they
  keep their own if they're moved. Any other is like the file's last. It has the first of these
  kinds that there is:
  - that of the break that it copies, if that's a space.
  - that of the file's last space, or else of the last space in the tree's first version.
  - for a shared line, that of the token that held its break.
  - for the last line, that of the break that ends the last ended line of code, if that's a token of
    code of its own and the file ends in code, or else that of the file's last token.
- It goes where a parser would have put it in the batch's result. That's in the innermost list that
  holds the line, or a branch that already ended in the line's trivia, and before any empty list or
  empty token. A list that the rule wouldn't give it to is passed over, so by default a blank line
  is in none. A break of code that ends a line of code goes in a branch of the kind that holds that
  earlier break of code. Failing that, it goes at the end of the innermost branch that has its whole
  line, or is a child of a list or of the root.

### Lists and their items
- A list's brackets are its first and last code, if those are the described tokens. One that lacks
  a bracket can still be edited. Of several styles for one kind, the one with its opening bracket is
  used, or else the first.
- Where breaks are the separator, a list with two items on one line is refused. Blank lines are
  fine.
- A space, a comment or the list's own separator is refused as an item to add or move there.
  Replacing an item with a space of several lines overlaps any call on that list's items.
- "After a" and "before b" are two places, even if b follows a, and what's sent after a comes first.
  After the last item and the list's end are one.

### Separators
- An item that's moved keeps its separator if that's on its line and suits the new list. Where
  separators begin their lines, removing an item removes the one on its own line.
- A new separator comes after each comment that followed its item and had code after it on its line,
  and before any other. So adding x to `f(a /* on a */)` gives `f(a /* on a */, x)`, while
  `a // on a` becomes `a, // on a`. That includes a comment that's nobody's, on the line of an item
  that stays, and the code may be outside the list, as in `use a /* c */;`.
- If an item's last comment comes before a separator on a later line, what's put after the item goes
  after that separator, on a new line. That separator stays as long as the item does and needs one.
  If the comment follows the last separator of a list with no closing bracket, as in
  `use a, /* c */;`, what's put after it starts a new line.
- What's put before an item that has comments above its leading separator takes over that line. The
  item and its comments go on to the next, with a separator in front. When such an item is moved,
  its comments go right above it, or above the separator if it arrives after one that begins a line.

### The lines and spaces around an item
- Beside an item that has a line to itself, an item gets its own line too, and keeps the break of a
  line that it had to itself. Beside any other it joins that line, spaced as the list's first two
  items that share one. An item of several lines shares its line even if only its last line has
  another item, as in `{\n}, {\n}`.
- Where breaks are the separator, an item always gets a whole line. It's indented as its neighbor's
  line is, even if that neighbor doesn't start it.
- An item that gets a line of its own leaves a bracket's comments on that bracket's side of it. So
  under a rule that gives `]` the comment in `a // c\n]`, what's put after a comes before it.
- An item that leaves from between two others on a line takes the spaces after it. The last on a
  line takes those before it.
- In an empty list, items share the opening line unless the closing bracket starts a line or the
  list has a comment. `[ ]` becomes `[ c ]`. They go after the opening bracket's comments, and
  before any others that are the closing bracket's or on a later line.
- If an empty list has no brackets, its opening line is that of the code before it. With a separator
  token, its items go on that line, or on the next and one step further in if a comment follows that
  code. A space parts them from any code that they'd touch, but for an opening bracket before them,
  or a closing bracket, `,`, `;` or `:` after them. So adding `-b` to `-;` gives `- -b;`.
- A word character is a letter, a digit, an underscore or any character outside ASCII. Where the
  calls on items would newly make two tokens of code touch, with one of those on both sides, a space
  goes between them. Two that touched before get none, even if they've moved together. A new
  separator that begins or ends in one gets a space on that side, unless a space or a break is
  there. So adding x to `(a and)` gives `(a and x and )`.

### Shifting an item's later lines
- An item's old indentation is that of the line where it began, or empty if it's added. Its new one
  is that of the line that it's given or joins. Where a later line's spaces begin with the old,
  compared as text, that much is replaced by the new. Other lines and blank ones stay, and so do
  blanks that the item ends in.
- A token of code that's only a break ends a line as a space does. But a line isn't shifted if its
  code comes right after other code that holds the break, as in a string that's lexed in parts.
- If the line that an item joins begins inside an item or a comment that leaves, it joins the line
  where that began. So moving g after b in `[g(\n  x), b]` doesn't shift x.
- An item isn't shifted if it starts a line with a space of its own, since it's given no indentation
  there. Nor is it if it follows one that isn't, on a line that's indented as its old one was.
