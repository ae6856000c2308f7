# Notes

## Rules that must always hold
1. Printing my tree gives back my source, byte for byte, however broken it is.
2. A rewrite changes nothing outside the nodes that I told it to touch. A call on an item changes no
   text outside the lists that it edits. A space that I put at a list's edge can take the old trivia
   beside it into or out of that list, but no text changes and no pointer is lost.
3. If two of my edits overlap, none of the batch happens. If none do, all of it does.
4. My old tree, with its cursors and pointers, works after a rewrite as it did before.
5. A pointer finds the node that I made it for, or says that it can't. It never finds another.
6. A declaration that I move takes its own comments along, and nobody else's.
7. A small edit to a large file is cheap, and no tree is too deep to use.
8. Moving or removing whole lines never makes two of them run together, in this batch or a later
   one.
9. Code that stays keeps its line's break when a later node on that line is moved or removed with
   comments.
10. The only text that a batch adds by itself is a line break. The calls on items also add
    separators and spaces.
11. A list that the calls on items change has just the items that I asked for, in order, with one
    separator between each two.
12. After those calls, no comment swallows code, or is parted from its item.
13. After those calls, later batches give the text that they'd give on a new parse.
14. A comment that's between an item and its comma or closing bracket, all on one line, is still
    that item's after any calls on items, under the default rule.
15. Adding an item and then removing it loses no comment that was in the file, under the default
    rule.
16. A line that's shifted is as far in from its item's first line as it was before.
17. An item whose old and new indentation are the same keeps its text, byte for byte.
18. The calls on items never join two words into one.
19. A space that I make by hand edits as the same text would in a parsed file.
20. Under the default rule, a comment that has its own line, right above a line that begins with a
    separator and an item, stays that item's, after any calls on items.

## Other rules that a user would notice
- The builder cuts a space token after each "\n", and emits nothing for an empty one.
- A space that's made by hand is cut like that when it enters a branch, but an empty one is kept.
  One that's the root stays whole. If `set_text` gives a space several lines, its pointer finds the
  first. Replacing an item with such a space overlaps any call on that list's items.
- Where `insert`, `replace` or `set_text` puts a space at the edge of a list, all the trivia between
  the code on both sides goes into the branches that a Builder would have put it in. So does trivia
  at a list's edge in a branch that's made by hand, once that's put in a tree or given to `Tree.new`
  with its lists. The text stays the same, and pointers follow.
  - It all stays where it is if a hand-made branch there that isn't a list begins or ends in some of
    it, or has some right before a missing part.
- Wrapping no code leaves an empty branch right after the last code. An empty `wrap_list` goes after
  the trivia that belongs to that code. A branch that begins with empty ones takes them up to its
  first real code, so that they bring no trivia in.
- `wrap_list` can't see the code that follows, so the rule is told that there's none. By default the
  last item then gets all the trivia up to the end of its line, even if more code is on that line.
- A mark is refused once the code before it has been wrapped.
- A comment between two nodes on one line goes to the later, unless that's a token and the earlier
  is a branch.
- Comments only belong to their siblings, and the rule is asked anew for each version of a tree.
- Inserts and moves to one place don't overlap. They come out by how their slots were got (`after`,
  `after_comments`, `slot_at`, `before_comments`, `before`), and then in the order of the calls.
- If the last line has no line break, `move_with_comments` adds one, like the file's last:
  - after what it moves, if that's the last line, or is code that takes the line's closing comment.
    That's so even for a move to where it already is.
  - before what it moves to the end of the file, if that's a line, or is code that would follow a
    comment. That's left out if the batch also moves or removes the last line with its comments,
    unless other code stays on that line and what arrives is a line. It's added even if another edit
    has ended or emptied that line.
- A line that's moved to the end of the file also gets a break before it if the batch replaces the
  branch that held the last break with one that has none.
- A node that's removed or moved with its comments leaves a break behind, if it and its trivia have
  one with no code after it, and code comes before them on the line where they start.
  - That's so under any rule, and whichever token holds the break, even if it's the node itself.
  - An empty token alone doesn't make a line shared, though it counts as code for comments.
  - A break inside the node isn't left behind if more of its code follows.
  - A line that's moved to just before the node joins the shared line.
  - It's "\n" or "\r\n" as the first break in them is. What arrives elsewhere keeps its own.
  - It's left out if the batch removes all of the earlier code, or moves it off the line. Replaced
    code stays, and code that arrives from elsewhere doesn't count. If a node of several lines goes,
    the code before it counts for the line that it ended on.
  - It's left out if the batch ends the line right before the node, or if the node's own text is the
    next to arrive after it. So a move to where it already is adds no second break.
- An added break goes where a parser would have put it in the batch's result. That's in the
  innermost list that holds the line, and before any empty list or empty token. A list that the rule
  wouldn't give it to is passed over, so by default a blank line is in none. A branch that already
  ended in the line's trivia holds the break too.
- A list, for that, is a branch that came from `wrap_list`, or is of a kind that `wrap_list` or
  `Tree.new` was given when the tree's first version was made. So is one that was made by hand, once
  a batch of that tree or an earlier version had styles for its kind, and none with brackets.
  Describing a branch that came from `wrap` doesn't make it hold its first and last items' comments.
- An added break has the kind of the break that it copies if that's a space, or else of the file's
  last space, or else of the last space in the tree's first version. Failing those, it has the kind
  of the token that held the shared line's break. For the last line it has that of the break that
  ends the last ended line of code, if that's a token of code of its own and the file ends in code,
  or else of the file's last token.
- An added break that's a token of code, and ends a line of code, goes in a branch of the kind that
  holds that earlier break. Failing that, it goes at the end of the innermost branch that has its
  whole line, or is a child of a list or of the root.
- The root can be replaced, but not removed, moved or given a sibling.
- An edit that's refused as it's added leaves the batch as it was.
- A list's brackets are its first and last code, if those are the described tokens. One that lacks
  a bracket can still be edited. Of several styles for one kind, the one with its opening bracket is
  used, or else the first.
- A space, a comment or the list's own separator is refused as an item to add or move there.
- "After a" and "before b" are two places, even if b follows a, and what's sent after a comes first.
  After the last item and the list's end are one.
- Where breaks are the separator, a list with two items on one line is refused. Blank lines are
  fine.
- An item of several lines shares its line even if only its last line has another item. So what's
  put beside the first item of `{\n}, {\n}` joins that line.
- A new separator also comes after a comment that's nobody's, if that's on the line of an item that
  stays and has code after it. That code may be outside the list, as in `use a /* c */;`.
- An item that's moved keeps its separator if that's on its line and suits the new list. It keeps
  the break of a line that it had to itself, if it arrives on a line of its own.
- Two words that touched before, and still do, get no space, even if they've moved together. Nor do
  two that only touch through one of the older calls.
- A new last separator that's a word gets a space before a bracket too, so adding x to `(a and)`
  gives `(a and x and )`.
- Where separators begin their lines, removing an item removes the one on its own line.
- An item that leaves from between two others on a line takes the spaces after it. The last on a
  line takes those before it.
- An item that gets a line of its own leaves a bracket's comments on that bracket's side of it. So
  under a rule that gives `]` the comment in `a // c\n]`, what's put after a comes before it.
- In an empty list, items go after the opening bracket's comments and before any others that are the
  closing bracket's or on a later line. `[ ]` becomes `[ c ]`. If it has no brackets, the opening
  line is that of the code before it.
- If an item's last comment comes before a separator on a later line, what's put after the item goes
  after that separator, on a new line. That separator stays as long as the item does and needs one.
  If the comment follows the last separator of a list with no closing bracket, as in
  `use a, /* c */;`, what's put after it starts a new line.
- A separator is first on its line even if a comment comes before it there, as an item or a bracket
  is. So in `/* c */ , b`, the comment is b's.
- What's put before an item that has comments above its leading separator takes over that line. The
  item and its comments go on to the next, with a separator in front as before.
- When such an item is moved, its comments go right above it. If it arrives right after a separator
  that begins a line, they go above that.
- An empty list with a separator token and no brackets gets its items on the line of the code before
  it, with a space to part them from any code that they'd touch. If a comment follows that code,
  they go on the next, one step further in.
- Where breaks are the separator and an item doesn't start its line, what's put beside it gets that
  line's indentation.
- An item that begins with a space of its own is given no indentation at the start of a line, so its
  later lines aren't shifted there either.
- An item that's moved with a comment of several lines, and begins on that comment's last line,
  isn't shifted, since that line stays as it was.
- Blanks that an item ends in, after its last break, aren't shifted.
- A line that begins inside a string or a comment of several lines isn't shifted. Nor is one whose
  code comes right after other code that holds the break, as in a string that's lexed in parts. A
  token of code that's only a break ends a line as a space does.
- If the line that an item joins begins inside an item or a comment that leaves, it joins the line
  where that began. So moving g after b in `[g(\n  x), b]` doesn't shift x.
- For rule 16, the old tree says how the line that an item joins is indented, whatever the batch's
  other edits do to it. So two items that join one line are shifted alike. But an item isn't shifted
  if it follows one that isn't, on a line that's indented as its old one was.
