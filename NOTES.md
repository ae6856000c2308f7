# Notes

## Open questions about the spec
- Does "malformed parts" cover bytes that aren't UTF-8? It's taken to mean syntax errors. Source is
  a `Str`, so a caller has to decode any other file first.
- Is a node that's replaced "found again"? It's taken to be gone, even if the replacement looks the
  same. A node that's moved, or a token whose text is set, is still the same node.
- Does an edit inside a node that the same batch moves overlap that move? It's taken to, so the two
  need a batch each.
- May a batch add a line break that the file's last line lacks? The spec only says that text is
  preserved. It's taken to be better than letting a comment swallow code, so see the rule below.
  So sorting a file that's already sorted gives it a last break. A file that never had a space gets
  one with the kind of its last token, which only a new member of `Kind` could avoid.
- Should `insert` and `move` add that break too? They don't, so inserting `b` after the comments of
  a last line `a #x` gives `a #xb`.
- How far does rule 6 go? In these cases a comment goes to a node that a reader wouldn't choose:
  - A list ends, and more code follows on its line. In `a /* on b */ b`, removing the list's `a`
    with its comments removes b's. Keeping that trivia out of the list would instead cost the last
    item its own comment before a `}` or a newline token.
  - A separator is the item's sibling. In `a, # on a` the comma owns the comment, so it stays when
    `a` moves. The parser can wrap the comma with its item, or a rule could look past separators.
  - A parser ends a branch with an empty token, after it has emitted the trivia ahead. The branch
    then holds the next one's comments. That suits a dedent or the end of a file, so it's kept. For
    a missing part, wrap nothing instead.
  - A node shares its line. It owns the line's break, so removing `b` from `a b` joins `a` to the
    next line, and to any comment there. The break could instead stay unless a comment needs it.
  - Lines end in a lone "\r". The file counts as one line, so each comment goes to the node after
    it. The default rule could count "\r" too.
- Does a "stored pointer" have to outlive the process? It's taken not to, so it has no saved form.
- Must a pointer that wasn't carried be refused? It isn't if the rewrite left the same kinds, shape
  and text, so after two identical lines are swapped it finds the twin. Refusing it would need
  version numbers, and then a pointer wouldn't work in another parse of the same text.

## Rules that must always hold
1. Printing my tree gives back my source, byte for byte, however broken it is.
2. A rewrite changes nothing outside the nodes that I told it to touch.
3. If two of my edits overlap, none of the batch happens. If none do, all of it does.
4. My old tree, with its cursors and pointers, works after a rewrite as it did before.
5. A pointer finds the node that I made it for, or says that it can't. It never finds another.
6. A declaration that I move takes its own comments along, and nobody else's.
7. A small edit to a large file is cheap, and no tree is too deep to use.
8. Moving or removing whole lines never makes two of them run together, in this batch or a later one.
9. Code that stays keeps its line's break when a later node on that line is moved or removed with
   comments.
10. The only text that a batch adds by itself is a line break.

## Other rules that a user would notice
- Only "\n" ends a line, with or without a "\r" before it.
- The builder cuts a space token after each "\n", and emits nothing for an empty one.
- Wrapping no code leaves an empty branch right after the last code. An empty `wrap_list` goes after
  the trivia that belongs to that code. A branch that begins with empty ones takes them up to its
  first real code, so that they bring no trivia in.
- `wrap_list` can't see the code that follows, so the rule is told that there's none. By default the
  last item then gets all the trivia up to the end of its line, even if more code is on that line.
- A mark is refused once the code before it has been wrapped.
- A comment between two nodes on one line goes to the later, unless that's a token and the earlier
  is a branch.
- Comments only belong to their siblings, and the rule is asked anew for each version of a tree.
- Inserts and moves to one place don't overlap. They come out by how their slots were got (`after`,
  `after_comments`, `slot_at`, `before_comments`, `before`), and then in the order of the calls.
- If the last line has no line break, `move_with_comments` adds one, like the file's last:
  - after what it moves, if that's the last line, or is code that takes the line's closing comment.
    That's so even for a move to where it already is.
  - before what it moves to the end of the file, if that's a line, or is code that would follow a
    comment. That's left out if the batch also moves or removes the last line with its comments,
    unless other code stays on that line and what arrives is a line.
- A line that's moved to the end of the file also gets a break before it if the batch replaces the
  branch that held the last break with one that has none.
- A node that's removed or moved with its comments leaves a break behind, if it and its trivia have
  one with no code after it, and code comes before them on the line where they start.
  - That's so under any rule, and whichever token holds the break, even if it's the node itself.
  - It's "\n" or "\r\n" as the first break in them is. What arrives elsewhere keeps its own.
  - It's left out if the batch removes all of the earlier code, or moves it off the line. Replaced
    code stays, and code that arrives from elsewhere doesn't count. If a node of several lines goes,
    the code before it counts for the line that it ended on.
  - It's left out if the batch ends the line right before the node, or if the node's own text is the
    next to arrive after it. So a move to where it already is adds no second break.
- A batch adds no other text by itself.
- An added break goes where a parser would have put it in the batch's result. That's in the
  innermost list that holds the line, and before any empty list or empty token. A list that the rule
  wouldn't give it to is passed over, so by default a blank line is in none. A branch that already
  ended in the line's trivia holds the break too. A list is a branch of a kind that `wrap_list` or
  `Tree.new` was given when the tree's first version was made.
- An added break has the kind of the one that it's like if that's a space, or else of the file's
  last space, or else of the last space in the tree's first version, or else of the token that ended
  its line.
- The root can be replaced, but not removed, moved or given a sibling.
- An edit that's refused as it's added leaves the batch as it was.
- Trees with the same kinds, shape and text are one version, and accept each other's pointers.
