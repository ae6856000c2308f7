# Reviews
Each says what was so on its day. What remains of them is under "Limits" in README.md.

## 2027-01-07, after "Indent all of an item's lines"
Tried through a caller that isn't committed, with parsers of its own in the styles of JSON, HCL,
YAML and nested CSS. It had three lexers, four comment rules, both line endings and broken text.
- Runs of batches on items were compared with a pretty-printed model, and with the same batch on a
  new parse. Pointers and comments were followed through them, also with the older calls mixed in.
- Twelve shapes of list were timed at two sizes: wide, deep, all on one line and full of comments.
  test/large.stet was run with 300,000 entries.

Nothing panicked, no pointer went astray, and times grew in line with size. In lists with brackets
and commas, the only wrong shifts were the ones under "For the owner to decide".

### Bugs, worst first
The comment rule is the default, and each list with no brackets is wrapped with `wrap_list`.

1. **A setting that no call named ends up inside a group, if the file had no group when it was
   parsed.** The grammar is like YAML. `key:` is followed by a block of entries, which may be empty,
   and `key: value` has none. The file and the blocks are described to each batch as lists parted by
   breaks, and a block's step is two spaces. Added items come from the same parser.
   - Input: in `port: 80\n`, with a batch each, add `font:\n` before port, add `face:\n  size: 12\n`
     to the end of font's block, and remove face.
   - Right: `font:\nport: 80\n`, which the last batch gives on a new parse (rules 2 and 13).
   - Got: `font:\n  port: 80\n`, so port is now font's.
   - It parts comments from their item too (rule 12). In `# on port\nport: 80 # why\n`, add `net:`
     before port, move port into net's block, and move it back before net. That should give
     `# on port\nport: 80 # why\nnet:\n`, and gives `port: 80\nnet:\n  # on port\n   # why\n`.
   - Both are right if the file begins with a group, such as `z:\n  y: 1\n`. README.md says that a
     parsed tree only knows the lists that its own parse wrapped, but it only warns of an added
     break, and rule 13 has no such exception. Any editor that starts on a flat file can meet this.
2. **The first item of a list with no brackets runs into the word before the list.** In
   `use(a), b;` the list is `(a), b`, as it would be in Python's `return(a), b`.
   - Removing `(a)` gives `useb;`. Adding x before it gives `usex, (a), b;`, and moving b there
     gives `useb, (a);`.
   - Right: `use b;`, `use x, (a), b;` and `use b, (a);`. The keyword and an item have become one
     word, so the text hasn't the items that were asked for (rule 11). An empty list does get a
     space.
   - A string or a comment does it too. With `parse_uses` of tests/bare_list.tests, removing a from
     `use/* c */a, b;` gives `useb;`.
3. **An item that begins with a list with no brackets is moved differently after a new parse.** The
   grammar is like nested CSS. A rule is a list of selectors with commas, and then a list in braces
   that's parted by breaks, as the file is.
   - Input: in `.a {\n  x: 1\n}\n.b {\n  y: 2\n}\n`, move the rule .a after y. That rightly gives
     `.b {\n  y: 2\n  .a {\n    x: 1\n  }\n}\n`. Then move it before .b.
   - Right: the first text again, whether or not it's parsed in between (the ticket's case 1, and
     rule 13).
   - Got: that on the edited tree, but `  .a {\n    x: 1\n  }\n.b {\n  y: 2\n}\n` on a new parse.
   - With `/* on a */\n` above .a, it comes back indented even with no new parse.
   - NOTES.md says that an item that begins with a space of its own isn't shifted. But here the
     Builder put that space there, so any indented rule of a parsed file keeps its old indentation
     on its new line.
4. **A line comment gains a blank.** This one is small. In `[use a, # c\n b ;]`, the list `a, b` has
   no brackets.
   - Moving a after b gives `[use \n b,\n a # c \n ;]`, where the comment now reads `# c `. It
     should stay `# c`, as it does when the list is `[a, # c\n b ]`.
   - Moving a on to the end of the outer list then gives `# c` on the edited tree, and `# c ` on a
     new parse (rule 13).

### For the owner to decide
README.md or NOTES.md names each of these gaps. Each was tried, and could hurt a user.
- **A comment of several lines is left ragged.** Moving `  /**\n   * On font.\n   */\n  font: 1` two
  spaces in gives `    /**\n   * On font.\n   */\n    font: 1`. The same goes for one inside an
  item, though the ticket makes no exception for those. If an item begins on such a comment's last
  line, none of it is shifted.
- **A string of several lines isn't shifted.** That's right for most strings. But one that has to be
  further in than its key, as YAML's `run: |` does, would break the file when it's moved further in.
- **Two items of several lines that join one line are shifted alike.** Adding `f(\n  x)` and
  `g(\n  y)` to `[]` gives `[f(\n  x), g(\n  y)]`, where y is no further in than g's line.
- **A comment rule that gives all trivia to the earlier node can change the nesting.** In the
  grammar like YAML, removing a from `k:\n  a: 1\nb: 2\n` then gives `k:\n  b: 2\n`, with no
  warning.

## 2027-01-07, a second look
The code is as it was for the review above, whose bugs aren't repeated. This one looked at the older
calls, at nodes that are made by hand, and at grammars that the first didn't try. It used a caller
that isn't committed.
- Runs of batches, with the older calls and with those on items, in a grammar like Python's. Its
  breaks were spaces or code, with and without empty tokens, absent parts and a last break.
- Runs of batches on calls with commas and comments anywhere, with the brackets inside the list or
  outside it. Each comment's owner was compared before and after.
- Trees whose spaces aren't cut at breaks were compared with parsed ones. Separators and brackets
  that are words or breaks, and the demo, were tried by hand.
- Over twenty shapes of batch were timed at two sizes.

Nothing panicked. Times grew in line with size, except that asking for `before_comments` anew for
each move reads those comments each time.

### Bugs, worst first
The comment rule is the default.

1. **After a break and an indentation are inserted as one space, moving or removing a line damages
   its neighbors.** Each case first inserts `[Node.token(Kind.space, "\n  "), b]` at `a.after()`,
   where b is a parsed entry. That's a plain way to add a line, and its text is right.
   - Input: in the demo's `[s]\n  a = 1`, insert `b = 2` so. In the next batch, call
     `move_with_comments(a, b.after_comments())`.
   - Right: `[s]\n  b = 2\n  a = 1\n`, as on a new parse. Lines mustn't run together (rule 8).
   - Got: `[s]\nb = 2  a = 1\n  `, so the setting a is lost.
   - In a grammar like YAML, insert b so in `k:\n  a\nz\n`, and then remove it with its comments.
     That should give the first text, and gives `k:\n  a\n  z\n`, where z is in k's group. Moving a
     after b gives `k:\nb\n  a\n  z\n`.
   - README.md says that the default rule gives each node its indentation and its break. Nothing
     tells a caller to cut a space at its break, and the calls on items do cope with one. Their only
     slip was to drop blanks after a comment that stays, if they're in one space with the break.
2. **A separator that's a word runs into the item before it.** The list has round brackets, and its
   separator is the token `and`, as in SQL or Python. A style may have any token of code there.
   - Input: in `(a and b)`, add x at the end, or move b before a.
   - Right: `(a and b and x)` and `(b and a)` (rule 11).
   - Got: `(a and band x)` and `(band a)`, so b has become another name.
   - A bracket that's a word does it too. Removing `(b)` from `begin a; (b)end` gives `begin aend`.
   - With `|`, the first call gives `(a | b| x)`, which is only ugly.
3. **Lines run together in a file that has no spaces, if its breaks are tokens of code.** The
   grammar is like that of a .env file. Each entry is a branch that ends in its "\n", and the
   entries are wrapped with `wrap_list`.
   - Input: in `A=1\nB=2`, move B with its comments to `A.before_comments()`. That rightly gives
     `B=2\nA=1\n`. In the next batch, move A with its comments to `B.after_comments()`.
   - Right: the same text, as on a new parse (rule 8).
   - Got: `B=2A=1\n\n`. Moving B after A there gives `\nA=1\nB=2`, and not `A=1\nB=2\n`.
   - NOTES.md says what kind the added break has in such a file, but not that later moves go wrong,
     and README.md says that you can go on editing without parsing again.
4. **A moved item's comment can become another item's, and be removed with that one.** This happens
   to a comment that's the item's through its separator.
   - Input: in `[ a\n// note\n, b\n, c\n]`, the note is a's, and removing a removes it. Move a
     before c, and in the next batch remove c.
   - Right: the note is still there, since a is (rule 12). A reader might call it b's, but not c's.
   - Got: `[\nb\n, a,\n// note\nc\n]` and then `[\nb\n, a\n]`, so the note is lost.
   - The same goes for `f(a, b, /* c */)`, if the brackets are outside the list. Removing b removes
     the comment. But moving b before a gives `f(b, /* c */ a,)`, and removing a then gives `f(b,)`.
5. **Where the separator is a "\n" token, the last line is parted from its comment if it has no
   break.** That's the style of `Use.separator` in tests/code_break.tests.
   - Input: in `a\nb // on b`, add x at the end.
   - Right: `a\nb // on b\nx` (rule 12). With a last break, the comment does stay on b's line.
   - Got: `a\nb\n // on b\nx`, where it reads as x's. Moving b before a gives `b\n // on b\na`.

### For the owner to decide
README.md or NOTES.md names each of these gaps. Each was tried, and could hurt a user.
- **`insert` and `replace` can put code in a comment, with no warning.** Inserting the line `b = 2`
  after the comments of `a = 1 # c` gives `a = 1 # cb = 2\n`. Replacing the first section of
  `[a]\nx = 1 # c\n[b]\n…` with the one parsed from `[a]\nx = 2 # c` gives `x = 2 # c[b]`.
- **So can `move_with_comments`, if a break is a token of code that's beside the node.** The default
  rule then gives a node its line comment but not its break. In `a\nb // c\n`, moving b before a
  gives `b // ca\n\n`.
- **Where separators begin their lines, a comment above an item is the previous item's.** Removing a
  from `[ a\n  // on b\n, b\n]` removes the comment on b, and removing b leaves it.
- **A list that was emptied forgets that its items ended in a separator.** Removing a from
  `{\n  a;\n}` and then adding x gives `{\n  x\n}`, which a grammar like C's refuses. A style has no
  way to ask for the last one.
- **A file's header goes with the first node, unless a blank line follows it.** Removing b with its
  comments from `#!/bin/tool\n# Copyright\nb = 2\na = 1\n` leaves `a = 1\n`.
