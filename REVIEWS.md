# Reviews

## 2027-01-07, after "Indent all of an item's lines"
Tried through a caller that isn't committed, with parsers of its own in the styles of JSON, HCL,
YAML and nested CSS. It had three lexers, four comment rules, both line endings and broken text.
- Runs of batches on items were compared with a pretty-printed model, and with the same batch on a
  new parse. Pointers and comments were followed through them, also with the older calls mixed in.
- Twelve shapes of list were timed at two sizes: wide, deep, all on one line and full of comments.
  test/large.stet was run with 300,000 entries.

Nothing panicked, no pointer went astray, and times grew in line with size. In lists with brackets
and commas, the only wrong shifts were the ones under "For the owner to decide".

### Bugs, worst first
The comment rule is the default, and each list with no brackets is wrapped with `wrap_list`.

1. **A setting that no call named ends up inside a group, if the file had no group when it was
   parsed.** The grammar is like YAML. `key:` is followed by a block of entries, which may be empty,
   and `key: value` has none. The file and the blocks are described to each batch as lists parted by
   breaks, and a block's step is two spaces. Added items come from the same parser.
   - Input: in `port: 80\n`, with a batch each, add `font:\n` before port, add `face:\n  size: 12\n`
     to the end of font's block, and remove face.
   - Right: `font:\nport: 80\n`, which the last batch gives on a new parse (rules 2 and 13).
   - Got: `font:\n  port: 80\n`, so port is now font's.
   - It parts comments from their item too (rule 12). In `# on port\nport: 80 # why\n`, add `net:`
     before port, move port into net's block, and move it back before net. That should give
     `# on port\nport: 80 # why\nnet:\n`, and gives `port: 80\nnet:\n  # on port\n   # why\n`.
   - Both are right if the file begins with a group, such as `z:\n  y: 1\n`. README.md says that a
     parsed tree only knows the lists that its own parse wrapped, but it only warns of an added
     break, and rule 13 has no such exception. Any editor that starts on a flat file can meet this.
2. **The first item of a list with no brackets runs into the word before the list.** In
   `use(a), b;` the list is `(a), b`, as it would be in Python's `return(a), b`.
   - Removing `(a)` gives `useb;`. Adding x before it gives `usex, (a), b;`, and moving b there
     gives `useb, (a);`.
   - Right: `use b;`, `use x, (a), b;` and `use b, (a);`. The keyword and an item have become one
     word, so the text hasn't the items that were asked for (rule 11). An empty list does get a
     space.
   - A string or a comment does it too. With `parse_uses` of tests/bare_list.tests, removing a from
     `use/* c */a, b;` gives `useb;`.
3. **An item that begins with a list with no brackets is moved differently after a new parse.** The
   grammar is like nested CSS. A rule is a list of selectors with commas, and then a list in braces
   that's parted by breaks, as the file is.
   - Input: in `.a {\n  x: 1\n}\n.b {\n  y: 2\n}\n`, move the rule .a after y. That rightly gives
     `.b {\n  y: 2\n  .a {\n    x: 1\n  }\n}\n`. Then move it before .b.
   - Right: the first text again, whether or not it's parsed in between (the ticket's case 1, and
     rule 13).
   - Got: that on the edited tree, but `  .a {\n    x: 1\n  }\n.b {\n  y: 2\n}\n` on a new parse.
   - With `/* on a */\n` above .a, it comes back indented even with no new parse.
   - NOTES.md says that an item that begins with a space of its own isn't shifted. But here the
     Builder put that space there, so any indented rule of a parsed file keeps its old indentation
     on its new line.
4. **A line comment gains a blank.** This one is small. In `[use a, # c\n b ;]`, the list `a, b` has
   no brackets.
   - Moving a after b gives `[use \n b,\n a # c \n ;]`, where the comment now reads `# c `. It
     should stay `# c`, as it does when the list is `[a, # c\n b ]`.
   - Moving a on to the end of the outer list then gives `# c` on the edited tree, and `# c ` on a
     new parse (rule 13).

### For the owner to decide
README.md or NOTES.md names each of these gaps. Each was tried, and could hurt a user.
- **A comment of several lines is left ragged.** Moving `  /**\n   * On font.\n   */\n  font: 1` two
  spaces in gives `    /**\n   * On font.\n   */\n    font: 1`. The same goes for one inside an
  item, though the ticket makes no exception for those. If an item begins on such a comment's last
  line, none of it is shifted.
- **A string of several lines isn't shifted.** That's right for most strings. But one that has to be
  further in than its key, as YAML's `run: |` does, would break the file when it's moved further in.
- **Two items of several lines that join one line are shifted alike.** Adding `f(\n  x)` and
  `g(\n  y)` to `[]` gives `[f(\n  x), g(\n  y)]`, where y is no further in than g's line.
- **A comment rule that gives all trivia to the earlier node can change the nesting.** In the
  grammar like YAML, removing a from `k:\n  a: 1\nb: 2\n` then gives `k:\n  b: 2\n`, with no
  warning.
