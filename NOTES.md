# Notes

## Open questions about the spec
- Does "malformed parts" cover bytes that aren't UTF-8? It's taken to mean syntax errors. Source is
  a `Str`, so a caller has to decode any other file first.
- Is a node that's replaced "found again"? It's taken to be gone, even if the replacement looks the
  same. A node that's moved, or a token whose text is set, is still the same node.
- Does an edit inside a node that the same batch moves overlap that move? It's taken to, so the two
  need a batch each.

## Rules that must always hold
1. Printing my tree gives back my source, byte for byte, however broken it is.
2. A rewrite changes nothing outside the nodes that I told it to touch.
3. If two of my edits overlap, none of the batch happens. If none do, all of it does.
4. My old tree, with its cursors and pointers, works after a rewrite as it did before.
5. A pointer finds the node that I made it for, or says that it can't. It never finds another.
6. A declaration that I move takes its own comments along, and nobody else's.
7. A small edit to a large file is cheap, and no tree is too deep to use.
