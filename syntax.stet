// Lossless red-green syntax trees, over node kinds of your own.
//
// A Node is the green half: it's immutable, knows only its kind, contents and width, and so can be
// shared between trees. Offsets and widths count bytes of UTF-8.
//
// Nothing here recurses, since a parser's loop can build a tree that's as deep as its input is
// long.

pub module

part parts/node, parts/tree, parts/builder, parts/cursor

import splitmix
import xxh
