// Lossless red-green syntax trees, over node kinds of your own.
//
// A Node is the green half: it's immutable, knows only its kind, contents and width, and so can be
// shared between trees. Offsets and widths count bytes of UTF-8.
//
// Inside the package, a place in a tree is a position on its tour. The tour goes through the tree
// in the order of the text, and takes one step over a token, one into a branch and one out of it.
// So unlike an offset, a position tells apart nested nodes and empty ones. A node covers a range of
// positions, and each gap between siblings is a single one.
//
// Nothing here recurses, since a parser's loop can build a tree that's as deep as its input is
// long.

pub module

part parts/node
part parts/tour
part parts/tree
part parts/known_lists
part parts/builder
part parts/token_cache
part parts/made_space
part parts/cursor
part parts/pointer
part parts/slot
part parts/batch
part parts/recorded
part parts/apply
part parts/spliced
part parts/rebuild
part parts/rebuild_proof
part parts/rewrite
part parts/rewrite_proof
part parts/comments
part parts/by_lines
part parts/added_break
part parts/last_line
part parts/shared_line
part parts/code_break
part parts/list
part parts/item_edit
part parts/item_overlap
part parts/line
part parts/old_list
part parts/label
part parts/heading
part parts/draft
part parts/spot
part parts/arrival
part parts/bring
part parts/writer
part parts/new_line
part parts/lay_out
part parts/item_splices
part parts/needs
part parts/seam
part parts/shift
part parts/regroup
part parts/regroup_proof

import splitmix
import xxh
