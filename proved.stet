// This file is only here for its proofs. The package's users can't import it.

import ./syntax { Builder, Kind, Mark }

// Anything that a parser can ask of a builder.
pub type Step<K: Kind> = token(K, Int) | wrap(Mark, K) | wrap_list(Mark, K)

// Whatever a parser does, even if it ignores failures, a tree that it finishes prints its source.
pub fn parse_and_print<K: Kind>(source: Str, steps: [Step<K>], root: K) -> Text? {
  claim if result is some(text) { text == source }

  var builder = Builder<K>.new(source)
  for step in steps {
    match step {
      :token(kind, size) => builder.token(kind, size) catch _ { continue }
      :wrap(mark, kind) => builder.wrap(mark, kind) catch _ { continue }
      :wrap_list(mark, kind) => builder.wrap_list(mark, kind) catch _ { continue }
    }
  }

  tree = builder.finish(root) catch _ { return none }
  tree.text()
}
