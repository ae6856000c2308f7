// This file is only here for its proofs. The package's users can't import it.

import ./syntax { Builder, Kind, Mark }

// Anything that a parser can ask of a builder.
pub type Step<K: Kind> = token(K, Int) | wrap(Mark, K) | wrap_list(Mark, K)

// Whatever a parser does, even if it ignores failures, a tree that it finishes prints its source.
// And it does finish, if its tokens reach the end of the source.
pub fn parse_and_print<K: Kind>(source: Str, steps: [Step<K>], root: K) -> Text? {
  claim if result is some(text) { text == source }
  claim (result is not none) == (emitted(source, steps) == source.size)

  var builder = Builder<K>.new(source)
  for index, step in steps {
    invariant builder.offset == emitted(source, steps[..index])

    match step {
      :token(kind, size) => builder.token(kind, size) catch _ { continue }
      :wrap(mark, kind) => builder.wrap(mark, kind) catch _ { continue }
      :wrap_list(mark, kind) => builder.wrap_list(mark, kind) catch _ { continue }
    }
  }

  tree = builder.finish(root) catch _ { return none }
  tree.text()
}

// How many bytes the steps' tokens cover, leaving out any that don't end between two characters.
spec fn emitted<K: Kind>(source: [u8], steps: [Step<K>]) -> Int {
  last = steps.last() else return 0
  start = emitted(source, steps[..steps.size - 1])
  if last is :token(_, size) and size >= 0 and is_between_chars(source, start + size) {
    start + size
  } else {
    start
  }
}

// In UTF-8, only the bytes from 0x80 to 0xbf continue a character.
spec fn is_between_chars(source: [u8], at: Int) -> Bool {
  at == source.size or (0 <= at < source.size and not 0x80 <= source[at] <= 0xbf)
}
