// Most of a file's tokens are spaces, symbols and names that it has had before. Sharing their nodes
// saves much of a tree's memory.

part of syntax

// Few enough to stay in the processor's cache. A token just takes the slot from any other.
const token_slots = 1024

type TokenCache<K: Kind> { slots: List<Node<K>?> = List.filled(token_slots, none) }

fn TokenCache.token(edit self, kind: K, text: Str) -> Node<K> {
  claim result.is_token() and result.kind() == kind and result.printed() == text.bytes

  edit slot = @slots[Int(token_fingerprint(kind, text) % token_slots)]
  if slot is some(seen) and seen.kind() == kind and seen.token_text() == text { return seen }
  token = Node.token(kind, text)
  slot = token
  token
}
