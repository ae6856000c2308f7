import sim
import syntax { Attachment, BadEdit, BadListEdit, BuildError, Gap, WrongTree }
import tasks
import ./toy { Toy, find, parse }

test "each failure says what went wrong" {
  expect "{BuildError.bad_token_size(3)}"
    == "the token at byte 3 doesn't end between two characters"
  expect "{BuildError.stale_mark(3)}"
    == "at byte 3, a mark is inside a branch that was already wrapped"
  expect "{BuildError.unread_source(3)}" == "the source from byte 3 on wasn't emitted"
  expect "{BadEdit.outside_root}" == "a tree has one root, which can only be replaced"
  expect "{BadEdit.not_a_token}" == "only a token's text can be set"
  expect "{WrongTree {}}" == "that node is in another tree, or another version of this one"
}

fn all_to_both(gap: Gap<Toy>) -> Attachment {
  Attachment { to_before: gap.trivia.size, to_after: gap.trivia.size }
}

test "a rule that gives one comment to two nodes is stopped" {
  sim.allow_panics(1)
  expect tasks.isolated(
    () => find(parse("a<x>b", all_to_both), "a").comments().size
  ) fails tasks.StopReport { .. }
}

test "so does each failure of a call on an item" {
  expect "{BadListEdit.not_a_list}" == "the batch has no style for that kind of list"
  expect "{BadListEdit.not_an_item}"
    == "only code that's neither a bracket nor a separator can be an item"
  expect "{BadListEdit.not_alternating}" == "the list's items and separators don't alternate"
}
