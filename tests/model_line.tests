// The slow model's reading of when a shared line keeps its break. It sees a batch as a flat list of
// what happens to each part of the text.

import ./model_tree { Model, flatten, is_code, model_text }

pub type Event = kept | replaced | taken | taken_with_comments | arrived

// What's taken and what arrives in one move have the same id.
pub data Part { event: Event, id: Int?, before: List<Model> = [], after: List<Model> = [] }

type Mark = code | line_break

// Whichever comes last in these nodes' text, of code and a line break.
fn last_mark(models: [Model]) -> Mark? {
  var mark: Mark? = none
  for token in models.flat_map(flatten) {
    for byte in (token.text else "").bytes {
      if byte == '\n' { mark = :line_break } else if is_code(token) { mark = :code }
    }
  }

  mark
}

// Says whether the line that these parts end in still has code of its own, and no new break.
pub fn has_open_code(parts: [Part]) -> Bool {
  var stays = false, is_ended = false, taken = List<Int?>(), arrived = List<Int?>()
  for part in parts {
    if last_mark(part.before) == :line_break { (stays, taken, arrived) = (false, [], []) }
    if last_mark(part.before) == :code {
      if part.event is :kept | :replaced {
        (stays, is_ended) = (true, false)
      } else {
        taken.push(part.id)
      }
    }

    if part.event == :arrived and last_mark(part.after) == :code { arrived.push(part.id) }
    if model_text(part.after) != "" { is_ended = last_mark(part.after) == :line_break }
  }

  not is_ended and (stays or taken.any(id => arrived.has(id)))
}

pub fn leaves_break(parts: [Part], at: Int) -> Bool {
  part = parts[at]
  next = parts[at + 1..].first_where(later => model_text(later.before + later.after) != "")
  is_put_back = next?.event == :arrived and next?.id == part.id
  part.event == :taken_with_comments
    and last_mark(part.before) == :line_break
    and last_mark(parts[..at].flat_map(earlier => earlier.before)) == :code
    and has_open_code(parts[..at])
    and not is_put_back
}
