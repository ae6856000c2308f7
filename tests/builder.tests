import syntax { Builder, Mark, Role }
import ./toy { Toy, parse, shape }

test "malformed source is printed as it was" {
  source = each("", " ", "(a (b", "a))", "<open", "\u{feff}é\r\n\t# 日本\r", "a\0b\n\n")
  expect parse(source).text() == source
}

test "any text is printed as it was" (source: Text) { expect parse(source).text() == source }

test "one mark wraps a chain to the left, and trivia at the ends stays outside" {
  var builder = Builder<Toy>.new(" a b c ")
  start = builder.mark()
  builder.token(:space, 1)
  for _ in 0..3 {
    builder.token(:word, 1)
    builder.token(:space, 1)
    builder.wrap(start, :group)
  }

  expect shape(builder.finish(:file).root_node()) == "[ |[[[a]| |b]| |c]| ]"
}

test "a missing part sits right after the code before it" {
  var builder = Builder<Toy>.new("a #b")
  outer = builder.mark()
  builder.token(:word, 1)
  builder.token(:space, 1)
  builder.token(:comment, 2)
  builder.wrap(builder.mark(), :group)
  builder.wrap(outer, :group)
  expect shape(builder.finish(:file).root_node()) == "[[a|[]]| |#b]"
}

test "a space is cut after each line break, and a comment isn't" {
  expect shape(parse("a \r\n\n  <b\nc>").root_node()) == "[a| \r\n|\n|  |<b\nc>]"
}

test "a token has to end between two characters of the source" {
  var builder = Builder<Toy>.new("aé")
  builder.token(:word, 1)
  expect builder.token(:word, each(-1, 1, 3, Int.max_value())) fails :bad_token_size(1)
  expect builder.rest() == "é"
}

test "a tree can't be finished without all of its source" {
  var builder = Builder<Toy>.new("ab")
  builder.token(:word, 1)
  expect builder.finish(:file) fails :unread_source(1)
}

test "a mark inside a branch is refused, even once as many nodes are pending again" {
  var builder = Builder<Toy>.new("abc")
  outer = builder.mark()
  builder.token(:word, 1)
  inner = builder.mark()
  builder.token(:word, 1)
  builder.wrap(outer, :group)
  builder.token(:word, 1)
  expect builder.wrap(inner, :group) fails :stale_mark(3)
}

test "tokens with the same text keep their own kinds and places" {
  source = "ab".repeat(3000)
  var builder = Builder<Toy>.new(source)
  kinds = List.filled_by(source.size, index => Toy.all[index % 3])
  for kind in kinds { builder.token(kind, 1) }
  tokens = builder.finish(:file).root().children()
  expect tokens.map(token => token.kind()) == kinds
  expect Set.of(tokens.map(token => token.pointer())).size == source.size
}

type Step = word | space | mark | wrap(u8)

// The model is a list of shapes. A mark is an index in it, or none once it's stale.
test "the builder agrees with a plain list of shapes" (steps: List<Step>) {
  tokens = steps.filter(step => step is :word | :space)
  source = tokens.map(step => if step == :word { "a" } else { " " }).join("")
  var builder = Builder<Toy>.new(source), marks: List<Mark> = [builder.mark()]
  var shapes = List<Text>(), places: List<Int?> = [0]
  for step in steps {
    code_end = shapes.find_last_where(shown => shown != " ").map(at => at + 1) else 0
    match step {
      :word | :space => {
        builder.token(if step == :word { :word } else { :space }, 1)
        shapes.push(if step == :word { "a" } else { " " })
      }
      :mark => {
        marks.push(builder.mark())
        places.push(code_end)
      }
      :wrap(pick) => {
        chosen = Int(pick) % marks.size
        place = places[chosen] else {
          expect builder.wrap(marks[chosen], :group) fails :stale_mark(_)
          continue
        }

        builder.wrap(marks[chosen], :group)

        // Each space before the first word stays outside, even if an empty branch came before it.
        run = copy shapes[place..code_end]
        first_word = run.find_where(shown => shown.has('a')) else run.size
        inside = run[..first_word].filter(shown => shown != " ") + run[first_word..]
        outside = run[..first_word].filter(shown => shown == " ")
        shapes = shapes[..place] + outside + ["[{inside.join("|")}]"] + shapes[code_end..]
        for edit other in places {
          if other is some(at) and at > place { other = none }
        }
      }
    }
  }

  expect shape(builder.finish(:file).root_node()) == "[{shapes.join("|")}]"
}

data Numbered { n: Int }

Numbered is syntax.Kind {
  fn number(self) -> Int { @n }

  fn role(self) -> Role { :code }
}

// There are more kinds than the token cache has slots, so some of them have to share one.
test "tokens with the same text keep their own kinds, even in one slot of the cache" {
  kinds = List.filled_by(5000, n => Numbered { n })
  source = "a".repeat(kinds.size)
  var builder = Builder<Numbered>.new(source)
  for kind in kinds { builder.token(kind, 1) }
  expect builder.finish(kinds[0]).root_node().children().map(token => token.kind()) == kinds
}
