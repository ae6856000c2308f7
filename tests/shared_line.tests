// Removing or moving a node that has other code before it on its line.

import syntax { Batch, Builder, CommentRule, Tree }
import ./helpers { Rule, pick }
import ./toy { Toy, find, group, space, word }

const spaces = ascii_set(" \r\n")

// Each letter is a branch, and so is what's in (parentheses). Any other code is a token. A comment
// runs from "#" up to the line's break, or from "%" to just past it.
fn parse(source: Str, take rule: CommentRule<Toy> = syntax.by_lines) -> Tree<Toy> {
  var builder = Builder<Toy>.new(source, rule), open = builder.mark()
  while builder.rest().get(0) is some(first) {
    (start, rest) = (builder.mark(), builder.rest().bytes)
    match first {
      ' ' | '\r' | '\n' => builder.token(:space, rest.skip(0, spaces))
      '#' => builder.token(:comment, rest.find_in(ascii_set("\r\n")) else rest.size)
      '%' => builder.token(:comment, min(rest.find_or_end('\n') + 1, rest.size))
      else => builder.token(:word, 1)
    }

    if first == '(' { open = start }
    if first == ')' { builder.wrap(open, :group) }
    if first.is_letter() { builder.wrap(start, :group) }
  }

  builder.finish(:file)
}

fn removed(source: Str, names: [Str], rule: Rule) -> Text {
  tree = parse(source, rule.rule())
  var batch = Batch.new(tree)
  for name in names { batch.remove_with_comments(find(tree, name)) }
  batch.apply().tree.text()
}

test removed {
  "a; b\n# On c.\nc\n", ["b"], :default            => "a; \n# On c.\nc\n"
  "a; b # on b\r\nc\r\n", ["b"], :default          => "a; \r\nc\r\n"
  "[\n  a, # on a\n  b\n]\n", [","], :default      => "[\n  a\n  b\n]\n"
  "[\n  a, # on a\n  b\n]\n", ["a", ","], :default => "[\n  b\n]\n"
  "x\na; b # on b", ["b"], :default                => "x\na; "
  "a b % on b\r\nc\n", ["b"], :default             => "a \r\nc\n"
  "a % on a\nc\n", ["% on a\n"], :default          => "a \nc\n"
  "a b\r\n\n# On c.\n  c\n", ["b"], :previous      => "a \r\nc\n"
  "a b\nc\n", ["b"], :next                         => "a\nc\n"
  "a b c\nd\n", ["b", "c"], :default               => "a  \nd\n"
  "a (b\r\nc)\nd\n", ["(b\r\nc)"], :default        => "a \r\nd\n"
  "a (b\nc) d\ne\n", ["(b\nc)"], :default          => "a  d\ne\n"
  "a (b\nc) d\ne\n", ["(b\nc)", "d"], :default     => "a  \ne\n"
}

test "the next line keeps its comment, and a pointer to it is carried" {
  tree = parse("a; b\n# On c.\nc\n")
  var batch = Batch.new(tree)
  batch.remove_with_comments(find(tree, "b"))
  rewrite = batch.apply()
  c = rewrite.tree.find(try rewrite.carry(find(tree, "c").pointer()))
  expect c.text() == "c" and c.comments().map(comment => comment.text()) == ["# On c."]
}

// Moves the first node of each pair to just after the second and its comments.
fn moved(source: Str, moves: [(Str, Str)]) -> Text {
  tree = parse(source)
  var batch = Batch.new(tree)
  for (name, anchor) in moves {
    batch.move_with_comments(find(tree, name), find(tree, anchor).after_comments())
  }

  batch.apply().tree.text()
}

test moved {
  "a; b # on b\nc\nd\n", [("b", "c")]      => "a; \nc\nb # on b\nd\n"
  "a; b # on b\nc\nd\n", [("b", "b")]      => "a; b # on b\nc\nd\n"
  "a b\nc\n", [("b", "a")]                 => "ab\n \nc\n"
  "a b\nc\n", [("b", "b"), ("c", "b")]     => "a b\nc\n"
  "a b\nc\n", [("c", "b"), ("b", "b")]     => "a \nc\nb\n"
  "a b\nc\n", [("a", "c"), ("b", "c")]     => " c\nab\n"
  "a b\nc\n", [("a", "a"), ("b", "c")]     => "a \nc\nb\n"
  "x\ny\na b #c", [("b", "x")]             => "x\nb #c\ny\na "
  "x\ny\na b #c", [("b", "x"), ("y", "b")] => "x\nb #c\na \ny\n"
  "x\na b #c", [("b", "b"), ("x", "b")]    => "a b #c\nx\n"
}

test "what's left of the last line gets a break if a line is moved after it" {
  tree = parse("x\na; b # on b")
  var batch = Batch.new(tree)
  batch.remove_with_comments(find(tree, "b"))
  batch.move_with_comments(find(tree, "x"), find(tree, "b").after_comments())
  expect batch.apply().tree.text() == "a; \nx\n"
}

test "a move to just before itself adds no break" {
  tree = parse("a; b # on b\n  c\n", each(Rule.all).rule())
  b = find(tree, "b")
  var batch = Batch.new(tree)
  batch.move_with_comments(b, b.before_comments())
  expect batch.apply().tree.text() == tree.text()
}

test "code that's replaced stays, and code that's inserted doesn't count" {
  tree = parse("a b\nc\n")
  a = find(tree, "a")
  var replacing = Batch.new(tree), inserting = Batch.new(tree)
  replacing.replace(a, word("z"))
  replacing.remove_with_comments(find(tree, "b"))
  expect replacing.apply().tree.text() == "z \nc\n"

  inserting.remove(a)
  inserting.insert(a.after(), [word("z")])
  inserting.remove_with_comments(find(tree, "b"))
  expect inserting.apply().tree.text() == "z c\n"
}

test "code that's replaced by nothing still counts as staying" {
  tree = parse("x\nab\nc\n")
  var batch = Batch.new(tree)
  batch.replace(find(tree, "a"), group([]))
  batch.remove_with_comments(find(tree, "b"))
  expect batch.apply().tree.text() == "x\n\nc\n"
}

test "an empty token doesn't make a line shared" {
  tree = Tree.new(group([word(""), word("a"), space("\n"), word("b")]))
  var batch = Batch.new(tree)
  batch.remove_with_comments(find(tree, "a"))
  expect batch.apply().tree.text() == "b"
}

test "a break that a node holds is left too, even if it's a token of code" {
  statement = group([word("b"), word(each("\n", "\n  "))])
  tree = Tree.new(group([word("a;"), space(" "), statement, word("c")]))
  var batch = Batch.new(tree)
  batch.remove_with_comments(try tree.root().child(2))
  expect batch.apply().tree.text() == "a; \nc"
}

type Fate = stays | is_removed | is_moved(u8)
type Fates = List<Fate> where 1 <= it.size <= 3
type Remark = plain | before_break | with_break

// A line has a word for each fate.
data Line { fates: Fates, is_indented: Bool, has_above: Bool, remark: Remark, is_crlf: Bool }

type Lines = List<Line> where 1 <= it.size <= 5

fn name_of(line: Int, index: Int) -> Text { "abcdefghijklmno"[3 * line + index..][..1] }

fn line_text(line: Line, number: Int) -> Text {
  ending = if line.is_crlf { "\r\n" } else { "\n" }
  above = if line.has_above { "#{number}{ending}" } else { "" }
  words = List.filled_by(line.fates.size, index => name_of(number, index)).join(" ")
  remark = match line.remark {
    :plain => ""
    :before_break => " #"
    :with_break => " %"
  }

  "{above}{if line.is_indented { "  " } else { "" }}{words}{remark}{ending}"
}

// This reads the new text line by line, and doesn't ask who owns what.
test "taking words off their lines joins no two lines, and the rest keep their breaks" (
  lines: Lines,
  is_open: Bool,
) {
  rule = each(Rule.default, :previous)
  source = List.filled_by(lines.size, number => line_text(lines[number], number)).join("")
  tree =
    parse(if is_open { source.trim_suffix("\n").trim_suffix("\r") } else { source }, rule.rule())
  ends = List.filled_by(lines.size, at => find(tree, name_of(at, lines[at].fates.size - 1)))

  var batch = Batch.new(tree)
  for number, line in lines {
    for index, fate in line.fates {
      target = find(tree, name_of(number, index))

      // A word that moves without a break would join the line that it's put on.
      is_line = rule == :default
        and (target.after_comments().offset < tree.root().end()
          or not is_open
          or line.remark != :plain
          or line.fates.size == 1)

      match fate {
        :stays => {}
        :is_moved(pick) if is_line and index == line.fates.size - 1 => {
          batch.move_with_comments(target, ends[Int(pick) % ends.size].after_comments())
        }
        else => batch.remove_with_comments(target)
      }
    }
  }

  new_lines = batch.apply().tree.text().split('\n').map(text => Text(text))
  for at, text in new_lines {
    origins = text.bytes.filter(byte => byte.is_letter()).map(byte => Int(byte - 'a') / 3)
    origin = origins.first() else continue
    expect origins.all(other => other == origin)
    expect not text.bytes.any(byte => byte.is_digit())
    if not is_open or origin < lines.size - 1 {
      expect at < new_lines.size - 1 and text.ends_with("\r") == lines[origin].is_crlf
    }
  }
}
