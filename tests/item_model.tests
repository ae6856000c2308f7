// Edits generated lists, and reads the new text with the parser. The model only knows each list as
// the names of its items, and says nothing of spaces. Every word and comment in a text is unique.

import syntax { Batch, Cursor, Node, Overlap, Place, Tree }
import ./commas { Commas, Lexer, batch_of, parse, word }
import ./drawn { Alike, Change, Choices, Side, Target }
import ./helpers { Rule, all_of }

// What comes between two pieces of code. Each "#" is numbered.
table Space  | spelling: Str {
  nothing    | ""
  blank      | " "
  line       | "\n  "
  bare_line  | " \n"
  blank_line | "\n\n\t"
  beside     | " // #\n  "
  above      | "\n  // #\n  "
  stray      | "\n // #\n\n  "
  inline     | " /* # */ "
  block_line | "\n  /* # */ /* # */\n"
  tight      | "/* # *//* # */"
  tall       | " /* #\n */"
}

type Shape = word | member | open | close
data Growth { shape: Shape, before_comma: Space?, after_comma: Space, has_last_comma: Bool }
type Growths = List<Growth> where it.size <= 8

fn source_of(growths: [Growth]) -> Text {
  var text = "before [", depth = 1, is_first = true
  closing = Growth { shape: :close, before_comma: none, after_comma: :line, has_last_comma: false }
  for growth in growths + List.filled(growths.size + 1, closing) {
    if depth == 0 { break }
    if not is_first and (growth.shape != :close or growth.has_last_comma) {
      text.add("{growth.before_comma?.spelling else ""},")
    }

    text.add(growth.after_comma.spelling)
    text.add(match growth.shape {
      :word => "w#"
      :member => "k#: v#"
      :open => "k#: ["
      :close => "]"
    })

    depth += Int(growth.shape == :open) - Int(growth.shape == :close)
    is_first = growth.shape == :open
  }

  var numbered = ""
  for index, part in "{text} after".split('#').list() {
    numbered.add(if index == 0 { Text(part) } else { "{index}{part}" })
  }

  numbered
}

fn items_of(list: Cursor<Commas>) -> List<Cursor<Commas>> {
  list.children().filter(child => child.kind() is :word | :member)
}

fn choices_in(tree: Tree<Commas>) -> Choices<Commas> {
  lists = all_of(tree, :list)
  Choices { lists, items: lists.flat_map(items_of) }
}

// An item is named by its first word, and a list by the item that it's in.
fn name_of(node: Cursor<Commas>) -> Text {
  match node.kind() {
    :list => node.parent().map(name_of) else ""
    :member => node.child(0)?.text() else ""
    :file => "file"
    else => node.text()
  }
}

// A list's code, with each item as its name.
fn code_of(list: Cursor<Commas>) -> Text {
  list.children().filter(child => not child.node.is_trivia()).map(name_of).join(" ")
}

// The comments that the rule gives to an item, or to the comma after it. It also has those of a
// closing bracket that comes next, as far as they're on the item's line. But where a comma begins
// an item's line, those before the comma are that item's.
fn comments_of(item: Cursor<Commas>) -> List<Cursor<Commas>> {
  (before, code) = (code_beside(item, -1), code_beside(item, 1))
  own = heading_at(before) + item.comments()
  if code.text() == "," { return own + code.comments()[heading_at(code).size..] }
  if not share_line(item, code) { return own }

  text = item.tree.text()
  own + code.comments().filter(label => not text[item.end()..label.end()].has('\n'))
}

fn heading_at(code: Cursor<Commas>) -> List<Cursor<Commas>> {
  if code.text() != "," or share_line(code_beside(code, -1), code) { return [] }

  next = code_beside(code, 1)
  if next.kind() == :symbol or not share_line(code, next) { return [] }
  code.comments().filter(comment => comment.start < code.start)
}

fn code_beside(node: Cursor<Commas>, step: Int) -> Cursor<Commas> {
  var next = node
  loop {
    next = node.parent()?.child(next.index + step) else panic("a list has both brackets")
    if not next.node.is_trivia() { return next }
  }
}

fn share_line(earlier: Cursor<Commas>, later: Cursor<Commas>) -> Bool {
  gap = earlier.parent()?.children()[earlier.index + 1..later.index] else []
  not gap.any(token => token.node.ends_line())
}

type Changes = List<Change<Alike>> where it.size <= 5
type History = List<Changes> where it.size <= 3

// What the calls ask for, by name. A place is a side and an item, or the end and an empty list.
data Plan { taken: List<Text> = [], removed: List<Text> = [], sent: List<(Side, Text, Text)> = [] }

fn record(
  edit batch: Batch<Commas>,
  edit plan: Plan,
  tree: Tree<Commas>,
  change: Change<Alike>,
  round: Int,
) {
  call = choices_in(tree).call(change, _ => word("new{round}_{batch.size}")) else return
  call.add_to(edit batch)
  match call {
    :add(node, place) => plan.send(node.text(), place)
    :remove(item) => {
      plan.taken.push(name_of(item))
      plan.removed.push(name_of(item))
    }
    :move(item, place) => {
      plan.taken.push(name_of(item))
      plan.send(name_of(item), place)
    }
  }
}

fn Plan.send(edit self, take name: Text, place: Place<Commas>) {
  @sent.push(match place {
    :before(item) => (:before, name_of(item), name)
    :after(item) => (:after, name_of(item), name)
    :end_of(list) => match items_of(list).last() {
      some(last) => (:after, name_of(last), name)
      none => (:end, name_of(list), name)
    }
  })
}

fn Plan.sent_to(self, side: Side, anchor: Str) -> List<Text> {
  @sent.filter(sent => sent.0 == side and sent.1 == anchor).map(sent => sent.2)
}

fn Plan.code_for(self, list: Cursor<Commas>) -> Text {
  var names = @sent_to(:end, name_of(list))
  for name in items_of(list).map(name_of) {
    names += @sent_to(:before, name)
    if not @taken.has(name) { names.push(name) }
    names += @sent_to(:after, name)
  }

  if names.is_empty() { return "[ ]" }
  "[ {names.join(" , ")}{if code_of(list).ends_with(", ]") { " ," } else { "" }} ]"
}

fn Plan.overlaps(self, tree: Tree<Commas>) -> Bool {
  is_in_taken = all_of(tree, :list).any(list => {
    is_edited = not @sent_to(:end, name_of(list)).is_empty()
      or items_of(list).map(name_of).any(name => {
        @taken.has(name) or @sent.any(sent => sent.0 != :end and sent.1 == name)
      })

    is_edited
      and list.ancestors().any(above => above.kind() == :member and @taken.has(name_of(above)))
  })

  is_in_taken or Set.of(@taken).size < @taken.size
}

// Says whether a node goes with an item that's removed.
fn Plan.loses(self, node: Cursor<Commas>) -> Bool {
  all_of(node.tree, :list).flat_map(items_of).any(item => {
    @removed.has(name_of(item))
      and (item.start <= node.start < item.end()
        or comments_of(item).any(own => own.start == node.start))
  })
}

// The text on a comment's line before it, and after it.
fn line_around(comment: Cursor<Commas>) -> (Text, Text) {
  text = comment.tree.text()
  start = text[..comment.start].bytes.find_last('\n').map(at => at + 1) else 0
  after = text[comment.start + comment.text().trim().size..].cut('\n').0
  (Text(text[start..comment.start].trim()), Text(after.trim()))
}

fn expect_as_planned(tree: Tree<Commas>, plan: Plan, parsed: Tree<Commas>) {
  kept_lists = all_of(tree, :list).filter(list => not plan.loses(list))
  expect all_of(parsed, :list).map(list => (name_of(list), code_of(list))).sorted()
    == kept_lists.map(list => (name_of(list), plan.code_for(list))).sorted()

  // A comment that had swallowed code would have a new text.
  kept = all_of(tree, :comment).filter(comment => not plan.loses(comment))
  expect all_of(parsed, :comment).map(comment => comment.text()).sorted()
    == kept.map(comment => comment.text()).sorted()
  for comment in kept {
    now = all_of(parsed, :comment).first_where(other => other.text() == comment.text())
      else continue
    (before, after) = line_around(comment)
    if after == "" { expect line_around(now).1 == "" }
    if before == "" and after == "" { expect line_around(now).0 == "" }
  }

  text = parsed.text()
  expect text.starts_with("before [") and text.ends_with("] after")
  if plan.removed.is_empty() { expect blank_lines(text) == blank_lines(tree.text()) }
  expect text.count("\r") == 0 or text.count("\r\n") == text.count("\n") == text.count("\r")
}

fn blank_lines(text: Str) -> Int { text.lines().count(line => line.is_blank()) }

// Between an item and each of its comments, there's no other item. By default, one that ends its
// line is still that item's.
fn expect_comments_stay_near(tree: Tree<Commas>, plan: Plan, parsed: Tree<Commas>, rule: Rule) {
  for item in all_of(tree, :list).flat_map(items_of).filter(each => not plan.loses(each)) {
    now = all_of(parsed, :list)
        .flat_map(items_of)
        .first_where(other => name_of(other) == name_of(item))
      else panic("it's there")
    siblings = now.parent()?.children() else []
    for comment in comments_of(item) {
      at = siblings.find_where(other => other.text() == comment.text())
        else panic("it's in the item's list")
      expect (at < now.index) == (comment.start < item.start)
      between = siblings[min(at, now.index) + 1..max(at, now.index)]
      expect not between.any(other => other.kind() is :word | :member)
      if rule == :default and line_around(comment).1 == "" and not has_leading_comma(tree) {
        expect comments_of(now).any(own => own.text() == comment.text())
      }
    }
  }
}

// A comment after such a comma, or above one with no item, is only its item's while that's there.
fn has_leading_comma(tree: Tree<Commas>) -> Bool {
  tree.root().walk().any(token => {
    var earlier = token.previous_sibling()
    while earlier is some(trivia) and trivia.node.is_trivia() and not trivia.node.ends_line() {
      earlier = trivia.previous_sibling()
    }

    token.node.token_text() == "," and earlier?.node.ends_line() == true
  })
}

test "each list has the items that were asked for, and each comment stays whole and with its item" (
  growths: Growths,
  history: History,
  rule: Rule,
  lexer: Lexer,
  is_crlf: Bool,
) {
  source = source_of(growths).replace("\n", if is_crlf { "\r\n" } else { "\n" })
  var tree = parse(source, rule.rule(), lexer)
  for round, changes in history {
    var batch = batch_of(tree), plan = Plan {}
    for change in changes { record(edit batch, edit plan, tree, change, round) }
    rewrite = batch.apply() catch _ {
      expect plan.overlaps(tree)
      continue
    }

    expect not plan.overlaps(tree)
    parsed = parse(rewrite.tree.text(), rule.rule(), lexer)
    expect_as_planned(tree, plan, parsed)
    expect_comments_stay_near(tree, plan, parsed, rule)
    expect_shifted(tree, plan, parsed)

    for node in tree.root()
        .walk()
        .filter(each => each.kind() is :word | :member | :list | :comment) {
      carried = rewrite.carry(node.pointer())
      expect carried.map(pointer => name_of(rewrite.tree.find(pointer)))
        == if plan.loses(node) { none } else { name_of(node) }
    }

    // The tree was left by earlier batches, and a new parse of its text has to edit the same.
    fresh = parse(tree.text(), rule.rule(), lexer)
    var again = batch_of(fresh), unused = Plan {}
    for change in changes { record(edit again, edit unused, fresh, change, round) }
    expect again.apply().tree.text() == rewrite.tree.text()
    tree = rewrite.tree
  }
}

// The comments between an item and its comma or closing bracket, if they're all on one line.
fn labels_of(item: Cursor<Commas>) -> List<Cursor<Commas>> {
  later = item.parent()?.children()[item.index + 1..] else panic("an item is in a list")
  gap = later[..later.find_where(next => not next.node.is_trivia()) else panic("a list is closed")]
  if gap.any(token => token.text().has('\n')) { return [] }
  gap.filter(token => token.kind() == :comment)
}

fn item_named(tree: Tree<Commas>, name: Str) -> Cursor<Commas>? {
  all_of(tree, :list).flat_map(items_of).first_where(item => name_of(item) == name)
}

fn text_without(item: Cursor<Commas>) -> Text {
  var batch = batch_of(item.tree)
  batch.remove_item(item)
  batch.apply().tree.text()
}

test "a label is its item's for as long as that's in the file, and is then removed with it" (
  growths: Growths,
  history: History,
  lexer: Lexer,
) {
  var tree = parse(source_of(growths), lexer: lexer)
  labels = all_of(tree, :list)
    .flat_map(items_of)
    .flat_map(item => labels_of(item).map(label => (name_of(item), label.text())))
  for round, changes in history {
    var batch = batch_of(tree), plan = Plan {}
    for change in changes { record(edit batch, edit plan, tree, change, round) }
    if not plan.overlaps(tree) { tree = batch.apply().tree }

    text = tree.text()
    for (name, label) in labels {
      if item_named(tree, name) is some(item) {
        at = text.bytes.find_bytes(label) else -1
        expect at >= item.end()
        between = parse(text[item.end()..at]).root().children()
        expect between.all(token => token.node.is_trivia() or token.text() == ",")
        expect not text_without(item).contains(label)
      } else {
        expect not text.contains(label)
      }
    }
  }
}

// The comments that have their own lines, right above a line that begins with a comma and this
// item.
fn headings_of(item: Cursor<Commas>) -> List<Text> {
  if line_around(item).0 == "," { comments_above(item) } else { [] }
}

// Reads the text alone, as far up as a line that has more or less than a comment.
fn comments_above(item: Cursor<Commas>) -> List<Text> {
  lines = item.tree.text()[..item.start].split('\n').map(line => Text(line.trim()))
  above = lines[..lines.size - 1]
  other = above.find_last_where(line => {
    not line.starts_with("//") and not (line.starts_with("/*") and line.ends_with("*/"))
  })

  above[(other else -1) + 1..]
}

// Drawn lists seldom have such a comment, so this puts one before most of their commas.
test "a comment above an item's leading comma stays right above that item, and leaves with it" (
  growths: Growths,
  history: History,
  lexer: Lexer,
) {
  headed = growths.map(growth => {
    if growth.has_last_comma { return growth }
    Growth { ..growth, before_comma: :above, after_comma: :blank }
  })

  var tree = parse(source_of(headed), lexer: lexer)
  headings = all_of(tree, :list)
    .flat_map(items_of)
    .flat_map(item => headings_of(item).map(heading => (name_of(item), heading)))
  for round, changes in history {
    var batch = batch_of(tree), plan = Plan {}
    for change in changes { record(edit batch, edit plan, tree, change, round) }
    if not plan.overlaps(tree) { tree = batch.apply().tree }

    for (name, heading) in headings {
      if item_named(tree, name) is some(item) {
        expect comments_above(item).has(heading) and line_around(item).0 is "" | ","
        expect not comment_texts(parse(text_without(item))).has(heading)
      } else {
        expect not comment_texts(tree).has(heading)
      }
    }
  }
}

fn comment_texts(tree: Tree<Commas>) -> List<Text> {
  all_of(tree, :comment).map(comment => Text(comment.text().trim()))
}

test "adding an item anywhere and then removing it loses no comment" (
  growths: Growths,
  rule: Rule,
  lexer: Lexer,
  is_branch: Bool,
) {
  tree = parse(source_of(growths), rule.rule(), lexer)
  item = if is_branch { Node.branch(Commas.member, [word("new")]) } else { word("new") }
  for place in choices_in(tree).places() {
    var addition = batch_of(tree)
    addition.add_item(place, item)
    added = item_named(addition.apply().tree, "new") else panic("it was added")
    expect comment_texts(parse(text_without(added), lexer: lexer)) == comment_texts(tree)
  }
}

fn indentation_of(item: Cursor<Commas>) -> Text {
  text = item.tree.text()
  start = text[..item.start].bytes.find_last('\n').map(at => at + 1) else 0
  text[start..text.bytes.skip(start, ascii_set(" \t"))]
}

// The item's text, with each later line as far in from `to` as it was from `from`.
fn shifted_text(item: Cursor<Commas>, from: Str, to: Str) -> Text {
  var lines = List<Text>(), offset = item.start
  for line in item.text().split('\n') {
    is_in_token = item.tree.token_at(offset)?.start != offset
    stays = lines.is_empty() or line.is_blank() or is_in_token or not line.starts_with(from)
    lines.push(if stays { Text(line) } else { "{to}{line[from.size..]}" })
    offset += line.size + 1
  }

  lines.join("\n")
}

// Leaves out an item that joins a line, since the batch's other calls can change that line.
fn expect_shifted(tree: Tree<Commas>, plan: Plan, parsed: Tree<Commas>) {
  for name in plan.taken.filter(taken => not plan.removed.has(taken)) {
    item = item_named(tree, name) else panic("it was moved")
    now = item_named(parsed, name) else panic("it has arrived")
    if line_around(now).0 == "" {
      expect now.text() == shifted_text(item, indentation_of(item), indentation_of(now))
    }
  }
}

// The new indentation is read from the new text, so this doesn't depend on how lists are laid out.
test "wherever an item goes, its later lines go as far as its first" (
  growths: Growths,
  rule: Rule,
  lexer: Lexer,
  is_crlf: Bool,
) {
  ending = if is_crlf { "\r\n" } else { "\n" }
  tree = parse(source_of(growths).replace("\n", ending), rule.rule(), lexer)
  new = try parse("new: [ // c\n\tx\n\n]".replace("\n", ending), lexer: lexer).root().child(0)
  tall_items = all_of(tree, :list).flat_map(items_of).filter(item => item.text().has('\n'))
  for item in tall_items + [new] {
    for place in choices_in(tree).places() {
      var batch = batch_of(tree)
      if name_of(item) == "new" {
        batch.add_item(place, item.node)
      } else {
        batch.move_item(item, place)
      }

      rewrite = batch.apply() catch Overlap(_) { continue }

      now = item_named(rewrite.tree, name_of(item)) else panic("it has arrived")
      (from, to) = (indentation_of(item), indentation_of(now))
      expect now.text() == if from == to { item.text() } else { shifted_text(item, from, to) }
    }
  }
}

test "sorting a sorted list changes none of its items" (
  growths: Growths,
  rule: Rule,
  lexer: Lexer,
) {
  tree = parse(source_of(growths), rule.rule(), lexer)
  for list in all_of(tree, :list) {
    var batch = batch_of(tree)
    for item in items_of(list) { batch.move_item(item, :end_of(list)) }
    sorted = batch.apply().tree
    for item in items_of(list) {
      now = item_named(sorted, name_of(item)) else panic("it has arrived")

      // Sorting lines up the items of a ragged list.
      if indentation_of(now) != indentation_of(item) { break }
      expect now.text() == item.text()
    }
  }
}

// Makes each byte of a space a token, with an empty one before it.
fn crumbled(node: Node<Commas>) -> List<Node<Commas>> {
  if not node.is_token() {
    return [Node.branch(node.kind(), node.children().flat_map(crumbled))]
  }

  if node.kind() != :space { return [node] }
  node.text().char_list().flat_map(c => ["", "{c}"].map(text => Node.token(Commas.space, text)))
}

fn text_after(changes: [Change<Alike>], tree: Tree<Commas>) -> Text? {
  var batch = batch_of(tree), plan = Plan {}
  for change in changes { record(edit batch, edit plan, tree, change, 0) }
  if plan.overlaps(tree) { none } else { batch.apply().tree.text() }
}

test "spaces that are made by hand edit as parsed ones do, even if some are empty" (
  growths: Growths,
  changes: Changes,
  lexer: Lexer,
  is_crlf: Bool,
) {
  tree = parse(source_of(growths).replace("\n", if is_crlf { "\r\n" } else { "\n" }), lexer: lexer)
  expect text_after(changes, Tree.new(crumbled(tree.root_node())[0])) == text_after(changes, tree)
}

test "an empty space neither pads a comment nor hides a return" {
  tree = parse("[a \r\n, // c\r\nb]", lexer: each(Lexer.all))
  change = each(Change<Alike>.move(0, Target { side: :after, number: 0 }), :remove(0))
  expect text_after([change], Tree.new(crumbled(tree.root_node())[0])) == text_after([change], tree)
}
