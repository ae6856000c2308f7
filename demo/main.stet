// Edits a handwritten settings file, and keeps track of one setting as it does.

import syntax { Batch }
import ./edits { find_entry }
import ./grammar

const source = """
  # Written by hand.

  [server]
  host   = "example.org"
  port   = 80    # Ask before changing the port.
  url    = host + ":" + port
  = oops, this line is broken

  [logging]
  # One of quiet, normal and loud.
  level = "loud"
  file  = "server.log"
  """

fn main() {
  tree = grammar.parse(source)
  port = find_entry(tree, "port")
  bookmark = find_entry(tree, "level").pointer()

  var batch = Batch.new(tree)
  edits.set(edit batch, port, "8080")
  edits.rename(edit batch, tree, "host", "site")
  batch.move_with_comments(tree.find(bookmark), find_entry(tree, "file").after_comments())
  rewrite = batch.apply()
  Console.print(rewrite.tree.text())

  if rewrite.carry(bookmark) is some(carried) {
    (was, now) = (tree.find(bookmark), rewrite.tree.find(carried))
    Console.print("{now.text()} has moved from byte {was.start} to byte {now.start}.")
  }

  // The old tree is still there to try something else on.
  var clashing = Batch.new(tree)
  edits.set(edit clashing, port, "443")
  clashing.remove_with_comments(port)
  _ = clashing.apply() catch overlap { Console.print("Setting and removing the port: {overlap}.") }
}
