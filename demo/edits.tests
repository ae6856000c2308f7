fn with_port(source: Str) -> Text {
  tree = grammar.parse(source)
  var batch = Batch.new(tree)
  set(edit batch, find_entry(tree, "port"), "2")
  batch.apply().tree.text()
}

test with_port {
  "\tport  =  1 + a  # b\r\n" => "\tport  =  2  # b\r\n"
  "port = # b"                => "port =2 # b"
  "port # b"                  => "port = 2 # b"
  "port = + 1"                => "port = 2"
  "port = 1 oops"             => "port = 2 oops"
}

expect with_port("# port\n[port]") fails NoSuchSetting { name: "port" }

test "a rename changes a setting and its uses, and nothing else" {
  tree = grammar.parse("[a]\na = 1 # a\nb = a + \"a\" + ab\nc = a")
  var batch = Batch.new(tree)
  rename(edit batch, tree, "a", "z")
  expect batch.apply().tree.text() == "[a]\nz = 1 # a\nb = z + \"a\" + ab\nc = z"
}
