fn branches(source: Str) -> List<(Kind, Text)> {
  found = parse(source).root().walk().filter(cursor => not cursor.node.is_token())
  found
    .filter(cursor => cursor.kind() is not :file | :entries)
    .map(cursor => (cursor.kind(), cursor.text()))
}

test branches {
  "a = 1 + b + 2 # c" => [(:entry, "a = 1 + b + 2"), (:sum, "1 + b + 2"), (:sum, "1 + b")]
  "[s] # c\na =\n"    => [(:section, "[s] # c\na =\n"), (:heading, "[s]"), (:entry, "a ="), (:missing, "")]
  "= \"é # x\n"       => [(:entry, "= \"é # x"), (:error, "= \"é # x")]
}

test "any text parses, and prints as it was" (source: Text) {
  expect parse(source).text() == source
}

test "so does every part of a real file" {
  source = "# top\r\n[a]\n  b = \"c\" + 1 +  # d\n\n[e f\n] = g\nh = i j"
  for start in 0..source.size {
    for end in start..=source.size {
      expect parse(source[start..end]).text() == source[start..end]
    }
  }
}
