fn read_back(text: Str) -> List<Text> { read(text).map(it => "{it.name}|{it.email}") }

expect read_back("") == []
expect read_back("Okafor, Tom, TOM@Example.com") == ["Okafor, Tom|tom@example.com"]
expect read_back("Okafor, Tom\ttom@example.com") == ["Okafor, Tom|tom@example.com"]
expect read_back("Tom\tOkafor,tom@example.com") == ["Tom\tOkafor|tom@example.com"]

// A spreadsheet adds a byte order mark, empty cells, and spaces that don't break.
expect read_back("\u{feff}Zoë\u{a0}\t\u{a0}zoe@example.com\t\r\n\t\t\r\n Bo ,bo@example.com ")
  == ["Zoë|zoe@example.com", "Bo|bo@example.com"]

test "a line is bad without a name that fits and one address" {
  line = each(
    "wes@example.com",
    ", wes@example.com",
    "\twes@example.com",
    "Wes,",
    ",",
    "Wes, wes@example.com,",
    "wes@example.com, Wes",
    "Wes, wes@example",
    "Wes, <wes@example.com>",
    "Wes, wes@example.com; vic@example.com",
    "Wes, w es@example.com",
    "{"é".repeat(101)}, wes@example.com",
  )

  expect read("\nUma, uma@example.com\n{line}") fails e and e.message.contains(" Line 3 is bad.")
}

expect read("{"é".repeat(100)}, wes@example.com").size == 1

expect read("a\n\nb\nUma, uma@example.com\nc") fails e
  and e.message.contains(" Lines 1, 3 and 5 are bad.")

// Blank lines don't count toward the limit, and repeated ones do.
expect read("Uma, uma@example.com\n\n".repeat(200)).size == 200
expect read("Uma, uma@example.com\n".repeat(201)) fails e and e.message.contains("This has 201.")

test "any name that fits is read back, whatever is in it" (name: UserName, has_tab: Bool) {
  if name.has('\n') { return }
  entries = read("{name}{if has_tab { "\t" } else { "," }} Uma@example.com")
  expect entries.map(it => (Text(it.name), it.email))
    == [(Text(unicode.trim(name)), "uma@example.com")]
}
