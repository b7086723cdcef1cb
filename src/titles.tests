test "titles go by character, with numbers by their value" {
  titles = [
    " a",
    "-1",
    "0",
    "2",
    "10",
    "9".repeat(299),
    "1" + "0".repeat(299),
    ":",
    "_",
    "a",
    "A ",
    "a/",
    "a0",
    "A1",
    "a1 b",
    "a1.9",
    "a01c",
    "a:",
    "ab",
    "Z",
    "~",
    "É",
    "à",
    "é",
    "\u{ff21}",
    "😀",
  ]

  expect titles.reversed().sorted_by(title => sort_key(title)) == titles
}

expect sort_key("Lesson 02") == sort_key("lesson 2") and sort_key("000") == sort_key("0")
