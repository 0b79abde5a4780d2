test "a mark reads back from its text, and from no part of it" (entries: List<Entry>) {
  var mark = empty_mark
  for entry in entries { mark = mark.followed_by(entry) }

  text = mark.text()
  expect Mark.parse(text) == mark
  for end in 0..text.size { expect Mark.parse(text[..end]) fails NotAMark {} }
  for start in 1..text.size { expect Mark.parse(text[start..]) fails NotAMark {} }
}

test "other text isn't a mark" {
  expect Mark.parse("recalls-3-0123456789abcdef").size == 3
  expect Mark.parse(
    each(
      "hello",
      "recalls-3-0123456789abcdef\n",
      "recalls-3-0123456789ABCDEF",
      "recalls-3-00123456789abcdef",
      "recalls-03-0123456789abcdef",
      "recalls-+3-0123456789abcdef",
      "recalls--3-0123456789abcdef",
      "recalls-99999999999999999999-0123456789abcdef",
      "recalls-0-0123456789abcdef",
    )
  ) fails NotAMark {}

  expect "{NotAMark {}}" == "the text isn't a journal's mark"
}
