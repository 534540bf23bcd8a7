test "a line takes as many whole words as fit" {
  expect wrap("left knee darn", 72) == ["left knee", "darn"]
  expect wrap("left knee darn", 71) == ["left", "knee", "darn"]
}

test "a word that's wider than a line fills the lines, and keeps its accents with their letters" {
  expect wrap("a 柿の花の花 b", 46) == ["a 柿の", "花の花", "b"]
  expect wrap("e\u{301}e\u{301}", each(1, 45)) == ["e\u{301}", "e\u{301}"]
}
