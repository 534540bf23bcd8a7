// The widths of ' ' to '~' at 12px, in the wider of DejaVu Sans and Liberation Sans, as Chromium
// measured them.
const ascii_widths: List<F64> = [
  3.8, 4.8, 5.5, 10.1, 7.6, 11.4, 9.4, 3.3, 4.7, 4.7, 6.0, 10.1, 3.8, 4.3, 3.8, 4.0, 7.6, 7.6,
  7.6, 7.6, 7.6, 7.6, 7.6, 7.6, 7.6, 7.6, 4.0, 4.0, 10.1, 10.1, 10.1, 6.7, 12.2, 8.2, 8.2, 8.7,
  9.2, 8.0, 7.3, 9.3, 9.0, 3.5, 6.0, 8.0, 6.7, 10.4, 9.0, 9.4, 8.0, 9.4, 8.7, 8.0, 7.3, 8.8, 8.2,
  11.9, 8.2, 8.0, 8.2, 4.7, 4.0, 4.7, 10.1, 6.7, 6.0, 7.4, 7.6, 6.6, 7.6, 7.4, 4.2, 7.6, 7.6, 3.3,
  3.3, 6.9, 3.3, 11.7, 7.6, 7.3, 7.6, 7.6, 4.9, 6.3, 4.7, 7.6, 7.1, 9.8, 7.1, 7.1, 6.3, 7.6, 4.0,
  7.6, 10.1,
]

pub fn measured_width(char: Char) -> F64 {
  match char {
    ' '..='~' => ascii_widths[Int(char) - 32]
    '㊗' => 15.0
    'ぁ'..='鿿' => 12.0  // Japanese is set in squares.
    '\u{301}' => 0.0     // An accent goes over the letter before it.
    'Щ' => 13.1
    '🌸' => 15.0
    'Ǆ' => 17.1
    '‱' => 20.8  // Those fonts have nothing wider.
    else => panic("{char} wasn't measured")
  }
}

test "a line takes as many whole words as fit" {
  expect wrap("left knee darn", 72) == ["left knee", "darn"]
  expect wrap("left knee darn", 71) == ["left", "knee", "darn"]
}

test "a word that's wider than a line fills the lines, and keeps its accents with their letters" {
  expect wrap("a 柿の花の花 b", 46) == ["a 柿の", "花の花", "b"]
  expect wrap("e\u{301}e\u{301}", each(1, 45)) == ["e\u{301}", "e\u{301}"]
}

test "no line is taken to fit in less than its measured width" {
  for code in 32..127 {
    char = Char(u8(code))
    expect not fits("{char}".repeat(100), (measured_width(char) * 100.0).to_int_clamped(0, 9999))
  }
}

test "only a note whose name is short is kept whole by the close estimate and the margin" {
  // These take 48 pixels by the close estimate, and 96 by the generous one.
  note = "iiiiii iiiii"
  short: Text? = each(none, "e\u{301}".repeat(30))
  expect wrap_note(note, short, 40, 8) == [note]
  expect wrap_note(note, short, 47, 0) == ["iiiii", "i", "iiiii"]
  expect wrap_note(note, "e".repeat(31), 95, 24) == ["iiiiii", "iiiii"]
}
