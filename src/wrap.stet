// Decides where the guide's text is broken into lines, since SVG doesn't break it.
//
// The viewer chooses the font, so we can only estimate how wide a text is, and we do so in two
// ways. Lines are filled by a generous estimate, since one that ends early does no harm. But that
// would break many an everyday note that plainly fits, so those are first tried by a close one.
import unicode

// The owner wants the note of a name of up to this many characters kept on one line, unless it
// might leave the page. A longer name's note is ordinary text, and gets no such favor.
const short_name_size = 30

// Returns the lines of a note about the sketch that has this name. Lines are filled to `width`
// pixels. A note that's kept whole may also use the `margin` beyond that, which is still on the
// page.
pub fn wrap_note(note: Str, name: Text?, width: Int, margin: Int) -> List<Text> {
  has_long_name = name is some(words) and unicode.grapheme_count(words) > short_name_size
  if has_long_name or not fits(note, width + margin) { wrap(note, width) } else { [note] }
}

// Breaks at spaces, to fit a width in pixels. A word that's wider than a line, as Japanese often
// is, breaks between the characters that a person sees.
pub fn wrap(text: Str, width: Int) -> List<Text> {
  var lines = List<Text>(), line = "", used = 0
  for word in text.words() {
    pieces: List<Str> = if generous_room(word) <= width {
      [word]
    } else {
      unicode.graphemes(word).list()
    }

    for index, piece in pieces {
      gap = if index == 0 and not line.is_empty() { " " } else { "" }
      used += generous_room(gap) + generous_room(piece)
      if used <= width or line.is_empty() {
        line.add(gap + piece)
      } else {
        lines.push(replace(edit line, piece))
        used = generous_room(piece)
      }
    }
  }

  lines.push(line)
  lines
}

// Returns true if the text is sure to fit on one line of this width.
fn fits(text: Str, width: Int) -> Bool {
  text.char_list().sum(char => room_for(char).close) <= width
}

fn generous_room(text: Str) -> Int { text.char_list().sum(char => room_for(char).generous) }

// The pixels to allow for a character. Both are enough for a wide font, such as DejaVu Sans, at the
// 12px of guide_style.svg.
type Room { generous: Int, close: Int }

fn room_for(char: Char) -> Room {
  (generous, close) = match char {
    ' ' | ',' | '.' | 'i' | 'j' | 'l' => (8, 4)
    '(' | ')' | 'f' | 'r' | 't' => (8, 5)
    'm' | 'w' => (12, 12)
    'a'..='z' | '0'..='9' => (8, 8)
    'M' | 'W' => (13, 12)
    'A'..='Z' => (13, 10)
    '!'..='ǃ' => (13, 13)             // The rest of ASCII, and most accented letters.
    '\u{300}'..='\u{32f}' => (24, 0)  // An accent goes over or under the letter before it.

    // Small Greek and Cyrillic letters, kana and kanji, and then the capitals and signs around
    // them.
    'ά'..='ώ' | 'а'..='џ' | 'ぁ'..='ヿ' | '一'..='鿿' => (15, 12)
    'Ά'..='ԯ' | 'ぁ'..='鿿' => (15, 15)
    else => (24, 24)
  }

  Room { generous, close }
}
