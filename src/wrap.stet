// Breaks the guide's text into lines, since SVG doesn't.
import unicode

// Breaks at spaces, to fit a width in pixels. A word that's wider than a line, as Japanese often
// is, breaks between the characters that a person sees.
pub fn wrap(text: Str, width: Int) -> List<Text> {
  var lines = List<Text>(), line = "", used = 0
  for word in text.words() {
    pieces: List<Str> = if text_room(word) <= width {
      [word]
    } else {
      unicode.graphemes(word).list()
    }

    for index, piece in pieces {
      gap = if index == 0 and not line.is_empty() { " " } else { "" }
      used += text_room(gap) + text_room(piece)
      if used <= width or line.is_empty() {
        line.add(gap + piece)
      } else {
        lines.push(replace(edit line, piece))
        used = text_room(piece)
      }
    }
  }

  lines.push(line)
  lines
}

// Returns true if the text is sure to fit on one line of this width.
pub fn fits(text: Str, width: Int) -> Bool {
  text.char_list().sum(char => close_room(char)) <= width
}

// Allows less than `char_room` where that's safe, so that a line that fits isn't broken needlessly.
fn close_room(char: Char) -> Int {
  match char {
    '\u{300}'..='\u{32f}' => 0  // An accent goes over or under the letter before it.
    ' ' | ',' | '.' | 'i' | 'j' | 'l' => 4
    '(' | ')' | 'f' | 'r' | 't' => 5
    'M' | 'W' | 'ά'..='ώ' | 'а'..='џ' | 'ぁ'..='ヿ' | '一'..='鿿' => 12
    'A'..='Z' => 10
    else => char_room(char)
  }
}

fn text_room(text: Str) -> Int { text.char_list().sum(char => char_room(char)) }

// The pixels to allow for a character. The viewer chooses the font, so these are enough for a wide
// one, such as DejaVu Sans, at the 12px of guide_style.svg.
fn char_room(char: Char) -> Int {
  match char {
    'm' | 'w' => 12
    'a'..='z' | '0'..='9' | ' ' | ',' | '.' | '(' | ')' => 8
    '!'..='ǃ' => 13                // The rest of ASCII, and most accented letters.
    'Ά'..='ԯ' | 'ぁ'..='鿿' => 15  // Greek, Cyrillic, kana and kanji.
    else => 24
  }
}
