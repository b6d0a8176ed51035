// Keeps text that comes from the logs in its place, though the viewer chooses the font.
import markup
import unicode
import ./svg

const narrow_characters = ascii_set("abcdefghijklnopqrstuvxyz0123456789 \"',-./:_")

// This errs on the wide side, for plain text of 14 pixels or bold text of 13.
pub fn estimated_width(words: Str) -> F64 {
  narrow = words.bytes.count(byte => narrow_characters.has(byte))
  8.0 * F64(narrow) + 14.5 * F64(unicode.display_width(words) - narrow)
}

// A label that shrinks from `font_size` if it might be wider than `room`. If the estimate can't be
// trusted, the viewer is told to make it true.
pub fn label(class: Str, x: F64, y: F64, words: Str, font_size: F64, room: F64) -> Html {
  shown = without_tall_stacks(words)
  width = estimated_width(shown)
  is_predictable = shown.chars.all(has_usual_width)
  if width <= room and is_predictable { return svg.label(class, x, y, shown) }

  scale = min(room / width, 1.0)
  forced_width: F64? = if is_predictable { none } else { width * scale }
  svg.sized_label(class, x, y, shown, font_size * scale, forced_width)
}

// Outside these, one character can be as wide as a word.
fn has_usual_width(character: Char) -> Bool {
  match character {
    ' '..='\u{1BF}' | '\u{300}'..='\u{45F}' => true           // Latin, accents, Greek and Cyrillic
    '\u{1E00}'..='\u{1EFF}' | '\u{2010}'..='…' | '�' => true  // more Latin, and punctuation
    else => columns_of(character) == 2
  }
}

fn columns_of(character: Char) -> Int { unicode.display_width("{character}") }

// Accents take no width, but enough of them on one letter would reach the next line.
fn without_tall_stacks(words: Str) -> Text {
  var kept = "", stacked = 0
  for character in words.chars {
    stacked = if columns_of(character) == 0 { stacked + 1 } else { 0 }
    if stacked <= 2 { kept.push_char(character) }
  }

  kept
}
