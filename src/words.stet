// The player's own words for a scene.
import unicode

pub const max_characters = 1000

// These are empty for a scene that has the stock words.
pub type Words = Text where is_fit(it)

pub data Unfit {}

// Trims what was typed, and makes each run of spaces or tabs one space.
pub fn read(typed: Str) -> Words {
  parts = unicode.trim(typed).split_in(ascii_set(" \t")).filter(part => not part.is_empty())
  Words.of(parts.join(" ")) else fail Unfit {}
}

fn is_fit(text: Str) -> Bool {
  text.char_count() <= max_characters and not text.chars.any(char => char.is_unsafe_to_print())
}
