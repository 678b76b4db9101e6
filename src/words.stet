// The texts that people write, with their limits.
import unicode

pub type Name = Text
  where not it.is_blank() and it.char_count() <= 200, "must have 1 to 200 characters"

pub type Description = Text where it.char_count() <= 4_000, "must have at most 4,000 characters"

// The same for names that differ only in case, in how much whitespace they have where they have
// any, or in characters that can't be seen. Pasting from a document often adds those.
pub fn as_read(name: Str) -> Text {
  var seen = ""
  for char in name.chars {
    is_unseen = unicode.is_default_ignorable(char) or unicode.category(char) is :control
    if char.is_space() or not is_unseen { seen.push_char(char) }
  }

  unicode.name_key(unicode.words(seen).join(" "))
}
