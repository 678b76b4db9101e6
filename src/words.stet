// The texts that people write, with their limits.
import unicode

pub type Name = Text
  where not it.is_blank() and it.char_count() <= 200, "must have 1 to 200 characters"

pub type Description = Text where it.char_count() <= 4_000, "must have at most 4,000 characters"

// The same for names that differ only in case, in how much whitespace they have where they have
// any, or in characters that can't be seen. Pasting from a document often adds those.
pub fn as_spelled(name: Str) -> Text {
  var seen = ""
  for char in name.chars {
    is_unseen = unicode.is_default_ignorable(char) or unicode.category(char) is :control
    if char.is_space() or not is_unseen { seen.push_char(char) }
  }

  unicode.name_key(unicode.words(seen).join(" "))
}

// The same for names that are one region. Beyond what `as_spelled` ignores, they may differ in
// which i, quotation mark, dash or blank a keyboard gave.
pub fn as_read(name: Str) -> Text {
  var plain = "", is_on_an_i = false
  for typed in unicode.nfd(as_spelled(name)).chars {
    char = plain_form(typed) else continue
    if is_on_an_i and char == dot_above { continue }  // İ has been taken apart into those two.

    is_on_an_i = char == 'i' or (is_on_an_i and is_clear_of_dot(char))
    plain.push_char(char)
  }

  as_spelled(plain)
}

// Returns none for a character that's ignored.
fn plain_form(char: Char) -> Char? {
  match char {
    'ı' => 'i'
    '‘' | '’' | '\u{2bc}' => '\''
    '“' | '”' => '"'
    '\u{2010}'..='\u{2015}' | '\u{2212}' => '-'
    '\u{2800}' => ' '   // Braille's blank
    '\u{fffc}' => none  // what's left of a picture in pasted text
    else => if unicode.category(char) is :format { none } else { char }
  }
}

const dot_above: Char = '\u{307}'

// Whether this is a mark that can come between a letter and its dot, as one below the letter can.
fn is_clear_of_dot(char: Char) -> Bool {
  unicode.nfd("{char}{dot_above}") == unicode.nfd("{dot_above}{char}")
}
