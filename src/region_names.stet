// Three keys for comparing regions' names. Each ignores all that the one before it does, and more.
import unicode

// A region is saved under this key. It also ignores surrounding spaces, and whether an accented
// letter is typed as one character or two. Claims and rules call `unicode.name_key` themselves, so
// that they'd catch a change here, which would lose the regions that are already saved.
pub fn key_ignoring_case(name: Str) -> Text { unicode.name_key(name) }

// This ignores how much whitespace there is between words, and characters that can't be seen.
// Pasting from a document often adds those.
pub fn key_ignoring_spacing(name: Str) -> Text {
  var seen = ""
  for char in name.chars {
    is_unseen = unicode.is_default_ignorable(char) or unicode.category(char) is :control
    if char.is_space() or not is_unseen { seen.push_char(char) }
  }

  unicode.name_key(unicode.words(seen).join(" "))
}

// This ignores which i, quotation mark, dash or blank a keyboard gave. Two names are one region if
// they have the same key here.
pub fn key_ignoring_look_alikes(name: Str) -> Text {
  // The loop needs the name in lower case, with nothing unseen between an i and its dot.
  tidy = key_ignoring_spacing(name)
  var plain = "", is_on_an_i = false
  for typed in unicode.nfd(tidy).chars {
    char = plain_form(typed) else continue
    if is_on_an_i and char == dot_above { continue }  // İ has been taken apart into those two.

    is_on_an_i = char == 'i' or (is_on_an_i and is_clear_of_dot(char))
    plain.push_char(char)
  }

  // A blank that became a space, or a character that was dropped, may have left a stray space.
  key_ignoring_spacing(plain)
}

// Returns none for a character that's ignored.
fn plain_form(char: Char) -> Char? {
  match char {
    'ı' => 'i'
    '‘' | '’' | '\u{2bc}' => '\''
    '“' | '”' => '"'
    '\u{2010}'..='\u{2015}' | '\u{2212}' => '-'
    '\u{2800}' => ' '   // Braille's blank
    '\u{fffc}' => none  // what's left of a picture in pasted text
    else => if unicode.category(char) is :format { none } else { char }
  }
}

const dot_above: Char = '\u{307}'

// Whether this is a mark that can come between a letter and its dot, as one below the letter can.
fn is_clear_of_dot(char: Char) -> Bool {
  unicode.nfd("{char}{dot_above}") == unicode.nfd("{dot_above}{char}")
}
