// These go through all of Unicode, to check which names are one region.

// The characters in each of these are one letter or one mark.
pub const alike: List<Text> = [
  "iI\u{131}\u{130}",
  "'\u{2018}\u{2019}\u{2bc}",
  "\"\u{201c}\u{201d}",
  "-\u{2010}\u{2011}\u{2012}\u{2013}\u{2014}\u{2015}\u{2212}",
]

fn key(name: Str) -> Text { key_ignoring_look_alikes(name) }

fn chars_with(property: Str) -> List<Char> {
  bounds = unicode.property_ranges(property) else panic("Unicode has that property")
  var chars = List<Char>()
  for range in bounds.chunks(2) {
    for code in range[0]..=range[1] {
      chars.push(Char.of(u32(code)) else panic("it's a character"))
    }
  }

  chars
}

test "every letter reads the same in either case, and every format character reads as nothing" {
  for letter in chars_with("Lu") + chars_with("Ll") + chars_with("Lt") {
    for other in [unicode.upper("{letter}"), unicode.lower("{letter}")] {
      expect key(other) == key("{letter}")
    }
  }

  for char in chars_with("Cf") { expect key("s{char}ky") == "sky" }
}

test "an accent makes another region, and it's the same accent on any i" {
  for accent in chars_with("Mn").filter(char => not unicode.is_default_ignorable(char)) {
    expect key("z{accent}") != key("z")
    for letter in alike[0].chars { expect key("{letter}{accent}") == key("i{accent}") }

    // An I with a dot above is İ.
    expect (key("i{accent}") == key("i")) == (accent == '\u{307}')
  }

  expect key("\u{ed}\u{307}") != key("\u{ed}")
}

test "two punctuation marks or symbols read the same only if they're listed as alike" {
  var first_to_read = Map<Text, Char>()
  for char in chars_with("P") + chars_with("S") + chars_with("Lm") {
    first = first_to_read.get_or_insert(key("a{char}z"), char)
    expect unicode.name_key("{char}") == unicode.name_key("{first}")
      or alike.any(group => group.char_list().has(char) and group.char_list().has(first))
  }

  for group in alike {
    expect Set.of(group.char_list().map(char => key("a{char}z"))).size == 1
  }
}
