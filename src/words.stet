// The texts that people write, with their limits.

pub type Name = Text
  where not it.is_blank() and it.char_count() <= 200, "must have 1 to 200 characters"

pub type Description = Text where it.char_count() <= 4_000, "must have at most 4,000 characters"
