// The texts that staff choose.

// What an errand or a counter is called in a path, such as "passport" or "3".
pub type Slug = Text
  where 1 <= it.size <= 40 and it.bytes.all(b => b is 'a'..='z' | '0'..='9' | '-'),
    "must be 1 to 40 lower-case letters, digits or hyphens"

// A name for people to read.
pub type Label = Text
  where it.char_count() <= 200 and not it.is_blank(), "must be 1 to 200 characters, and not blank"
