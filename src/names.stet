// The short texts that identify and describe things.
import unicode

// Identifies a feed, a bundle or a vendor. It has one spelling, so that "L1" and "l1" can't be
// charged as two feeds.
pub type Code = Text
  where 1 <= it.size <= 32 and it.bytes.all(byte => byte is 'a'..='z' | '0'..='9' | '-' | '_'),
    "must be 1 to 32 lower-case letters, digits, hyphens or underscores"

pub type Name = Text
  where 1 <= it.size <= 200 and unicode.trim(it) == it,
    "must be 1 to 200 bytes, with no space at either end"

// Whether the text has no control or format character, such as a byte-order mark. Those can't be
// seen, so they would make two texts differ that look the same.
pub fn hides_nothing(text: Str) -> Bool {
  text.chars.all(char => unicode.category(char) is not :control | :format)
}

// What a firm tells its people or its logins apart by. It's only for input: rows keep theirs as a
// Name, since older ones may have a hidden character and still have to be read.
pub type Identifier = Name where hides_nothing(it), "can't have a control or format character"
