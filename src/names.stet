// The names that people give to things.

// An id, or the name of a subject. It has one spelling, and is safe in a URL, in HTML and in a file
// name on a disk that ignores case.
pub type Slug = Text where is_slug(it), "must be 1 to 64 lower-case letters, digits or hyphens"

pub type Title = Text where not it.is_blank() and it.size <= 300, "must be 1 to 300 bytes of text"

pub fn is_slug(text: Str) -> Bool {
  1 <= text.size <= 64 and text.bytes.all(byte => byte is 'a'..='z' | '0'..='9' | '-')
}

pub fn has_repeats(names: [Text]) -> Bool { Set.of(names).size < names.size }

expect is_slug("p5-maths") and is_slug("a".repeat(64))
expect not is_slug(each("", "Maths", "a b", "../a", "a\"", "a".repeat(65)))
