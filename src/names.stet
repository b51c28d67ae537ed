// The names that clients choose. None can hold a space or a line break, so a reply can repeat one.

const max_name_size = 64

const name_characters =
  ascii_set_where(c => c is 'a'..='z' | 'A'..='Z' | '0'..='9' | '-' | '_' | '.')

// The name of a manifest or a clerk.
pub type Name = Text
  where 1 <= it.size <= max_name_size and it.bytes.all(c => name_characters.has(c))

// It has no small letters, so that a container can't be aboard twice under two spellings.
pub type ContainerId = Text
  where 1 <= it.size <= max_name_size and it.bytes.all(c => c is 'A'..='Z' | '0'..='9')
