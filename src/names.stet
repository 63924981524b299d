// The names that people choose for things. All are in lower case, so that one thing can't be
// spelled in two ways.

const name_characters = ascii_set_where(c => c is 'a'..='z' | '0'..='9' | '-')

fn is_name(text: Str, max_size: Int) -> Bool {
  1 <= text.size <= max_size and text.bytes.all(c => name_characters.has(c))
}

pub type Language = Text where is_name(it, 35), "must be a lower-case tag such as es or pt-br"

// A kind or a color, in the team's own terms. No child hears it.
pub type Tag = Text where is_name(it, 40), "must be 1 to 40 lower-case letters, digits or hyphens"

// Names a picture, a round or a pack.
pub type Id = Text where is_name(it, 64), "must be 1 to 64 lower-case letters, digits or hyphens"

pub fn are_distinct(ids: [Id]) -> Bool {
  claim result == ids.all_distinct(id => id)

  Set.of(ids).size == ids.size
}
