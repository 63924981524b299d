// The names that people choose for things. All are in lower case, so that one thing can't be
// spelled in two ways.

import unicode

const name_characters = ascii_set_where(c => c is 'a'..='z' | '0'..='9' | '-')

fn is_name(text: Str, max_size: Int) -> Bool {
  1 <= text.size <= max_size and text.bytes.all(c => name_characters.has(c))
}

pub type Language = Text where is_name(it, 35), "must be a lower-case tag such as es or pt-br"

// A kind or a color, in the team's own terms. No child hears it.
pub type Tag = Text where is_name(it, 40), "must be 1 to 40 lower-case letters, digits or hyphens"

// Names a picture, a round or a pack.
pub type Id = Text where is_name(it, 64), "must be 1 to 64 lower-case letters, digits or hyphens"

// A word of a language, or several that go together, as in "teddy bear".
pub type Spelling = Text where is_written(it, 100), "must have 1 to 100 characters"

// A title, or a request as an author writes it or as it's spoken in some language.
pub type Line = Text where is_written(it, 300), "must have 1 to 300 characters"

fn is_written(text: Str, max_characters: Int) -> Bool {
  not unicode.trim(text).is_empty() and text.char_count() <= max_characters
}

// The form in which a spelling is looked for. It ignores case and how an accent was typed, and has
// one plain space for each run of white space.
pub fn search_key(spelling: Str) -> Text { single_spaced(unicode.name_key(spelling)) }

pub fn single_spaced(text: Str) -> Text { unicode.words(text).join(" ") }

// A text in the form that its words' keys are looked for in. A key pairs I with i. Turkish and
// Azerbaijani pair I with ı and İ with i, so there a text is given both ways, and a word is found
// whether or not it was recorded with the text's capital.
pub fn searchable(language: Str, text: Str) -> Text {
  usual = search_key(text)
  if language.cut('-').0 is not "tr" | "az" { return usual }

  turkic = search_key(unicode.nfc(text).replace("İ", "i").replace("I", "ı"))
  if turkic == usual { usual } else { "{usual}\n{turkic}" }
}

pub fn are_distinct(ids: [Id]) -> Bool {
  claim result == ids.all_distinct(id => id)

  Set.of(ids).size == ids.size
}
