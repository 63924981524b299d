// Texts and spellings as people write them, in any language, and the forms in which they're
// compared.
import unicode

// A word of a language, or several that go together, as in "teddy bear".
pub type Spelling = Text where is_written(it, 100), "must have 1 to 100 characters"

// A title, or a request as an author writes it or as it's spoken in some language.
pub type Line = Text where is_written(it, 300), "must have 1 to 300 characters"

fn is_written(text: Str, max_characters: Int) -> Bool {
  not unicode.trim(text).is_empty() and text.char_count() <= max_characters
}

// The form in which a spelling is looked for, and a text is searched. It has one plain space for
// each run of white space.
pub fn search_key(language: Str, text: Str) -> Text { single_spaced(folded(language, text)) }

pub fn single_spaced(text: Str) -> Text { unicode.words(text).join(" ") }

// Ignores case and how an accent was typed. Turkish and Azerbaijani pair İ with i and I with ı. An
// i with a second dot is what other programs make of İ.
pub fn folded(language: Str, text: Str) -> Text {
  if not is_turkic(language) { return unicode.name_key(text) }
  unicode.name_key(unicode.nfc(text).replace("İ", "i").replace("i\u{307}", "i").replace("I", "ı"))
}

pub fn is_turkic(language: Str) -> Bool { language.cut('-').0 is "tr" | "az" }
