// Finds the recorded words that a text has, and that its translation doesn't list. A child hears
// those too.
import unicode
import ./names { Spelling }
import ./state { State }

// Returns their keys in `state.words`, in the order that they're spoken.
pub fn unlisted_words(state: State, language: Str, text: Str, listed: [Spelling]) -> List<Text> {
  find_unlisted(state, language, unicode.name_key(text), listed.map(word => unicode.name_key(word)))
}

// A language may have 200,000 words, so this looks up the parts of the text.
fn find_unlisted(state: State, language: Str, spoken: Str, listed: [Text]) -> List<Text> {
  var found = List<Text>()
  for start in 0..spoken.size {
    if not is_edge(spoken, start) { continue }
    for end in start + 1..spoken.size + 1 {
      if not is_edge(spoken, end) { continue }
      part = spoken[start..end]
      if state.words.count_prefix((language, part)) == 0 { break }
      if state.words.has((language, part)) and not is_covered(spoken, listed, start, end) {
        found.push_unique(part)
      }
    }
  }

  found
}

// Whether a word can start or end at this byte. The alphabets that have capitals put spaces between
// their words, so there's no "bus" in "Busca". In any other script, a word may be anywhere.
fn is_edge(spoken: Str, at: Int) -> Bool {
  if not spoken.is_boundary(at) { return false }
  var before = spoken[..at], after = spoken[at..]
  not (has_case(before.next_back()) and has_case(after.next_char()))
}

fn has_case(character: Char?) -> Bool {
  character is some(c) and (unicode.is_lower(c) or unicode.is_upper(c))
}

// Whether these bytes are a listed word or a piece of one, as "bear" is of "teddy bear".
fn is_covered(spoken: [u8], listed: [Text], start: Size, end: Size) -> Bool {
  for word in listed {
    for at in max(end - word.size, 0)..start + 1 {
      if spoken[at..].starts_with(word) { return true }
    }
  }

  false
}
