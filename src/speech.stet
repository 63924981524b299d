// Finds the recorded words that a child hears in a text, beyond those that its translation lists.
import unicode
import ./lexicon
import ./state { State }
import ./writing { Spelling }

// The word whose search key is `key` is spoken somewhere in the text, other than in a listed word.
pub spec fn is_unlisted(language: Str, text: Str, listed: [Spelling], key: Str) -> Bool {
  stands_apart(writing.search_key(language, text), keys_of(language, listed), key)
}

spec fn stands_apart(spoken: Str, listed: [Text], key: Str) -> Bool {
  any start in 0..spoken.size { stands_apart_at(spoken, listed, key, start) }
}

spec fn stands_apart_at(spoken: Str, listed: [Text], key: Str, start: Int) -> Bool {
  key.size > 0
    and appears_at(spoken, key, start)
    and is_edge(spoken, start)
    and is_edge(spoken, start + key.size)
    and not lies_within(spoken, listed, start, start + key.size)
}

spec fn lies_within(spoken: [u8], listed: [Text], start: Int, end: Int) -> Bool {
  any word in listed {
    any at in 0..start + 1 { appears_at(spoken, word, at) and end <= at + word.size }
  }
}

// Returns their search keys, in the order that they're spoken.
pub fn unlisted_words(state: State, language: Str, text: Str, listed: [Spelling]) -> List<Text> {
  claim every key: Text {
    result.has(key)
      == (lexicon.has_word(state, language, key, is_listed: false)
        and is_unlisted(language, text, listed, key))
  }

  claim result.all_distinct(key => key)

  find_unlisted(state, language, writing.search_key(language, text), keys_of(language, listed))
}

pub fn keys_of(language: Str, words: [Spelling]) -> List<Text> {
  words.map(word => writing.search_key(language, word))
}

// A language may have 200,000 words, so this looks up the parts of the text.
fn find_unlisted(state: State, language: Str, spoken: Str, listed: [Text]) -> List<Text> {
  claim every key: Text {
    result.has(key)
      == (lexicon.has_word(state, language, key, is_listed: false)
        and stands_apart(spoken, listed, key))
  }

  claim result.all_distinct(key => key)

  var found = List<Text>()
  for start in 0..spoken.size {
    for key in starting_at(state, language, spoken, listed, start) { found.push_unique(key) }
  }

  found
}

fn starting_at(
  state: State,
  language: Str,
  spoken: Str,
  listed: [Text],
  start: Size,
) -> List<Text> {
  require start < spoken.size
  claim every key: Text {
    result.has(key)
      == (lexicon.has_word(state, language, key, is_listed: false)
        and stands_apart_at(spoken, listed, key, start))
  }

  var found = List<Text>()
  if not is_edge(spoken, start) { return found }
  for end in start + 1..spoken.size + 1 {
    invariant every key: Text {
      found.has(key)
        == (lexicon.has_word(state, language, key, is_listed: false)
          and stands_apart_at(spoken, listed, key, start)
          and start + key.size < end)
    }

    if not is_edge(spoken, end) { continue }
    part = spoken[start..end]
    if not lexicon.begins_a_word(state, language, part) { break }
    if lexicon.look_up(state, language, part, is_listed: false) is none { continue }
    if not is_covered(spoken, listed, start, end) { found.push(part) }
  }

  found
}

// Whether a word can start or end at this byte. The alphabets that have capitals put spaces between
// their words, so there's no "bus" in "Busca". In any other script, a word may be anywhere.
fn is_edge(spoken: Str, at: Int) -> Bool {
  claim if at == 0 or at == spoken.size or spoken.get(at) == ' ' or spoken.get(at - 1) == ' ' {
    result
  }

  if not spoken.is_boundary(at) { return false }
  var before = spoken[..at], after = spoken[at..]
  next = after.next_char() else return true
  if not has_case(next) and not is_accent(next) { return true }

  // An accent is part of the letter before it.
  while before.next_back() is some(previous) {
    if not is_accent(previous) { return not has_case(previous) }
  }

  true
}

fn has_case(c: Char) -> Bool { unicode.is_lower(c) or unicode.is_upper(c) }

fn is_accent(c: Char) -> Bool { unicode.category(c) == :nonspacing_mark }

// Whether these bytes are one of the words or a piece of one, as "bear" is of "teddy bear".
fn is_covered(spoken: [u8], words: [Text], start: Size, end: Size) -> Bool {
  require start <= spoken.size
  claim result == lies_within(spoken, words, start, end)

  for word in words {
    for at in max(end - word.size, 0)..start + 1 {
      if spoken[at..].starts_with(word) { return true }
    }
  }

  false
}
