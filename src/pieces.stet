// A listed word may be spoken as a piece of a longer one, as "blue" is in "blueish", and a child
// may hear either. So in its place there's one word with the meanings of both. That covers every
// combination of pieces and wholes at once, where judging them one by one would be too slow.
import ./lexicon
import ./meanings { HeardWord, Meaning, Whole }
import ./speech
import ./state { State }
import ./writing { Spelling }

fn is_piece(piece: Str, whole: Str) -> Bool { piece != whole and whole.contains(piece) }

// Returns the keys of the unmarked words that are spoken inside one listed word and around another,
// as "blueish" is if "light blueish" and "blue" are listed.
pub fn words_between(state: State, language: Str, text: Str, listed: [Spelling]) -> List<Text> {
  keys = speech.keys_of(language, listed)
  inner = keys.filter(key => keys.any(whole => is_piece(key, whole)))
  if inner.is_empty() { return [] }

  speech.unlisted_words(state, language, text, listed: []).filter(key => {
    not keys.has(key)
      and inner.any(piece => is_piece(piece, key))
      and keys.any(whole => is_piece(key, whole))
  })
}

// The listed words as a child may hear them. `others` has the keys of the text's other words.
pub fn widened(
  state: State,
  language: Str,
  text: Str,
  words: [Spelling],
  others: [Text],
) -> List<HeardWord> {
  proved require every key: Text {
    if lexicon.has_word(state, language, key, is_listed: false)
        and speech.is_unlisted(language, text, words, key) {
      others.has(key)
    }
  }

  claim hears_wholes(state, language, text, words, result)

  listed = speech.keys_of(language, words)
  listed.map(piece => with_wholes(state, language, piece, listed, others))
}

// Looks up a listed word, and gives it the meanings of those that it's a piece of. `listed` and
// `others` are the search keys of its text's words.
fn with_wholes(
  state: State,
  language: Str,
  piece: Str,
  listed: [Text],
  others: [Text],
) -> HeardWord {
  claim every meaning: Meaning {
    result.meanings.has(meaning)
      == (can_mean(state, language, piece, true, meaning)
        or (any key in listed {
          is_piece(piece, key) and can_mean(state, language, key, true, meaning)
        })
        or any key in others {
          is_piece(piece, key) and can_mean(state, language, key, false, meaning)
        })
  }

  word = lexicon.look_up(state, language, piece, is_listed: true) else panic("it's recorded")
  wholes = wholes_among(state, language, piece, listed, is_listed: true)
    + wholes_among(state, language, piece, others, is_listed: false)
  HeardWord {
    spelling: word.spelling,
    meanings: word.meanings + wholes.flat_map(whole => whole.meanings),
    wholes,
  }
}

fn wholes_among(
  state: State,
  language: Str,
  piece: Str,
  keys: [Text],
  is_listed: Bool,
) -> List<Whole> {
  claim every meaning: Meaning {
    (any whole in result { whole.meanings.has(meaning) }) == any key in keys {
      is_piece(piece, key) and can_mean(state, language, key, is_listed, meaning)
    }
  }

  keys.filter(key => is_piece(piece, key)).map(key => {
    word = lexicon.look_up(state, language, key, is_listed) else panic("it's recorded")
    Whole { spelling: word.spelling, meanings: word.meanings }
  })
}

// The word to blame for one of a heard word's meanings: a longer one that has it, or else itself.
pub fn spelling_with(word: HeardWord, meaning: Meaning) -> Text {
  word.wholes.first_where(it => it.meanings.has(meaning))?.spelling else word.spelling
}

// `heard` has a word for each listed one, with its meanings and those of every listed or unlisted
// word that it's spoken in.
pub spec fn hears_wholes(
  state: State,
  language: Str,
  text: Str,
  words: [Spelling],
  heard: [HeardWord],
) -> Bool {
  opaque
  heard.size == words.size and every at, piece in speech.keys_of(language, words) {
    every key: Text, meaning: Meaning {
      if key.contains(piece) and is_heard(state, language, text, words, key, meaning) {
        heard[at].meanings.has(meaning)
      }
    }
  }
}

spec fn is_heard(
  state: State,
  language: Str,
  text: Str,
  words: [Spelling],
  key: Text,
  meaning: Meaning,
) -> Bool {
  (speech.keys_of(language, words).has(key) and can_mean(state, language, key, true, meaning))
    or (speech.is_unlisted(language, text, words, key)
      and can_mean(state, language, key, false, meaning))
}

spec fn can_mean(state: State, language: Str, key: Str, is_listed: Bool, meaning: Meaning) -> Bool {
  lexicon.look_up(state, language, key, is_listed) is some(word) and word.meanings.has(meaning)
}
