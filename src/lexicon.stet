// Looks up a language's words by their `writing.search_key`. Spellings that differ only in the kind
// or amount of their white space are recorded apart, but sound the same, so they're heard as one
// word with all their meanings. A space can't be left out: "teddybear" isn't "teddy bear".
import ./meanings { HeardWord, Meaning, Word }
import ./state { State }

// The word that's filed under `filed`, if it's heard for `key`. One that's marked has to be listed.
spec fn heard_row(state: State, language: Str, key: Str, is_listed: Bool, filed: Text) -> Word? {
  word = try state.words.row((language, filed))
  if filed.starts_with("{key}\t") and (is_listed or not word.only_when_listed) {
    word
  } else {
    none
  }
}

pub spec fn has_word(state: State, language: Str, key: Str, is_listed: Bool) -> Bool {
  opaque
  any filed: Text {
    heard_row(state, language, key, is_listed, filed) is not none
  }
}

pub fn look_up(state: State, language: Str, key: Str, is_listed: Bool) -> HeardWord? {
  claim (result is not none) == has_word(state, language, key, is_listed)
  claim if result is some(heard) {
    every meaning: Meaning {
      heard.meanings.has(meaning) == any filed: Text {
        heard_row(state, language, key, is_listed, filed) is some(word)
          and word.meanings.has(meaning)
      }
    }
  }

  prefix = "{key}\t"
  rows = state.words.keys_in(:prefix((language, prefix)))
  prove every filed: Text {
    if state.words.row((language, filed)) is not none and filed.starts_with(prefix) {
      rows.has((language, filed))
    }
  }

  prove every filed: Text {
    if heard_row(state, language, key, is_listed, filed) is not none { rows.has((language, filed)) }
  }

  var heard: HeardWord? = none
  for at, (_, filed) in rows {
    invariant (heard is not none) == any done in rows[..at] {
      heard_row(state, language, key, is_listed, done.1) is not none
    }

    invariant every meaning: Meaning {
      (heard is some(so_far) and so_far.meanings.has(meaning)) == any done in rows[..at] {
        heard_row(state, language, key, is_listed, done.1) is some(word)
          and word.meanings.has(meaning)
      }
    }

    // A proof knows that the range misses no key, but not that it has no others.
    if not filed.starts_with(prefix) { panic("it's in the range") }
    word = state.words.get((language, filed)) else panic("it was just found")
    if word.only_when_listed and not is_listed { continue }
    if edit heard is some(twin) {
      twin.meanings += word.meanings
    } else {
      heard = HeardWord { spelling: word.spelling, meanings: word.meanings }
    }
  }

  heard
}

pub fn begins_a_word(state: State, language: Str, part: Str) -> Bool {
  claim every key: Text {
    if has_word(state, language, key, is_listed: false) and key.starts_with(part) { result }
  }

  state.words.count_prefix((language, part)) > 0
}
