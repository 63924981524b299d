// All that's only here for the data of older builds. An upgrade that's saved can't be undone.
//
// As the store opens older data, it does these once:
// 1. A newer field or table gets its default. saved/ records those.
// 2. `upgrade_word_key` puts a search key at the start of each word's key.
//
// At every start, `catch_up` then looks for these, and saves what it changes:
// 3. `refile_words` moves Turkish and Azerbaijani words to their own keys. `State.rules` lets it,
//    by `is_refiling`.
// 4. `correct_releases` gives released rounds the lists of words that were saved after them.
//
// This one is never saved, so it's worked out whenever a round's latest list is looked up:
// 5. `request_of` finds a request for a released round that didn't keep its own.
import unicode
import server/rules
import ./corrections
import ./meanings { Meaning, Word }
import ./release { ReleasedRound }
import ./state { database, has_latest_lists, State, with_search_key, word_key }
import ./writing { Line }

// Call this before serving.
pub fn catch_up() {
  refile_words()
  correct_releases()
}

// The first builds filed a word under just its language and its spelling in small letters.
pub fn upgrade_word_key(key: (Text, Text)) -> (Text, Text)? { (key.0, with_search_key(key.1)) }

// Older builds filed Turkish and Azerbaijani words as if I were the capital of i. A key doesn't say
// which of its letters were capitals, so the store's own upgrade of keys can't move them.
fn refile_words() {
  loop {
    words = movable(database.state())
    if words.is_empty() { return }
    for (language, spelling) in words {
      database.change(rules.no_caller(), (state, _) => refile(edit state, language, spelling))
    }
  }
}

// Where older builds filed a word, which differs if it's Turkish or Azerbaijani and has an I or an
// İ.
fn older_word_key(language: Str, spelling: Str) -> (Text, Text) {
  (language, with_search_key(unicode.name_key(spelling)))
}

// Gives each one's language and spelling. A word waits while another is misfiled in its place, as
// "İşık" does for "Işık", or the two would be joined.
fn movable(state: State) -> List<(Text, Text)> {
  state.words.all().filter_map(row => {
    (language, spelling) = (row.key().0, row.value().spelling)
    is_movable = writing.is_turkic(language)
      and is_misfiled(state, row.key())
      and not is_misfiled(state, word_key(language, spelling))
    if is_movable { some((language, spelling)) } else { none }
  })
}

fn is_misfiled(state: State, key: (Text, Text)) -> Bool {
  word = state.words.get(key) else return false
  key != word_key(key.0, word.spelling) and key == older_word_key(key.0, word.spelling)
}

fn refile(edit state: State, language: Str, spelling: Str) {
  (from, to) = (older_word_key(language, spelling), word_key(language, spelling))
  word = state.words.get(from) else panic("it was just found")
  if from == to or word.spelling != spelling { panic("it's misfiled") }
  state.words.put(to, joined(word, state.words.get(to)))
  state.words.remove(from)
}

// One word that has all the meanings of both, even if that's more than may be recorded at once.
fn joined(word: Word, twin: Word?) -> Word {
  claim every meaning: Meaning {
    result.meanings.has(meaning)
      == (word.meanings.has(meaning) or (twin is some(other) and other.meanings.has(meaning)))
  }

  other = twin else return word
  Word {
    spelling: word.spelling,
    meanings: other.meanings + word.meanings.filter(meaning => not other.meanings.has(meaning)),
    only_when_listed: word.only_when_listed and other.only_when_listed,
  }
}

// Whether the word has left its older key and joined whatever was under its own, and `key` is one
// of those two.
pub fn is_refiling(before: State, after: State, key: (Text, Text), word: Word?) -> Bool {
  spelling = word?.spelling else return false
  (from, to) = (older_word_key(key.0, spelling), word_key(key.0, spelling))
  moved = before.words.get(from) else return false
  (key == from or key == to)
    and moved.spelling == spelling
    and not after.words.has(from)
    and after.words.get(to) == some(joined(moved, before.words.get(to)))
}

// Older builds saved lists without correcting their releases.
fn correct_releases() {
  for key in out_of_date(database.state()) {
    database.change(rules.no_caller(), (state, _) => corrections.correct(edit state, key))
  }
}

fn out_of_date(state: State) -> List<(Text, Text)> {
  state.releases.all().filter_map(row => {
    if has_latest_lists(state, row.key().1, row.value()) { none } else { some(row.key()) }
  })
}

// Older releases didn't keep their requests, so each of their rounds goes by its draft's, if that's
// still there.
pub fn request_of(state: State, round: ReleasedRound) -> Line? {
  round.request else state.rounds.get(round.id)?.request
}
