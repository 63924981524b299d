// Older builds filed Turkish and Azerbaijani words as if I were the capital of i. A key doesn't say
// which of its letters were capitals, so the store's own upgrade of keys can't move them.
import server/rules
import ./state { database, older_word_key, State, word_key }
import ./writing

// Moves those words to their own keys. Call this before serving.
pub fn catch_up() {
  loop {
    words = movable(database.state())
    if words.is_empty() { return }
    for (language, spelling) in words {
      database.change(rules.no_caller(), (state, _) => refile(edit state, language, spelling))
    }
  }
}

// Gives each one's language and spelling. A word waits while another is misfiled in its place, as
// "İşık" does for "Işık", or the two would be joined.
fn movable(state: State) -> List<(Text, Text)> {
  state.words.all().filter_map(row => {
    (language, spelling) = (row.key().0, row.value().spelling)
    is_movable = writing.is_turkic(language)
      and is_misfiled(state, row.key())
      and not is_misfiled(state, word_key(language, spelling))
    if is_movable { some((language, spelling)) } else { none }
  })
}

fn is_misfiled(state: State, key: (Text, Text)) -> Bool {
  word = state.words.get(key) else return false
  key != word_key(key.0, word.spelling) and key == older_word_key(key.0, word.spelling)
}

fn refile(edit state: State, language: Str, spelling: Str) {
  (from, to) = (older_word_key(language, spelling), word_key(language, spelling))
  word = state.words.get(from) else panic("it was just found")
  if from == to or word.spelling != spelling { panic("it's misfiled") }
  state.words.put(to, word.joined_with(state.words.get(to)))
  state.words.remove(from)
}
