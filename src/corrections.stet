// Carries a translation's list of words into the releases that are already out.
import ./release { Release, ReleasedRound }
import ./state { has_latest_lists, is_correction, latest_list, State }

// Call this in the change that saves a translation with this text.
pub fn apply(edit state: State, language: Str, text: Str) {
  claim identical(state, State { ..old state, releases: state.releases })
  claim every key: (Text, Text) {
    if (old state).releases.rows_with(it => it.spoken, (language, text)).has(key) {
      is_correction(old state, key.1, (old state).releases.row(key), state.releases.row(key))
    } else {
      state.releases.row(key) == (old state).releases.row(key)
    }
  }

  keys = state.releases.all_with_key(it => it.spoken, (language, text)).keys()
  for done, key in keys {
    invariant identical(state, State { ..old state, releases: state.releases })
    invariant every each: (Text, Text) {
      if keys[..done].has(each) {
        is_correction(old state, each.1, (old state).releases.row(each), state.releases.row(each))
      } else {
        state.releases.row(each) == (old state).releases.row(each)
      }
    }

    correct(edit state, key)
  }
}

// Gives each of a release's rounds its latest list.
pub fn correct(edit state: State, key: (Text, Text)) {
  language = key.1
  release = state.releases.get(key) else panic("it was just found")
  if has_latest_lists(state, language, release) { return }

  rounds = release.rounds.map(round => ReleasedRound {
    ..round,
    words: latest_list(state, language, round),
  })

  state.releases.put(
    key,
    Release(release.id, release.released_at, release.title, release.width, rounds),
  )
}
