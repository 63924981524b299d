// What a round comes to in one language, once its variant there is taken into account. The spec
// functions give the rules, and mustn't share code with `in_language`.
import ./state { Round, State }

pub spec fn is_skipped(state: State, id: Str, language: Str) -> Bool {
  state.variants.row((id, language))?.choice == :skip and is_current(state, id, language)
}

// The draft's request, with the language's pictures. It's none if the round is missing, skipped or
// stale.
pub spec fn shown(state: State, id: Str, language: Str) -> Round? {
  draft = try state.rounds.row(id)
  variant = state.variants.row((id, language)) else return draft
  if variant.choice is :pictures(answer, others) and is_current(state, id, language) {
    Round { request: draft.request, answer, others }
  } else {
    none
  }
}

spec fn is_current(state: State, id: Str, language: Str) -> Bool {
  state.rounds.row(id) is some(draft)
    and state.variants.row((id, language)) is some(variant)
    and variant.drafted_request == draft.request
    and variant.drafted_answer == draft.answer
}

// Only this language's variants differ. So every draft and release is the same, and so is every
// round in every other language.
pub spec fn differs_only_in(before: State, after: State, language: Str) -> Bool {
  identical(after, State { ..before, variants: after.variants }) and every key: (Text, Text) {
    if key.1 != language {
      after.variants.row(key) == before.variants.row(key)
        and shown(after, key.0, key.1) == shown(before, key.0, key.1)
        and is_skipped(after, key.0, key.1) == is_skipped(before, key.0, key.1)
    }
  }
}

pub type Version = missing | skipped | stale | shown(Round)

pub fn in_language(state: State, id: Str, language: Str) -> Version {
  claim (result is :missing) == (state.rounds.row(id) is none)
  claim (result is :skipped) == is_skipped(state, id, language)
  claim shown(state, id, language) == if result is :shown(round) { some(round) } else { none }

  draft = state.rounds.get(id) else return :missing
  variant = state.variants.get((id, language)) else return :shown(draft)
  if variant.is_stale(draft) { return :stale }
  match variant.choice {
    :skip => :skipped
    :pictures(answer, others) => :shown(Round { request: draft.request, answer, others })
  }
}
