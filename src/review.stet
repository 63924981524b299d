// Judges a round by what's recorded now: its pictures' tags and approvals, its words' meanings, and
// the minimum difference.
import ./explanations { Problem }
import ./fit
import ./hearings
import ./names { Id }
import ./release { Release, ReleasedRound }
import ./soundness
import ./state { Round, State }
import ./versions { Version }
import ./writing { Spelling }

pub fn version_problems(state: State, language: Str, version: Version) -> List<Problem> {
  claim result.is_empty()
    == (version is :skipped
      or (version is :shown(round) and soundness.is_sound_round(state, language, round)))

  match version {
    :missing => [Problem { problem: :unknown_round }]
    :skipped => []
    :stale => [Problem { problem: :stale_variant }]
    :shown(round) => round_problems(state, language, round)
  }
}

// For a draft or a variant.
pub fn round_problems(state: State, language: Str, round: Round) -> List<Problem> {
  claim result.is_empty() == soundness.is_sound_round(state, language, round)

  translation = state.translations.get((round.request, language))
    else return [Problem { problem: :not_translated }]
  problems(
    state,
    language,
    translation.text,
    translation.words,
    round.pictures_with_answer_at(0),
    0,
  )
}

pub fn passes(state: State, language: Str, round: Round) -> Bool {
  round_problems(state, language, round).is_empty()
}

pub fn is_held_back(state: State, language: Str, release: Release) -> Bool {
  claim result == not soundness.is_sound_release(state, language, release)

  release.rounds.any(round => not released_problems(state, language, round).is_empty())
}

pub fn released_problems(state: State, language: Str, round: ReleasedRound) -> List<Problem> {
  problems(state, language, round.text, round.words, round.pictures, round.answer)
}

fn problems(
  state: State,
  language: Str,
  text: Str,
  words: [Spelling],
  ids: [Id],
  answer: Size,
) -> List<Problem> {
  require answer < ids.size
  claim result.is_empty() == soundness.is_sound(state, language, text, words, ids, answer)

  found = unapproved_pictures(state, ids) + copies_of_answer(state, ids, answer)
  prompts = hearings.prompts_for(state, language, text, words)
    else return explanations.of_words(state, language, words) + found
  pictures = state.tags_for(ids) else return found
  for prompt in prompts {
    flaws = fit.flaws(prompt, pictures, answer)
    if not flaws.is_empty() {
      return found + explanations.of_flaws(flaws, prompt, ids, pictures)
    }
  }

  found
}

fn unapproved_pictures(state: State, ids: [Id]) -> List<Problem> {
  ids.filter_map(id => match state.pictures.get(id)?.status {
    some(:approved) => none
    some(:draft | :retired) => some(Problem { problem: :not_approved, picture: id })
    none => some(Problem { problem: :unknown_picture, picture: id })
  })
}

fn copies_of_answer(state: State, ids: [Id], answer: Size) -> List<Problem> {
  require answer < ids.size
  claim if state.pictures.row(ids[answer]) is not none {
    result.is_empty() == soundness.shows_answer_once(state, ids, answer)
  }

  var found = List<Problem>()
  hash = state.image_hash(ids[answer]) else return found
  for at, id in ids {
    if at != answer and state.image_hash(id) == some(hash) {
      found.push(Problem { problem: :same_image, picture: id })
    }
  }

  found
}
