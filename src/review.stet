// Judges a round by what's recorded now: its pictures' tags and approvals, its words' meanings, and
// the minimum difference.
import json { Json }
import ./fit { Flaw }
import ./hearings
import ./meanings { Meaning, Prompt, Tags }
import ./names { Id }
import ./pieces
import ./release { Release, ReleasedRound }
import ./soundness
import ./state { Round, State }
import ./versions { Version }
import ./writing { Spelling }

pub type ProblemKind =
  | stale_variant
  | not_translated
  | unknown_word
  | unlisted_word  // The problems after it arise once such words are heard too.
  | too_many_words
  | unknown_picture
  | not_approved
  | same_image  // as the answer
  | answer_does_not_fit
  | no_clear_comparison
  | also_fits
  | too_close
  | unknown_round            // in a pack
  | different_picture_count  // from the pack's first round

// A meaning of one of the request's words that a wrong picture has.
pub data Reason is Json { word: Text, meaning: Meaning }

pub data Problem is Json {
  problem: ProblemKind,
  word: Text? = none,
  picture: Text? = none,
  because: List<Reason>? = none,
}

pub fn version_problems(state: State, language: Str, version: Version) -> List<Problem> {
  claim result.is_empty()
    == (version is :skipped
      or (version is :shown(round) and soundness.is_sound_round(state, language, round)))

  match version {
    :missing => [Problem { problem: :unknown_round }]
    :skipped => []
    :stale => [Problem { problem: :stale_variant }]
    :shown(round) => round_problems(state, language, round)
  }
}

// For a draft or a variant.
pub fn round_problems(state: State, language: Str, round: Round) -> List<Problem> {
  claim result.is_empty() == soundness.is_sound_round(state, language, round)

  translation = state.translations.get((round.request, language))
    else return [Problem { problem: :not_translated }]
  problems(
    state,
    language,
    translation.text,
    translation.words,
    round.pictures_with_answer_at(0),
    0,
  )
}

pub fn passes(state: State, language: Str, round: Round) -> Bool {
  round_problems(state, language, round).is_empty()
}

pub fn is_held_back(state: State, language: Str, release: Release) -> Bool {
  claim result == not soundness.is_sound_release(state, language, release)

  release.rounds.any(round => not released_problems(state, language, round).is_empty())
}

pub fn released_problems(state: State, language: Str, round: ReleasedRound) -> List<Problem> {
  problems(state, language, round.text, round.words, round.pictures, round.answer)
}

fn problems(
  state: State,
  language: Str,
  text: Str,
  words: [Spelling],
  ids: [Id],
  answer: Size,
) -> List<Problem> {
  require answer < ids.size
  claim result.is_empty() == soundness.is_sound(state, language, text, words, ids, answer)

  found = unapproved_pictures(state, ids) + copies_of_answer(state, ids, answer)
  prompts = hearings.prompts_for(state, language, text, words)
    else return word_problems(state, language, words) + found
  pictures = state.tags_for(ids) else return found
  for prompt in prompts {
    flaws = fit.flaws(prompt, pictures, answer)
    if flaws.is_empty() { continue }
    unlisted = prompt.unlisted.map(word => Problem { problem: :unlisted_word, word })
    return found + unlisted + flaws.map(flaw => explain(flaw, prompt, ids, pictures))
  }

  found
}

// Says why `hearings.prompts_for` returned none.
fn word_problems(state: State, language: Str, words: [Spelling]) -> List<Problem> {
  missing = words.filter(word => hearings.recorded(state, language, word) is none)
  if missing.is_empty() { return [Problem { problem: :too_many_words }] }
  missing.map(word => Problem { problem: :unknown_word, word })
}

fn unapproved_pictures(state: State, ids: [Id]) -> List<Problem> {
  ids.filter_map(id => match state.pictures.get(id)?.status {
    some(:approved) => none
    some(:draft | :retired) => some(Problem { problem: :not_approved, picture: id })
    none => some(Problem { problem: :unknown_picture, picture: id })
  })
}

fn copies_of_answer(state: State, ids: [Id], answer: Size) -> List<Problem> {
  require answer < ids.size
  claim if state.pictures.row(ids[answer]) is not none {
    result.is_empty() == soundness.shows_answer_once(state, ids, answer)
  }

  var found = List<Problem>()
  hash = state.image_hash(ids[answer]) else return found
  for at, id in ids {
    if at != answer and state.image_hash(id) == some(hash) {
      found.push(Problem { problem: :same_image, picture: id })
    }
  }

  found
}

fn explain(flaw: Flaw, prompt: Prompt, ids: [Id], pictures: [Tags]) -> Problem {
  match flaw {
    :answer_does_not_fit => Problem { problem: :answer_does_not_fit }
    :no_clear_comparison => Problem { problem: :no_clear_comparison }
    :too_close(at) => Problem { problem: :too_close, picture: ids[at] }
    :also_fits(at) => Problem {
      problem: :also_fits,
      picture: ids[at],
      because: reasons(prompt, pictures[at]),
    }
  }
}

// Gives one meaning for each word, since all of them could make a pack's report too large to send.
// One that needs no comparison comes first, as the picture may have lost that.
fn reasons(prompt: Prompt, picture: Tags) -> List<Reason> {
  prompt.words.map(word => {
    matching = word.meanings.filter(meaning => fit.matches(meaning, picture, picture.size))
    meaning = matching.min_by(it => it.compare is not none)
      else panic("a picture that fits matches every word")
    Reason { word: pieces.spelling_with(word, meaning), meaning }
  })
}
