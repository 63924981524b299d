// The problems that a check reports, and how it explains them. review.stet decides whether a round
// has any.
import json { Json }
import ./fit { Flaw }
import ./hearings
import ./meanings { Meaning, Prompt, Tags }
import ./names { Id }
import ./pieces
import ./state { State }
import ./writing { Spelling }

pub type ProblemKind =
  | stale_variant
  | not_translated
  | unknown_word
  | unlisted_word  // The problems after it arise once such words are heard too.
  | too_many_words
  | unknown_picture
  | not_approved
  | same_image  // as the answer
  | answer_does_not_fit
  | no_clear_comparison
  | also_fits
  | too_close
  | unknown_round            // in a pack
  | different_picture_count  // from the pack's first round

// A meaning of one of the request's words that a wrong picture has.
pub data Reason is Json { word: Text, meaning: Meaning }

pub data Problem is Json {
  problem: ProblemKind,
  word: Text? = none,
  picture: Text? = none,
  because: List<Reason>? = none,
}

// Says why `hearings.prompts_for` returned none.
pub fn of_words(state: State, language: Str, words: [Spelling]) -> List<Problem> {
  missing = words.filter(word => hearings.recorded(state, language, word) is none)
  if missing.is_empty() { return [Problem { problem: :too_many_words }] }
  missing.map(word => Problem { problem: :unknown_word, word })
}

// Says what goes wrong when a text is heard as `prompt`. `pictures` has the tags of `ids`.
pub fn of_flaws(flaws: [Flaw], prompt: Prompt, ids: [Id], pictures: [Tags]) -> List<Problem> {
  prompt.unlisted.map(word => Problem { problem: :unlisted_word, word })
    + flaws.map(flaw => explain(flaw, prompt, ids, pictures))
}

fn explain(flaw: Flaw, prompt: Prompt, ids: [Id], pictures: [Tags]) -> Problem {
  match flaw {
    :answer_does_not_fit => Problem { problem: :answer_does_not_fit }
    :no_clear_comparison => Problem { problem: :no_clear_comparison }
    :too_close(at) => Problem { problem: :too_close, picture: ids[at] }
    :also_fits(at) => Problem {
      problem: :also_fits,
      picture: ids[at],
      because: reasons(prompt, pictures[at]),
    }
  }
}

// Gives one meaning for each word, since all of them could make a pack's report too large to send.
// One that needs no comparison comes first, as the picture may have lost that.
fn reasons(prompt: Prompt, picture: Tags) -> List<Reason> {
  prompt.words.map(word => {
    matching = word.meanings.filter(meaning => fit.matches(meaning, picture, picture.size))
    meaning = matching.min_by(it => it.compare is not none)
      else panic("a picture that fits matches every word")
    Reason { word: pieces.spelling_with(word, meaning), meaning }
  })
}
