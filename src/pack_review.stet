// Lists what stands between a pack and its release in one language.
import json { Json }
import ./review { Problem }
import ./state { Pack, State }

pub data RoundProblems is Json { round: Text, problems: List<Problem> }

// Rounds that say the same thing share a recording. A round that isn't translated yet needs none.
pub data RecordingCount is Json { required: Size, missing: List<Text> }

// `rounds` lists only those that have a problem.
pub data PackReport is Json { ready: Bool, rounds: List<RoundProblems>, recordings: RecordingCount }

pub fn report(state: State, pack: Pack, language: Str) -> PackReport {
  var rounds = List<RoundProblems>(), texts = Set<Text>(), first_count: Size? = none
  for id in pack.rounds {
    round = state.rounds.get(id) else {
      rounds.push(RoundProblems { round: id, problems: [Problem { problem: :unknown_round }] })
      continue
    }

    var problems = review.draft_problems(state, language, round)
    if first_count is none { first_count = round.others.size }
    if first_count != round.others.size {
      problems.push(Problem { problem: :different_picture_count })
    }

    if not problems.is_empty() { rounds.push(RoundProblems { round: id, problems }) }
    if state.translations.get((round.request, language)) is some(said) { texts.add(said.text) }
  }

  missing = texts.keys().filter(text => not state.recordings.has((language, text)))
  ready = rounds.is_empty() and missing.is_empty()
  PackReport { ready, rounds, recordings: RecordingCount { required: texts.size, missing } }
}
