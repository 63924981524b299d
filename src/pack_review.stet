// Lists what stands between a pack and its release in one language.
import json { Json }
import ./review { Problem }
import ./state { Pack, State }

pub data RoundProblems is Json { round: Text, problems: List<Problem> }

// Rounds that say the same thing share a recording. A round that isn't translated yet needs none.
pub data RecordingCount is Json { required: Size, missing: List<Text> }

// `rounds` lists only those that have a problem.
pub data PackReport is Json { ready: Bool, rounds: List<RoundProblems>, recordings: RecordingCount }

// The pack's rounds are sound, equally wide and recorded.
pub spec fn is_ready(state: State, pack: Pack, language: Str) -> Bool {
  every id in pack.rounds {
    is_sound_and_as_wide(state, pack, language, id)
      and text_of(state, language, id) is some(text)
      and state.recordings.row((language, text)) is not none
  }
}

spec fn is_sound_and_as_wide(state: State, pack: Pack, language: Str, id: Str) -> Bool {
  state.rounds.row(id) is some(round)
    and review.is_sound_draft(state, language, round)
    and state.rounds.row(pack.rounds[0]) is some(first)
    and round.others.size == first.others.size
}

spec fn text_of(state: State, language: Str, id: Str) -> Text? {
  round = try state.rounds.row(id)
  state.translations.row((round.request, language))?.text
}

pub fn report(state: State, pack: Pack, language: Str) -> PackReport {
  claim result.ready == is_ready(state, pack, language)
  claim every text: Text {
    result.recordings.missing.has(text)
      == (state.recordings.row((language, text)) is none
        and any id in pack.rounds { text_of(state, language, id) == some(text) })
  }

  var rounds = List<RoundProblems>(), texts = Set<Text>(), first_count: Size? = none
  for at, id in pack.rounds {
    invariant rounds.is_empty()
      == every done in pack.rounds[..at] { is_sound_and_as_wide(state, pack, language, done) }
    invariant if rounds.is_empty() {
      first_count == if at == 0 { none } else { state.rounds.row(pack.rounds[0])?.others.size }
    }

    invariant every text: Text {
      texts.has(text)
        == any done in pack.rounds[..at] { text_of(state, language, done) == some(text) }
    }

    round = state.rounds.get(id) else {
      rounds.push(RoundProblems { round: id, problems: [Problem { problem: :unknown_round }] })
      continue
    }

    var problems = review.draft_problems(state, language, round)
    if first_count is none { first_count = round.others.size }
    if first_count != round.others.size {
      problems.push(Problem { problem: :different_picture_count })
    }

    if not problems.is_empty() { rounds.push(RoundProblems { round: id, problems }) }
    if state.translations.get((round.request, language)) is some(said) { texts.add(said.text) }
  }

  missing = texts.keys().filter(text => not state.recordings.has((language, text)))
  prove every text: Text {
    missing.has(text) == (texts.has(text) and state.recordings.row((language, text)) is none)
  }

  prove every id in pack.rounds {
    if text_of(state, language, id) is some(text) { texts.has(text) }
  }

  prove if missing.is_empty() {
    every text in texts { state.recordings.row((language, text)) is not none }
  }

  prove if missing.size > 0 { missing.has(missing[0]) }
  ready = rounds.is_empty() and missing.is_empty()
  PackReport { ready, rounds, recordings: RecordingCount { required: texts.size, missing } }
}
