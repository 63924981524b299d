// Lists what stands between a pack and its release in one language.
import json { Json }
import ./explanations { Problem }
import ./names { Id }
import ./review
import ./soundness
import ./state { Pack, State }
import ./versions

pub data RoundProblems is Json { round: Text, problems: List<Problem> }

// Rounds that say the same thing share a recording. A round that isn't translated yet needs none.
pub data RecordingCount is Json { required: Size, missing: List<Text> }

// `rounds` lists only those that have a problem.
pub data PackReport is Json {
  ready: Bool,
  rounds: List<RoundProblems>,
  skipped: List<Id>,
  recordings: RecordingCount,
}

// The pack's rounds that the language doesn't skip, in the pack's order.
pub spec fn played(state: State, pack: Pack, language: Str) -> [Id] {
  pack.rounds.filter(id => not versions.is_skipped(state, id, language))
}

pub fn played_rounds(state: State, pack: Pack, language: Str) -> List<Id> {
  claim result == played(state, pack, language)

  pack.rounds.filter(id => versions.in_language(state, id, language) is not :skipped)
}

// Some round isn't skipped, and those that aren't are sound, equally wide and recorded.
pub spec fn is_ready(state: State, pack: Pack, language: Str) -> Bool {
  ids = played(state, pack, language)
  ids.size > 0 and every id in ids {
    is_sound_and_as_wide(state, language, id, ids[0])
      and text_of(state, language, id) is some(text)
      and state.recordings.row((language, text)) is not none
  }
}

spec fn is_sound_and_as_wide(state: State, language: Str, id: Str, first_id: Str) -> Bool {
  versions.shown(state, id, language) is some(round)
    and soundness.is_sound_round(state, language, round)
    and versions.shown(state, first_id, language) is some(first)
    and round.others.size == first.others.size
}

spec fn text_of(state: State, language: Str, id: Str) -> Text? {
  round = try state.rounds.row(id)
  state.translations.row((round.request, language))?.text
}

pub fn report(state: State, pack: Pack, language: Str) -> PackReport {
  claim result.ready == is_ready(state, pack, language)
  claim result.skipped == pack.rounds.filter(id => versions.is_skipped(state, id, language))
  claim every text: Text {
    result.recordings.missing.has(text)
      == (state.recordings.row((language, text)) is none
        and any id in played(state, pack, language) { text_of(state, language, id) == some(text) })
  }

  ids = played_rounds(state, pack, language)
  var rounds = List<RoundProblems>(), texts = Set<Text>(), first_count: Size? = none
  for at, id in ids {
    invariant rounds.is_empty()
      == every done in ids[..at] { is_sound_and_as_wide(state, language, done, ids[0]) }
    invariant if rounds.is_empty() {
      first_count
        == if at == 0 { none } else { versions.shown(state, ids[0], language)?.others.size }
    }

    invariant every text: Text {
      texts.has(text) == any done in ids[..at] { text_of(state, language, done) == some(text) }
    }

    version = versions.in_language(state, id, language)
    var problems = review.version_problems(state, language, version)
    if version is :shown(round) {
      if first_count is none { first_count = round.others.size }
      if first_count != round.others.size {
        problems.push(Problem { problem: :different_picture_count })
      }
    }

    if not problems.is_empty() { rounds.push(RoundProblems { round: id, problems }) }
    draft = state.rounds.get(id) else continue
    if state.translations.get((draft.request, language)) is some(said) { texts.add(said.text) }
  }

  missing = texts.keys().filter(text => not state.recordings.has((language, text)))
  prove every text: Text {
    missing.has(text) == (texts.has(text) and state.recordings.row((language, text)) is none)
  }

  prove every id in ids {
    if text_of(state, language, id) is some(text) { texts.has(text) }
  }

  prove if missing.is_empty() {
    every text in texts { state.recordings.row((language, text)) is not none }
  }

  prove if missing.size > 0 { missing.has(missing[0]) }
  ready = not ids.is_empty() and rounds.is_empty() and missing.is_empty()
  skipped = pack.rounds.filter(id => not ids.has(id))
  PackReport {
    ready,
    rounds,
    skipped,
    recordings: RecordingCount { required: texts.size, missing },
  }
}
