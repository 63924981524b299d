// The routes by which an editor releases a pack in a language, and withdraws it.
import error
import json { Json }
import random
import server/http { Request, Response, SignedIn }
import server/verbs { Verbs }
import ./access
import ./names { Id, Language }
import ./pack_review { PackReport }
import ./positions
import ./release { Release, ReleasedRound }
import ./soundness
import ./state { database, Pack, State }
import ./versions

pub fn add_routes(edit router: http.Router<Text>) {
  router.write("DELETE /releases/:pack/:language", withdraw)

  // With a time limit of its own, a change may compute for over 1 s, as the largest pack's does.
  router.with(http.Options { time_limit: 30s }, group => {
    group.write("POST /releases/:pack/:language", publish)
  })
}

data Released is Json { release: Text, answers_by_position: List<Int>, recordings: Size }
data NotReady is Json { error: Text, message: Text, report: PackReport }

// This replaces the pack's last release in the language. If it's refused, that one stays.
fn publish(caller: SignedIn<Text>, request: Request, pack: Id, language: Language) -> Response {
  database.write(request, caller, (state, tx) => {
    access.permit(state, tx, :decide)
    var rng = random.new(Random.below(Int.max_value()))
    report = release_if_ready(edit state, pack, language, tx.new_id(), tx.now, edit rng)
    if not report.ready {
      message = "The pack isn't ready in that language."
      return http.json(409, json.encode(NotReady { error: "not_ready", message, report }))
    }

    made = state.releases.get((pack, language)) else panic("a ready pack is released")
    answers_by_position =
      List.filled_by(made.width, at => made.rounds.count(round => round.answer == at))
    http.json_of(201, Released {
      release: made.id,
      answers_by_position,
      recordings: report.recordings.required,
    })
  })
}

// A pack is released exactly when it's ready. What's released then passes the game's check,
// wherever its answers were dealt.
fn release_if_ready(
  edit state: State,
  pack: Id,
  language: Language,
  id: Str,
  now: Moment,
  edit rng: random.Rng,
) -> PackReport {
  claim succeeds == ((old state).packs.row(pack) is not none)
  claim if succeeds and (old state).packs.row(pack) is some(draft) {
    result.ready == pack_review.is_ready(old state, draft, language)
      and if result.ready {
        state.releases.row((pack, language)) is some(made)
          and made.id == id
          and is_release_of(old state, draft, language, made)
          and soundness.is_sound_release(old state, language, made)
      }
  }

  // Nothing else changes, and a refusal leaves the last release as it was.
  claim identical(state, State { ..old state, releases: state.releases })
  claim state.releases.differs_only_at((old state).releases, (pack, language))
  claim if fails or not result.ready { identical(state, old state) }

  draft = error.found(state.packs.get(pack))
  report = pack_review.report(state, draft, language)
  if report.ready {
    made = lay_out(state, draft, language, id, now, edit rng)
    state.releases.put((pack, language), made)
  }

  report
}

fn lay_out(
  state: State,
  pack: Pack,
  language: Str,
  id: Str,
  now: Moment,
  edit rng: random.Rng,
) -> Release {
  proved require pack_review.is_ready(state, pack, language)
  claim result.id == id and is_release_of(state, pack, language, result)
  claim soundness.is_sound_release(state, language, result)
  claim never panics

  ids = pack_review.played_rounds(state, pack, language)
  :shown(first) =
    versions.in_language(state, ids[0], language) else panic("a ready pack's rounds have pictures")
  width = first.others.size + 1
  answers = positions.deal(ids.size, width, edit rng)
  var rounds = List<ReleasedRound>()
  for at, round_id in ids {
    rounds.push(lay_out_round(state, language, round_id, width, answers[at]))
  }

  prove every at, round in rounds { soundness.is_sound_released_round(state, language, round) } by {
    if versions.shown(state, ids[at], language) is some(shown) {
      soundness.dealt_round_is_sound(state, language, shown.answer, shown.others, round)
    }
  }

  Release(id, now, pack.title, width, rounds)
}

spec fn is_release_of(state: State, pack: Pack, language: Str, made: Release) -> Bool {
  ids = pack_review.played(state, pack, language)
  made.title == pack.title
    and made.rounds.size == ids.size
    and every at, round in made.rounds { is_faithful(state, language, ids[at], round) }
}

// The released round has the language's pictures and answer, its translation, and the recording
// of that very text.
spec fn is_faithful(state: State, language: Str, id: Id, released: ReleasedRound) -> Bool {
  released.id == id
    and versions.shown(state, id, language) is some(shown)
    and released.pictures[released.answer] == shown.answer
    and released.pictures.without(released.answer) == shown.others
    and state.translations.row((shown.request, language)) is some(translation)
    and released.request == some(shown.request)
    and released.text == translation.text
    and released.words == translation.words
    and state.recordings.row((language, released.text)) == some(released.recording)
}

fn lay_out_round(state: State, language: Str, id: Id, width: Size, answer: Size) -> ReleasedRound {
  claim result.answer == answer and result.pictures.size == width
  claim is_faithful(state, language, id, result)

  :shown(shown) =
    versions.in_language(state, id, language) else panic("a ready pack's rounds have pictures")
  if shown.others.size + 1 != width { panic("a ready pack's rounds are all as wide") }
  translation =
    state.translations.get((shown.request, language)) else panic("a ready pack is translated")
  recording =
    state.recordings.get((language, translation.text)) else panic("a ready pack is recorded")
  pictures = shown.pictures_with_answer_at(answer)
  ReleasedRound {
    id,
    request: shown.request,
    text: translation.text,
    words: translation.words,
    recording,
    pictures,
    answer,
  }
}

fn withdraw(caller: SignedIn<Text>, request: Request, pack: Id, language: Language) -> Response {
  database.write(request, caller, (state, tx) => {
    access.permit(state, tx, :decide)
    if not state.releases.has((pack, language)) { fail error.not_found() }
    state.releases.remove((pack, language))
    http.empty(204)
  })
}
