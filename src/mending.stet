// The route that takes the first proposal for each of a pack's rounds, as its variant in one
// language. The search may be long, so it runs before the change, and only suggests. The change
// judges each round again.
import error
import json { Json }
import server/http { Request, Response, SignedIn }
import server/verbs { Verbs }
import ./access
import ./names { Id, Language }
import ./pack_review { PackReport }
import ./replacements { Swap }
import ./review
import ./soundness
import ./state { database, OtherPictures, Pack, Round, State, Variant }
import ./versions

pub fn add_routes(edit router: http.Router<Text>) {
  // This searches the collection up to 200 times, and its change judges each round three times. For
  // the largest pack, that's more than a request or a change is usually given.
  router.with(http.Options { time_limit: 5m }, group => {
    group.write("POST /packs/:id/mend/:language", mend_pack)
  })
}

// New wrong pictures for a round, which was `was` in the language when they were proposed.
data Mend { id: Id, was: Round, others: OtherPictures, swaps: List<Swap> }

data MendView is Json { round: Id, swaps: List<Swap> }
data Mended is Json { mended: List<MendView>, report: PackReport }

fn mend_pack(caller: SignedIn<Text>, request: Request, id: Id, language: Language) -> Response {
  proposed = database.read(request, state => {
    access.admit_for(state, caller.id, :vary(language))
    propose(state, error.found(state.packs.get(id)), language)
  })

  database.write(request, caller, (state, tx) => {
    access.permit(state, tx, :vary(language))
    pack = error.found(state.packs.get(id))
    saved = save(edit state, pack, language, proposed)
    http.json_of(200, Mended {
      mended: saved.map(mend => MendView { round: mend.id, swaps: mend.swaps }),
      report: pack_review.report(state, pack, language),
    })
  })
}

fn propose(state: State, pack: Pack, language: Str) -> List<Mend> {
  var proposed = List<Mend>()
  for id in pack.rounds {
    :shown(was) = versions.in_language(state, id, language) else continue
    if review.passes(state, language, was) { continue }
    [first, ..] = replacements.for_language(state, id, language).proposals else continue
    proposed.push(Mend { id, was, others: first.others, swaps: first.swaps })
  }

  proposed
}

// The round had pictures in the language but wasn't sound, and now it's sound with the same answer.
spec fn is_mended(before: State, after: State, id: Str, language: Str) -> Bool {
  versions.shown(before, id, language) is some(was)
    and not soundness.is_sound_round(before, language, was)
    and versions.shown(after, id, language) is some(now)
    and soundness.is_sound_round(after, language, now)
    and now.answer == was.answer
}

// Saves the mends that work, and returns them in the pack's order.
fn save(edit state: State, pack: Pack, language: Language, proposed: [Mend]) -> List<Mend> {
  claim versions.differs_only_in(old state, state, language)
  claim every mend in result {
    pack.rounds.has(mend.id) and is_mended(old state, state, mend.id, language)
  }

  claim every id: Text {
    state.variants.row((id, language)) == (old state).variants.row((id, language))
      or any mend in result { mend.id == id }
  }

  mends = pack.rounds
    .flat_map(id => proposed.filter(mend => mend.id == id))
    .filter(mend => works(state, language, mend))
  for done, mend in mends {
    invariant identical(state, State { ..old state, variants: state.variants })
    invariant every each in mends[..done] {
      versions.shown(state, each.id, language) is some(now)
        and now.answer == each.was.answer
        and soundness.is_sound_round(old state, language, now)
    }

    draft = state.rounds.get(mend.id) else panic("a round that can be mended exists")
    state.variants.put(
      (mend.id, language),
      Variant.of(draft, :pictures(mend.was.answer, mend.others)),
    )
  }

  mends
}

// The round is still as it was and unsound, and the new pictures make it sound.
fn works(state: State, language: Str, mend: Mend) -> Bool {
  claim result
    == (versions.shown(state, mend.id, language) == some(mend.was)
      and not soundness.is_sound_round(state, language, mend.was)
      and soundness.is_sound_round(state, language, Round { ..mend.was, others: mend.others }))

  versions.in_language(state, mend.id, language) == :shown(mend.was)
    and not review.passes(state, language, mend.was)
    and review.passes(state, language, Round { ..mend.was, others: mend.others })
}
