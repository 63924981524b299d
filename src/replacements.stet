// The route that proposes replacement pictures for a round.
import error
import json { Json }
import server/http { Request, SignedIn }
import server/verbs { Verbs }
import ./access
import ./fairness
import ./fit
import ./hearings
import ./meanings { Prompt }
import ./names { Id }
import ./rounds { Scope }
import ./soundness
import ./state { database, Round, State }
import ./swaps { Candidate, Drafted, Proposal, Puzzle }
import ./versions

pub fn add_routes(edit router: http.Router<Text>) {
  router.read("GET /rounds/:id/replacements", propose)
}

pub data Swap is Json { remove: Id, add: Id }

// `others` is the round's whole new list, ready to be saved.
pub data ProposalView is Json { others: List<Id>, swaps: List<Swap> }

// Each proposal leaves one answer in all of `languages`.
pub data Replacements is Json { languages: List<Text> = [], proposals: List<ProposalView> = [] }

fn propose(caller: SignedIn<Text>, request: Request, id: Id, scope: Scope) -> Replacements {
  database.read(request, state => {
    access.admit(state, caller.id)
    draft = error.found(state.rounds.get(id))
    if scope.language is some(language) { return for_language(state, id, language) }

    // A language that has a variant doesn't use the draft's pictures.
    wanted =
      scope.languages(state, id, draft).filter(language => not state.variants.has((id, language)))
    replacements(state, draft, wanted)
  })
}

pub fn for_language(state: State, id: Id, language: Str) -> Replacements {
  :shown(round) = versions.in_language(state, id, language) else return Replacements {}
  replacements(state, round, [language])
}

fn replacements(state: State, round: Round, wanted: [Text]) -> Replacements {
  claim every language: Text {
    result.languages.has(language) == (wanted.has(language) and can_help(state, round, language))
  }

  claim every proposal in result.proposals {
    can_be_saved(round, proposal.others)
      and (every id in proposal.others { state.pictures.row(id)?.status == :approved })
      and (every id in proposal.others { state.image_hash(id) != state.image_hash(round.answer) })
      and every language in result.languages {
        leaves_one_answer(state, round, language, proposal.others)
      }
  }

  answer = state.pictures.get(round.answer) else return Replacements {}
  var languages = List<Text>(), prompts = List<Prompt>()
  for done, language in wanted {
    invariant every each: Text {
      languages.has(each) == (wanted[..done].has(each) and can_help(state, round, each))
    }

    invariant every each in languages {
      prompts_in(state, round, each) is some(heard)
        and every prompt in heard { prompts.has(prompt) }
    }

    heard = prompts_in(state, round, language) else continue
    if not heard.all(prompt => fit.is_described(prompt, answer.tags, answer.tags.size)) { continue }
    languages.push(language)
    prompts += heard
  }

  if languages.is_empty() { return Replacements {} }
  puzzle = Puzzle {
    prompts,
    answer: Candidate { id: round.answer, tags: answer.tags },
    others: round.others.map(other => Drafted { id: other, tags: state.pictures.get(other)?.tags }),
    collection: approved_collection(state, except_hash: answer.image.file.sha256),
  }

  proposals = puzzle.proposals()
  prove every proposal in proposals {
    every language in languages {
      leaves_one_answer(state, round, language, proposal.others.map(other => other.id))
    }
  } by {
    if state.translations.row((round.request, language)) is some(said) {
      soundness.tags_stand_for_ids(
        state,
        language,
        said,
        [round.answer] + proposal.others.map(other => other.id),
        [puzzle.answer.tags] + proposal.others.map(other => other.tags),
      )
    }
  }

  Replacements { languages, proposals: proposals.map(proposal => view(round, proposal)) }
}

// Swapping the wrong pictures is no help in a language whose words are missing, or don't describe
// the answer.
spec fn can_help(state: State, round: Round, language: Str) -> Bool {
  state.pictures.row(round.answer) is some(answer)
    and prompts_in(state, round, language) is some(prompts)
    and every prompt in prompts { fairness.is_described(prompt, answer.tags) }
}

spec fn can_be_saved(round: Round, others: [Id]) -> Bool {
  others.size == round.others.size
    and others.all_distinct(id => id)
    and not others.has(round.answer)
}

spec fn leaves_one_answer(state: State, round: Round, language: Str, others: [Id]) -> Bool {
  state.translations.row((round.request, language)) is some(said)
    and soundness.has_one_answer(state, language, said.text, said.words, [round.answer] + others, 0)
}

fn prompts_in(state: State, round: Round, language: Str) -> List<Prompt>? {
  said = try state.translations.get((round.request, language))
  hearings.prompts_for(state, language, said.text, said.words)
}

// Leaving out the answer's file both swaps a copy of it out, and keeps one from being brought in.
fn approved_collection(state: State, except_hash: Str) -> List<Candidate> {
  claim every candidate in result {
    state.pictures.row(candidate.id) is some(picture)
      and picture.status == :approved
      and picture.tags == candidate.tags
      and picture.image.file.sha256 != except_hash
  }

  var collection = List<Candidate>()
  for row in state.pictures.all() {
    picture = row.value()
    if picture.status == :approved and picture.image.file.sha256 != except_hash {
      collection.push(Candidate { id: row.key(), tags: picture.tags })
    }
  }

  collection
}

fn view(round: Round, proposal: Proposal) -> ProposalView {
  claim result.others == proposal.others.map(other => other.id)

  others = proposal.others.map(other => other.id)
  var swapped = List<Swap>()
  for slot, drafted in round.others {
    if others[slot] != drafted { swapped.push(Swap { remove: drafted, add: others[slot] }) }
  }

  ProposalView { others, swaps: swapped }
}
