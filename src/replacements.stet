// The route that proposes replacement pictures for a round.
import error
import json { Json }
import server/http { Request, SignedIn }
import server/verbs { Verbs }
import ./access
import ./fit
import ./meanings { Prompt }
import ./names { Id }
import ./review
import ./rounds { Scope }
import ./state { database, Round, State }
import ./swaps { Candidate, Drafted, Proposal, Puzzle }

pub fn add_routes(edit router: http.Router<Text>) {
  router.read("GET /rounds/:id/replacements", propose)
}

data Swap is Json { remove: Id, add: Id }

// `others` is the round's whole new list, ready to be saved.
data ProposalView is Json { others: List<Id>, swaps: List<Swap> }

// Each proposal leaves one answer in all of `languages`.
data Replacements is Json { languages: List<Text> = [], proposals: List<ProposalView> = [] }

fn propose(caller: SignedIn<Text>, request: Request, id: Id, scope: Scope) -> Replacements {
  database.read(request, state => {
    access.admit(state, caller.id)
    round = error.found(state.rounds.get(id))
    answer = state.pictures.get(round.answer) else return Replacements {}

    // Swapping the wrong pictures is no help in a language whose words are missing, or don't
    // describe the answer.
    var languages = List<Text>(), prompts = List<Prompt>()
    for language in scope.languages(state, round) {
      translation = state.translations.get((round.request, language)) else continue
      heard = review.prompts_for(state, language, translation.text, translation.words) else continue
      if not heard.all(prompt => fit.is_described(prompt, answer.tags, answer.tags.size)) {
        continue
      }

      languages.push(language)
      prompts += heard
    }

    if languages.is_empty() { return Replacements {} }
    puzzle = Puzzle {
      prompts,
      answer: Candidate { id: round.answer, tags: answer.tags },
      others: round.others.map(other => Drafted {
        id: other,
        tags: state.pictures.get(other)?.tags,
      }),
      collection: approved_collection(state),
    }

    Replacements { languages, proposals: puzzle.proposals().map(proposal => view(round, proposal)) }
  })
}

fn approved_collection(state: State) -> List<Candidate> {
  claim every candidate in result {
    state.pictures.row(candidate.id) is some(picture)
      and picture.status == :approved
      and picture.tags == candidate.tags
  }

  var collection = List<Candidate>()
  for row in state.pictures.all() {
    picture = row.value()
    if picture.status == :approved {
      collection.push(Candidate { id: row.key(), tags: picture.tags })
    }
  }

  collection
}

fn view(round: Round, proposal: Proposal) -> ProposalView {
  others = proposal.others.map(other => other.id)
  var swapped = List<Swap>()
  for slot, drafted in round.others {
    if others[slot] != drafted { swapped.push(Swap { remove: drafted, add: others[slot] }) }
  }

  ProposalView { others, swaps: swapped }
}
