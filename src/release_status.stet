// The routes that tell the team which releases are held back from the game, and why.
import error
import json { Json }
import server/http { Request, SignedIn }
import server/verbs { Verbs }
import ./access
import ./names { Id, Language }
import ./pack_review { RoundProblems }
import ./paging { Page }
import ./review
import ./state { database }

pub fn add_routes(edit router: http.Router<Text>) {
  router.read("GET /releases", list)
  router.read("GET /releases/:pack/:language/check", check_release)
}

data Summary is Json {
  pack: Text,
  language: Text,
  release: Text,
  released_at: Moment,
  held_back: Bool,
}

// Each release on a page is judged again, so these pages are shorter than the other lists'.
type ReleasePageSize = Int where 1 <= it <= 20
data ReleasePageQuery is http.Query { from: Text = "", limit: ReleasePageSize = 20 }

fn list(caller: SignedIn<Text>, request: Request, query: ReleasePageQuery) -> Page<Summary> {
  database.read(request, state => {
    access.admit(state, caller.id)
    Page.of(state.releases.all().page(query.from, query.limit, ((pack, language), release) => {
      held_back = review.is_held_back(state, language, release)
      Summary { pack, language, release: release.id, released_at: release.released_at, held_back }
    }))
  })
}

data ReleaseReport is Json { held_back: Bool, rounds: List<RoundProblems> }

fn check_release(
  caller: SignedIn<Text>,
  request: Request,
  pack: Id,
  language: Language,
) -> ReleaseReport {
  database.read(request, state => {
    access.admit(state, caller.id)
    var rounds = List<RoundProblems>()
    for round in error.found(state.releases.get((pack, language))).rounds {
      problems = review.released_problems(state, language, round)
      if not problems.is_empty() { rounds.push(RoundProblems { round: round.id, problems }) }
    }

    ReleaseReport { held_back: not rounds.is_empty(), rounds }
  })
}
