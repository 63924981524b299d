// Releases as an older build saved them, whose rounds have no request.
import ./fixtures { fake_media }
import ./state { Round, Translation }
import ./writing { Line }

const text = "Finde die rote Tasse"

// The round was released listing only "Tasse". Its translation has listed "rot" too since then.
fn older_state(drafts_request: Line?) -> State {
  var state = State {}
  round = ReleasedRound {
    id: "red",
    text,
    words: ["Tasse"],
    recording: fake_media(text),
    pictures: ["a", "b"],
    answer: 0,
  }

  state.releases.put(("cups", "de"), Release("1", Moment.epoch(), "Cups", 2, [round]))
  state.translations.put(("Red cup", "de"), Translation { text, words: ["rot", "Tasse"] })
  if drafts_request is some(request) {
    state.rounds.put("red", Round { request, answer: "a", others: ["b"] })
  }

  state
}

fn released_words(state: State) -> Text {
  release = state.releases.get(("cups", "de")) else panic("it's released")
  release.rounds[0].words.join(" ")
}

test "an older release goes by its draft's present request" {
  cases: List<(Line?, Text)> = [("Red cup", "rot Tasse"), ("Any cup", "Tasse"), (none, "Tasse")]
  (request, words) = each(cases)
  var state = older_state(request)
  apply(edit state, "de", text)
  expect released_words(state) == words
}

test "an older release keeps its correction when its draft is deleted" {
  var state = older_state("Red cup")
  apply(edit state, "de", text)
  state.rounds.remove("red")
  apply(edit state, "de", text)
  expect released_words(state) == "rot Tasse"
}

test "a release that an older build didn't correct is found, until it's corrected" {
  var state = older_state("Red cup")
  expect out_of_date(state) == [("cups", "de")]
  correct(edit state, ("cups", "de"))
  expect out_of_date(state) == []
}
