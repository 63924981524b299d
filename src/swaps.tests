import ./meanings { Meaning, Meanings, PictureSize, Word }

// An id such as "red-cup-30" gives a picture's color, kind and size.
fn candidate(id: Str) -> Candidate {
  [color, kind, size] = id.split('-').list() else panic("an id has three parts")
  tags = Tags { kinds: [kind], colors: [color], size: size.to_int() else panic("no size") }
  Candidate { id, tags }
}

fn ask(words: [Meanings]) -> Prompt {
  Prompt { words: words.map(meanings => Word { spelling: "", meanings }), min_difference: 20 }
}

// The round's first picture is its answer.
fn puzzle(prompts: [Prompt], round: [Text], approved: [Text]) -> Puzzle {
  others = round[1..].map(id => Drafted { id, tags: candidate(id).tags })
  Puzzle {
    prompts,
    answer: candidate(round[0]),
    others,
    collection: approved.map(id => candidate(id)),
  }
}

fn proposed(prompts: [Prompt], round: [Text], more: [Text]) -> List<Text> {
  proposals = puzzle(prompts, round, round + more).proposals()
  proposals.map(proposal => proposal.others.map(other => other.id).join(" "))
}

const cup = Meaning { kind: "cup" }
const blue = Meaning { color: "blue" }
const green = Meaning { color: "green" }
const purple = Meaning { color: "purple" }
const bigger = Meaning { compare: :bigger }

test "only the ambiguous picture is swapped, for the most similar ones" {
  more: List<Text> = ["red-ball-50", "green-ball-50", "green-cup-90", "pink-cup-10", "white-cup-50"]
  expect proposed(
    [ask([[blue, green], [cup]])],
    ["blue-cup-50", "green-cup-50", "red-cup-50"],
    more,
  ) == ["white-cup-50 red-cup-50", "pink-cup-10 red-cup-50", "green-ball-50 red-cup-50"]
}

test "mending one language doesn't spoil another" {
  prompts: List<Prompt> = [ask([[blue, green]]), ask([[blue, purple]])]
  expect proposed(prompts, ["blue-cup-50", "green-cup-50"], ["purple-cup-50", "red-ball-9"])
    == ["red-ball-9"]
}

test "two ambiguous pictures get two different replacements, or there's no proposal" {
  prompts: List<Prompt> = [ask([[cup]])]
  round: List<Text> = ["blue-cup-50", "red-cup-50", "red-cup-51"]
  expect proposed(prompts, round, ["red-ball-50"]) == []
  expect proposed(prompts, round, ["red-ball-50", "red-hat-90"])[0] == "red-ball-50 red-hat-90"
}

test "a comparison is given something to compare with" {
  more: List<Text> = ["red-hat-50", "red-cup-41", "blue-cup-40"]
  expect proposed([ask([[bigger], [cup]])], ["red-cup-60", each("red-ball-50", "red-cup-50")], more)
    == ["blue-cup-40"]
}

test "a sound round is left alone" {
  expect proposed([ask([[cup]])], ["red-cup-50", "red-ball-50"], ["red-hat-50"]) == []
}

// Few values, so that pictures and words often overlap.
type Color = blue | green
type Kind = cup | mug
type Step = Int where 1 <= it <= 6
data Sketch { color: Color, kind: Kind, step: Step }

fn Sketch.id(self) -> Text { "{@color.name}-{@kind.name}-{@step * 15}" }

test "if one wrong picture can be swapped to mend a round, a swap is proposed" (
  answer: Sketch,
  other: Sketch,
  more: List<Sketch>,
) {
  size = each(Meaning {}, bigger, Meaning { compare: :smaller }, Meaning { max_size: 40 })
  prompt = ask([[size], [Meaning { kind: answer.kind.name }]])
  round: List<Text> = [answer.id(), other.id()]
  is_mended_by = more.map(sketch => {
    fit.flaws(prompt, [candidate(answer.id()).tags, candidate(sketch.id()).tags], 0).is_empty()
  })

  is_sound = fit.flaws(prompt, round.map(id => candidate(id).tags), 0).is_empty()
  expect proposed([prompt], round, more.map(sketch => sketch.id())).is_empty()
    == (is_sound or not is_mended_by.has(true))
}
