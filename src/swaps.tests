import ./fixtures { ask, bigger, blue, cup, green, little, mug, purple, smaller, tags_in }
import ./meanings { Meaning, Meanings }

fn candidate(id: Str) -> Candidate { Candidate { id, tags: tags_in(id) } }

// The round's first picture is its answer.
fn puzzle(prompts: [Prompt], round: [Text], approved: [Text]) -> Puzzle {
  others = round[1..].map(id => Drafted { id, tags: tags_in(id) })
  Puzzle {
    prompts,
    answer: candidate(round[0]),
    others,
    collection: approved.map(id => candidate(id)),
  }
}

fn proposed(prompts: [Prompt], round: [Text], more: [Text]) -> List<Text> {
  proposals = puzzle(prompts, round, round + more).proposals()
  proposals.map(proposal => proposal.others.map(other => other.id).join(" "))
}

test "only the ambiguous picture is swapped, for the most similar ones" {
  more: List<Text> = ["red-ball-50", "green-ball-50", "green-cup-90", "pink-cup-10", "white-cup-50"]
  expect proposed(
    [ask([[blue, green], [cup]])],
    ["blue-cup-50", "green-cup-50", "red-cup-50"],
    more,
  ) == ["white-cup-50 red-cup-50", "pink-cup-10 red-cup-50", "green-ball-50 red-cup-50"]
}

test "mending one language doesn't spoil another" {
  prompts: List<Prompt> = [ask([[blue, green]]), ask([[blue, purple]])]
  expect proposed(prompts, ["blue-cup-50", "green-cup-50"], ["purple-cup-50", "red-ball-9"])
    == ["red-ball-9"]
}

test "two ambiguous pictures get two different replacements, or there's no proposal" {
  prompts: List<Prompt> = [ask([[cup]])]
  round: List<Text> = ["blue-cup-50", "red-cup-50", "red-cup-51"]
  expect proposed(prompts, round, ["red-ball-50"]) == []
  expect proposed(prompts, round, ["red-ball-50", "red-hat-90"])[0] == "red-ball-50 red-hat-90"
}

test "the same pictures aren't proposed again in another order" {
  round: List<Text> = ["blue-cup-50", "red-cup-50", "red-cup-51", "red-cup-52"]
  more: List<Text> = ["red-ball-50", "red-hat-60", "red-dog-70", "red-cat-80"]
  choices =
    proposed([ask([[cup]])], round, more).map(others => others.words().list().sorted().join(" "))
  expect choices == ["red-ball-50 red-dog-70 red-hat-60", "red-ball-50 red-cat-80 red-hat-60"]
}

test "a comparison is given something to compare with" {
  more: List<Text> = ["red-hat-50", "red-cup-41", "blue-cup-40"]
  expect proposed([ask([[bigger], [cup]])], ["red-cup-60", each("red-ball-50", "red-cup-50")], more)
    == ["blue-cup-40"]
}

test "a sound round is left alone" {
  expect proposed([ask([[cup]])], ["red-cup-50", "red-ball-50"], ["red-hat-50"]) == []
}

// Few values, so that pictures and words often overlap.
type Color = blue | green
type Kind = cup | mug
type Step = Int where 1 <= it <= 6
data Sketch { color: Color, kind: Kind, step: Step }

fn Sketch.id(self) -> Text { "{@color.name}-{@kind.name}-{@step * 15}" }

test "if one wrong picture can be swapped to mend a round, a swap is proposed" (
  answer: Sketch,
  other: Sketch,
  more: List<Sketch>,
) {
  size = each(Meaning {}, bigger, smaller, little)
  prompt = ask([[size], [Meaning { kind: answer.kind.name }]])
  round: List<Text> = [answer.id(), other.id()]
  is_mended_by = more.map(sketch => {
    fit.flaws(prompt, [tags_in(answer.id()), tags_in(sketch.id())], 0).is_empty()
  })

  is_sound = fit.flaws(prompt, round.map(id => tags_in(id)), 0).is_empty()
  expect proposed([prompt], round, more.map(sketch => sketch.id())).is_empty()
    == (is_sound or not is_mended_by.has(true))
}

test "a proposal can't show a picture twice" {
  round: List<Text> = ["blue-cup-50", "red-cup-50", "red-ball-50"]
  search = puzzle([ask([[cup]])], round, round + ["red-hat-50"])
  (ball, hat) = (candidate("red-ball-50"), candidate("red-hat-50"))
  expect search.works(Proposal { others: [hat, ball] })
  expect not search.works(Proposal { others: [ball, ball] })
}

// How a language says each part of a request, such as "the bigger blue cup". A broad word covers
// the other color or kind too.
type Breadth = unsaid | exact | broad
type SizeWord = unsaid | bigger | smaller | small | little | great | either_way
data Wording { size: SizeWord, other_size: SizeWord?, color: Breadth, kind: Breadth }

fn SizeWord.meanings(self) -> Meanings {
  small = Meaning { max_size: 45 }
  match self {
    :unsaid => [Meaning {}]
    :bigger => [bigger]
    :smaller => [smaller]
    :small => [small]
    :little => [small, smaller]
    :great => [Meaning { min_size: 45 }, bigger]
    :either_way => [Meaning { ..blue, compare: :bigger }, Meaning { ..cup, compare: :smaller }]
  }
}

fn Wording.prompt(self, answer: Sketch) -> Prompt {
  color: Meanings = match @color {
    :unsaid => [Meaning {}]
    :exact => [Meaning { color: answer.color.name }]
    :broad => [blue, green]
  }

  kind: Meanings = match @kind {
    :unsaid => [Meaning {}]
    :exact => [Meaning { kind: answer.kind.name }]
    :broad => [cup, mug]
  }

  ask([@size.meanings(), (@other_size else :unsaid).meanings(), color, kind])
}

// The pictures of a small world. Most are wrong in every language, or few rounds could be mended.
type Shown = sketched(Sketch) | red_cup(Step) | blue_hat(Step) | red_hat(Step)
data World { answer: Sketch, wordings: Wordings, others: Others, spares: Spares, retired: Retired }
type Wordings = List<Wording> where 1 <= it.size <= 3
type Others = List<Shown> where 1 <= it.size <= 5
type Spares = List<Shown> where it.size <= 6
type Retired = List<Step> where it.size <= 2  // places among `others`, counted from 1

// Two pictures may have the same tags, so they're numbered.
fn numbered(name: Str, pictures: [Shown]) -> List<Candidate> {
  List.filled_by(pictures.size, at => {
    like = match pictures[at] {
      :sketched(sketch) => sketch.id()
      :red_cup(step) => "red-cup-{step * 15}"
      :blue_hat(step) => "blue-hat-{step * 15}"
      :red_hat(step) => "red-hat-{step * 15}"
    }

    Candidate { id: "{name}-{at}", tags: tags_in(like) }
  })
}

fn is_solution(search: Puzzle, others: [Candidate]) -> Bool {
  var pictures: List<Tags> = [search.answer.tags]
  for other in others { pictures.push(other.tags) }
  Set.of(others.map(other => other.id)).size == others.size
    and others.all(other => search.collection.has(other))
    and search.prompts.all(prompt => fit.flaws(prompt, pictures, 0).is_empty())
}

// Tries every way to swap pictures, and returns the fewest swaps that leave the round sound.
fn fewest_swaps(search: Puzzle, drafted: [Candidate]) -> Int? {
  var fewest: Int? = none
  for chosen in 0..1 << search.collection.size {
    if chosen.count_ones() != drafted.size { continue }
    var others = List<Candidate>()
    for at, picture in search.collection {
      if ((chosen >> at) & 1) == 1 { others.push(picture) }
    }

    swaps = others.count(other => not drafted.has(other))
    if is_solution(search, others) { fewest = min(fewest else swaps, swaps) }
  }

  fewest
}

fn expect_search_agrees(world: World) {
  (answer, drafted) = (candidate(world.answer.id()), numbered("other", world.others))
  var collection: List<Candidate> = [answer]
  for at, other in drafted {
    if not world.retired.any(place => place == at + 1) { collection.push(other) }
  }

  search = Puzzle {
    prompts: world.wordings.map(wording => wording.prompt(world.answer)),
    answer,
    others: drafted.map(other => Drafted { id: other.id, tags: other.tags }),
    collection: collection + numbered("spare", world.spares),
  }

  proposals = search.proposals()
  fewest = fewest_swaps(search, drafted)
  expect proposals.size <= 3
    and Set.of(proposals.map(it => it.others.map(other => other.id).sorted())).size
      == proposals.size
  for proposal in proposals {
    expect proposal.others.size == drafted.size and is_solution(search, proposal.others)

    // It changes no more than it has to, and what's kept stays in its place.
    expect fewest
      == List.filled_by(drafted.size, at => at).count(at => proposal.others[at] != drafted[at])
  }

  // The search may only miss a mend of several swaps, where no one picture gives every language
  // something to compare the answer with.
  one_will_do = search.collection.any(picture => is_solution(search, [picture]))
  if fewest is some(swaps) and (swaps == 1 or (swaps > 1 and one_will_do)) {
    expect not proposals.is_empty()
  }
}

test "in rounds of any width and several languages, the search agrees with trying every swap" (
  world: World,
) {
  expect_search_agrees(world)
}

// Words that compare both ways are where pictures get in each other's way. So these rounds are of
// cups on either side of the answer, which is at step 3, and each size word is tried with each
// other.
type Cup = tiny | close | large | huge
type Cups = List<Cup> where 2 <= it.size <= 3

fn Cup.shown(self) -> Shown { :red_cup([1, 2, 5, 6][Int(self)]) }

test "with any two words for size, the search agrees with trying every swap" (
  others: Cups,
  spares: [Cup; 2],
) {
  hats = List.filled(each(0..3), Shown.red_hat(1))
  for size in SizeWord.all {
    for other_size in SizeWord.all {
      expect_search_agrees(World {
        answer: Sketch { color: :blue, kind: :cup, step: 3 },
        wordings: [Wording { size, other_size, color: :unsaid, kind: :exact }],
        others: others.map(it => it.shown()),
        spares: spares.map(it => it.shown()) + hats,
        retired: [],
      })
    }
  }
}

// The blue hat and the red cups are each wrong, but the answer can't beat both.
test "a word that compares either way keeps the pictures on one side of the answer" {
  round: List<Text> = ["blue-cup-50", "blue-hat-10", "red-cup-80", "red-cup-90", "red-cup-55"]
  expect proposed([ask([SizeWord.either_way.meanings()])], round, ["red-hat-10", "red-ball-55"])
    == ["red-hat-10 red-cup-80 red-cup-90 red-ball-55"]
}

// Each cup loses one of the comparisons to the other, and the answer needs neither.
test "a picture is kept or brought in if only another wrong one rules it out" {
  ball = Meaning { kind: "ball" }
  prompt =
    ask([[ball, Meaning { ..cup, compare: :bigger }], [ball, Meaning { ..cup, compare: :smaller }]])
  expect proposed([prompt], ["red-ball-50", "red-cup-80", "red-ball-10"], ["red-cup-20"])
    == ["red-cup-80 red-cup-20"]
  expect proposed([prompt], ["red-ball-50", "red-cup-80", "red-cup-20"], ["red-hat-1", "red-hat-2"])
    == []
}

// NOTES.md allows this. One language needs a smaller green thing, and the other a bigger cup.
test "the search misses a mend that needs two particular pictures at once" {
  prompts: List<Prompt> = [ask([[bigger], [green]]), ask([[smaller], [cup]])]
  more: List<Text> = ["red-cup-75", "green-mug-15"]
  expect proposed(prompts, ["green-cup-45", "blue-mug-15", "blue-hat-15"], more) == []
  expect proposed(prompts, ["green-cup-45", "red-cup-75", "blue-hat-15"], more[1..])
    == ["red-cup-75 green-mug-15"]
}
