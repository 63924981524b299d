// Draws texts whose words lie inside one another, and compares their rounds' checks with trying
// every way that a child may hear them. This doesn't use the search of the text.
import unicode
import ./fit
import ./fixtures { numbered_ids, state_with_pictures }
import ./meanings { Direction, Meaning, Tags, Word }
import ./review
import ./state { Round, Translation, word_key }

// Few values, so that pictures and words often overlap.
type Color = blue | green
type Kind = cup | mug
type Step = Int where 1 <= it <= 4
data Sketch { color: Color, kind: Kind, step: Step }

fn Sketch.tags(self) -> Tags {
  Tags { kinds: [@kind.name], colors: [@color.name], size: @step * 20 }
}

// In each script, the first two words are pieces of the next five, and the last is unrelated.
const scripts: List<List<Text>> = [
  ["blue", "cup", "blueish", "bluebell", "sea blueish", "cups", "bluecup", "aside"],
  ["あお", "コップ", "あおい", "あおぞら", "まっあおい", "コップたち", "あおコップ", "ほら"],
]

// Every word has a meaning that the answer has, or few rounds would be sound.
data Sense { has_color: Bool, has_kind: Bool, compares: Bool }
type Role = unlisted | listed | unrecorded | marked | marked_and_listed
data Entry { role: Role, is_said: Bool, sense: Sense, also: Sketch? }

data World { answer: Sketch, others: [Sketch; 3], entries: [Entry; 8], direction: Direction }

// One of a script's words, as the world has it.
data Term { spelling: Spelling, meanings: List<Meaning>, role: Role, is_said: Bool }

fn Term.is_listed(self) -> Bool { @role is :listed | :marked_and_listed }

// The first word is always listed. The limit of 8 words can't be passed.
fn World.terms(self, script: [Text]) -> List<Term> {
  var terms = List<Term>()
  for at, entry in @entries {
    var meanings: List<Meaning> = [
      Meaning {
        color: if entry.sense.has_color { some(@answer.color.name) } else { none },
        kind: if entry.sense.has_kind { some(@answer.kind.name) } else { none },
        compare: if entry.sense.compares { some(@direction) } else { none },
      },
    ]

    if entry.also is some(also) {
      meanings.push(Meaning { color: also.color.name, kind: also.kind.name })
    }

    role = if at == 0 { Role.listed } else { entry.role }
    terms.push(Term { spelling: script[at], meanings, role, is_said: entry.is_said })
  }

  // A listed word has to be somewhere in the text.
  terms.map(term => {
    is_in_text = terms.any(said => said.is_said and said.spelling.contains(term.spelling))
    Term { ..term, is_said: term.is_said or (term.is_listed() and not is_in_text) }
  })
}

// Each bit says whether a letter is a capital, in the text, in its list or in the recorded words.
data Typing { language: Text = "xx", text: u8 = 0, list: u8 = 0, words: u8 = 0 }

// By the rules of Turkish.
fn with_capitals(text: Str, bits: u8) -> Text {
  var typed = ""
  for at, letter in text.char_list() {
    is_capital = ((bits >> (at % 8)) & 1) == 1
    typed.push_char(
      if not is_capital { letter } else if letter == 'i' { 'İ' } else { unicode.upper_char(letter) }
    )
  }

  typed
}

// The first picture is the answer.
fn passes_review(terms: [Term], pictures: [Tags], typing: Typing = Typing {}) -> Bool {
  ids = numbered_ids(pictures.size)
  var state = state_with_pictures(ids, pictures)
  for term in terms.filter(it => it.role != :unrecorded) {
    spelling = with_capitals(term.spelling, typing.words)
    state.words.put(word_key(typing.language, spelling), Word {
      spelling,
      meanings: term.meanings,
      only_when_listed: term.role is :marked | :marked_and_listed,
    })
  }

  text = terms.filter(it => it.is_said).map(it => "{it.spelling}").join(", ")
  state.translations.put(("Find it", typing.language), Translation {
    text: with_capitals(text, typing.text),
    words: terms
      .filter(it => it.is_listed())
      .map(it => Spelling(with_capitals(it.spelling, typing.list))),
  })

  round = Round { request: "Find it", answer: ids[0], others: ids[1..] }
  review.passes(state, typing.language, round)
}

// The listed words, and the unmarked ones that are spoken. One that's only spoken in a listed word
// counts just if it has a listed piece.
fn audible(terms: [Term]) -> List<Term> {
  listed = terms.filter(it => it.is_listed())
  terms.filter(term => {
    around = terms.filter(said => said.is_said and is_word_of(said.spelling, term.spelling))
    is_apart = around.any(said => {
      not listed.any(
        it => said.spelling.contains(it.spelling) and it.spelling.contains(term.spelling)
      )
    })

    has_piece = listed.any(it => term.spelling.contains(it.spelling))
    term.is_listed() or (term.role == :unlisted and (is_apart or (has_piece and around.size > 0)))
  })
}

fn is_word_of(said: Str, word: Str) -> Bool {
  if word.is_ascii() { " {said} ".contains(" {word} ") } else { said.contains(word) }
}

// A child may hear any of the audible words, so long as they hear each listed one, alone or in a
// longer word.
fn every_hearing(terms: [Term]) -> List<Prompt> {
  var choices: List<List<Term>> = [[]]
  for term in audible(terms) { choices += choices.map(chosen => chosen + [term]) }
  choices
    .filter(chosen => {
      terms.all(
        term => not term.is_listed() or chosen.any(it => it.spelling.contains(term.spelling))
      )
    })
    .map(chosen => Prompt {
      words: chosen.map(it => HeardWord { spelling: it.spelling, meanings: it.meanings }),
      min_difference: 20,
    })
}

// The answer, with each choice of the other pictures.
fn World.rounds(self) -> List<List<Tags>> {
  var rounds: List<List<Tags>> = [[@answer.tags()]]
  for other in @others { rounds += rounds.map(pictures => pictures + [other.tags()]) }
  rounds.filter(pictures => pictures.size > 1)
}

test "a round is sound exactly if it has one answer however its words are heard" (world: World) {
  terms = world.terms(each(scripts))
  prompts = every_hearing(terms)
  for pictures in world.rounds() {
    expect passes_review(terms, pictures)
      == prompts.all(prompt => fit.flaws(prompt, pictures, 0).is_empty())
  }
}

test "recording a word that isn't listed never makes a round sound" (world: World) {
  terms = world.terms(each(scripts))
  for pictures in world.rounds().filter(it => passes_review(terms, it)) {
    for at, term in terms {
      if term.is_listed() { continue }
      var before = copy terms
      before[at].role = :unrecorded
      expect passes_review(before, pictures)
    }
  }
}

// The last word differs from the first only by its dot.
const turkish: List<Text> = [
  "sarı", "iri", "sarımsı", "sarıçiçek", "inci sarımsı", "irice", "irisarı", "sari",
]

test "in Turkish and Azerbaijani, capitals never change whether a round is sound" (
  world: World,
  text: u8,
  list: u8,
  words: u8,
) {
  (terms, language) = (world.terms(turkish), each("tr", "az-latn"))
  for pictures in world.rounds() {
    expect passes_review(terms, pictures, Typing { language, text, list, words })
      == passes_review(terms, pictures)
  }
}
