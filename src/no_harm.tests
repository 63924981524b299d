// Draws requests whose spoken words are known, and taps as a toddler might. This uses neither the
// search of the text nor the definition of one answer, so it checks how they're put together.
import ./explanations { Problem }
import ./fixtures { numbered_ids, state_with_pictures }
import ./meanings { Word }
import ./review
import ./state { Round, State, Translation, word_key }

// Few values, so that pictures and words often overlap.
type Color = blue | green | red
type Step = Int where 1 <= it <= 4
data Cup { color: Color, step: Step }
type OtherCups = List<Cup> where 1 <= it.size <= 3

// Every color word can mean the answer's color, or few rounds would be sound. The text's color word
// is `whole`, and `piece` is another recorded word that's inside it.
type SizeWord = any_size | bigger | smaller
type MoreColors = List<Color> where it.size <= 2
type Listing = whole | piece | both | neither

// Another recorded word in the text, which suits the answer but is said of something else.
type Aside = unsaid | as_small | as_big | same_color

data Request {
  answer: Cup,
  others: OtherCups,
  size: SizeWord,
  whole: MoreColors,
  piece: MoreColors,
  listing: Listing,
  aside: Aside,
}

data Script { size: Text, whole: Text, piece: Text, space: Text }

const scripts: List<Script> = [
  Script { size: "sized", whole: "blueish", piece: "blue", space: " " },
  Script { size: "sized", whole: "sea blue", piece: "blue", space: " " },
  Script { size: "おおきさ", whole: "あおい", piece: "あお", space: "" },
]

fn Cup.tags(self) -> Tags {
  Tags { kinds: ["cup"], colors: [@color.name], size: @step * 20 }
}

fn Request.cups(self) -> List<Cup> { [@answer] + @others }

fn Request.to_state(self, script: Script) -> State {
  var state = state_with_pictures(numbered_ids(@cups().size), @cups().map(cup => cup.tags()))
  size = match @size {
    :any_size => Meaning {}
    :bigger => Meaning { compare: :bigger }
    :smaller => Meaning { compare: :smaller }
  }

  state.words.put(word_key("xx", script.size), Word { spelling: script.size, meanings: [size] })
  for (spelling, more) in [(script.whole, @whole), (script.piece, @piece)] {
    meanings = ([@answer.color] + more).map(color => Meaning { color: color.name })
    state.words.put(word_key("xx", spelling), Word { spelling, meanings })
  }

  aside = match @aside {
    :unsaid | :same_color => Meaning { color: @answer.color.name }
    :as_small => Meaning { max_size: min(@answer.step * 20 + 20, 100) }
    :as_big => Meaning { min_size: max(@answer.step * 20 - 20, 1) }
  }

  state.words.put(word_key("xx", "aside"), Word { spelling: "aside", meanings: [aside] })
  var text = [script.size, script.whole].join(script.space)
  if @aside != :unsaid { text.add(", aside") }
  state.translations.put(("Find it", "xx"), Translation {
    text,
    words: match @listing {
      :whole => [script.size, script.whole]
      :piece => [script.size, script.piece]
      :both => [script.size, script.piece, script.whole]
      :neither => [script.size]
    },
  })

  state
}

fn Request.problems_in(self, state: State) -> List<Problem> {
  ids = numbered_ids(@cups().size)
  review.round_problems(state, "xx", Round { request: "Find it", answer: ids[0], others: ids[1..] })
}

fn Request.is_sound(self, script: Script) -> Bool { @problems_in(@to_state(script)).is_empty() }

// The child takes the color word to mean one color, and compares the cups that have it.
fn Request.is_reasonable(self, tapped: Cup) -> Bool {
  (tapped.color == @answer.color or @whole.has(tapped.color)) and @cups().all(cup => {
    cup.color != tapped.color or match @size {
      :any_size => true
      :bigger => cup.step <= tapped.step
      :smaller => cup.step >= tapped.step
    }
  })
}

test "however a text's words are listed, a sound round has no reasonable wrong tap" (
  request: Request,
) {
  if request.is_sound(each(scripts)) {
    expect not request.others.any(cup => request.is_reasonable(cup))
  }
}

test "a piece that means the same as its whole word may be listed in its place" (drawn: Request) {
  (request, script) = (Request { ..drawn, piece: drawn.whole }, each(scripts))
  expect Request { ..request, listing: each(:piece, :both) }.is_sound(script)
    == Request { ..request, listing: :whole }.is_sound(script)
}

test "a marked word counts in full where it's listed, and elsewhere as if it weren't recorded" (
  request: Request,
  is_marked: [Bool; 4],
) {
  script = each(scripts)
  var marked = request.to_state(script), plain = request.to_state(script)
  said = plain.translations.get(("Find it", "xx")) else panic("it's translated")
  for at, spelling in [script.size, script.whole, script.piece, "aside"] {
    if not is_marked[at] { continue }
    expect marked.words.update(word_key("xx", spelling), word => { word.only_when_listed = true })
    if not said.words.any(word => word == spelling) { plain.words.remove(word_key("xx", spelling)) }
  }

  expect request.problems_in(marked) == request.problems_in(plain)
}

// A run of white space. Each number picks one of Unicode's 25 such characters.
type SpaceNumber = Int where 0 <= it < 25
type Gap = List<SpaceNumber> where 1 <= it.size <= 3

fn all_spaces() -> List<Char> {
  List
    .filled_by(0x3001, code => u32(code))
    .filter_map(code => Char.of(code))
    .filter(c => c.is_space())
}

const spaces = all_spaces()

fn respaced(text: Str, gap: Gap) -> Text {
  text.replace(" ", gap.map(number => "{spaces[number]}").join(""))
}

test "a round has the same problems however its text, its words and its list are spaced" (
  request: Request,
  in_text: Gap,
  in_word: Gap,
  in_list: Gap,
) {
  script = Script { size: "of a size", whole: "sea blue", piece: "blue", space: " " }
  plain = request.to_state(script)
  said = plain.translations.get(("Find it", "xx")) else panic("it's translated")

  var pasted = request.to_state(Script { ..script, whole: respaced(script.whole, in_word) })
  pasted.translations.put(("Find it", "xx"), Translation {
    text: respaced(said.text, in_text),
    words: said.words.map(word => respaced(word, in_list)),
  })

  expect request.problems_in(pasted).map(it => (it.problem, it.picture))
    == request.problems_in(plain).map(it => (it.problem, it.picture))
}
