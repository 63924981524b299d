// Works out the ways that a child may hear a text. A round needs one answer in each of them.
// Recording a word only adds a way, or makes one harder to pass, so it never mends a round.
import ./lexicon
import ./meanings { Difference, HeardWord, Prompt }
import ./pieces
import ./speech
import ./state { max_words, State }
import ./writing { Spelling }

// A text's recorded words. speech.stet finds the unlisted ones, and pieces.stet the last two kinds.
data SpokenWords {
  listed: List<HeardWord>,
  unlisted: List<HeardWord>,
  between: List<HeardWord>,  // inside one listed word, and around another
  widened: List<HeardWord>,  // the listed words, with the meanings of the longer ones around them
}

// A check reports the first of these that fails.
type Way =
  | listed_alone   // An unlisted word may not be meant, so it mustn't be what rules a picture out.
  | all_unlisted   // It may be meant, though.
  | some_unlisted  // One may be meant, and another not.
  | words_between  // Those may be heard too, though they aren't reported as unlisted.
  | longer_words   // Any of them may be heard in place of a listed piece, and may mean more.

// Whether this way differs from those before it.
fn SpokenWords.needs(self, way: Way) -> Bool {
  match way {
    :listed_alone => true
    :all_unlisted => @unlisted.size > 0
    :some_unlisted => @unlisted.size > 1
    :words_between => @between.size > 0
    :longer_words => @widened != @listed
  }
}

fn SpokenWords.prompt(self, way: Way, min_difference: Difference) -> Prompt {
  unlisted = @unlisted.map(word => word.spelling)
  match way {
    :listed_alone => Prompt { words: @listed, min_difference }
    :all_unlisted => Prompt { words: @listed + @unlisted, unlisted, min_difference }
    :some_unlisted => Prompt { words: @listed, doubtful: @unlisted, unlisted, min_difference }
    :words_between => Prompt { words: @listed + @unlisted + @between, unlisted, min_difference }
    :longer_words => {
      doubtful = @listed.filter(word => not @widened.has(word)) + @unlisted + @between
      Prompt { words: @widened, doubtful, unlisted, min_difference }
    }
  }
}

// Gives a prompt for each way that the text may be heard. Returns none if a listed word hasn't been
// recorded, or there are too many words in all.
pub fn prompts_for(state: State, language: Str, text: Str, words: [Spelling]) -> List<Prompt>? {
  claim (result is none)
    == ((any word in words { recorded(state, language, word) is none })
      or words.size + speech.unlisted_words(state, language, text, words).size > max_words)

  claim if result is some(prompts) {
    prompts.size >= 1
      and listed_words(state, language, words) == some(prompts[0].words)
      and prompts[0].doubtful.is_empty()
      and (any prompt in prompts { hears_everything(state, language, text, words, prompt.words) })
      and every prompt in prompts { prompt.min_difference == state.min_difference }
  }

  claim if result is some(prompts)
      and speech.unlisted_words(state, language, text, words).size > 1 {
    any prompt in prompts {
      prompt.words == prompts[0].words
        and hears_everything(state, language, text, words, prompt.words + prompt.doubtful)
    }
  }

  claim if result is some(prompts) {
    any prompt in prompts {
      pieces.hears_wholes(state, language, text, words, prompt.words)
    }
  }

  listed = try listed_words(state, language, words)
  unlisted = speech.unlisted_words(state, language, text, words)
  if words.size + unlisted.size > max_words { return none }

  between = pieces.words_between(state, language, text, words).filter(key => not unlisted.has(key))
  spoken = SpokenWords {
    listed,
    unlisted: found_words(state, language, unlisted),
    between: found_words(state, language, between),
    widened: pieces.widened(state, language, text, words, unlisted + between),
  }

  prove hears_everything(state, language, text, words, spoken.listed + spoken.unlisted)
  Way.all.filter(way => spoken.needs(way)).map(way => spoken.prompt(way, state.min_difference))
}

// `heard` has the listed words, then each other unmarked word in the text, and no more.
spec fn hears_everything(
  state: State,
  language: Str,
  text: Str,
  words: [Spelling],
  heard: [HeardWord],
) -> Bool {
  heard.size >= words.size
    and (every at, spelling in words { recorded(state, language, spelling) == some(heard[at]) })
    and (every key: Text {
      if lexicon.look_up(state, language, key, is_listed: false) is some(word)
          and speech.is_unlisted(language, text, words, key) {
        heard.has(word)
      }
    })
    and every word in heard[words.size..] {
      any key: Text {
        lexicon.look_up(state, language, key, is_listed: false) == some(word)
          and speech.is_unlisted(language, text, words, key)
      }
    }
}

// Returns none if one of the words hasn't been recorded.
fn listed_words(state: State, language: Str, spellings: [Spelling]) -> List<HeardWord>? {
  claim (result is none)
    == any spelling in spellings { recorded(state, language, spelling) is none }
  claim if result is some(words) {
    words.size == spellings.size
      and every at, word in words { recorded(state, language, spellings[at]) == some(word) }
  }

  var words = List<HeardWord>()
  for spelling in spellings { words.push(try recorded(state, language, spelling)) }
  words
}

pub fn recorded(state: State, language: Str, spelling: Str) -> HeardWord? {
  lexicon.look_up(state, language, writing.search_key(language, spelling), is_listed: true)
}

fn found_words(state: State, language: Str, keys: [Text]) -> List<HeardWord> {
  claim result.size == keys.size
  claim every at, word in result {
    lexicon.look_up(state, language, keys[at], is_listed: false) == some(word)
  }

  keys.map(key => {
    lexicon.look_up(state, language, key, is_listed: false) else panic("it was just found")
  })
}
