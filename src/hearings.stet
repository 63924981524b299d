// Works out the ways that a child may hear a text. A round needs one answer in each of them.
// Recording a word only adds a way, or makes one harder to pass, so it never mends a round.
import ./lexicon
import ./meanings { Difference, HeardWord, Prompt }
import ./pieces
import ./speech
import ./state { max_words, State }
import ./writing { Spelling }

// A text's recorded words. speech.stet finds the unlisted ones, and pieces.stet the last two kinds.
data SpokenWords {
  listed: List<HeardWord>,
  unlisted: List<HeardWord>,
  between: List<HeardWord>,  // inside one listed word, and around another
  widened: List<HeardWord>,  // the listed words, with the meanings of the longer ones around them
}

// There are up to five ways, and a check reports the first that fails. Each is left out if it would
// repeat an earlier one.
fn SpokenWords.prompts(take self, min_difference: Difference) -> List<Prompt> {
  unlisted = @unlisted.map(word => word.spelling)

  // 1. Just the listed words. Another may not be meant, so it mustn't be what rules a picture out.
  var prompts: List<Prompt> = [Prompt { words: @listed, min_difference }]

  // 2. With all of the unlisted words, since they may be meant.
  if @unlisted.size > 0 {
    prompts.push(Prompt { words: @listed + @unlisted, unlisted, min_difference })
  }

  // 3. With just some of them, since one may be meant and another not.
  if @unlisted.size > 1 {
    prompts.push(Prompt { words: @listed, doubtful: @unlisted, unlisted, min_difference })
  }

  // 4. With the words between listed ones too, though those aren't reported as unlisted.
  if @between.size > 0 {
    prompts.push(Prompt { words: @listed + @unlisted + @between, unlisted, min_difference })
  }

  // 5. With any longer words in place of their listed pieces, since a whole may mean more.
  if @widened != @listed {
    doubtful = @listed.filter(word => not @widened.has(word)) + @unlisted + @between
    prompts.push(Prompt { words: take @widened, doubtful, unlisted, min_difference })
  }

  prompts
}

// Gives a prompt for each way that the text may be heard. Returns none if a listed word hasn't been
// recorded, or there are too many words in all.
pub fn prompts_for(state: State, language: Str, text: Str, words: [Spelling]) -> List<Prompt>? {
  claim (result is none)
    == ((any word in words { recorded(state, language, word) is none })
      or words.size + speech.unlisted_words(state, language, text, words).size > max_words)

  claim if result is some(prompts) {
    prompts.size >= 1
      and listed_words(state, language, words) == some(prompts[0].words)
      and prompts[0].doubtful.is_empty()
      and (any prompt in prompts { hears_everything(state, language, text, words, prompt.words) })
      and every prompt in prompts { prompt.min_difference == state.min_difference }
  }

  claim if result is some(prompts)
      and speech.unlisted_words(state, language, text, words).size > 1 {
    any prompt in prompts {
      prompt.words == prompts[0].words
        and hears_everything(state, language, text, words, prompt.words + prompt.doubtful)
    }
  }

  claim if result is some(prompts) {
    any prompt in prompts {
      pieces.hears_wholes(state, language, text, words, prompt.words)
    }
  }

  listed = try listed_words(state, language, words)
  unlisted = speech.unlisted_words(state, language, text, words)
  if words.size + unlisted.size > max_words { return none }

  between = pieces.words_between(state, language, text, words).filter(key => not unlisted.has(key))
  spoken = SpokenWords {
    listed,
    unlisted: found_words(state, language, unlisted),
    between: found_words(state, language, between),
    widened: pieces.widened(state, language, text, words, unlisted + between),
  }

  prove hears_everything(state, language, text, words, spoken.listed + spoken.unlisted)
  spoken.prompts(state.min_difference)
}

// `heard` has the listed words, then each other unmarked word in the text, and no more.
spec fn hears_everything(
  state: State,
  language: Str,
  text: Str,
  words: [Spelling],
  heard: [HeardWord],
) -> Bool {
  heard.size >= words.size
    and (every at, spelling in words { recorded(state, language, spelling) == some(heard[at]) })
    and (every key: Text {
      if lexicon.look_up(state, language, key, is_listed: false) is some(word)
          and speech.is_unlisted(language, text, words, key) {
        heard.has(word)
      }
    })
    and every word in heard[words.size..] {
      any key: Text {
        lexicon.look_up(state, language, key, is_listed: false) == some(word)
          and speech.is_unlisted(language, text, words, key)
      }
    }
}

// Returns none if one of the words hasn't been recorded.
fn listed_words(state: State, language: Str, spellings: [Spelling]) -> List<HeardWord>? {
  claim (result is none)
    == any spelling in spellings { recorded(state, language, spelling) is none }
  claim if result is some(words) {
    words.size == spellings.size
      and every at, word in words { recorded(state, language, spellings[at]) == some(word) }
  }

  var words = List<HeardWord>()
  for spelling in spellings { words.push(try recorded(state, language, spelling)) }
  words
}

pub fn recorded(state: State, language: Str, spelling: Str) -> HeardWord? {
  lexicon.look_up(state, language, writing.search_key(language, spelling), is_listed: true)
}

fn found_words(state: State, language: Str, keys: [Text]) -> List<HeardWord> {
  claim result.size == keys.size
  claim every at, word in result {
    lexicon.look_up(state, language, keys[at], is_listed: false) == some(word)
  }

  keys.map(key => {
    lexicon.look_up(state, language, key, is_listed: false) else panic("it was just found")
  })
}
