// A listed word may be spoken as a piece of a longer one, as "blue" is in "blueish", and a child
// may hear either. So in its place there's one word with the meanings of both. That covers every
// combination of pieces and wholes at once, where judging them one by one would be too slow.
import ./lexicon
import ./meanings { HeardWord, Meaning, Whole }
import ./state { State }

pub fn is_piece(piece: Str, whole: Str) -> Bool { piece != whole and whole.contains(piece) }

// Looks up a listed word, and gives it the meanings of those that it's a piece of. `listed` and
// `others` are the search keys of its text's words.
pub fn with_wholes(
  state: State,
  language: Str,
  piece: Str,
  listed: [Text],
  others: [Text],
) -> HeardWord {
  claim every meaning: Meaning {
    result.meanings.has(meaning)
      == (can_mean(state, language, piece, true, meaning)
        or (any key in listed {
          is_piece(piece, key) and can_mean(state, language, key, true, meaning)
        })
        or any key in others {
          is_piece(piece, key) and can_mean(state, language, key, false, meaning)
        })
  }

  word = lexicon.look_up(state, language, piece, is_listed: true) else panic("it's recorded")
  wholes = wholes_among(state, language, piece, listed, is_listed: true)
    + wholes_among(state, language, piece, others, is_listed: false)
  HeardWord {
    spelling: word.spelling,
    meanings: word.meanings + wholes.flat_map(whole => whole.meanings),
    wholes,
  }
}

pub spec fn can_mean(
  state: State,
  language: Str,
  key: Str,
  is_listed: Bool,
  meaning: Meaning,
) -> Bool {
  lexicon.look_up(state, language, key, is_listed) is some(word) and word.meanings.has(meaning)
}

fn wholes_among(
  state: State,
  language: Str,
  piece: Str,
  keys: [Text],
  is_listed: Bool,
) -> List<Whole> {
  claim every meaning: Meaning {
    (any whole in result { whole.meanings.has(meaning) }) == any key in keys {
      is_piece(piece, key) and can_mean(state, language, key, is_listed, meaning)
    }
  }

  keys.filter(key => is_piece(piece, key)).map(key => {
    word = lexicon.look_up(state, language, key, is_listed) else panic("it's recorded")
    Whole { spelling: word.spelling, meanings: word.meanings }
  })
}
