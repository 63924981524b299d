// A listed word may be spoken as a piece of a longer one, as "blue" is in "blueish", and a child
// may hear either. So in its place there's one word with the meanings of both. That covers every
// combination of pieces and wholes at once, where judging them one by one would be too slow.
import ./meanings { HeardWord, Meaning, Whole }

// A word of a text, with its search key.
pub data Spoken { key: Text, word: HeardWord }

pub fn is_piece(piece: Str, whole: Str) -> Bool { piece != whole and whole.contains(piece) }

// Gives the word the meanings of all those that it's a piece of.
pub fn with_wholes(piece: Spoken, spoken: [Spoken]) -> HeardWord {
  claim every meaning: Meaning {
    result.meanings.has(meaning)
      == (piece.word.meanings.has(meaning) or any whole in spoken {
        is_piece(piece.key, whole.key) and whole.word.meanings.has(meaning)
      })
  }

  var heard = piece.word
  for whole in spoken {
    if not is_piece(piece.key, whole.key) { continue }
    heard.meanings += whole.word.meanings
    heard.wholes.push(Whole { spelling: whole.word.spelling, meanings: whole.word.meanings })
  }

  heard
}
