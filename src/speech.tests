import ./meanings { Meaning, Word }
import ./state { word_key }
import ./writing { Spelling }

// `recorded` has the words of the language "xx".
fn unlisted(recorded: [Spelling], text: Str, listed: [Spelling]) -> List<Text> {
  var state = State {}
  for spelling in recorded {
    state.words.put(word_key("xx", spelling), Word { spelling, meanings: [Meaning {}] })
  }

  unlisted_words(state, "xx", text, listed)
}

test "a recorded word is found wherever it's spoken, and only once" {
  words: List<Spelling> = ["bigger", "red", "cup", "ball"]
  expect unlisted(words, "Find the bigger red cup", ["bigger", "cup"]) == ["red"]
  expect unlisted(words, "Red! The bigger RED cup", ["bigger"]) == ["red", "cup"]
  expect unlisted(words, "Find the bigger red cup", ["Bigger", "RED", "cup"]) == []
}

test "a word is found beside punctuation, and however its accents are typed" {
  expect unlisted(["ours", "où"], "Ou\u{300} est l'ours?", ["est"]) == ["où", "ours"]
  expect unlisted(["pequeña"], "¿PEQUEN\u{303}A-taza?", ["taza"]) == ["pequeña"]
}

test "hyphens and apostrophes are exact, and a space can't be left out" {
  words: List<Spelling> = ["dark blue", "sea-green", "l'ours"]
  expect unlisted(words, "dark-blue, darkblue, sea green, sea\u{2011}green, l’ours", []) == []
}

test "in an alphabet with capitals, only a whole word counts" {
  expect unlisted(["bus", "hat", "an"], "Busca that candle", ["candle"]) == []
  expect unlisted(["кот"], "Который из них?", ["них"]) == []
  expect unlisted(["кот"], "Где большой кот?", ["большой"]) == ["кот"]
}

test "an accent that has no character of its own doesn't split a word" {
  expect unlisted(["ко", "шка"], "Где ко\u{301}шка?", ["где"]) == []
  expect unlisted(["ọkọ", "ọkọ\u{300}"], "Wá ọkọ\u{300}", ["wá"]) == ["ọkọ\u{300}"]
}

type Base = latin | cyrillic | greek
type Accent = plain | acute | grave_and_dot | tie
data Letter { base: Base, accent: Accent }
type Letters = List<Letter> where 1 <= it.size <= 5

fn Letter.written(self) -> Text {
  ["e", "о", "α"][Int(@base)] + ["", "\u{301}", "\u{323}\u{300}", "\u{361}"][Int(@accent)]
}

test "in an alphabet with capitals, no part of a word is heard, whatever its accents" (
  letters: Letters,
) {
  word = unicode.name_key(letters.map(letter => letter.written()).join(""))
  var parts = List<Spelling>()
  for start in 0..word.size {
    for end in start + 1..=word.size {
      if word.is_boundary(start) and word.is_boundary(end) { parts.push(word[start..end]) }
    }
  }

  expect unlisted(parts, "Find {word}!", ["find"]) == [word]
}

test "in other scripts, any part of the text counts" {
  expect unlisted(["あかい", "コップ"], "あかいコップはどれ?", ["コップ"]) == ["あかい"]
  expect unlisted(["红", "红色"], "找红色的杯子", ["杯子"]) == ["红", "红色"]
  expect unlisted(["컵"], "빨간 컵을 찾아요", ["빨간"]) == ["컵"]
  expect unlisted(["t"], "あかいTシャツ", ["あかい"]) == ["t"]
}

test "a piece of a listed word doesn't count, unless it's spoken outside it too" {
  words: List<Spelling> = ["teddy bear", "bear", "おおきい", "き"]
  expect unlisted(words, "Find the teddy bear", ["teddy bear"]) == []
  expect unlisted(words, "Find the teddy bear, not the bear", ["teddy bear"]) == ["bear"]
  expect unlisted(words, "おおきいの", ["おおきい"]) == []
  expect unlisted(words, "おおきいき", ["おおきい"]) == ["き"]
}

test "listing a piece of a word doesn't hide the whole" {
  expect unlisted(["big", "bigger"], "Find the bigger one", ["big"]) == ["bigger"]
  expect unlisted(["light blue", "blue"], "The light blue one", ["blue"]) == ["light blue"]
}

// Each of these is a language, its small letters, and their capitals.
const alphabets: List<(Text, Text, Text)> = [
  ("tr", "abcçdefgğhıijklmnoöprsştuüvyz", "ABCÇDEFGĞHIİJKLMNOÖPRSŞTUÜVYZ"),
  ("tr-cy", "ıi", "Iİ"),
  ("az", "əxıiq", "ƏXIİQ"),
  ("de", "aäiöüß", "AÄIÖÜẞ"),
  ("el", "άιϊσςω", "ΆΙΪΣΣΩ"),
  ("uk", "ґєиіїй", "ҐЄИІЇЙ"),
]

test "a recorded word is heard in capitals, by each language's own rules" {
  (language, small, capitals) = each(alphabets)
  for at, letter in small.char_list() {
    var state = State {}
    key = unicode.name_key("{letter}{letter}")
    state.words.put(word_key(language, key), Word { spelling: key, meanings: [Meaning {}] })

    capital = capitals.char_list()[at]
    for text in ["{capital}{letter}?", "{capital}{capital}!", unicode.nfd("{capital}{letter}")] {
      expect unlisted_words(state, language, text, []) == [key]
    }
  }
}

test "another language's words aren't heard" {
  var state = State {}
  for language in ["e", "en-gb", "es"] {
    state.words.put(word_key(language, "red"), Word { spelling: "red", meanings: [Meaning {}] })
  }

  expect unlisted_words(state, "en", "Find the red cup", ["cup"]) == []
}
