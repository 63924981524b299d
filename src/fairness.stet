// What it means for a round to have one answer. Nothing here runs: fit.stet is proved against it,
// and mustn't share code with it.
//
// Doubt always counts against the round. A wrong picture is ruled out only if it's wrong however
// the words are taken, and the answer has to be clearly right.
import ./meanings { Direction, Meaning, Prompt, Tags, HeardWord }

// The picture would have this meaning if it had this size, leaving aside any comparison.
pub spec fn matches_at(meaning: Meaning, picture: Tags, size: Int) -> Bool {
  (if meaning.kind is some(kind) { picture.kinds.has(kind) } else { true })
    and (if meaning.color is some(color) { picture.colors.has(color) } else { true })
    and meaning.min_size <= size <= meaning.max_size
}

pub spec fn matches(meaning: Meaning, picture: Tags) -> Bool {
  matches_at(meaning, picture, picture.size)
}

pub spec fn is_described_at(prompt: Prompt, picture: Tags, size: Int) -> Bool {
  every word in prompt.words {
    any meaning in word.meanings { matches_at(meaning, picture, size) }
  }
}

pub spec fn is_described(prompt: Prompt, picture: Tags) -> Bool {
  is_described_at(prompt, picture, picture.size)
}

pub spec fn beats(prompt: Prompt, winner: Tags, loser: Tags, direction: Direction) -> Bool {
  match direction {
    :bigger => winner.size >= loser.size + prompt.min_difference
    :smaller => winner.size + prompt.min_difference <= loser.size
  }
}

// Whichever way a child takes the words, if they describe `picture`, they describe `other`.
pub spec fn is_always_a_rival(prompt: Prompt, other: Tags, picture: Tags) -> Bool {
  (every word in prompt.words { always_covers(word, other, picture) })
    and every word in prompt.doubtful { always_covers(word, other, picture) }
}

spec fn always_covers(word: HeardWord, other: Tags, picture: Tags) -> Bool {
  every meaning in word.meanings {
    if matches(meaning, picture) { matches(meaning, other) }
  }
}

pub spec fn loses(prompt: Prompt, pictures: [Tags], picture: Tags, direction: Direction) -> Bool {
  any other in pictures {
    beats(prompt, other, picture, direction) and is_always_a_rival(prompt, other, picture)
  }
}

// There's something to compare the picture with, and it beats all that there is.
pub spec fn wins(prompt: Prompt, pictures: [Tags], picture: Tags, direction: Direction) -> Bool {
  (any other in pictures { is_described(prompt, other) and other != picture })
    and every other in pictures {
      if is_described(prompt, other) and other != picture {
        beats(prompt, picture, other, direction)
      }
    }
}

// A child could take the request to mean this picture.
pub spec fn fits(prompt: Prompt, pictures: [Tags], picture: Tags) -> Bool {
  every word in prompt.words {
    any meaning in word.meanings {
      matches(meaning, picture)
        and (if meaning.compare is some(way) {
          not loses(prompt, pictures, picture, way)
        } else {
          true
        })
    }
  }
}

pub spec fn clearly_fits(prompt: Prompt, pictures: [Tags], picture: Tags) -> Bool {
  every word in prompt.words {
    any meaning in word.meanings {
      matches(meaning, picture)
        and (if meaning.compare is some(way) { wins(prompt, pictures, picture, way) } else { true })
    }
  }
}

// A child who heeds one of the doubtful words would still take it to mean this picture.
pub spec fn suits_each_doubtful(prompt: Prompt, pictures: [Tags], picture: Tags) -> Bool {
  every word in prompt.doubtful {
    any meaning in word.meanings {
      matches(meaning, picture)
        and (if meaning.compare is some(way) {
          leads_if_heeded(prompt, word, pictures, picture, way)
        } else {
          true
        })
    }
  }
}

// The picture beats all the others that both the request and this word describe.
pub spec fn leads_if_heeded(
  prompt: Prompt,
  word: HeardWord,
  pictures: [Tags],
  picture: Tags,
  direction: Direction,
) -> Bool {
  every other in pictures {
    if is_described(prompt, other)
        and (any meaning in word.meanings { matches(meaning, other) })
        and other != picture {
      beats(prompt, picture, other, direction)
    }
  }
}

// Nothing but size could tell this picture from the answer, and the difference is too small.
pub spec fn is_too_close(prompt: Prompt, answer: Tags, picture: Tags) -> Bool {
  is_described_at(prompt, picture, answer.size)
    and -prompt.min_difference < picture.size - answer.size < prompt.min_difference
}

pub spec fn has_one_answer(prompt: Prompt, pictures: [Tags], answer: Int) -> Bool {
  0 <= answer < pictures.size
    and fits(prompt, pictures, pictures[answer])
    and clearly_fits(prompt, pictures, pictures[answer])
    and suits_each_doubtful(prompt, pictures, pictures[answer])
    and every at, picture in pictures {
      if at != answer {
        not fits(prompt, pictures, picture) and not is_too_close(prompt, pictures[answer], picture)
      }
    }
}

// Dealing the answer to another position doesn't change whether it's the only one.
pub proof fn position_does_not_matter(
  prompt: Prompt,
  drafted: [Tags],
  dealt: [Tags],
  answer: Size,
) {
  require has_one_answer(prompt, drafted, 0), answer < dealt.size
  require dealt[answer] == drafted[0], dealt.without(answer) == drafted[1..]
  claim has_one_answer(prompt, dealt, answer)

  order_does_not_matter(prompt, dealt, drafted, drafted[0])
}

proof fn order_does_not_matter(prompt: Prompt, these: [Tags], those: [Tags], picture: Tags) {
  require every each in these { those.has(each) }
  require every each in those { these.has(each) }
  claim fits(prompt, these, picture) == fits(prompt, those, picture)
  claim clearly_fits(prompt, these, picture) == clearly_fits(prompt, those, picture)
  claim suits_each_doubtful(prompt, these, picture) == suits_each_doubtful(prompt, those, picture)
}
