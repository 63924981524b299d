// What a round with one answer promises a toddler, in terms that don't use fairness.stet's helpers.
// If that definition were too lax, these wouldn't be proved.
import ./fairness { has_one_answer }
import ./meanings { Meaning, Prompt, Tags }

spec fn shows(picture: Tags, meaning: Meaning) -> Bool {
  (meaning.kind is none or any kind in picture.kinds { meaning.kind == some(kind) })
    and (meaning.color is none or any color in picture.colors { meaning.color == some(color) })
    and picture.size >= meaning.min_size
    and picture.size <= meaning.max_size
}

spec fn shows_all(picture: Tags, heard: [Meaning]) -> Bool {
  every meaning in heard { shows(picture, meaning) }
}

// `heard` has one meaning for each word, and then any meanings of the doubtful ones.
spec fn is_a_way_to_hear(prompt: Prompt, heard: [Meaning]) -> Bool {
  heard.size >= prompt.words.size
    and (every at, word in prompt.words { word.meanings.has(heard[at]) })
    and every at in prompt.words.size..heard.size {
      any word in prompt.doubtful { word.meanings.has(heard[at]) }
    }
}

// The child taps a picture that shows all that they heard. If they heard "bigger", no other such
// picture is visibly bigger, and likewise for "smaller".
spec fn is_reasonable(prompt: Prompt, pictures: [Tags], heard: [Meaning], tapped: Tags) -> Bool {
  shows_all(tapped, heard) and every meaning in heard {
    every other in pictures {
      if shows_all(other, heard) {
        (meaning.compare != :bigger or other.size - tapped.size < prompt.min_difference)
          and (meaning.compare != :smaller or tapped.size - other.size < prompt.min_difference)
      }
    }
  }
}

pub proof fn a_reasonable_tap_is_never_wrong(
  prompt: Prompt,
  pictures: [Tags],
  answer: Size,
  heard: [Meaning],
  tap: Size,
) {
  require has_one_answer(prompt, pictures, answer), tap < pictures.size
  require is_a_way_to_hear(prompt, heard), is_reasonable(prompt, pictures, heard, pictures[tap])
  claim tap == answer
}

pub proof fn a_lookalike_differs_by_the_minimum(
  prompt: Prompt,
  pictures: [Tags],
  answer: Size,
  other: Size,
) {
  require has_one_answer(prompt, pictures, answer), other < pictures.size, other != answer
  require pictures[other].kinds == pictures[answer].kinds
  require pictures[other].colors == pictures[answer].colors
  claim (pictures[other].size - pictures[answer].size).abs() >= prompt.min_difference
}

// If a word can only mean "bigger", the answer is bigger than something by the minimum, and than
// every other picture that the request could be about. Likewise for "smaller".
pub proof fn a_comparison_has_the_minimum_difference(
  prompt: Prompt,
  pictures: [Tags],
  answer: Size,
  word: Size,
  is_bigger: Bool,
  heard: [Meaning],
) {
  require has_one_answer(prompt, pictures, answer), word < prompt.words.size
  require every meaning in prompt.words[word].meanings {
    meaning.compare == some(if is_bigger { :bigger } else { :smaller })
  }

  require is_a_way_to_hear(prompt, heard)
  claim any other in pictures {
    margin(pictures[answer], other, is_bigger) >= prompt.min_difference
  }

  claim every at, other in pictures {
    if at != answer and shows_all(other, heard) {
      margin(pictures[answer], other, is_bigger) >= prompt.min_difference
    }
  }
}

spec fn margin(answer: Tags, other: Tags, is_bigger: Bool) -> Int {
  if is_bigger { answer.size - other.size } else { other.size - answer.size }
}
