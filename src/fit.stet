// Finds what keeps a round from having exactly one answer. fairness.stet defines the terms.
import ./fairness
import ./meanings { Direction, Meaning, Prompt, Tags, HeardWord }

// The numbers are positions among the round's pictures.
pub type Flaw =
  | answer_does_not_fit
  | no_clear_comparison  // The answer has nothing to be compared with, or doesn't win by enough.
  | also_fits(Size)
  | too_close(Size)

pub fn flaws(prompt: Prompt, pictures: [Tags], answer: Size) -> List<Flaw> {
  require answer < pictures.size
  claim result.is_empty() == fairness.has_one_answer(prompt, pictures, answer)

  var found = List<Flaw>()
  if not fits(prompt, pictures, pictures[answer]) {
    found.push(:answer_does_not_fit)
  } else if not clearly_fits(prompt, pictures, pictures[answer])
      or not suits_each_doubtful(prompt, pictures, pictures[answer]) {
    found.push(:no_clear_comparison)
  }

  for at, picture in pictures {
    if at == answer { continue }
    if fits(prompt, pictures, picture) {
      found.push(:also_fits(at))
    } else if is_too_close(prompt, pictures[answer], picture) {
      found.push(:too_close(at))
    }
  }

  found
}

fn fits(prompt: Prompt, pictures: [Tags], picture: Tags) -> Bool {
  claim result == fairness.fits(prompt, pictures, picture)

  is_described(prompt, picture, picture.size)
    and suits_every_word(
      prompt,
      picture,
      is_bigger: not loses(prompt, pictures, picture, :bigger),
      is_smaller: not loses(prompt, pictures, picture, :smaller),
    )
}

fn clearly_fits(prompt: Prompt, pictures: [Tags], picture: Tags) -> Bool {
  claim result == fairness.clearly_fits(prompt, pictures, picture)

  suits_every_word(
    prompt,
    picture,
    is_bigger: wins(prompt, pictures, picture, :bigger),
    is_smaller: wins(prompt, pictures, picture, :smaller),
  )
}

fn suits_each_doubtful(prompt: Prompt, pictures: [Tags], picture: Tags) -> Bool {
  claim result == fairness.suits_each_doubtful(prompt, pictures, picture)

  prompt.doubtful.all(
    word => suits(
      word,
      picture,
      is_bigger: leads_if_heeded(prompt, word, pictures, picture, :bigger),
      is_smaller: leads_if_heeded(prompt, word, pictures, picture, :smaller),
    )
  )
}

fn is_too_close(prompt: Prompt, answer: Tags, picture: Tags) -> Bool {
  claim result == fairness.is_too_close(prompt, answer, picture)

  (picture.size - answer.size).abs() < prompt.min_difference
    and is_described(prompt, picture, answer.size)
}

fn suits_every_word(prompt: Prompt, picture: Tags, is_bigger: Bool, is_smaller: Bool) -> Bool {
  prompt.words.all(word => suits(word, picture, is_bigger, is_smaller))
}

fn suits(word: HeardWord, picture: Tags, is_bigger: Bool, is_smaller: Bool) -> Bool {
  word.meanings.any(meaning => {
    passes_comparison = match meaning.compare {
      none => true
      some(:bigger) => is_bigger
      some(:smaller) => is_smaller
    }

    passes_comparison and matches(meaning, picture, picture.size)
  })
}

fn loses(prompt: Prompt, pictures: [Tags], picture: Tags, direction: Direction) -> Bool {
  claim result == fairness.loses(prompt, pictures, picture, direction)

  pictures.any(other => {
    lead(other, picture, direction) >= prompt.min_difference
      and is_always_a_rival(prompt, other, picture)
  })
}

fn wins(prompt: Prompt, pictures: [Tags], picture: Tags, direction: Direction) -> Bool {
  claim result == fairness.wins(prompt, pictures, picture, direction)

  var has_rival = false
  for other in pictures {
    if other == picture or not is_described(prompt, other, other.size) { continue }
    if lead(picture, other, direction) < prompt.min_difference { return false }
    has_rival = true
  }

  has_rival
}

fn leads_if_heeded(
  prompt: Prompt,
  word: HeardWord,
  pictures: [Tags],
  picture: Tags,
  direction: Direction,
) -> Bool {
  claim result == fairness.leads_if_heeded(prompt, word, pictures, picture, direction)

  pictures.all(other => {
    other == picture
      or lead(picture, other, direction) >= prompt.min_difference
      or not word.meanings.any(meaning => matches(meaning, other, other.size))
      or not is_described(prompt, other, other.size)
  })
}

// How far `picture` is ahead of `other`, which is negative if it's behind.
fn lead(picture: Tags, other: Tags, direction: Direction) -> Int {
  match direction {
    :bigger => picture.size - other.size
    :smaller => other.size - picture.size
  }
}

fn is_always_a_rival(prompt: Prompt, other: Tags, picture: Tags) -> Bool {
  claim result == fairness.is_always_a_rival(prompt, other, picture)

  always_cover(prompt.words, other, picture) and always_cover(prompt.doubtful, other, picture)
}

fn always_cover(words: [HeardWord], other: Tags, picture: Tags) -> Bool {
  words.all(word => word.meanings.all(meaning => {
    not matches(meaning, picture, picture.size) or matches(meaning, other, other.size)
  }))
}

pub fn is_described(prompt: Prompt, picture: Tags, size: Int) -> Bool {
  claim result == fairness.is_described_at(prompt, picture, size)

  prompt.words.all(word => word.meanings.any(meaning => matches(meaning, picture, size)))
}

pub fn matches(meaning: Meaning, picture: Tags, size: Int) -> Bool {
  claim result == fairness.matches_at(meaning, picture, size)

  if meaning.kind is some(kind) and not picture.kinds.has(kind) { return false }
  if meaning.color is some(color) and not picture.colors.has(color) { return false }
  meaning.min_size <= size <= meaning.max_size
}
