// What a picture shows, and what a word can mean.
import json { Json }
import ./names { Tag }

// The percentage of its card that a picture fills.
pub type PictureSize = Int where 1 <= it <= 100

// A difference between two sizes.
pub type Difference = Int where 1 <= it <= 99

// Everything that a toddler could see in a picture, so a striped mug has two colors, and may be a
// cup too.
pub data Tags is Json { kinds: Kinds, colors: Colors = [], size: PictureSize }

pub type Kinds = List<Tag> where 1 <= it.size <= 10, "must have 1 to 10 kinds"
pub type Colors = List<Tag> where it.size <= 10, "must have at most 10 colors"

pub type Direction = bigger | smaller

// One thing that a word can mean. All of its parts apply, so "tacita" can be a cup of up to
// size 40.
pub data Meaning is Json {
  kind: Tag? = none,
  color: Tag? = none,
  min_size: PictureSize = 1,
  max_size: PictureSize = 100,
  compare: Direction? = none,
} where min_size <= max_size, "min_size can't be more than max_size"

pub type Meanings = List<Meaning> where 1 <= it.size <= 100, "must have 1 to 100 meanings"

// `only_when_listed` marks an everyday word, such as "can", that's seldom said of a picture.
pub data Word { spelling: Text, meanings: List<Meaning>, only_when_listed: Bool = false }

// All that's recorded for one sound. If it's heard as a piece of longer words, `meanings` has
// theirs too, and `wholes` says where those came from.
pub data HeardWord { spelling: Text, meanings: List<Meaning>, wholes: List<Whole> = [] }

pub data Whole { spelling: Text, meanings: List<Meaning> }

// A request as a child hears it: the words that pick out a picture, and the smallest difference in
// size that the child can be expected to see. The child may also heed any of the `doubtful` words.
// Those never rule a picture out, but they can leave it fewer to be compared with, and the answer
// has to suit each of them.
pub data Prompt {
  words: List<HeardWord>,
  doubtful: List<HeardWord> = [],
  unlisted: List<Text> = [],  // the spellings of those words that a check reports as unlisted
  min_difference: Difference,
}
