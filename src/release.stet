// A pack as it was released in one language.
import server/store
import ./media { Media }
import ./names { Id }
import ./positions { are_balanced }
import ./state { Spellings }
import ./writing { Line }

// This has the spellings of its words and the ids of its pictures, but not their meanings or tags.
// Those are looked up each time, so that a correction reaches the packs that are already out.
pub data ReleasedRound {
  id: Id,
  request: Line? = none,  // Older releases didn't keep it.
  text: Line,
  words: Spellings,
  recording: Media,
  pictures: List<Id>,
  answer: Size,
} where answer < pictures.size

pub type Release {
  pub readonly id: Text,
  pub readonly released_at: Moment,
  pub readonly title: Line,
  pub readonly width: Size,  // the number of pictures in each round
  pub readonly rounds: List<ReleasedRound>,
}
  claim every round in @rounds { round.pictures.size == @width }
  claim are_balanced(@rounds.map(round => round.answer), @width)

pub Release is store.Row
pub Release is Equal

pub fn Release.new(
  id: Str,
  released_at: Moment,
  title: Line,
  width: Size,
  take rounds: List<ReleasedRound>,
) -> Release {
  proved require every round in rounds { round.pictures.size == width }
  proved require are_balanced(rounds.map(round => round.answer), width)
  claim result.id == id and result.title == title and result.rounds == old rounds
  claim result.released_at == released_at and result.width == width

  Release { id, released_at, title, width, rounds }
}
