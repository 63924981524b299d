// Searches the approved collection for wrong pictures that leave a round with one answer. The
// search only suggests, and `works` decides.
import ./fairness
import ./fit
import ./meanings { Direction, Prompt, Tags }
import ./names { Id }

pub data Candidate { id: Id, tags: Tags }

// One of the round's wrong pictures as it was drafted. Its tags are none if it doesn't exist.
pub data Drafted { id: Id, tags: Tags? }

// The round's wrong pictures after some have been swapped, in the same order.
pub data Proposal { others: List<Candidate> }

// `prompts` has the ways of hearing the request in each language, and `collection` the pictures to
// choose from.
pub data Puzzle {
  prompts: List<Prompt>,
  answer: Candidate,
  others: List<Drafted>,
  collection: List<Candidate>,
}

// A slot is a place among the round's wrong pictures. A lineup gives each slot a picture, by its
// index in the collection, or leaves it open.
type Lineup = List<Size?>

// Indexes in the collection, with the best picture first.
type Ranking = List<Size>

const max_proposals = 3

// Returns the best proposals first, and none for a round that needs no change.
pub fn Puzzle.proposals(self) -> List<Proposal> {
  claim every proposal in result { @is_solved_by(proposal) }

  drafted: Lineup = @others.map(other => @collection.find_where(it => it.id == other.id))
  if @works(Proposal { others: @pictures_in(drafted) }) { return [] }

  proposals = @from_safe_pictures(drafted)
  if proposals.is_empty() and @prompts.any(prompt => compares_both_ways(prompt)) {
    return @around_one_picture(drafted)
  }

  proposals
}

// Chooses each picture by how it looks beside just the answer. That's quick, and it's all that
// matters unless a request compares both ways.
fn Puzzle.from_safe_pictures(self, drafted: Lineup) -> List<Proposal> {
  claim every proposal in result { @is_solved_by(proposal) }

  safe: Lineup =
    drafted.map(it => if it is some(index) and @is_safe(@collection[index]) { it } else { none })

  // The search fills the first open slot. Each later one needs no more spares than there are open
  // slots, so the rest of the collection isn't judged for it.
  open_count = safe.count(it => it is none)
  spares = List.filled_by(safe.size, slot => {
    is_later = safe[slot] is none and safe[..slot].any(it => it is none)
    if is_later { @best_safe_for(slot, open_count) } else { Ranking() }
  })

  @search(
    ways_to_make_room(safe),
    choices_for: (_, slot) => @ranked_for(slot),
    complete: (lineup, added) => {
      if @is_safe(added) { filled(lineup, spares, accepts: _ => true) } else { none }
    },
  )
}

// If no slot is open, what's missing is a picture to compare the answer with. Any may make way for
// it, starting with the last.
fn ways_to_make_room(lineup: Lineup) -> List<Lineup> {
  if lineup.any(it => it is none) { return [lineup] }
  List.filled_by(lineup.size, slot => with_slot(lineup, slot, none)).reversed()
}

// When a request compares both ways, two safe pictures may clash, and one that isn't safe may be
// ruled out by another. So this looks for drafted pictures that leave one answer with one new one,
// and then adds whatever keeps it so.
fn Puzzle.around_one_picture(self, drafted: Lineup) -> List<Proposal> {
  claim every proposal in result { @is_solved_by(proposal) }

  others = @pictures_in(drafted)
  is_usable = @collection.map(candidate => @is_safe_among(candidate, others))
  is_rival = @collection.map(it => @prompts.any(prompt => is_described(prompt, it)))
  usable = List.filled_by(drafted.size, slot => @ranked_for(slot).filter(index => is_usable[index]))

  @search(
    ways_to_keep(drafted),
    choices_for: (kept, slot) => {
      // A picture that no request describes can't be what the others are missing.
      needs_rival = not @leaves_one_answer(kept)
      usable[slot].filter(index => is_rival[index] or not needs_rival)
    },
    complete: (lineup, _) => {
      if not @leaves_one_answer(lineup) { return none }
      filled(lineup, usable, accepts: fuller => @leaves_one_answer(fuller))
    },
  )
}

// Every choice of the pictures, in their slots. Those that keep more come first, and then those
// that keep earlier ones.
fn ways_to_keep(drafted: Lineup) -> List<Lineup> {
  var ways: List<Lineup> = [[]]
  for picture in drafted {
    choices: List<Size?> = if picture is none { [none] } else { [picture, none] }
    ways = ways.flat_map(way => choices.map(choice => way + [choice]))
  }

  ways.sorted_by(way => way.count(it => it is none))
}

// Returns the proposals of the first of `starts` that has any. Each of a start's choices is tried
// in its first open slot. `complete` is given that lineup and the picture that was added, and fills
// the other slots or turns it down.
fn Puzzle.search(
  self,
  starts: [Lineup],
  choices_for: fn(Lineup, Size) -> Ranking,
  complete: fn(Lineup, Candidate) -> Lineup?,
) -> List<Proposal> {
  claim every proposal in result { @is_solved_by(proposal) }

  var proposals = List<Proposal>()
  for start in starts {
    slot = start.find_where(it => it is none) else continue
    for index in choices_for(start, slot) {
      lineup = complete(with_slot(start, slot, index), @collection[index]) else continue
      proposal = Proposal { others: @pictures_in(lineup) }
      if is_repeat(proposals, proposal) or not @works(proposal) { continue }
      proposals.push(proposal)
      if proposals.size == max_proposals { return proposals }
    }

    if not proposals.is_empty() { break }
  }

  proposals
}

// Gives each open slot the first picture in its ranking that isn't used yet, and is accepted there.
fn filled(take lineup: Lineup, rankings: [Ranking], accepts: fn(Lineup) -> Bool) -> Lineup? {
  for slot, ranking in rankings {
    if lineup[slot] is not none { continue }
    lineup[slot] = try ranking.first_where(index => {
      not lineup.has(some(index)) and accepts(with_slot(lineup, slot, index))
    })
  }

  lineup
}

fn with_slot(lineup: Lineup, slot: Size, picture: Size?) -> Lineup {
  var changed = copy lineup
  changed[slot] = picture
  changed
}

fn Puzzle.pictures_in(self, lineup: Lineup) -> List<Candidate> {
  lineup.filter_map(it => it).map(index => @collection[index])
}

fn is_repeat(proposals: [Proposal], proposal: Proposal) -> Bool {
  proposals.any(earlier => earlier.others.all(other => proposal.others.has(other)))
}

fn compares_both_ways(prompt: Prompt) -> Bool {
  Direction.all.all(way => {
    prompt.words.any(word => word.meanings.any(meaning => meaning.compare == some(way)))
  })
}

pub spec fn Puzzle.is_solved_by(self, proposal: Proposal) -> Bool {
  proposal.others.size == @others.size
    and proposal.others.all_distinct(other => other.id)
    and (every other in proposal.others { other.id != @answer.id and @collection.has(other) })
    and every prompt in @prompts {
      fairness.has_one_answer(prompt, [@answer.tags] + proposal.others.map(other => other.tags), 0)
    }
}

fn Puzzle.works(self, proposal: Proposal) -> Bool {
  claim result == @is_solved_by(proposal)

  proposal.others.size == @others.size
    and @has_one_answer(proposal.others)
    and names.are_distinct(proposal.others.map(other => other.id))
    and proposal.others.all(other => other.id != @answer.id and @collection.has(other))
}

fn Puzzle.has_one_answer(self, others: [Candidate]) -> Bool {
  var pictures: List<Tags> = [@answer.tags]
  pictures += others.map(other => other.tags)
  @prompts.all(prompt => fit.flaws(prompt, pictures, 0).is_empty())
}

// Open slots are left out.
fn Puzzle.leaves_one_answer(self, lineup: Lineup) -> Bool { @has_one_answer(@pictures_in(lineup)) }

// Beside just the answer, the picture is plainly wrong, and doesn't keep the answer from being
// right.
fn Puzzle.is_safe(self, candidate: Candidate) -> Bool {
  @does_no_harm(candidate, is_ruled_out: _ => false)
}

// It's safe, or would be if it didn't fit, and one of `others` keeps it from fitting.
fn Puzzle.is_safe_among(self, candidate: Candidate, others: [Candidate]) -> Bool {
  @does_no_harm(candidate, is_ruled_out: prompt => {
    if others.is_empty() { return false }
    pictures = [@answer.tags, candidate.tags] + others.map(other => other.tags)
    not fit.flaws(prompt, pictures, 0).has(:also_fits(1))
  })
}

// Judges the picture beside the answer, in every language. If it fits too, `is_ruled_out` decides.
fn Puzzle.does_no_harm(self, candidate: Candidate, is_ruled_out: fn(Prompt) -> Bool) -> Bool {
  pair: List<Tags> = [@answer.tags, candidate.tags]
  candidate.id != @answer.id and @prompts.all(prompt => {
    fit.flaws(prompt, pair, 0).all(flaw => match flaw {
      :too_close(_) => false
      :also_fits(_) => is_ruled_out(prompt)

      // Another picture may give the answer something to be compared with.
      :answer_does_not_fit | :no_clear_comparison => not is_described(prompt, candidate)
    })
  })
}

fn is_described(prompt: Prompt, candidate: Candidate) -> Bool {
  fit.is_described(prompt, candidate.tags, candidate.tags.size)
}

// The pictures that aren't in the round, starting with those most like the one in this slot, so
// that the round still teaches what its author meant it to.
fn Puzzle.ranked_for(self, slot: Size) -> Ranking {
  model = @others[slot].tags else @answer.tags
  var ranked = Ranking()
  for index, candidate in @collection {
    if not @others.any(other => other.id == candidate.id) { ranked.push(index) }
  }

  ranked.sort_by_int(index => distance(@collection[index].tags, model))
  ranked
}

// Kind counts for more than color, and color for more than any difference in size.
fn distance(picture: Tags, model: Tags) -> Int {
  is_same_kind = picture.kinds.any(kind => model.kinds.has(kind))
  is_same_color = picture.colors.any(color => model.colors.has(color))
  200 * Int(not is_same_kind) + 100 * Int(not is_same_color) + (picture.size - model.size).abs()
}

fn Puzzle.best_safe_for(self, slot: Size, count: Size) -> Ranking {
  var best = Ranking()
  for index in @ranked_for(slot) {
    if best.size == count { break }
    if @is_safe(@collection[index]) { best.push(index) }
  }

  best
}
