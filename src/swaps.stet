// Searches the approved collection for wrong pictures that leave a round with one answer. The
// search only suggests, and `works` decides.
import ./fairness
import ./fit
import ./meanings { Prompt, Tags }
import ./names { Id }

pub data Candidate { id: Id, tags: Tags }

// One of the round's wrong pictures as it was drafted. Its tags are none if it doesn't exist.
pub data Drafted { id: Id, tags: Tags? }

// The round's wrong pictures after some have been swapped, in the same order.
pub data Proposal { others: List<Candidate> }

// `prompts` has the ways of hearing the request in each language, and `collection` the pictures to
// choose from.
pub data Puzzle {
  prompts: List<Prompt>,
  answer: Candidate,
  others: List<Drafted>,
  collection: List<Candidate>,
}

const max_proposals = 3

// Returns the best proposals first, and none for a round that needs no change.
pub fn Puzzle.proposals(self) -> List<Proposal> {
  claim every proposal in result { @is_solved_by(proposal) }

  var proposals = List<Proposal>()
  kept = @others.map(drafted => @collection.first_where(it => it.id == drafted.id and @is_safe(it)))
  if @works(Proposal { others: kept.filter_map(it => it) }) { return proposals }

  // With no picture to throw out, what's missing is one to compare the answer with. Any may make
  // way.
  open = List.filled_by(kept.size, slot => slot).filter(slot => kept[slot] is none)
  slots = if open.is_empty() {
    List.filled_by(kept.size, slot => slot).reversed()
  } else {
    [open[0]]
  }

  spares = List.filled_by(kept.size, slot => match kept[slot] {
    some(picture) => [picture]
    none => @best_for(slot, open.size)
  })

  for slot in slots {
    for index in @ranked_for(slot) {
      candidate = @collection[index]
      if not @is_safe(candidate) { continue }
      proposal = fill(spares, slot, candidate) else continue
      is_repeat = proposals.any(earlier => earlier.others.all(other => proposal.others.has(other)))
      if is_repeat or not @works(proposal) { continue }
      proposals.push(proposal)
      if proposals.size == max_proposals { return proposals }
    }

    if not proposals.is_empty() { break }
  }

  proposals
}

pub spec fn Puzzle.is_solved_by(self, proposal: Proposal) -> Bool {
  proposal.others.size == @others.size
    and proposal.others.all_distinct(other => other.id)
    and (every other in proposal.others { other.id != @answer.id and @collection.has(other) })
    and every prompt in @prompts {
      fairness.has_one_answer(prompt, [@answer.tags] + proposal.others.map(other => other.tags), 0)
    }
}

fn Puzzle.works(self, proposal: Proposal) -> Bool {
  claim result == @is_solved_by(proposal)

  var pictures: List<Tags> = [@answer.tags]
  pictures += proposal.others.map(other => other.tags)
  proposal.others.size == @others.size
    and @prompts.all(prompt => fit.flaws(prompt, pictures, 0).is_empty())
    and names.are_distinct(proposal.others.map(other => other.id))
    and proposal.others.all(other => other.id != @answer.id and @collection.has(other))
}

// Whether the picture is plainly wrong beside the answer, in every language.
fn Puzzle.is_safe(self, candidate: Candidate) -> Bool {
  pair: List<Tags> = [@answer.tags, candidate.tags]
  candidate.id != @answer.id and @prompts.all(prompt => {
    not fit.flaws(prompt, pair, 0).any(flaw => flaw is :also_fits(_) | :too_close(_))
  })
}

// The indexes of the pictures that aren't in the round, starting with those most like the one in
// this slot, so that the round still teaches what its author meant it to.
fn Puzzle.ranked_for(self, slot: Size) -> List<Size> {
  model = @others[slot].tags else @answer.tags
  var ranked = List<Size>()
  for index, candidate in @collection {
    if not @others.any(other => other.id == candidate.id) { ranked.push(index) }
  }

  ranked.sort_by_int(index => distance(@collection[index].tags, model))
  ranked
}

// Kind counts for more than color, and color for more than any difference in size.
fn distance(picture: Tags, model: Tags) -> Int {
  is_same_kind = picture.kinds.any(kind => model.kinds.has(kind))
  is_same_color = picture.colors.any(color => model.colors.has(color))
  200 * Int(not is_same_kind) + 100 * Int(not is_same_color) + (picture.size - model.size).abs()
}

fn Puzzle.best_for(self, slot: Size, count: Size) -> List<Candidate> {
  var best = List<Candidate>()
  for index in @ranked_for(slot) {
    if best.size == count { break }
    if @is_safe(@collection[index]) { best.push(@collection[index]) }
  }

  best
}

// Puts `chosen` in its slot, and gives each other slot the first of its spares that isn't used yet.
fn fill(spares: [List<Candidate>], chosen_slot: Size, chosen: Candidate) -> Proposal? {
  var others = List<Candidate>()
  for slot, choices in spares {
    if slot == chosen_slot {
      others.push(chosen)
    } else {
      others.push(try choices.first_where(it => it != chosen and not others.has(it)))
    }
  }

  Proposal { others }
}
