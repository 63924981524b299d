// Searches the approved collection for wrong pictures that leave a round with one answer. The
// search only suggests, and `works` decides.
import ./fairness
import ./fit
import ./meanings { Direction, Prompt, Tags }
import ./names { Id }

pub data Candidate { id: Id, tags: Tags }

// One of the round's wrong pictures as it was drafted. Its tags are none if it doesn't exist.
pub data Drafted { id: Id, tags: Tags? }

// The round's wrong pictures after some have been swapped, in the same order.
pub data Proposal { others: List<Candidate> }

// `prompts` has the ways of hearing the request in each language, and `collection` the pictures to
// choose from.
pub data Puzzle {
  prompts: List<Prompt>,
  answer: Candidate,
  others: List<Drafted>,
  collection: List<Candidate>,
}

const max_proposals = 3

// Returns the best proposals first, and none for a round that needs no change.
pub fn Puzzle.proposals(self) -> List<Proposal> {
  claim every proposal in result { @is_solved_by(proposal) }

  drafted = @others.map(other => @collection.first_where(it => it.id == other.id))
  if @works(Proposal { others: shown(drafted) }) { return [] }

  proposals = @from_safe_pictures(drafted)
  if proposals.is_empty() and @prompts.any(prompt => compares_both_ways(prompt)) {
    return @around_one_picture(drafted)
  }

  proposals
}

// Chooses each picture by how it looks beside just the answer. That's quick, and it's all that
// matters unless a request compares both ways.
fn Puzzle.from_safe_pictures(self, drafted: [Candidate?]) -> List<Proposal> {
  claim every proposal in result { @is_solved_by(proposal) }

  var proposals = List<Proposal>()
  kept = drafted.map(slot => if slot is some(picture) and @is_safe(picture) { slot } else { none })

  // With no picture to throw out, what's missing is one to compare the answer with. Any may make
  // way.
  open = List.filled_by(kept.size, slot => slot).filter(slot => kept[slot] is none)
  slots = if open.is_empty() {
    List.filled_by(kept.size, slot => slot).reversed()
  } else {
    [open[0]]
  }

  spares = List.filled_by(kept.size, slot => match kept[slot] {
    some(picture) => [picture]
    none => @best_for(slot, open.size)
  })

  for slot in slots {
    for index in @ranked_for(slot) {
      candidate = @collection[index]
      if not @is_safe(candidate) { continue }
      proposal = fill(spares, slot, candidate) else continue
      if is_repeat(proposals, proposal) or not @works(proposal) { continue }
      proposals.push(proposal)
      if proposals.size == max_proposals { return proposals }
    }

    if not proposals.is_empty() { break }
  }

  proposals
}

// When a request compares both ways, two safe pictures may clash, and one that isn't safe may be
// ruled out by another. So this looks for drafted pictures that leave one answer with one new one,
// and then adds whatever keeps it so.
fn Puzzle.around_one_picture(self, drafted: [Candidate?]) -> List<Proposal> {
  claim every proposal in result { @is_solved_by(proposal) }

  beside = shown(drafted)
  is_usable = @collection.map(candidate => @is_safe(candidate, beside))
  is_rival = @collection.map(it => @prompts.any(prompt => is_described(prompt, it)))
  ranked = List.filled_by(drafted.size, slot => @ranked_for(slot).filter(index => is_usable[index]))

  var proposals = List<Proposal>()
  for kept in ways_to_keep(drafted) {
    slot = kept.find_where(it => it is none) else continue

    // A picture that no request describes can't be what the others are missing.
    needs_rival = not @has_one_answer(shown(kept))
    for index in ranked[slot] {
      if needs_rival and not is_rival[index] { continue }
      var chosen = copy kept
      chosen[slot] = @collection[index]
      if not @has_one_answer(shown(chosen)) { continue }
      proposal = @completed(chosen, ranked) else continue
      if is_repeat(proposals, proposal) or not @works(proposal) { continue }
      proposals.push(proposal)
      if proposals.size == max_proposals { return proposals }
    }

    if not proposals.is_empty() { break }
  }

  proposals
}

// Every choice of the pictures, in their slots. Those that keep more come first, and then those
// that keep earlier ones.
fn ways_to_keep(drafted: [Candidate?]) -> List<List<Candidate?>> {
  var ways: List<List<Candidate?>> = [[]]
  for picture in drafted {
    choices: List<Candidate?> = if picture is none { [none] } else { [picture, none] }
    ways = ways.flat_map(way => choices.map(choice => way + [choice]))
  }

  ways.sorted_by(way => way.count(it => it is none))
}

// Gives each empty slot the first picture in its ranking that still leaves one answer.
fn Puzzle.completed(self, take slots: List<Candidate?>, ranked: [List<Size>]) -> Proposal? {
  for slot, choices in ranked {
    if slots[slot] is not none { continue }
    others = shown(slots)
    index = try choices.first_where(it => {
      not others.has(@collection[it]) and @has_one_answer(copy others + [@collection[it]])
    })

    slots[slot] = @collection[index]
  }

  Proposal { others: shown(slots) }
}

fn shown(slots: [Candidate?]) -> List<Candidate> { slots.filter_map(it => it) }

fn is_repeat(proposals: [Proposal], proposal: Proposal) -> Bool {
  proposals.any(earlier => earlier.others.all(other => proposal.others.has(other)))
}

fn compares_both_ways(prompt: Prompt) -> Bool {
  Direction.all.all(way => {
    prompt.words.any(word => word.meanings.any(meaning => meaning.compare == some(way)))
  })
}

pub spec fn Puzzle.is_solved_by(self, proposal: Proposal) -> Bool {
  proposal.others.size == @others.size
    and proposal.others.all_distinct(other => other.id)
    and (every other in proposal.others { other.id != @answer.id and @collection.has(other) })
    and every prompt in @prompts {
      fairness.has_one_answer(prompt, [@answer.tags] + proposal.others.map(other => other.tags), 0)
    }
}

fn Puzzle.works(self, proposal: Proposal) -> Bool {
  claim result == @is_solved_by(proposal)

  proposal.others.size == @others.size
    and @has_one_answer(proposal.others)
    and names.are_distinct(proposal.others.map(other => other.id))
    and proposal.others.all(other => other.id != @answer.id and @collection.has(other))
}

fn Puzzle.has_one_answer(self, others: [Candidate]) -> Bool {
  var pictures: List<Tags> = [@answer.tags]
  pictures += others.map(other => other.tags)
  @prompts.all(prompt => fit.flaws(prompt, pictures, 0).is_empty())
}

// Whether in every language the picture is plainly wrong, and doesn't keep the answer from being
// right. It may be ruled out by the answer, or by one of those `beside` it.
fn Puzzle.is_safe(self, candidate: Candidate, beside: [Candidate] = []) -> Bool {
  pair: List<Tags> = [@answer.tags, candidate.tags]
  candidate.id != @answer.id and @prompts.all(prompt => {
    fit.flaws(prompt, pair, 0).all(flaw => match flaw {
      :too_close(_) => false
      :also_fits(_) => not beside.is_empty()
        and not fit.flaws(prompt, copy pair + beside.map(it => it.tags), 0).has(flaw)

      // Another picture may give the answer something to be compared with.
      :answer_does_not_fit | :no_clear_comparison => not is_described(prompt, candidate)
    })
  })
}

fn is_described(prompt: Prompt, candidate: Candidate) -> Bool {
  fit.is_described(prompt, candidate.tags, candidate.tags.size)
}

// The indexes of the pictures that aren't in the round, starting with those most like the one in
// this slot, so that the round still teaches what its author meant it to.
fn Puzzle.ranked_for(self, slot: Size) -> List<Size> {
  model = @others[slot].tags else @answer.tags
  var ranked = List<Size>()
  for index, candidate in @collection {
    if not @others.any(other => other.id == candidate.id) { ranked.push(index) }
  }

  ranked.sort_by_int(index => distance(@collection[index].tags, model))
  ranked
}

// Kind counts for more than color, and color for more than any difference in size.
fn distance(picture: Tags, model: Tags) -> Int {
  is_same_kind = picture.kinds.any(kind => model.kinds.has(kind))
  is_same_color = picture.colors.any(color => model.colors.has(color))
  200 * Int(not is_same_kind) + 100 * Int(not is_same_color) + (picture.size - model.size).abs()
}

fn Puzzle.best_for(self, slot: Size, count: Size) -> List<Candidate> {
  var best = List<Candidate>()
  for index in @ranked_for(slot) {
    if best.size == count { break }
    if @is_safe(@collection[index]) { best.push(@collection[index]) }
  }

  best
}

// Puts `chosen` in its slot, and gives each other slot the first of its spares that isn't used yet.
fn fill(spares: [List<Candidate>], chosen_slot: Size, chosen: Candidate) -> Proposal? {
  var others = List<Candidate>()
  for slot, choices in spares {
    if slot == chosen_slot {
      others.push(chosen)
    } else {
      others.push(try choices.first_where(it => it != chosen and not others.has(it)))
    }
  }

  Proposal { others }
}
