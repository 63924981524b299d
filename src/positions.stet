// Chooses where each round's answer goes.
import random

pub spec fn are_balanced(answers: [Size], width: Int) -> Bool {
  every a in 0..width {
    every b in 0..width {
      answers.count(at => at == a) <= answers.count(at => at == b) + 1
    }
  }
}

// Each answer goes in one of the positions that have been used least, chosen at random. So they
// don't go around in a fixed order, and a child who stops early has still seen a balanced pack.
pub fn deal(rounds: Size, width: Size, edit rng: random.Rng) -> List<Size> {
  require width >= 1
  claim result.size == rounds and every at in result { at < width }
  claim are_balanced(result, width)

  var answers = List<Size>(), uses = List.filled(width, 0)
  for _ in 0..rounds {
    invariant every a in 0..width { uses[a] == answers.count(at => at == a) }
    invariant every a in 0..width {
      every b in 0..width { uses[a] <= uses[b] + 1 }
    }

    fewest = uses.min() else panic("there's at least one position")
    choices = List.filled_by(width, at => Size(at)).filter(at => uses[at] == fewest)
    chosen = choices[rng.below(choices.size)]
    answers.push(chosen)
    uses[chosen] += 1
  }

  answers
}
