// Turns the percentages that a designer expects into an answer for each person in the sample.
import random

pub type Percent = Int where 0 <= it <= 100

spec fn is_rounded_up(percent: Int, people: Int, count: Int) -> Bool {
  count == percent * people / 100 + 1
}

// Returns how many people give each answer.
fn counts(percents: [Percent], people: Size) -> List<Int> {
  require percents.sum(it => Int(it)) == 100
  claim result.size == percents.size and result.sum() == people
  claim every i, count in result {
    count == percents[i] * people / 100 or is_rounded_up(percents[i], people, count)
  }

  // Those left over go to the largest remainders, and to the earlier choice on a tie.
  claim every i, count in result {
    every j, other in result {
      if is_rounded_up(percents[i], people, count)
          and not is_rounded_up(percents[j], people, other) {
        percents[i] * people % 100 > percents[j] * people % 100
          or (percents[i] * people % 100 == percents[j] * people % 100 and i < j)
      }
    }
  }

  // No count is a whole person off, so nobody gives an answer that's expected of no one.
  claim every i, count in result { -100 < count * 100 - percents[i] * people < 100 }

  var given = percents.map(percent => Int(percent) * people / 100)
  var remainders = percents.map(percent => Int(percent) * people % 100)
  proof parts_add_up(percents, people)
  for total in given.sum()..people {
    invariant given.size == percents.size and remainders.size == percents.size
    invariant given.sum() == total and remainders.sum() == 100 * (people - total)
    invariant every i, left in remainders {
      given[i] * 100 + left == percents[i] * people and -100 < left < 100
    }

    invariant every i, left in remainders {
      every j, other in remainders {
        if left < 0 <= other { left + 100 > other or (left + 100 == other and i < j) }
      }
    }

    largest = remainders.max() else panic("there's a choice")
    choice = remainders.find(largest) else panic("it's among them")
    given[choice] += 1
    remainders[choice] -= 100
  }

  given
}

proof fn parts_add_up(percents: [Percent], people: Size) {
  claim 100 * percents.map(percent => Int(percent) * people / 100).sum()
      + percents.map(percent => Int(percent) * people % 100).sum()
    == percents.sum(it => Int(it)) * people

  if not percents.is_empty() { parts_add_up(percents[..percents.size - 1], people) }
}

// Returns each person's answer. Each seed scatters them differently, and always in the same way.
pub fn scatter(percents: [Percent], people: Size, seed: Int) -> List<Size> {
  require percents.sum(it => Int(it)) == 100
  claim result.size == people and every answer in result { answer < percents.size }
  claim every choice, count in counts(percents, people) { result.count_of(choice) == count }

  wanted = counts(percents, people)
  var answers = List<Size>()
  for choice, count in wanted {
    invariant answers.size == wanted[..choice].sum() and every it in answers { it < choice }
    invariant every earlier in 0..choice { answers.count_of(earlier) == wanted[earlier] }

    answers.grow_by(count, choice)
  }

  var rng = random.new(seed)
  rng.shuffle(edit answers)
  answers
}
