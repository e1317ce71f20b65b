// Turns the percentages that a designer expects into an answer for each person in the sample.
import random

pub type Percent = Int where 0 <= it <= 100

spec fn is_rounded_up(percent: Int, people: Int, count: Int) -> Bool {
  count == percent * people / 100 + 1
}

// Returns how many people give each answer.
fn counts(percents: [Percent], people: Size) -> List<Int> {
  require percents.sum(it => Int(it)) == 100
  claim result.size == percents.size and result.sum() == people
  claim every i, count in result {
    count == percents[i] * people / 100 or is_rounded_up(percents[i], people, count)
  }

  // Those left over go to the largest remainders, and to the earlier choice on a tie.
  claim every i, count in result {
    every j, other in result {
      if is_rounded_up(percents[i], people, count)
          and not is_rounded_up(percents[j], people, other) {
        percents[i] * people % 100 > percents[j] * people % 100
          or (percents[i] * people % 100 == percents[j] * people % 100 and i < j)
      }
    }
  }

  // No count is a whole person off, so nobody gives an answer that's expected of no one.
  claim every i, count in result { -100 < count * 100 - percents[i] * people < 100 }

  var given = percents.map(percent => Int(percent) * people / 100)
  var remainders = percents.map(percent => Int(percent) * people % 100)
  for _ in given.sum()..people {
    largest = remainders.max() else panic("there's a choice")
    choice = remainders.find(largest) else panic("it's among them")
    given[choice] += 1
    remainders[choice] -= 100
  }

  given
}

// Returns each person's answer. Each seed scatters them differently, and always in the same way.
pub fn scatter(percents: [Percent], people: Size, seed: Int) -> List<Size> {
  require percents.sum(it => Int(it)) == 100
  claim result.size == people and every answer in result { answer < percents.size }
  claim every choice, count in counts(percents, people) { result.count_of(choice) == count }

  var answers = List<Size>()
  for choice, count in counts(percents, people) { answers.grow_by(count, choice) }

  var rng = random.new(seed)
  rng.shuffle(edit answers)
  answers
}
