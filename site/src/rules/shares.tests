expect counts([30, 70], 240) == [72, 168]
expect counts([33, 33, 34], 240) == [79, 79, 82]
expect counts([1, 1, 98], 240) == [3, 2, 235]
expect counts([100, 0, 0], 240) == [240, 0, 0]

// The shares are 2.4, 4.8, 2.4, 4.8 and 225.6, which leaves three people over.
expect counts([1, 2, 1, 2, 94], 240) == [2, 5, 2, 5, 226]

test "the answers are spread along the street, in the numbers that were shared out" {
  answers = scatter([33, 33, 34], 240, each(1..=5))
  expect [0, 1, 2].map(choice => answers.count(it => it == choice)) == [79, 79, 82]
  for terrace in answers.chunks(80) { expect 13 <= terrace.count(it => it == 0) <= 40 }
}

test "Yes to one question says nothing about another" {
  columns = List.filled_by(150, seed => scatter([50, 50], 240, seed))
  people = List.filled_by(240, person => person)
  for later, one in columns {
    for other in columns[..later] {
      expect 40 <= people.count(person => one[person] == 0 and other[person] == 0) <= 80
    }
  }
}

// Only the seed is saved, so a new version of the page has to scatter it as this one does.
expect scatter([50, 50], 240, 1)[..12] == [0, 0, 1, 1, 1, 1, 1, 1, 1, 1, 1, 0]
