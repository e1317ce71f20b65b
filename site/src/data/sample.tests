import ./library

fn answer(person: Person, code: Str) -> Size {
  person.answers[library.file.bank.find(code) else panic("{code} is in the bank")]
}

test "everyone gives answers that the bank offers" {
  seed = each(0..5)
  expect draw(library.file, seed).all(person => library.file.bank.offers(person.answers))
}

test "each household makes sense" {
  seed = each(0..5)
  people = draw(library.file, seed)
  for home in 0..household_count {
    members = people.filter(person => person.home == home)
    [householder] =
      members.filter(person => answer(person, "HOLDER") == 0) else panic("there's one")
    expect answer(householder, "AGE") >= 18
    expect members.count(person => answer(person, "PARTNER") == 0) is 0 | 2
    youngest = members.map(person => answer(person, "AGE")).min() else 0
    expect (answer(householder, "PARENT") == 0) == (youngest < 16)
    if youngest < 16 { expect answer(householder, "YOUNGEST") == youngest }
  }
}
