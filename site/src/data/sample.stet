// Makes up the sample households. Everyone gets an answer to every question, though they only give
// those that the skip conditions lead them to.
import random { Rng }
import ../rules/survey { Person }
import ./bank_file { BankFile }

pub const household_count = 100

table Shape           | odds: F64 {
  alone               | 27.0
  couple              | 28.0
  couple_with_kids    | 26.0
  lone_parent         | 8.0
  grown_child_at_home | 6.0
  sharers             | 5.0
}

// `youngest_child` is the age of their youngest child under 16.
data Member { age: Int, has_partner: Bool = false, youngest_child: Int? = none }

const names = """
  Ada Aisha Alma Amir Ana Arlo Asha Ben Bruno Cara Chen Dara Dev Edith Eli Elsa Emeka Eva Farah Finn
  Gita Hana Hugo Ida Imran Ines Ivan Jade Jonas Juno Kai Kofi Lars Leila Leo Lina Luca Mara Mateo Mei
  Mina Nadia Nico Noor Olga Omar Otto Pia Priya Rafa Rosa Ruth Sami Sana Theo Tomas Uma Vera Yara Zev
  """

// The same seed always gives the same people. The first in each household is its householder.
pub fn draw(file: BankFile, seed: Int) -> List<Person> {
  var rng = random.new(seed), people = List<Person>()
  for home in 0..household_count {
    members = draw_members(edit rng)
    called = rng.sample(names.words().list(), members.size)
    for i, member in members {
      answers = draw_answers(edit rng, file, member, is_householder: i == 0)
      people.push(Person { name: called[i], home, answers })
    }
  }

  people
}

fn draw_members(edit rng: Rng) -> List<Member> {
  match Shape.all[pick(edit rng, Shape.all.map(shape => shape.odds))] {
    :alone => [Member { age: rng.between(22, 90) }]
    :couple => draw_couple(edit rng, rng.between(24, 84))
    :couple_with_kids => with_children(edit rng, draw_couple(edit rng, rng.between(28, 50)))
    :lone_parent => with_children(edit rng, [Member { age: rng.between(24, 48) }])
    :grown_child_at_home =>
      draw_couple(edit rng, rng.between(48, 62)) + [Member { age: rng.between(16, 25) }]
    :sharers => List.filled_by(3, _ => Member { age: rng.between(19, 30) })
  }
}

fn draw_couple(edit rng: Rng, age: Int) -> List<Member> {
  [Member { age, has_partner: true }, Member { age: age + rng.between(-4, 4), has_partner: true }]
}

fn with_children(edit rng: Rng, parents: [Member]) -> List<Member> {
  oldest = min(parents[0].age - 22, 15)
  count = 1 + pick(edit rng, [4.0, 5.0, 2.0])
  ages = List.filled_by(count, _ => rng.between(max(oldest - 11, 0), oldest)).sorted().reversed()
  parents.map(parent => Member { ..parent, youngest_child: ages.last() })
    + ages.map(age => Member { age })
}

fn draw_answers(
  edit rng: Rng,
  file: BankFile,
  member: Member,
  is_householder: Bool = false,
) -> List<Size> {
  age = F64(member.age)
  file.bank.places().map(at => match file.bank.questions[at].code {
    "AGE" => Size(member.age)
    "HOLDER" => yes_if(is_householder)
    "PARTNER" => yes_if(member.has_partner)
    "PARENT" => yes_if(member.youngest_child is not none)
    "YOUNGEST" => Size(member.youngest_child else 0)
    "ACTIVITY" => pick(edit rng, activity_odds(member.age))
    "HEALTH" => pick(edit rng, [110.0 - age, 5.0 + age / 3.0, age / 6.0])
    "ILLNESS" => yes_if(rng.chance(0.06 + age / 160.0))
    "ONLINE" => yes_if(rng.chance(if member.age < 70 { 0.97 } else { 0.62 }))
    else => pick(edit rng, file.odds[at])
  })
}

// In the order of ACTIVITY's choices.
fn activity_odds(age: Int) -> List<F64> {
  match age {
    ..22 => [32.0, 1.0, 10.0, 56.0, 0.0, 1.0]
    22..60 => [70.0, 12.0, 6.0, 3.0, 0.0, 9.0]
    60..67 => [40.0, 12.0, 3.0, 0.0, 38.0, 7.0]
    else => [3.0, 3.0, 0.0, 0.0, 92.0, 2.0]
  }
}

// "Yes" is the first choice of each question that has it.
fn yes_if(is_so: Bool) -> Size {
  if is_so { 0 } else { 1 }
}

fn pick(edit rng: Rng, odds: [F64]) -> Size {
  Size(rng.weighted(odds) else panic("some answer has odds above zero"))
}
