// Divides a crowd among the answers to a question. The crowd is everyone who fits what's been
// released in a call.
//
// Nothing here is told who the caller is, and that's the main idea of the program. Everyone in her
// crowd leads to the same previews, so the way that they're drawn can't give her away. cover.stet
// then picks the one that fits her.
part facts, shares

import time
import ./protocol { Question }
import ./setup { Promise }
import ./staff { Employee, Staff, TopicId }

// What a caller is shown. `crowd` is the number of employees who would fit everything, once this
// fact was released too.
pub type Preview { pub readonly fact: Fact, pub readonly words: Text, pub readonly crowd: Size }

// Returns the previews that the crowd would get, one for each answer.
pub fn every_preview(
  list: Staff,
  released: [Fact],
  question: Question,
  day: time.Date,
  promised: Promise,
) -> List<Preview> {
  proved require crowd_size(list, released) >= promised
  claim every preview in result {
    preview.fact.about == question.about
      and preview.fact.day == day
      and preview.crowd >= promised
      and preview.crowd == crowd_size(list, released + [preview.fact])
  }

  claim every preview in result { preview.words == preview.fact.words(list) }

  // Everyone in the crowd fits one of them, and no other. So an answer's width doesn't give her
  // away, since anyone else who fits it would have had the same.
  claim every employee in list.employees {
    if fits_all(employee, released) {
      (any hers in result { fits(employee, hers.fact) }) and every hers in result {
        every other in result {
          if fits(employee, hers.fact) and fits(employee, other.fact) { other == hers }
        }
      }
    }
  }

  // Nothing is unknown in a crowd that has no blanks.
  claim if listed_blanks(list.employees, released, question.about, day) == 0 {
    every preview in result { not says_unknown(preview.fact.answer) }
  }

  // Blanks can't hide a colleague's value. None is shown unless the promised number have one.
  spec everyone = crowd_on(list, released, question.about, day)
  claim if everyone.values.size < promised {
    every preview in result { preview.fact.answer is :unknown | :withheld }
  }

  // Each answer follows the rules for its kind of question.
  claim every preview in result {
    match question.kind {
      _ if everyone.values.is_empty() => preview.fact.answer is :unknown
      _ if everyone.values.size < promised => preview.fact.answer is :withheld
      :ask => is_asks_answer(
        preview.fact.answer,
        everyone,
        list.topics[question.about].cuts(everyone.values),
        promised,
      )
      :check(asked) => is_checks_answer(
        preview.fact.answer,
        everyone,
        list.topics[question.about].place_boundary(asked, everyone.values, promised),
        promised,
      )
    }
  }

  about = question.about
  crowd = crowd_on(list, released, about, day)
  proof crowd_is_values_and_blanks(list.employees, released, about, day)
  shares = match question.kind {
    _ if crowd.values.is_empty() => [crowd.unknown()]
    _ if crowd.values.size < promised => [crowd.withheld()]
    :ask => crowd.divide_for_ask(list.topics[about], promised)
    :check(asked) => crowd.divide_for_check(list.topics[about], asked, promised)
  }

  prove is_division(shares, crowd, promised)
  prove if crowd.blanks == 0 {
    every share in shares { not says_unknown(share.answer) }
  }

  previews = shares.map(share => {
    fact = Fact { about, day, answer: share.answer }
    Preview { words: fact.words(list), fact, crowd: share.size }
  })

  prove every preview in previews {
    preview.crowd == crowd_size(list, released + [preview.fact])
  } by {
    values_count_the_crowd(list, released, preview.fact, crowd)
  }

  prove every employee in list.employees {
    if fits_all(employee, released) { crowd.has(value_of(employee, about, day)) }
  } by {
    crowd_has_each_cell(list.employees, released, employee, about, day)
  }

  prove every at, share in shares { previews[at].fact.answer == share.answer }

  previews
}

// Everyone who fits what's been released: their values on one topic, in order, and how many of them
// have none.
data Crowd { values: List<Int>, blanks: Size }

fn crowd_on(list: Staff, released: [Fact], about: TopicId, day: time.Date) -> Crowd {
  claim result.values.is_sorted() and is_crowd(result, list, released, about, day)

  var values = List<Int>(), blanks = 0
  for done, employee in list.employees {
    invariant values == listed_values(list.employees[..done], released, about, day)
    invariant blanks == listed_blanks(list.employees[..done], released, about, day)

    if not released.all(fact => fact.fits(employee)) { continue }
    if employee.value(about, day) is some(value) { values.push(value) } else { blanks += 1 }
  }

  Crowd { values: values.sorted(), blanks }
}

// ## The terms of the claims

spec fn Crowd.has(self, cell: Int?) -> Bool {
  if cell is some(value) { @values.has(value) } else { @blanks > 0 }
}

spec fn Crowd.count(self, answer: Answer) -> Int {
  @values.count(value => allows(answer, value)) + if allows_blank(answer) { @blanks } else { 0 }
}

spec fn is_crowd(
  crowd: Crowd,
  list: Staff,
  released: [Fact],
  about: TopicId,
  day: time.Date,
) -> Bool {
  is_permutation(crowd.values, listed_values(list.employees, released, about, day))
    and crowd.blanks == listed_blanks(list.employees, released, about, day)
}

pub spec fn crowd_size(list: Staff, facts: [Fact]) -> Int {
  list.employees.count(employee => fits_all(employee, facts))
}

spec fn listed_values(
  employees: [Employee],
  released: [Fact],
  about: TopicId,
  day: time.Date,
) -> [Int] {
  employees.filter(each => fits_all(each, released)).filter_map(each => value_of(each, about, day))
}

spec fn listed_blanks(
  employees: [Employee],
  released: [Fact],
  about: TopicId,
  day: time.Date,
) -> Int {
  employees.count(each => fits_all(each, released) and value_of(each, about, day) is none)
}

// ## Lemmas

// A preview's crowd can be counted from the values and the blanks, without the staff list.
proof fn values_count_the_crowd(list: Staff, released: [Fact], fact: Fact, crowd: Crowd) {
  require is_crowd(crowd, list, released, fact.about, fact.day)

  claim crowd_size(list, released + [fact]) == crowd.count(fact.answer)

  fact_counts_values(list.employees, released, fact)
}

// Anyone who fits what's been released is among the values or the blanks, so she has a preview.
proof fn crowd_has_each_cell(
  employees: [Employee],
  released: [Fact],
  employee: Employee,
  about: TopicId,
  day: time.Date,
) {
  claim if employees.has(employee) and fits_all(employee, released) {
    match value_of(employee, about, day) {
      some(own) => listed_values(employees, released, about, day).has(own)
      none => listed_blanks(employees, released, about, day) > 0
    }
  }
}

// The values and the blanks add up to the whole crowd, so an answer for all of them fits enough.
proof fn crowd_is_values_and_blanks(
  employees: [Employee],
  released: [Fact],
  about: TopicId,
  day: time.Date,
) {
  claim listed_values(employees, released, about, day).size
      + listed_blanks(employees, released, about, day)
    == employees.count(each => fits_all(each, released))

  if employees.size > 0 {
    crowd_is_values_and_blanks(employees[..employees.size - 1], released, about, day)
  }
}

// This is the induction behind `values_count_the_crowd`, which goes one employee at a time.
proof fn fact_counts_values(employees: [Employee], released: [Fact], fact: Fact) {
  claim employees.count(each => fits_all(each, released + [fact]))
    == listed_values(employees, released, fact.about, fact.day)
        .count(value => allows(fact.answer, value))
      + if allows_blank(fact.answer) {
        listed_blanks(employees, released, fact.about, fact.day)
      } else {
        0
      }

  if employees.size > 0 {
    fact_counts_values(employees[..employees.size - 1], released, fact)
  }
}
