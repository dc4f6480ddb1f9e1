// What a fact can say, whom it fits, and how it's put into words.
part of crowd

import ./topic { Boundary }

pub type Answer =
  // For an ASK. With `or_unknown`, it also fits those whose cell is blank.
  | one_of(List<Int>, or_unknown: Bool)
  // For a CHECK. A blank is on neither side, so she too fits only with `or_unknown`.
  | side(Boundary, is_inside: Bool, or_unknown: Bool)
  // For either. `withheld` fits everyone, and `unknown` just those whose cell is blank.
  | withheld
  | unknown

// Says that on this day, the caller's cell on this topic fits this answer.
pub type Fact {
  pub readonly about: TopicId,
  pub readonly day: time.Date,
  pub readonly answer: Answer,
}
  claim if @answer is :one_of(values, _) { values.is_sorted() }

pub fn Fact.fits(self, employee: Employee) -> Bool {
  own = employee.value(@about, @day)
  match @answer {
    :one_of(values, or_unknown) => if own is some(value) { values.has(value) } else { or_unknown }
    :side(boundary, is_inside, or_unknown) => if own is some(value) {
      boundary.has(value) == is_inside
    } else {
      or_unknown
    }
    :withheld => true
    :unknown => own is none
  }
}

// The caller's preview and the adviser's copy both use these words, such as `grade 3 to 5`.
pub fn Fact.words(self, list: Staff) -> Text {
  // Words that have to be true of a blank never say that there's a value.
  spec name = list.topics[@about].name
  claim if allows_blank(@answer) {
    result == name + " unknown" or result == name + " withheld" or result.ends_with(" or unknown")
  }

  column = list.topics[@about]
  answer = match @answer {
    :one_of(values, false) => column.describe(values, @day)
    :one_of(values, true) => "{column.describe(values, @day)} or unknown"
    :side(boundary, is_inside, false) => column.describe_side(boundary, is_inside, @day)
    :side(boundary, is_inside, true) =>
      "{column.describe_side(boundary, is_inside, @day)}, or unknown"
    :withheld => "withheld"
    :unknown => "unknown"
  }

  "{column.name} {answer}"
}

// ## The terms of the claims

spec fn value_of(employee: Employee, about: TopicId, day: time.Date) -> Int? {
  if about < employee.cells.size { employee.value(about, day) } else { none }
}

spec fn allows(answer: Answer, value: Int) -> Bool {
  match answer {
    :one_of(values, _) => values.has(value)
    :side(boundary, is_inside, _) => topic.is_yes(boundary, value) == is_inside
    :withheld => true
    :unknown => false
  }
}

// The answer is `unknown`, or it's one that the blanks share, which ends in `or unknown`.
spec fn says_unknown(answer: Answer) -> Bool {
  answer is :unknown | :one_of(_, true) | :side(_, _, true)
}

spec fn allows_blank(answer: Answer) -> Bool { says_unknown(answer) or answer is :withheld }

spec fn allows_cell(answer: Answer, cell: Int?) -> Bool {
  if cell is some(value) { allows(answer, value) } else { allows_blank(answer) }
}

pub spec fn fits(employee: Employee, fact: Fact) -> Bool {
  allows_cell(fact.answer, value_of(employee, fact.about, fact.day))
}

pub spec fn fits_all(employee: Employee, facts: [Fact]) -> Bool {
  every fact in facts { fits(employee, fact) }
}
