// Divides a crowd among the answers to a question. The crowd is everyone who fits what's been
// released in a call.
//
// Nothing here is told who the caller is, and that's the main idea of the program. Everyone in her
// crowd leads to the same previews, so the way that they're drawn can't give her away. cover.stet
// then picks the one that fits her.
import time
import ./protocol { Question }
import ./setup { Promise }
import ./staff { Employee, Staff, TopicId }
import ./topic { Boundary, Topic }
import ./widening

pub type Answer =
  // For an ASK. With `or_unknown`, it also fits those whose cell is blank.
  | one_of(List<Int>, or_unknown: Bool)
  // For a CHECK. A blank is on neither side, so she too fits only with `or_unknown`.
  | side(Boundary, is_inside: Bool, or_unknown: Bool)
  // For either. `withheld` fits everyone, and `unknown` just those whose cell is blank.
  | withheld
  | unknown

// Says that on this day, the caller's cell on this topic fits this answer.
pub type Fact {
  pub readonly about: TopicId,
  pub readonly day: time.Date,
  pub readonly answer: Answer,
}
  claim if @answer is :one_of(values, _) { values.is_sorted() }

pub fn Fact.fits(self, employee: Employee) -> Bool {
  own = employee.value(@about, @day)
  match @answer {
    :one_of(values, or_unknown) => if own is some(value) { values.has(value) } else { or_unknown }
    :side(boundary, is_inside, or_unknown) => if own is some(value) {
      boundary.has(value) == is_inside
    } else {
      or_unknown
    }
    :withheld => true
    :unknown => own is none
  }
}

// The caller's preview and the adviser's copy both use these words, such as `grade 3 to 5`.
pub fn Fact.words(self, list: Staff) -> Text {
  // Words that have to be true of a blank never say that there's a value.
  spec name = list.topics[@about].name
  claim if allows_blank(@answer) {
    result == name + " unknown" or result == name + " withheld" or result.ends_with(" or unknown")
  }

  column = list.topics[@about]
  answer = match @answer {
    :one_of(values, false) => column.describe(values, @day)
    :one_of(values, true) => "{column.describe(values, @day)} or unknown"
    :side(boundary, is_inside, false) => column.describe_side(boundary, is_inside, @day)
    :side(boundary, is_inside, true) =>
      "{column.describe_side(boundary, is_inside, @day)}, or unknown"
    :withheld => "withheld"
    :unknown => "unknown"
  }

  "{column.name} {answer}"
}

// What a caller is shown. `crowd` is the number of employees who would fit everything, once this
// fact was released too.
pub type Preview { pub readonly fact: Fact, pub readonly words: Text, pub readonly crowd: Size }

// Returns the previews that the crowd would get, one for each answer.
pub fn every_preview(
  list: Staff,
  released: [Fact],
  question: Question,
  day: time.Date,
  promised: Promise,
) -> List<Preview> {
  proved require crowd_size(list, released) >= promised
  claim every preview in result {
    preview.fact.about == question.about
      and preview.fact.day == day
      and preview.crowd >= promised
      and preview.crowd == crowd_size(list, released + [preview.fact])
  }

  claim every preview in result { preview.words == preview.fact.words(list) }

  // Everyone in the crowd fits one of them, and no other. So an answer's width doesn't give her
  // away, since anyone else who fits it would have had the same.
  claim every employee in list.employees {
    if fits_all(employee, released) {
      (any hers in result { fits(employee, hers.fact) }) and every hers in result {
        every other in result {
          if fits(employee, hers.fact) and fits(employee, other.fact) { other == hers }
        }
      }
    }
  }

  // Nothing is unknown in a crowd that has no blanks.
  claim if listed_blanks(list.employees, released, question.about, day) == 0 {
    every preview in result { not says_unknown(preview.fact.answer) }
  }

  // Blanks can't hide a colleague's value. None is shown unless the promised number have one.
  spec everyone = crowd_on(list, released, question.about, day)
  claim if everyone.values.size < promised {
    every preview in result { preview.fact.answer is :unknown | :withheld }
  }

  // Each answer follows the rules for its kind of question.
  claim every preview in result {
    match question.kind {
      _ if everyone.values.is_empty() => preview.fact.answer is :unknown
      _ if everyone.values.size < promised => preview.fact.answer is :withheld
      :ask => is_asks_answer(
        preview.fact.answer,
        everyone,
        list.topics[question.about].cuts(everyone.values),
        promised,
      )
      :check(asked) => is_checks_answer(
        preview.fact.answer,
        everyone,
        list.topics[question.about].place_boundary(asked, everyone.values, promised),
        promised,
      )
    }
  }

  about = question.about
  crowd = crowd_on(list, released, about, day)
  proof crowd_is_values_and_blanks(list.employees, released, about, day)
  shares = match question.kind {
    _ if crowd.values.is_empty() => [crowd.unknown()]
    _ if crowd.values.size < promised => [crowd.withheld()]
    :ask => crowd.divide_for_ask(list.topics[about], promised)
    :check(asked) => crowd.divide_for_check(list.topics[about], asked, promised)
  }

  prove is_division(shares, crowd, promised)
  prove if crowd.blanks == 0 {
    every share in shares { not says_unknown(share.answer) }
  }

  previews = shares.map(share => {
    fact = Fact { about, day, answer: share.answer }
    Preview { words: fact.words(list), fact, crowd: share.size }
  })

  prove every preview in previews {
    preview.crowd == crowd_size(list, released + [preview.fact])
  } by {
    values_count_the_crowd(list, released, preview.fact, crowd)
  }

  prove every employee in list.employees {
    if fits_all(employee, released) { crowd.has(value_of(employee, about, day)) }
  } by {
    crowd_has_each_cell(list.employees, released, employee, about, day)
  }

  prove every at, share in shares { previews[at].fact.answer == share.answer }

  previews
}

// An answer, and how many of the crowd get it.
data Share { answer: Answer, size: Size }

// Gives each group of values an answer, as narrow as the promise allows.
fn Crowd.divide_for_ask(self, column: Topic, promised: Promise) -> List<Share> {
  proved require @values.is_sorted() and @values.size >= promised
  claim is_division(result, self, promised)
  claim every share in result {
    is_asks_answer(share.answer, self, column.cuts(@values), promised)
  }

  must_share_blanks = @must_share_blanks(promised)
  last = @values[@values.size - 1]
  cuts = column.cuts(@values)
  groups = widening.divide(@values, cuts, promised)
  var shares = List<Share>()
  for done, each in groups {
    invariant every share in shares {
      is_counted(share, self, promised) and is_asks_answer(share.answer, self, cuts, promised)
    }

    invariant shares.size == done and every at in 0..done {
      every value in groups[at] { allows(shares[at].answer, value) }
    }

    var group = copy each

    // Blanks that can't have an answer of their own share the one that has the last value.
    or_unknown = must_share_blanks and group.has(last)
    size = group.size + if or_unknown { @blanks } else { 0 }
    group.dedup()
    answer = Answer.one_of(group, or_unknown)
    proof widening.group_hides_caller(@values, each[0], cuts, promised)
    proof answer_counts_group(answer, @values, each[0], cuts, promised)
    shares.push(Share { answer, size })
  }

  if @blanks > 0 and not must_share_blanks { shares.push(@unknown()) }
  shares
}

// Gives each side of the boundary an answer, once the boundary has been placed.
fn Crowd.divide_for_check(self, column: Topic, asked: Boundary, promised: Promise) -> List<Share> {
  proved require @values.is_sorted() and @values.size >= promised
  claim is_division(result, self, promised)
  claim every share in result {
    is_checks_answer(share.answer, self, column.place_boundary(asked, @values, promised), promised)
  }

  // What's withheld is withheld from the blanks too, or it would say that the caller has a value.
  boundary = column.place_boundary(asked, @values, promised) else return [@withheld()]
  inside = boundary.count_side(@values, true)
  outside = boundary.count_side(@values, false)

  // Blanks that can't have an answer of their own share the smaller side, or the only one.
  must_share_blanks = @must_share_blanks(promised)
  is_inside_shared = outside == 0 or 0 < inside < outside
  var shares = List<Share>()
  if inside > 0 {
    shares.push(@side(boundary, true, must_share_blanks and is_inside_shared))
  }

  if outside > 0 {
    shares.push(@side(boundary, false, must_share_blanks and not is_inside_shared))
  }

  if @blanks > 0 and not must_share_blanks { shares.push(@unknown()) }
  shares
}

fn Crowd.side(self, boundary: Boundary, is_inside: Bool, or_unknown: Bool) -> Share {
  proved require @values.is_sorted()
  claim result.answer == :side(boundary, is_inside, or_unknown)
    and result.size == @count(result.answer)
  claim result.size >= topic.side_size(@values, boundary, is_inside)

  size = boundary.count_side(@values, is_inside) + if or_unknown { @blanks } else { 0 }
  Share { answer: :side(boundary, is_inside, or_unknown), size }
}

// Everyone who fits what's been released: their values on one topic, in order, and how many of them
// have none.
data Crowd { values: List<Int>, blanks: Size }

fn crowd_on(list: Staff, released: [Fact], about: TopicId, day: time.Date) -> Crowd {
  claim result.values.is_sorted() and is_crowd(result, list, released, about, day)

  var values = List<Int>(), blanks = 0
  for done, employee in list.employees {
    invariant values == listed_values(list.employees[..done], released, about, day)
    invariant blanks == listed_blanks(list.employees[..done], released, about, day)

    if not released.all(fact => fact.fits(employee)) { continue }
    if employee.value(about, day) is some(value) { values.push(value) } else { blanks += 1 }
  }

  Crowd { values: values.sorted(), blanks }
}

// There are blanks, but too few for an answer of their own.
fn Crowd.must_share_blanks(self, promised: Promise) -> Bool { 0 < @blanks < promised }

fn Crowd.unknown(self) -> Share { Share { answer: :unknown, size: @blanks } }

fn Crowd.withheld(self) -> Share { Share { answer: :withheld, size: @values.size + @blanks } }

// ## The terms of the claims

spec fn value_of(employee: Employee, about: TopicId, day: time.Date) -> Int? {
  if about < employee.cells.size { employee.value(about, day) } else { none }
}

spec fn allows(answer: Answer, value: Int) -> Bool {
  match answer {
    :one_of(values, _) => values.has(value)
    :side(boundary, is_inside, _) => topic.is_yes(boundary, value) == is_inside
    :withheld => true
    :unknown => false
  }
}

// The answer is `unknown`, or it's one that the blanks share, which ends in `or unknown`.
spec fn says_unknown(answer: Answer) -> Bool {
  answer is :unknown | :one_of(_, true) | :side(_, _, true)
}

spec fn allows_blank(answer: Answer) -> Bool { says_unknown(answer) or answer is :withheld }

spec fn allows_cell(answer: Answer, cell: Int?) -> Bool {
  if cell is some(value) { allows(answer, value) } else { allows_blank(answer) }
}

pub spec fn fits(employee: Employee, fact: Fact) -> Bool {
  allows_cell(fact.answer, value_of(employee, fact.about, fact.day))
}

spec fn Crowd.has(self, cell: Int?) -> Bool {
  if cell is some(value) { @values.has(value) } else { @blanks > 0 }
}

spec fn Crowd.count(self, answer: Answer) -> Int {
  @values.count(value => allows(answer, value)) + if allows_blank(answer) { @blanks } else { 0 }
}

// The share is just those who fit its answer, and they're enough.
spec fn is_counted(share: Share, crowd: Crowd, promised: Int) -> Bool {
  share.size == crowd.count(share.answer) and share.size >= promised
}

// Each of the crowd is in one share, and no other.
spec fn is_division(shares: [Share], crowd: Crowd, promised: Int) -> Bool {
  (every share in shares { is_counted(share, crowd, promised) }) and every cell: Int? {
    if crowd.has(cell) {
      (any hers in shares { allows_cell(hers.answer, cell) }) and every hers in shares {
        every other in shares {
          if allows_cell(hers.answer, cell) and allows_cell(other.answer, cell) { other == hers }
        }
      }
    }
  }
}

// Those who have a value get their group. Blanks get an answer of their own if they can, and
// otherwise share the one that has the greatest value.
spec fn is_asks_answer(answer: Answer, crowd: Crowd, cuts: [widening.Cut], promised: Int) -> Bool {
  match answer {
    :one_of(given, or_unknown) => given.is_sorted()
      and given.size > 0
      and (every own in given {
        given == widening.group_of(crowd.values, own, cuts, promised).deduped()
      })
      and crowd.values.last() is some(greatest)
      and or_unknown == (must_share_blanks_spec(crowd, promised) and given.has(greatest))
    :unknown => not must_share_blanks_spec(crowd, promised)
    else => false
  }
}

// Those who have a value get their side. Blanks get an answer of their own if they can. Otherwise
// they share the only side, or the one with fewer people, which on a tie is the outside.
spec fn is_checks_answer(answer: Answer, crowd: Crowd, placed: Boundary?, promised: Int) -> Bool {
  match answer {
    :side(boundary, is_inside, or_unknown) => {
      here = topic.side_size(crowd.values, boundary, is_inside)
      across = topic.side_size(crowd.values, boundary, not is_inside)
      is_shared = across == 0 or here < across or (here == across and not is_inside)
      placed == boundary
        and here > 0
        and or_unknown == (must_share_blanks_spec(crowd, promised) and is_shared)
    }
    :unknown => placed is not none and not must_share_blanks_spec(crowd, promised)
    :withheld => placed is none
    :one_of(_, _) => false
  }
}

spec fn is_crowd(
  crowd: Crowd,
  list: Staff,
  released: [Fact],
  about: TopicId,
  day: time.Date,
) -> Bool {
  is_permutation(crowd.values, listed_values(list.employees, released, about, day))
    and crowd.blanks == listed_blanks(list.employees, released, about, day)
}

// This is kept apart from `Crowd.must_share_blanks`, so that one slip can't change both.
spec fn must_share_blanks_spec(crowd: Crowd, promised: Int) -> Bool {
  crowd.blanks > 0 and crowd.blanks < promised
}

pub spec fn fits_all(employee: Employee, facts: [Fact]) -> Bool {
  every fact in facts { fits(employee, fact) }
}

pub spec fn crowd_size(list: Staff, facts: [Fact]) -> Int {
  list.employees.count(employee => fits_all(employee, facts))
}

spec fn listed_values(
  employees: [Employee],
  released: [Fact],
  about: TopicId,
  day: time.Date,
) -> [Int] {
  employees.filter(each => fits_all(each, released)).filter_map(each => value_of(each, about, day))
}

spec fn listed_blanks(
  employees: [Employee],
  released: [Fact],
  about: TopicId,
  day: time.Date,
) -> Int {
  employees.count(each => fits_all(each, released) and value_of(each, about, day) is none)
}

// ## Lemmas

// An answer that lists a group's values is true of just as many values as the group has.
proof fn answer_counts_group(
  answer: Answer,
  values: [Int],
  own: Int,
  cuts: [widening.Cut],
  promised: Int,
) {
  spec group = widening.group_of(values, own, cuts, promised)

  require every value: Int { allows(answer, value) == group.has(value) }

  claim group.size == values.count(value => allows(answer, value))

  // The group and the answer pick out the same values, so they count the same.
  count_same(values, value => group.has(value), value => allows(answer, value))
  widening.group_is_whole(values, own, cuts, promised)
}

// A preview's crowd can be counted from the values and the blanks, without the staff list.
proof fn values_count_the_crowd(list: Staff, released: [Fact], fact: Fact, crowd: Crowd) {
  require is_crowd(crowd, list, released, fact.about, fact.day)

  claim crowd_size(list, released + [fact]) == crowd.count(fact.answer)

  fact_counts_values(list.employees, released, fact)
}

// Anyone who fits what's been released is among the values or the blanks, so she has a preview.
proof fn crowd_has_each_cell(
  employees: [Employee],
  released: [Fact],
  employee: Employee,
  about: TopicId,
  day: time.Date,
) {
  claim if employees.has(employee) and fits_all(employee, released) {
    match value_of(employee, about, day) {
      some(own) => listed_values(employees, released, about, day).has(own)
      none => listed_blanks(employees, released, about, day) > 0
    }
  }
}

// The values and the blanks add up to the whole crowd, so an answer for all of them fits enough.
proof fn crowd_is_values_and_blanks(
  employees: [Employee],
  released: [Fact],
  about: TopicId,
  day: time.Date,
) {
  claim listed_values(employees, released, about, day).size
      + listed_blanks(employees, released, about, day)
    == employees.count(each => fits_all(each, released))

  if employees.size > 0 {
    crowd_is_values_and_blanks(employees[..employees.size - 1], released, about, day)
  }
}

// This is the induction behind `values_count_the_crowd`, which goes one employee at a time.
proof fn fact_counts_values(employees: [Employee], released: [Fact], fact: Fact) {
  claim employees.count(each => fits_all(each, released + [fact]))
    == listed_values(employees, released, fact.about, fact.day)
        .count(value => allows(fact.answer, value))
      + if allows_blank(fact.answer) {
        listed_blanks(employees, released, fact.about, fact.day)
      } else {
        0
      }

  if employees.size > 0 {
    fact_counts_values(employees[..employees.size - 1], released, fact)
  }
}
