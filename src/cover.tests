import random
import ./plain_model { Person, count_fitting, is_true_of }

// ## Calls, as the plain model reads them

table Office | path: Str {
  leeds      | "UK/North/Leeds"
  york       | "UK/North/York"
  bath       | "UK/South/Bath"
  kew        | "UK/South/Kew"
  lima       | "Peru/Lima"
  remote     | "Remote"
}

type Small = Int where 0 <= it <= 5
type Subject = office | grade | service

fn today() -> time.Date { plain_model.date("2027-01-08") }

fn person(office: Office, grade: Small, years: Small) -> Person {
  Person { office: office.path, grade, start: plain_model.date("{2026 - years}-01-09") }
}

fn staff_of(people: [Person]) -> Frozen<Staff> {
  Frozen.of(staff.parse(plain_model.staff_file(people)) catch _ { panic("that's a staff list") })
}

// It's a check if it has a value.
data Step { subject: Subject, value: Text? = none, is_approved: Bool, day: time.Date }

fn asked_today(steps: [(Subject, Bool)]) -> List<Step> {
  steps.map(((subject, is_approved)) => Step { subject, is_approved, day: today() })
}

// Has this person approve or decline each question, and returns what the adviser is told.
fn call(people: [Person], id: Int, promised: Promise, steps: [Step]) -> List<Text> {
  list = staff_of(people)
  var caller = Cover.new(list, "{id}", promised) else panic("she's listed"), told = List<Text>()
  for Step { subject, value, is_approved, day } in steps {
    about = Int(subject)
    kind: protocol.QuestionKind = match value {
      none => :ask
      some(text) => :check(list.topics[about].parse_boundary(text) else panic("that's a value"))
    }

    Offer { preview, code, .. } =
      caller.offer(Question { about, kind }, day) else panic("nothing cancels this")
    words = preview.words
    with_value = count_fitting(people.filter(each => not each.is_blank(subject.name)), told)
    if value is some(text) {
      expect words == plain_model.answer_check(people, id, told, subject.name, text, day, promised)
    } else if 0 < with_value < promised {
      expect words == "{subject.name} withheld"
    } else {
      expect words.starts_with("{subject.name} ") and not words.ends_with(" withheld")
      expect subject is not :service
        or words == "service unknown"
        or words.trim_suffix(" or unknown").ends_with(" on {day}")
    }

    if people[id].is_blank(subject.name) {
      expect words.ends_with(" unknown") or words.ends_with(" withheld")
    } else if not people.any(each => each.is_blank(subject.name)) {
      expect not words.ends_with(" unknown")
    }

    if with_value < promised {
      expect words == "{subject.name} unknown" or words == "{subject.name} withheld"
    }

    expect is_true_of(people[id], words)
    expect preview.crowd == count_fitting(people, told + [words])
    expect preview.crowd >= promised

    if is_approved {
      expect caller.approve(about, code).fact.words(list) == words
      told.push(words)
    } else {
      expect caller.decline(about)
    }
  }

  told
}

// An adviser with the staff list can work out what each employee would have answered. That has to
// tell her no more than the words do.
fn check_every_caller(people: [Person], promised: Promise, steps: [Step]) {
  calls = List.filled_by(people.size, id => call(people, id, promised, steps))
  for told in calls {
    expect calls.count(each => each == told) == count_fitting(people, told)
  }
}

test "facts are true, fit the crowd that was shown, and single nobody out" (
  rows: List<(Office, Small, Small)>,
  extra: Small,
  steps: [(Subject, Bool); 4],
) {
  people = rows.map(((office, grade, years)) => person(office, grade, years))
  promised: Promise = 2 + extra
  if people.size < promised {
    expect Cover.new(staff_of(people), "0", promised) is none
  } else {
    check_every_caller(people, promised, asked_today(steps))
  }
}

test "facts single nobody out in a firm that's large enough for three to narrow the crowd" {
  var rng = random.new(each(1, 2, 3))
  people = List.filled_by(
    90,
    _ => person(
      office: Office.all[min(rng.below(6), rng.below(6))],
      grade: min(rng.below(6), rng.below(6)),
      years: rng.below(6),
    ),
  )

  steps = asked_today([(:grade, true), (:office, true), (:service, true)])
  check_every_caller(people, each(2, 5), steps)
}

test "facts about awkward names, numbers and dates are true, and single nobody out" (
  seed: u64,
  answers: [(Subject, Bool); 4],
) {
  var rng = random.new(seed)
  promised: Promise = 2 + rng.below(3)
  people = plain_model.awkward_firm(edit rng, promised + rng.below(24))
  steps = answers.map(((subject, is_approved)) => Step {
    subject,
    is_approved,
    day: plain_model.awkward_day(edit rng, 2027 + rng.below(2)),
  })

  check_every_caller(people, promised, steps)
}

test "checks mixed with ASKs single nobody out, and fall where a plain model says" (seed: u64) {
  var rng = random.new(seed)
  promised: Promise = 2 + rng.below(3)
  people = plain_model.awkward_firm(edit rng, promised + rng.below(24))
  check_every_caller(people, promised, mixed_steps(edit rng, people))
}

fn mixed_steps(edit rng: random.Rng, people: [Person]) -> List<Step> {
  List.filled_by(7, _ => {
    subject = Subject.all[rng.below(3)]
    value = plain_model.value_to_check(people, subject.name, u8(rng.below(256)))
    Step {
      subject,
      value: if rng.below(5) > 0 { value } else { none },
      is_approved: rng.below(3) > 0,
      day: plain_model.awkward_day(edit rng, 2027 + rng.below(2)),
    }
  })
}

test "facts are true, and single nobody out, when cells are blank" (seed: u64) {
  var rng = random.new(seed)
  promised: Promise = 2 + rng.below(3)
  var people = plain_model.awkward_firm(edit rng, promised + rng.below(30))
  plain_model.leave_gaps(edit rng, edit people)
  check_every_caller(people, promised, mixed_steps(edit rng, people))
}

fn first_answers(people: [Person], promised: Promise, subject: Subject) -> List<Text> {
  List.filled_by(people.size, id => call(people, id, promised, asked_today([(subject, true)]))[0])
}

test "an ASK is answered as if the blanks weren't there, and one answer at most takes them in" (
  seed: u64,
  subject: Subject,
) {
  var rng = random.new(seed)
  promised: Promise = 2 + rng.below(3)
  var people = plain_model.awkward_firm(edit rng, promised + rng.below(24))
  plain_model.leave_gaps(edit rng, edit people)
  on_record = people.filter(each => not each.is_blank(subject.name))
  blanks = people.size - on_record.size

  answers = first_answers(people, promised, subject)
  unknown = "{subject.name} unknown"
  if 0 < on_record.size < promised {
    expect answers.all(words => words == "{subject.name} withheld")
  } else if on_record.is_empty() or min(blanks, on_record.size) >= promised {
    expect answers.count(words => words == unknown) == blanks
    expect not answers.any(words => words.ends_with(" or unknown"))
  } else {
    expect Set.of(answers.filter(words => words.ends_with(" or unknown"))).size == min(blanks, 1)
  }

  if on_record.size >= promised {
    var theirs = List<Text>()
    for id, words in answers {
      if not people[id].is_blank(subject.name) { theirs.push(words.trim_suffix(" or unknown")) }
    }

    expect theirs == first_answers(on_record, promised, subject)
  }
}

// ## Examples

// Two work in each office and two are on each grade, but no two have both in common.
fn four_people() -> List<Person> {
  [(Office.leeds, 1), (Office.leeds, 2), (Office.york, 1), (Office.york, 2)].map(
    ((office, grade)) => person(office, grade, years: 0)
  )
}

test "an answer is widened for what was released before it, but not for what was declined" {
  expect call(four_people(), 0, 2, asked_today([(:office, true), (:grade, true)]))
    == [`office "UK/North/Leeds"`, "grade 1 to 2"]
  expect call(four_people(), 0, 2, asked_today([(:grade, true), (:office, true)]))
    == ["grade 1", `office "UK/North"`]
  expect call(four_people(), 0, 2, asked_today([(:office, false), (:grade, true)])) == ["grade 1"]
}

test "only the preview that's on offer can be approved, and only once" {
  var caller = Cover.new(staff_of(four_people()), "0", 2) else panic("she's listed")
  expect caller.approve(0, none) fails Refusal.not_asked

  declined_code = caller.offer(Question { about: 0, kind: :ask }, today())?.code
  expect caller.approve(1, declined_code) fails Refusal.not_asked
  expect not caller.decline(1)
  expect caller.decline(0)
  expect caller.approve(0, declined_code) fails Refusal.not_asked

  code = caller.offer(Question { about: 0, kind: :ask }, today())?.code
  expect caller.approve(0, code).fact.about == 0
  expect caller.approve(0, code) fails Refusal.not_asked
  expect not caller.decline(0)
}
