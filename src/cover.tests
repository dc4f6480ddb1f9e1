import random

// ## A plain model, which reads a fact's words as a person would

table Office | path: Str {
  leeds      | "UK/North/Leeds"
  york       | "UK/North/York"
  bath       | "UK/South/Bath"
  kew        | "UK/South/Kew"
  lima       | "Peru/Lima"
  remote     | "Remote"
}

type Small = Int where 0 <= it <= 5
type Question = office | grade | service
data Person { office: Office, grade: Small, years: Small }

fn today() -> time.Date { time.Date.of(2027, 1, 8) else panic("that's a date") }

fn staff_of(people: [Person]) -> Frozen<Staff> {
  var text = "id,office,grade:number,service:since\n"
  for id, each in people {
    text.add("{id},{each.office.path},{each.grade},{2026 - each.years}-01-09\n")
  }

  Frozen.of(staff.parse(text) catch _ { panic("that's a staff list") })
}

fn is_true_of(person: Person, words: Str) -> Bool {
  match words.trim_suffix(" years on 2027-01-08").words().list() {
    ["office", ..] => words.trim_prefix("office ")
      .split_text(" or ")
      .any(name => "{person.office.path}/".starts_with("{name.trim_chars("\"")}/"))
    ["grade", exact] => exact == "{person.grade}"
    ["grade", low, "to", high] => is_between(person.grade, low, high)
    ["service", exact] => exact == "{person.years}"
    ["service", low, "to", high] => is_between(person.years, low, high)
    else => panic("not a fact")
  }
}

fn is_between(value: Int, low: Str, high: Str) -> Bool {
  low.to_int() is some(from) and high.to_int() is some(to) and from <= value <= to
}

fn count_fitting(people: [Person], facts: [Text]) -> Int {
  people.count(person => facts.all(words => is_true_of(person, words)))
}

// Has this person answer each question that's paired with true, and decline the others. Returns
// what the adviser is told.
fn call(people: [Person], id: Int, promised: Promise, steps: [(Question, Bool)]) -> List<Text> {
  list = staff_of(people)
  var caller = Cover.new(list, "{id}", promised) else panic("she's listed"), told = List<Text>()
  for (question, is_approved) in steps {
    preview = caller.offer(Int(question), today()) else panic("nothing cancels this")
    words = preview.fact.words(list)
    expect is_true_of(people[id], words)
    expect preview.crowd == count_fitting(people, told + [words])
    expect preview.crowd >= promised

    if is_approved {
      expect caller.approve(Int(question))?.fact.words(list) == words
      told.push(words)
    } else {
      expect caller.decline(Int(question))
    }
  }

  told
}

// An adviser with the staff list can work out what each employee would have answered. That has to
// tell her no more than the words do.
fn check_every_caller(people: [Person], promised: Promise, steps: [(Question, Bool)]) {
  calls = List.filled_by(people.size, id => call(people, id, promised, steps))
  for told in calls {
    expect calls.count(each => each == told) == count_fitting(people, told)
  }
}

test "facts are true, fit the crowd that was shown, and single nobody out" (
  people: List<Person>,
  extra: Small,
  steps: [(Question, Bool); 4],
) {
  promised: Promise = 2 + extra
  if people.size < promised {
    expect Cover.new(staff_of(people), "0", promised) is none
  } else {
    check_every_caller(people, promised, steps)
  }
}

test "the same holds in a firm that's large enough for three answers to narrow the crowd" {
  var rng = random.new(each(1, 2, 3))
  people = List.filled_by(90, _ => Person {
    office: Office.all[min(rng.below(6), rng.below(6))],
    grade: min(rng.below(6), rng.below(6)),
    years: rng.below(6),
  })

  check_every_caller(people, each(2, 5), [(:grade, true), (:office, true), (:service, true)])
}

// ## Examples

// Two work in each office and two are on each grade, but no two have both in common.
fn four_people() -> List<Person> {
  [(Office.leeds, 1), (Office.leeds, 2), (Office.york, 1), (Office.york, 2)].map(
    ((office, grade)) => Person { office, grade, years: 0 }
  )
}

test "an answer is widened for what was released before it, but not for what was declined" {
  expect call(four_people(), 0, 2, [(:office, true), (:grade, true)])
    == [`office "UK/North/Leeds"`, "grade 1 to 2"]
  expect call(four_people(), 0, 2, [(:grade, true), (:office, true)])
    == ["grade 1", `office "UK/North"`]
  expect call(four_people(), 0, 2, [(:office, false), (:grade, true)]) == ["grade 1"]
}

test "only the preview that's on offer can be approved, and only once" {
  var caller = Cover.new(staff_of(four_people()), "0", 2) else panic("she's listed")
  expect caller.approve(0) is none

  _ = caller.offer(0, today())
  expect caller.approve(1) is none and not caller.decline(1)
  expect caller.decline(0)
  expect caller.approve(0) is none

  _ = caller.offer(0, today())
  expect caller.approve(0) is not none
  expect caller.approve(0) is none and not caller.decline(0)
}
