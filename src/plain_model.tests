// A plain model of the staff list, which reads a fact's words as a person would. It shares no code
// with the relay.
import random
import time

pub data Person { office: Text, grade: Int, start: time.Date }

pub fn date(text: Str) -> time.Date { time.Date.parse(text) else panic("not a date") }

// A person's id is her position in the list.
pub fn staff_file(people: [Person]) -> Text {
  var text = "id,office,grade:number,service:since\n"
  for id, each in people {
    text.add("{id},\"{each.office.replace("\"", "\"\"")}\",{each.grade},{each.start}\n")
  }

  text
}

// ## Reading a fact

pub fn count_fitting(people: [Person], facts: [Text]) -> Int {
  people.count(person => facts.all(words => is_true_of(person, words)))
}

pub fn is_true_of(person: Person, words: Str) -> Bool {
  match words.cut(' ') {
    ("office", some(names)) =>
      read_names(names).any(name => "{person.office}/".starts_with("{name}/"))
    ("grade", some(range)) => is_in_range(person.grade, range)
    ("service", some(answer)) => {
      (range, day) = answer.cut_text(" years on ")
      is_in_range(count_anniversaries(person.start, date(day else panic("no day"))), range)
    }
    else => panic("not a fact")
  }
}

fn is_in_range(value: Int, range: Str) -> Bool {
  match range.split_text(" to ").map(end => end.to_int() else panic("not a number")) {
    [exact] => value == exact
    [low, high] if low < high => low <= value <= high
    else => panic("not a range")
  }
}

// Reads names that are in quotes and joined by "or". A backslash goes before a quote or a backslash
// that's part of a name.
fn read_names(text: Str) -> List<Text> {
  var names = List<Text>(), outside = "", is_inside = false, is_escaped = false
  for char in text.chars {
    if char == '"' and not is_escaped {
      is_inside = not is_inside
      if is_inside { names.push("") }
      outside.push('"')
    } else if not is_inside {
      outside.push_char(char)
    } else if char == '\\' and not is_escaped {
      is_escaped = true
    } else {
      names[names.size - 1].push_char(char)
      is_escaped = false
    }
  }

  if names.is_empty() or outside != names.map(_ => `""`).join(" or ") { panic("not names") }
  names
}

fn count_anniversaries(start: time.Date, day: time.Date) -> Int {
  var count = 0
  for year in start.year + 1..=day.year {
    anniversary = time.Date.of(year, start.month, start.day) else date("{year}-03-01")
    if anniversary <= day { count += 1 }
  }

  count
}

// ## Awkward firms

// Some sort just before or just after "North/", and some look like part of an answer.
const name_parts: List<Text> = [
  "North",
  "North East",
  "North.",
  "North0",
  "Northam",
  "north",
  "Nor",
  "Bath or Kew",
  `Bath" or "Kew`,
  `"Bath"`,
  `Bath\`,
  `Bath\"`,
  "Bath",
  "Kew",
  "Kew, Mill St",
  "Zürich",
]

const grades: List<Int> = [Int.min_value(), -11, -10, -2, -1, 0, 1, 2, 9, 10, Int.max_value()]

// Each is within a day of a leap day or a new year, so many are each other's anniversaries.
pub fn awkward_day(edit rng: random.Rng, year: Int) -> time.Date {
  first = date(if rng.below(3) == 0 { "{year}-01-01" } else { "{year}-03-01" })
  first.plus_days(rng.below(4) - 2) else panic("that's a date")
}

// Its questions should be asked in 2027 or 2028, when some of its people haven't started yet.
pub fn awkward_firm(edit rng: random.Rng, size: Int) -> List<Person> {
  offices = awkward_offices(edit rng)
  List.filled_by(size, _ => Person {
    office: offices[min(rng.below(offices.size), rng.below(offices.size))],
    grade: grades[rng.below(grades.size)],
    start: awkward_day(edit rng, 2023 + rng.below(7)),
  })
}

fn awkward_offices(edit rng: random.Rng) -> List<Text> {
  // With only a few neighboring parts, offices often share a group or begin alike.
  first = rng.below(name_parts.size - 3)
  paths = List.filled_by(1 + rng.below(12), _ => {
    List.filled_by(1 + rng.below(3), _ => name_parts[first + rng.below(4)]).join("/")
  })

  // The relay refuses a name that's also a group.
  paths.map(path => {
    if paths.any(other => other.starts_with("{path}/")) { "{path}/Main" } else { path }
  })
}
