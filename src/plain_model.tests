// A plain model of the staff list, which reads a fact's words as a person would. It shares no code
// with the relay.
import random
import time

pub data Person { office: Text?, grade: Int?, start: time.Date? }

pub fn Person.is_blank(self, topic: Str) -> Bool {
  match topic {
    "office" => @office is none
    "grade" => @grade is none
    "service" => @start is none
    else => panic("not a topic")
  }
}

pub fn date(text: Str) -> time.Date { time.Date.parse(text) else panic("not a date") }

// A person's id is her position in the list.
pub fn staff_file(people: [Person]) -> Text {
  var text = "id,office,grade:number,service:since\n"
  for id, each in people {
    office = each.office.map(name => name.replace(`"`, `""`)) else ""
    grade = each.grade.map(value => "{value}") else ""
    start = each.start.map(day => "{day}") else ""
    text.add("{id},\"{office}\",{grade},{start}\n")
  }

  text
}

// ## Reading a fact

pub fn count_fitting(people: [Person], facts: [Text]) -> Int {
  people.count(person => facts.all(words => is_true_of(person, words)))
}

pub fn is_true_of(person: Person, words: Str) -> Bool {
  match words.cut(' ') {
    ("office" | "grade" | "service", some("withheld")) => true
    (topic, some("unknown")) => person.is_blank(topic)
    (topic, _) if words.strip_suffix(" or unknown") is some(rest) =>
      person.is_blank(topic) or is_true_of(person, rest.trim_suffix(","))
    ("office", some(names)) if names.strip_prefix("not ") is some(name) =>
      person.office is not none and not is_true_of(person, "office {name}")
    ("office", some(names)) => read_names(names).any(name => works_in(person, name))
    ("grade", some(range)) => person.grade is some(grade) and is_in_range(grade, range)
    ("service", some(answer)) => {
      (range, day) = answer.cut_text(" years on ")
      start = person.start else return false
      is_in_range(count_anniversaries(start, date(day else panic("no day"))), range)
    }
    else => panic("not a fact")
  }
}

fn works_in(person: Person, name: Str) -> Bool {
  person.office is some(office) and "{office}/".starts_with("{name}/")
}

fn number(text: Str) -> Int { text.to_int() else panic("not a number") }

fn is_in_range(value: Int, range: Str) -> Bool {
  if range.strip_suffix(" or more") is some(least) { return value >= number(least) }
  if range.strip_prefix("under ") is some(limit) { return value < number(limit) }
  match range.split_text(" to ").map(end => number(end)) {
    [exact] => value == exact
    [low, high] if low < high => low <= value <= high
    else => panic("not a range")
  }
}

// Reads names that are in quotes and joined by "or". A backslash goes before a quote or a backslash
// that's part of a name.
fn read_names(text: Str) -> List<Text> {
  var names = List<Text>(), outside = "", is_inside = false, is_escaped = false
  for char in text.chars {
    if char == '"' and not is_escaped {
      is_inside = not is_inside
      if is_inside { names.push("") }
      outside.push('"')
    } else if not is_inside {
      outside.push_char(char)
    } else if char == '\\' and not is_escaped {
      is_escaped = true
    } else {
      names[names.size - 1].push_char(char)
      is_escaped = false
    }
  }

  if names.is_empty() or outside != names.map(_ => `""`).join(" or ") { panic("not names") }
  names
}

fn count_anniversaries(start: time.Date, day: time.Date) -> Int {
  var count = 0
  for year in start.year + 1..=day.year {
    anniversary = time.Date.of(year, start.month, start.day) else date("{year}-03-01")
    if anniversary <= day { count += 1 }
  }

  count
}

// ## Answering a check

// Returns the fact that this person is offered for `CHECK topic value`, once `facts` are released.
pub fn answer_check(
  people: [Person],
  id: Int,
  facts: [Text],
  topic: Str,
  value: Str,
  day: time.Date,
  promised: Int,
) -> Text {
  crowd = people.filter(person => facts.all(words => is_true_of(person, words)))
  unknown = "{topic} unknown"
  blanks = count_fitting(crowd, [unknown])
  if blanks == crowd.size { return unknown }

  for tried, boundary in [copy value] + other_boundaries(crowd, topic, value, day) {
    (yes, no) = sides(topic, boundary, day)
    (yeses, noes) = (count_fitting(crowd, [yes]), count_fitting(crowd, [no]))
    is_safe = [yeses, noes].all(count => count >= promised or (count == 0 and tried == 0))
    if not is_safe { continue }

    answers: List<Text> = if blanks == 0 or blanks >= promised {
      [yes, no, unknown]
    } else if noes == 0 or 0 < yeses < noes {
      ["{yes}, or unknown", no]
    } else {
      [yes, "{no}, or unknown"]
    }

    return answers.first_where(words => is_true_of(people[id], words)) else panic("one is true")
  }

  "{topic} withheld"
}

// Where a boundary might move to, nearest first.
fn other_boundaries(crowd: [Person], topic: Str, value: Str, day: time.Date) -> List<Text> {
  if topic == "office" {
    parts = value.split('/').list()
    return List.filled_by(parts.size - 1, dropped => parts[..parts.size - 1 - dropped].join("/"))
  }

  // Nobody changes sides except as the boundary reaches her value, or passes it.
  values = crowd.filter_map(person => if topic == "grade" {
    person.grade
  } else {
    count_anniversaries(try person.start, day)
  })

  boundaries = values + values.filter_map(each => each.checked_add(1))
  asked = i128(number(value))
  boundaries.sorted_by(at => max(i128(at) - asked, asked - i128(at))).map(at => "{at}")
}

fn sides(topic: Str, boundary: Str, day: time.Date) -> (Text, Text) {
  if topic == "office" {
    quoted = `"` + boundary.replace(`\`, `\\`).replace(`"`, `\"`) + `"`
    return ("office {quoted}", "office not {quoted}")
  }

  ending = if topic == "service" { " years on {day}" } else { "" }
  ("{topic} {boundary} or more{ending}", "{topic} under {boundary}{ending}")
}

// Returns one of the values that this firm can be checked for. Most are near somebody's own.
// Somebody has to have an office.
pub fn value_to_check(people: [Person], topic: Str, choice: u8) -> Text {
  person = people[Int(choice) % people.size]
  shift = Int(choice) / people.size % 3
  offices = people.filter_map(each => each.office)
  parts = offices[Int(choice) % offices.size].split('/').list()
  match topic {
    "office" => parts[..max(parts.size - shift, 1)].join("/")
    "grade" => "{(person.grade else 0).checked_add(shift - 1) else 0}"
    else => "{Int(choice) % 7 - 1}"
  }
}

// ## Awkward firms

// Some sort just before or just after "North/", and some look like part of an answer.
const name_parts: List<Text> = [
  "North",
  "North East",
  "North.",
  "North0",
  "Northam",
  "north",
  "Nor",
  "Bath or Kew",
  `Bath" or "Kew`,
  `"Bath"`,
  `Bath\`,
  `Bath\"`,
  "Bath",
  "Kew",
  "Kew, Mill St",
  "Zürich",
  "unknown",
  "Kew or unknown",
]

const grades: List<Int> = [Int.min_value(), -11, -10, -2, -1, 0, 1, 2, 9, 10, Int.max_value()]

// Each is within a day of a leap day or a new year, so many are each other's anniversaries.
pub fn awkward_day(edit rng: random.Rng, year: Int) -> time.Date {
  first = date(if rng.below(3) == 0 { "{year}-01-01" } else { "{year}-03-01" })
  first.plus_days(rng.below(4) - 2) else panic("that's a date")
}

// Its questions should be asked in 2027 or 2028, when some of its people haven't started yet.
pub fn awkward_firm(edit rng: random.Rng, size: Int) -> List<Person> {
  offices = awkward_offices(edit rng)
  List.filled_by(size, _ => Person {
    office: offices[min(rng.below(offices.size), rng.below(offices.size))],
    grade: grades[rng.below(grades.size)],
    start: awkward_day(edit rng, 2023 + rng.below(7)),
  })
}

// Blanks a few, some or most of the cells in each column, apart from the first person's office.
pub fn leave_gaps(edit rng: random.Rng, edit people: List<Person>) {
  percents = List.filled_by(3, _ => [0, 10, 30, 50, 90, 100][rng.below(6)])
  for id, edit person in people {
    if rng.below(100) < percents[0] and id > 0 { person.office = none }
    if rng.below(100) < percents[1] { person.grade = none }
    if rng.below(100) < percents[2] { person.start = none }
  }
}

fn awkward_offices(edit rng: random.Rng) -> List<Text> {
  // With only a few neighboring parts, offices often share a group or begin alike.
  first = rng.below(name_parts.size - 3)
  paths = List.filled_by(1 + rng.below(12), _ => {
    List.filled_by(1 + rng.below(3), _ => name_parts[first + rng.below(4)]).join("/")
  })

  // The relay refuses a name that's also a group.
  paths.map(path => {
    if paths.any(other => other.starts_with("{path}/")) { "{path}/Main" } else { path }
  })
}
