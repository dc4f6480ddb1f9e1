// A topic is a column of the staff list, which an adviser may ask about. Whatever it holds, an
// employee's value is an Int, so that the rules about crowds needn't know one kind from another.
import time

// The column's heading picks its kind: `office`, `grade:number` or `service:since`.
type Kind = names | number | years

pub type Topic {
  pub readonly name: Text,
  kind: Kind,
  // The names in the column, such as "North/Leeds". An employee's value is a position in this list.
  // It's sorted, so the offices of a region have consecutive values.
  paths: List<Text> = [],
}

// What the staff list says about one employee on one topic.
pub type Cell = fixed(Int) | years_since(time.Date)

pub fn Cell.value_on(self, day: time.Date) -> Int {
  match self {
    :fixed(value) => value
    :years_since(start) => completed_years(start, day)
  }
}

// Someone who hasn't started yet has completed none.
fn completed_years(start: time.Date, day: time.Date) -> Int {
  if day.year <= start.year { return 0 }
  is_before_anniversary = (day.month, day.day) < (start.month, start.day)
  day.year - start.year - Int(is_before_anniversary)
}

// Returns none if the heading is malformed. `texts` are the cells below it.
pub fn Topic.of_column(heading: Str, texts: [Str]) -> Topic? {
  (name, suffix) = heading.cut(':')
  if name.is_empty() or not name.bytes.all(byte => byte is 'a'..='z' | '0'..='9' | '-' | '_') {
    return none
  }

  match suffix {
    none => {
      var paths = texts.map(text => copy text).sorted()
      paths.dedup()
      Topic { name, kind: :names, paths }
    }
    some("number") => Topic { name, kind: :number }
    some("since") => Topic { name, kind: :years }
    else => none
  }
}

pub data BadCell { problem: LogLine }

// Reads one of the cells that this topic was made from.
pub fn Topic.read_cell(self, text: Str) -> Cell fails BadCell {
  match @kind {
    :number => :fixed(text.to_int() else fail BadCell { problem: "isn't a whole number" })
    :years => :years_since(time.Date.parse(text)
      else fail BadCell { problem: "isn't a date such as 2019-03-01" })
    :names => {
      if not is_path(text) { fail BadCell { problem: "isn't a name such as North/Leeds" } }

      // Otherwise the answer "North" could mean either this cell or the whole region.
      if @has_paths_under(text) { fail BadCell { problem: "is also a group of other names" } }
      :fixed(@position_of(text))
    }
  }
}

fn is_path(text: Str) -> Bool {
  text.split('/').all(part => not part.is_empty() and part == part.trim())
    and not text.char_list().any(char => char.is_unsafe_to_print())
}

// Returns where this path is among the sorted ones, or where it would go.
fn Topic.position_of(self, path: Str) -> Int { @paths.partition_point(each => each < path) }

fn Topic.has_paths_under(self, group: Str) -> Bool {
  prefix = "{group}/"
  @paths.get(@position_of(prefix)) is some(path) and path.starts_with(prefix)
}
