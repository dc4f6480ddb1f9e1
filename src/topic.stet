// A topic is a column of the staff list, which an adviser may ask about. Whatever it holds, an
// employee's value is an Int, so that the rules about crowds needn't know one kind from another. If
// her cell is blank, she has no value.
part checks, names

import json
import time
import ./widening { Cut }

// The column's heading picks its kind: `office`, `grade:number` or `service:since`.
type Kind = names | number | years

pub type Topic {
  pub readonly name: Text,
  kind: Kind,
  // The names in the column, such as "North/Leeds". An employee's value is a position in this list.
  // It's sorted, so the offices of a region have consecutive values.
  paths: List<Text> = [],
}
  claim @paths.is_sorted()

// What the staff list says about one employee on one topic.
pub type Cell = blank | fixed(Int) | years_since(time.Date)

pub fn Cell.value_on(self, day: time.Date) -> Int? {
  claim match self {
    :blank => result is none
    :fixed(value) => result == value
    :years_since(start) => result is some(years)
      and years >= 0
      and (years == 0 or has_reached_anniversary(start, years, day))
      and not has_reached_anniversary(start, years + 1, day)
  }

  match self {
    :blank => none
    :fixed(value) => value
    :years_since(start) => completed_years(start, day)
  }
}

// Someone who hasn't started yet has completed none.
fn completed_years(start: time.Date, day: time.Date) -> Int {
  if day.year <= start.year { return 0 }
  is_before_anniversary = (day.month, day.day) < (start.month, start.day)
  day.year - start.year - Int(is_before_anniversary)
}

// ## Reading a column

// Returns none if the heading is malformed. `texts` are the cells below it.
pub fn Topic.of_column(heading: Str, texts: [Str]) -> Topic? {
  claim if result is some(made) and made.kind is :names {
    every text in texts {
      (any path in made.paths { path == text }) == not text.is_empty()
    }
  }

  (name, suffix) = heading.cut(':')
  if name.is_empty() or not name.bytes.all(byte => byte is 'a'..='z' | '0'..='9' | '-' | '_') {
    return none
  }

  match suffix {
    none => {
      var paths = texts.filter(text => not text.is_empty()).map(text => copy text).sorted()
      paths.dedup()
      Topic { name, kind: :names, paths }
    }
    some("number") => Topic { name, kind: :number }
    some("since") => Topic { name, kind: :years }
    else => none
  }
}

pub data BadCell { problem: LogLine }

// Reads one of the cells that this topic was made from.
pub fn Topic.read_cell(self, text: Str) -> Cell fails BadCell {
  // An empty cell is blank, and any other's value stands for what was written in it.
  claim if text.is_empty() {
    succeeds and result is :blank
  } else if succeeds {
    match @kind {
      :number => result is :fixed(value) and text.to_int() == value
      :years => result is :years_since(start) and time.Date.parse(text) == start
      :names => result is :fixed(value)
        and if (any path in @paths { path == text }) {
          0 <= value < @paths.size and @paths[value] == text
        }
    }
  }

  if text.is_empty() { return :blank }
  match @kind {
    :number => :fixed(text.to_int() else fail BadCell { problem: "isn't a whole number" })
    :years => :years_since(time.Date.parse(text)
      else fail BadCell { problem: "isn't a date such as 2019-03-01" })
    :names => {
      if not is_path(text) { fail BadCell { problem: "isn't a name such as North/Leeds" } }

      // Otherwise the answer "North" could mean either this cell or the whole region.
      if width(@span_of_group(text)) > 0 {
        fail BadCell { problem: "is also a group of other names" }
      }

      :fixed(@position_of(text))
    }
  }
}

// ## Groups of names

// Returns where this path is among the sorted ones, or where it would go.
fn Topic.position_of(self, path: Str) -> Int {
  claim every value, each in @paths { (value < result) == each.less(path) }

  @paths.partition_point(each => each < path)
}

// The values of all the names in a group such as "North". In sorted order, '0' comes next after
// '/'.
fn Topic.span_of_group(self, group: Str) -> Cut {
  claim every value, path in @paths {
    (result.low <= value <= result.high) == is_in_group(path, group)
  }

  prove every path in @paths {
    is_in_group(path, group) == (not path.less(group + "/") and path.less(group + "0"))
  } by {
    group_is_a_range(path, group)
  }

  Cut { low: @position_of("{group}/"), high: @position_of("{group}0") - 1 }
}

fn width(span: Cut) -> Int { span.high - span.low + 1 }

// For "UK/North/Leeds", these are "UK" and "UK/North".
fn groups_above(path: Str) -> List<Str> {
  claim every group in result { is_in_group(path, group) }
  claim every at, group in result { result[..at].all(earlier => earlier.size < group.size) }
  claim every end, byte in path.bytes {
    if byte == '/' {
      any group in result { group.size == end }
    }
  }

  var groups = List<Str>()
  for at, byte in path.bytes {
    if byte == '/' { groups.push(path[..at]) }
  }

  groups
}

// ## Where to divide a crowd

// Returns the cuts to try on a crowd with these sorted values, best first. The order only decides
// how useful the answers are, since an unsafe cut is never made.
pub fn Topic.cuts(self, values: [Int]) -> List<Cut> {
  var distinct = copy values
  distinct.dedup()
  if @kind is not :names { return distinct.reversed().map(value => from_upward(value)) }

  // Regions go before offices, and large ones before small. So a tiny office stays in its own
  // region if it can, and widens the answers of as few other people as possible.
  var branches = @branches(distinct)
  branches.sort_by(branch => (branch.depth, -headcount(values, branch.span), -branch.span.low))
  own_answers = branches.map(branch => branch.span)

  // Those that are too small for an answer of their own share one with their neighbors in the list.
  branches.sort_by(branch => (branch.depth, -branch.span.low))
  own_answers + branches.map(branch => from_upward(branch.span.low))
}

fn from_upward(low: Int) -> Cut { Cut { low, high: Int.max_value() } }

fn headcount(values: [Int], span: Cut) -> Int {
  from = values.partition_point(value => value < span.low)
  values[from..].partition_point(value => value <= span.high)
}

// A name or a group of names, with the number of groups above it.
data Branch { depth: Int, span: Cut }

// The values are in increasing order, so a group's names come together.
fn Topic.branches(self, values: [Int]) -> List<Branch> {
  var branches = List<Branch>(), previous: Str = ""
  for value in values {
    groups = groups_above(@paths[value])
    for depth, group in groups {
      if not is_within(previous, group) {
        branches.push(Branch { depth, span: @span_of_group(group) })
      }
    }

    branches.push(Branch { depth: groups.size, span: Cut { low: value, high: value } })
    previous = @paths[value]
  }

  branches
}

fn is_within(path: Str, group: Str) -> Bool {
  path.get(group.size) == '/' and path.starts_with(group)
}

// ## Putting an answer into words

// Says that someone has one of these values, which are in increasing order.
pub fn Topic.describe(self, values: [Int], day: time.Date) -> Text {
  require values.size > 0
  proved require values.is_sorted()

  // A range runs from the least of the values to the greatest.
  claim if values.min() is some(least) and values.max() is some(greatest) {
    match @kind {
      :number => result == range_words(least, greatest)
      :years => result == range_words(least, greatest) + " years on {day}"
      :names => true  // `fewest_names` has their claim.
    }
  }

  low = values[0]
  high = values[values.size - 1]
  range = if low == high { "{low}" } else { "{low} to {high}" }
  match @kind {
    :number => range
    :years => "{range} years on {day}"
    :names => @fewest_names(values).map(name => json.quote(name)).join(" or ")
  }
}

// Names each value, or its whole group if all of that is among the values.
fn Topic.fewest_names(self, values: [Int]) -> List<Text> {
  proved require values.is_sorted()
  claim every value in values {
    any name in result { @is_named(value, name) }
  }

  var names = List<Text>(), at = 0
  while at < values.size {
    // Each value that has been passed has a name already.
    invariant every done in 0..at {
      any each in names { @is_named(values[done], each) }
    }

    path = @paths[values[at]]
    var name: Str = path, covered = 1
    for group in reverse groups_above(path) {
      invariant 1 <= covered <= values.size - at
      invariant every next in at..at + covered { @is_named(values[next], name) }

      span = @span_of_group(group)
      is_whole = span.low == values[at] and values.get(at + width(span) - 1) == span.high
      if not is_whole { break }
      if width(span) > covered {
        name = group
        covered = width(span)
      }
    }

    names.push(name)
    at += covered
  }

  names
}

// ## The terms of the claims

// Compares dates as numbers such as 20270229, which needn't be a real day.
spec fn has_reached_anniversary(start: time.Date, years: Int, day: time.Date) -> Bool {
  (start.year + years) * 10_000 + start.month * 100 + start.day
    <= day.year * 10_000 + day.month * 100 + day.day
}

spec fn range_words(least: Int, greatest: Int) -> [u8] {
  if least < greatest { "{least} to {greatest}" } else { "{least}" }
}

spec fn is_in_group(path: [u8], group: [u8]) -> Bool { path.starts_with(group + "/") }

// The name is this value's own, or that of a group that it's in.
spec fn Topic.is_named(self, value: Int, name: [u8]) -> Bool {
  0 <= value < @paths.size and (@paths[value] == name or is_in_group(@paths[value], name))
}

// The names that begin with "North/" are just those that sort from there up to "North0".
proof fn group_is_a_range(path: [u8], group: [u8]) {
  claim is_in_group(path, group) == (not path.less(group + "/") and path.less(group + "0"))
}
