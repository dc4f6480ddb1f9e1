// A check is a yes-or-no question, which draws a boundary through the crowd. Nothing here is told
// who the caller is, so the boundary falls in the same place for everyone. She only picks a side.
part of topic

// The answer is yes from a number upward, or for the values that a name or a group stands for.
pub type Boundary = from(Int) | around(name: Text, span: Cut)

// The values for which the answer is yes.
fn Boundary.inside(self) -> Cut {
  match self {
    :from(number) => from_upward(number)
    :around(_, span) => span
  }
}

pub fn Boundary.has(self, value: Int) -> Bool {
  claim result == is_yes(self, value)

  @inside().low <= value <= @inside().high
}

// Counts those of these sorted values that are on one side.
pub fn Boundary.count_side(self, values: [Int], is_inside: Bool) -> Size {
  proved require values.is_sorted()
  claim result == side_size(values, self, is_inside)

  count = headcount(values, @inside())
  if is_inside { count } else { values.size - count }
}

// Reads the value in a CHECK. Returns none unless it's one that this topic can be checked for.
pub fn Topic.parse_boundary(self, text: Str) -> Boundary? {
  claim match @kind {
    :number | :years => if text.to_int() is some(n) { result == :from(n) } else { result is none }
    :names => if result is some(boundary) {
      boundary is :around(name, _) and name == text and @is_drawn_around(boundary, text)
    } else {
      every path in @paths { path != text and not is_in_group(path, text) }
    }
  }

  claim if result is some(:around(_, _)) {
    any path in @paths { path == text or is_in_group(path, text) }
  }

  if @kind is not :names { return :from(try text.to_int()) }

  group = @span_of_group(text)
  if width(group) > 0 { return :around(text, group) }
  name = Cut { low: @position_of(text), high: @paths.partition_point(each => each <= text) - 1 }
  if width(name) > 0 { :around(text, name) } else { none }
}

// Returns where the boundary falls in a crowd with these sorted values, or none if the answer has
// to be withheld.
pub fn Topic.place_boundary(self, asked: Boundary, values: [Int], promised: Int) -> Boundary? {
  proved require values.is_sorted() and 0 < promised <= values.size

  // Wherever it falls, nobody is left on a side with too few others.
  claim if result is some(boundary) {
    every value in values {
      side_size(values, boundary, is_yes(boundary, value)) >= promised
    }
  }

  // It stays if it can, and otherwise moves as the two functions below say.
  spec is_one_sided = side_size(values, asked, true) == 0 or side_size(values, asked, false) == 0
  claim if is_one_sided or splits(values, asked, promised) {
    result == asked
  } else {
    match asked {
      :from(number) => result == nearest_number(number, values, promised)
      :around(name, _) => result == @nearest_group(name, values, promised)
    }
  }

  count = asked.count_side(values, true)
  if count == 0 or count == values.size or leaves_enough(asked, values, promised) { return asked }

  match asked {
    :from(number) => nearest_number(number, values, promised)
    :around(name, _) => @nearest_group(name, values, promised)
  }
}

fn leaves_enough(boundary: Boundary, values: [Int], promised: Int) -> Bool {
  proved require values.is_sorted()

  boundary.count_side(values, true) >= promised and boundary.count_side(values, false) >= promised
}

fn nearest_number(asked: Int, values: [Int], promised: Int) -> Boundary? {
  proved require values.is_sorted() and 0 < promised <= values.size
  claim if result is some(boundary) { splits(values, boundary, promised) }
  claim every other: Int {
    if splits(values, :from(other), promised) {
      result is some(:from(number)) and distance(number, asked) <= distance(other, asked)
    }
  }

  // The boundary has to be above the lowest `promised` values, and not above the highest.
  last_below = values[promised - 1]
  first_above = values[values.size - promised]
  prove every number: Int {
    splits(values, :from(number), promised) == (last_below < number <= first_above)
  } by {
    sides_of_number(values, number, values.count(value => value < number))
  }

  if last_below >= first_above { return none }
  :from(asked.clamp(last_below + 1, first_above))
}

fn Topic.nearest_group(self, name: Str, values: [Int], promised: Int) -> Boundary? {
  proved require values.is_sorted()
  claim if result is some(boundary) {
    splits(values, boundary, promised)
      and boundary is :around(group, span)
      and is_in_group(name, group)
      and span == @span_of_group(group)
  }

  claim every other in groups_above(name) {
    if splits(values, :around(other, @span_of_group(other)), promised) {
      result is some(:around(group, _)) and group.size >= other.size
    }
  }

  for group in reverse groups_above(name) {
    boundary = Boundary.around(group, @span_of_group(group))
    if leaves_enough(boundary, values, promised) { return boundary }
  }

  none
}

// Says which side of the boundary someone is on.
pub fn Topic.describe_side(self, boundary: Boundary, is_inside: Bool, day: time.Date) -> Text {
  match boundary {
    :from(number) => {
      side = if is_inside { "{number} or more" } else { "under {number}" }
      if @kind is :years { "{side} years on {day}" } else { side }
    }
    :around(name, _) => if is_inside { json.quote(name) } else { "not {json.quote(name)}" }
  }
}

// ## The terms of the claims

pub spec fn is_yes(boundary: Boundary, value: Int) -> Bool {
  match boundary {
    :from(number) => value >= number
    :around(_, span) => span.low <= value <= span.high
  }
}

pub spec fn side_size(values: [Int], boundary: Boundary, is_inside: Bool) -> Int {
  values.count(value => is_yes(boundary, value) == is_inside)
}

spec fn splits(values: [Int], boundary: Boundary, promised: Int) -> Bool {
  side_size(values, boundary, true) >= promised and side_size(values, boundary, false) >= promised
}

spec fn distance(a: Int, b: Int) -> Int { max(a - b, b - a) }

// The answer is yes for the names in this group, or if there are none, for this name alone.
spec fn Topic.is_drawn_around(self, boundary: Boundary, name: [u8]) -> Bool {
  is_group = any path in @paths { is_in_group(path, name) }
  every value, path in @paths {
    is_yes(boundary, value) == if is_group { is_in_group(path, name) } else { path == name }
  }
}

// Among sorted values, those under a number come first.
proof fn sides_of_number(values: [Int], number: Int, under: Int) {
  require values.is_sorted() and under == values.count(value => value < number)
  claim every at, value in values { (value < number) == (at < under) }

  if values.size > 0 {
    rest = values[..values.size - 1]
    sides_of_number(rest, number, rest.count(value => value < number))
  }
}
