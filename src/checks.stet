// A check is a yes-or-no question, which draws a line through the crowd. Nothing here is told who
// the caller is, so the line falls in the same place for everyone. She only picks a side.
part of topic

// The answer is yes from a number upward, or for the values that a name or a group stands for.
pub type Line = from(Int) | around(name: Text, span: Cut)

// The values for which the answer is yes.
fn Line.inside(self) -> Cut {
  match self {
    :from(number) => from_upward(number)
    :around(_, span) => span
  }
}

pub fn Line.has(self, value: Int) -> Bool {
  claim result == is_yes(self, value)

  @inside().low <= value <= @inside().high
}

// Counts those of these sorted values that are on one side.
pub fn Line.count_side(self, values: [Int], is_inside: Bool) -> Size {
  proved require values.is_sorted()
  claim result == side_size(values, self, is_inside)

  count = headcount(values, @inside())
  if is_inside { count } else { values.size - count }
}

// Reads the value in a CHECK. Returns none unless it's one that this topic can be checked for.
pub fn Topic.read_line(self, text: Str) -> Line? {
  if @kind is not :names { return :from(try text.to_int()) }

  group = @span_of(text)
  if width(group) > 0 { return :around(text, group) }
  name = Cut { low: @position_of(text), high: @paths.partition_point(each => each <= text) - 1 }
  if width(name) > 0 { :around(text, name) } else { none }
}

// Returns where the line falls in a crowd with these sorted values, or none if the answer has to be
// withheld.
pub fn Topic.place_line(self, asked: Line, values: [Int], promised: Int) -> Line? {
  proved require values.is_sorted() and 0 < promised <= values.size

  // Wherever it falls, nobody is left on a side with too few others.
  claim if result is some(line) {
    every value in values { side_size(values, line, is_yes(line, value)) >= promised }
  }

  count = asked.count_side(values, true)
  if count == 0 or count == values.size or leaves_enough(asked, values, promised) { return asked }

  match asked {
    :from(number) => :from(try nearest_number(number, values, promised))
    :around(name, _) => @nearest_group(name, values, promised)
  }
}

fn leaves_enough(line: Line, values: [Int], promised: Int) -> Bool {
  proved require values.is_sorted()

  line.count_side(values, true) >= promised and line.count_side(values, false) >= promised
}

// The line has to be above the lowest `promised` values, and not above the highest.
fn nearest_number(asked: Int, values: [Int], promised: Int) -> Int? {
  proved require values.is_sorted() and 0 < promised <= values.size
  claim if result is some(number) { splits(values, :from(number), promised) }

  last_below = values[promised - 1]
  first_above = values[values.size - promised]
  if last_below >= first_above { return none }
  asked.clamp(last_below + 1, first_above)
}

fn Topic.nearest_group(self, name: Str, values: [Int], promised: Int) -> Line? {
  proved require values.is_sorted()

  for group in reverse groups_above(name) {
    line = Line.around(group, @span_of(group))
    if leaves_enough(line, values, promised) { return line }
  }

  none
}

// Says which side of the line someone is on.
pub fn Topic.describe_side(self, line: Line, is_inside: Bool, day: time.Date) -> Text {
  match line {
    :from(number) => {
      side = if is_inside { "{number} or more" } else { "under {number}" }
      if @kind is :years { "{side} years on {day}" } else { side }
    }
    :around(name, _) => if is_inside { json.quote(name) } else { "not {json.quote(name)}" }
  }
}

// ## The terms of the claims

pub spec fn is_yes(line: Line, value: Int) -> Bool {
  match line {
    :from(number) => value >= number
    :around(_, span) => span.low <= value <= span.high
  }
}

pub spec fn side_size(values: [Int], line: Line, is_inside: Bool) -> Int {
  values.count(value => is_yes(line, value) == is_inside)
}

spec fn splits(values: [Int], line: Line, promised: Int) -> Bool {
  side_size(values, line, true) >= promised and side_size(values, line, false) >= promised
}
