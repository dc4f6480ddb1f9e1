fn date(text: Str) -> time.Date { time.Date.parse(text) else panic("not a date") }

fn years_between(start: Str, day: Str) -> Int? { Cell.years_since(date(start)).value_on(date(day)) }

test "a year of service is complete on its anniversary" {
  expect years_between("2019-03-01", "2027-02-28") == 7
  expect years_between("2019-03-01", "2027-03-01") == 8
  expect years_between("2026-12-31", "2027-01-01") == 0
  expect years_between("0000-01-01", "9999-12-31") == 9999
}

test "a year from 29 February is complete on 1 March" {
  expect years_between("2024-02-29", "2025-02-28") == 0
  expect years_between("2024-02-29", "2025-03-01") == 1
  expect years_between("2024-02-29", "2028-02-29") == 4
}

test "someone who hasn't started has no years of service" {
  expect years_between(each("2027-01-09", "2028-01-01", "9999-12-31"), "2027-01-08") == 0
}

fn Topic.value_of(self, text: Str, day: time.Date) -> Int {
  @read_cell(text).value_on(day) else panic("that's blank")
}

// Returns the answers that people give, when each text is the cell of that many of them.
fn answers(heading: Str, promised: Int, headcounts: [(Str, Int)]) -> List<Text> {
  day = date("2027-01-08")
  column = Topic.of_column(heading, headcounts.map(((text, _)) => text)) else panic("bad heading")
  own_values = headcounts.map(((text, _)) => column.value_of(text, day))

  var values = List<Int>()
  for index, (_, count) in headcounts { values.grow_by(count, own_values[index]) }
  values.sort()

  own_values.map(own => {
    var group = widening.find_group(values, own, column.cuts(values), promised)
    group.dedup()
    column.describe(group, day)
  })
}

test "a small office is widened to its region, and a large one isn't" {
  expect answers("office", 5, [("North/Leeds", 3), ("North/York", 2), ("South/Bath", 5)])
    == [`"North"`, `"North"`, `"South/Bath"`]
}

test "a small office hides with the smallest large one in its region" {
  offices = [("North/Hull", 9), ("North/Leeds", 50), ("North/York", 2), ("South/Bath", 5)]
  expect answers("office", 5, offices) == [
    `"North/Hull" or "North/York"`,
    `"North/Leeds"`,
    `"North/Hull" or "North/York"`,
    `"South/Bath"`,
  ]
}

test "one person abroad doesn't widen everyone else's answer" {
  offices = [("Peru", 1), ("UK/North/Leeds", 50), ("UK/South/Bath", 6), ("UK/South/Kew", 20)]
  expect answers("office", 5, offices) == [
    `"Peru" or "UK/South/Bath"`,
    `"UK/North/Leeds"`,
    `"Peru" or "UK/South/Bath"`,
    `"UK/South/Kew"`,
  ]
}

test "many small teams make several answers" {
  expect answers("team", 4, [("a", 2), ("b", 2), ("c", 9), ("d", 2), ("e", 2)])
    == [`"a" or "b"`, `"a" or "b"`, `"c"`, `"d" or "e"`, `"d" or "e"`]
}

test "a name that only begins like a region isn't in it" {
  offices = [("North East", 2), ("North/Leeds", 1), ("North/York", 1), ("North0", 2)]
  expect answers("office", 2, offices) == [`"North East"`, `"North"`, `"North"`, `"North0"`]
}

test "one name can't pass for two" {
  offices = [("Bath", 1), (`Bath" or "Kew`, 2), ("Bath or Kew", 2), ("Kew", 1)]
  expect answers("office", 2, offices)
    == [`"Bath" or "Kew"`, `"Bath\" or \"Kew"`, `"Bath or Kew"`, `"Bath" or "Kew"`]
}

test "numbers are widened to ranges" {
  expect answers("grade:number", 3, [("1", 1), ("2", 3), ("3", 3), ("5", 2), ("9", 1)])
    == ["1 to 2", "1 to 2", "3", "5 to 9", "5 to 9"]
  expect answers("grade:number", 2, [("-10", 1), ("-2", 1), ("-1", 1), ("1", 1)])
    == ["-10 to -2", "-10 to -2", "-1 to 1", "-1 to 1"]
  expect answers("pay:number", 2, [("{Int.min_value()}", 2), ("{Int.max_value()}", 2)])
    == ["{Int.min_value()}", "{Int.max_value()}"]
}

test "years say which day they're true on" {
  expect answers("service:since", 2, [("2024-01-08", 1), ("2024-01-09", 1), ("2001-06-15", 2)])
    == ["2 to 3 years on 2027-01-08", "2 to 3 years on 2027-01-08", "25 years on 2027-01-08"]
}

// ## Checks

// Returns the yes side of a check's boundary, when each text is the cell of that many of the crowd.
fn placed(heading: Str, value: Str, promised: Int, headcounts: [(Str, Int)]) -> Text {
  day = date("2027-01-08")
  column = Topic.of_column(heading, headcounts.map(((text, _)) => text)) else panic("bad heading")
  values = headcounts.flat_map(((text, count)) => List.filled(count, column.value_of(text, day)))

  asked = column.parse_boundary(value) else return "bad value"
  boundary = column.place_boundary(asked, values.sorted(), promised) else return "withheld"
  column.describe_side(boundary, true, day)
}

fn placed_grade(value: Str, promised: Int) -> Text {
  placed("grade:number", value, promised, [("1", 1), ("3", 2), ("7", 2), ("9", 1)])
}

test placed_grade {
  "5", 3   => "5 or more"
  "+05", 3 => "5 or more"
  "1", 3   => "1 or more"
  "10", 3  => "10 or more"
  "2", 3   => "4 or more"
  "9", 3   => "7 or more"
  "5", 4   => "withheld"
  "1", 6   => "1 or more"
  "5 ", 3  => "bad value"
  "1.5", 3 => "bad value"
}

test "a boundary can't fall among people who have the same number" {
  expect placed("grade:number", each("2", "3"), 2, [("1", 1), ("2", 9), ("3", 1)]) == "withheld"
}

test "a boundary can be asked for, or moved, at either end of the numbers" {
  (least, greatest) = ("{Int.min_value()}", "{Int.max_value()}")
  expect placed("pay:number", least, 2, [(least, 2), (greatest, 2)]) == "{least} or more"
  expect placed("pay:number", "0", 2, [(least, 1), (greatest, 3)]) == "withheld"
  expect placed("pay:number", "0", 2, [(least, 1), ("{Int.max_value() - 1}", 1), (greatest, 2)])
    == "{greatest} or more"
  expect placed("pay:number", "{greatest}0", 2, [(least, 2)]) == "bad value"
}

test "a boundary in years says which day it's true on" {
  expect placed("service:since", "3", 2, [("2024-01-09", 2), ("2024-01-08", 2)])
    == "3 or more years on 2027-01-08"
}

fn placed_office(value: Str, promised: Int) -> Text {
  placed("office", value, promised, [
    ("Peru", 4),
    ("UK East", 0),
    ("UK/North/Leeds", 2),
    ("UK/North/York", 1),
    ("UK/South/Bath", 1),
  ])
}

test placed_office {
  "UK/North/Leeds", 2 => `"UK/North/Leeds"`
  "UK/North/York", 2  => `"UK/North"`
  "UK/North/York", 4  => `"UK"`
  "UK/North", 4       => `"UK"`
  "UK/North/York", 5  => "withheld"
  "Peru", 5           => "withheld"
  "UK East", 5        => `"UK East"`
  "North", 2          => "bad value"
  "UK/", 2            => "bad value"
  "UK/Nor", 2         => "bad value"
  "uk", 2             => "bad value"
}
