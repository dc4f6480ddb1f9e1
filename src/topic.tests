fn date(text: Str) -> time.Date { time.Date.parse(text) else panic("not a date") }

fn years_between(start: Str, day: Str) -> Int { Cell.years_since(date(start)).value_on(date(day)) }

test "a year of service is complete on its anniversary" {
  expect years_between("2019-03-01", "2027-02-28") == 7
  expect years_between("2019-03-01", "2027-03-01") == 8
  expect years_between("2026-12-31", "2027-01-01") == 0
  expect years_between("0000-01-01", "9999-12-31") == 9999
}

test "a year from 29 February is complete on 1 March" {
  expect years_between("2024-02-29", "2025-02-28") == 0
  expect years_between("2024-02-29", "2025-03-01") == 1
  expect years_between("2024-02-29", "2028-02-29") == 4
}

test "someone who hasn't started has no years of service" {
  expect years_between(each("2027-01-09", "2028-01-01", "9999-12-31"), "2027-01-08") == 0
}

// Returns the answers that people give, when each text is the cell of that many of them.
fn answers(heading: Str, promised: Int, headcounts: [(Str, Int)]) -> List<Text> {
  day = date("2027-01-08")
  column = Topic.of_column(heading, headcounts.map(((text, _)) => text)) else panic("bad heading")
  own_values = headcounts.map(((text, _)) => column.read_cell(text).value_on(day))

  var values = List<Int>()
  for index, (_, count) in headcounts { values.grow_by(count, own_values[index]) }
  values.sort()

  own_values.map(own => {
    var group = widening.find_group(values, own, column.cuts(values), promised)
    group.dedup()
    column.describe(group, day)
  })
}

test "a small office is widened to its region, and a large one isn't" {
  expect answers("office", 5, [("North/Leeds", 3), ("North/York", 2), ("South/Bath", 5)])
    == [`"North"`, `"North"`, `"South/Bath"`]
}

test "a small office hides with the smallest large one in its region" {
  offices = [("North/Hull", 9), ("North/Leeds", 50), ("North/York", 2), ("South/Bath", 5)]
  expect answers("office", 5, offices) == [
    `"North/Hull" or "North/York"`,
    `"North/Leeds"`,
    `"North/Hull" or "North/York"`,
    `"South/Bath"`,
  ]
}

test "one person abroad doesn't widen everyone else's answer" {
  offices = [("Peru", 1), ("UK/North/Leeds", 50), ("UK/South/Bath", 6), ("UK/South/Kew", 20)]
  expect answers("office", 5, offices) == [
    `"Peru" or "UK/South/Bath"`,
    `"UK/North/Leeds"`,
    `"Peru" or "UK/South/Bath"`,
    `"UK/South/Kew"`,
  ]
}

test "many small teams make several answers" {
  expect answers("team", 4, [("a", 2), ("b", 2), ("c", 9), ("d", 2), ("e", 2)])
    == [`"a" or "b"`, `"a" or "b"`, `"c"`, `"d" or "e"`, `"d" or "e"`]
}

test "a name that only begins like a region isn't in it" {
  offices = [("North East", 2), ("North/Leeds", 1), ("North/York", 1), ("North0", 2)]
  expect answers("office", 2, offices) == [`"North East"`, `"North"`, `"North"`, `"North0"`]
}

test "one name can't pass for two" {
  offices = [("Bath", 1), (`Bath" or "Kew`, 2), ("Bath or Kew", 2), ("Kew", 1)]
  expect answers("office", 2, offices)
    == [`"Bath" or "Kew"`, `"Bath\" or \"Kew"`, `"Bath or Kew"`, `"Bath" or "Kew"`]
}

test "numbers are widened to ranges" {
  expect answers("grade:number", 3, [("1", 1), ("2", 3), ("3", 3), ("5", 2), ("9", 1)])
    == ["1 to 2", "1 to 2", "3", "5 to 9", "5 to 9"]
  expect answers("grade:number", 2, [("-10", 1), ("-2", 1), ("-1", 1), ("1", 1)])
    == ["-10 to -2", "-10 to -2", "-1 to 1", "-1 to 1"]
  expect answers("pay:number", 2, [("{Int.min_value()}", 2), ("{Int.max_value()}", 2)])
    == ["{Int.min_value()}", "{Int.max_value()}"]
}

test "years say which day they're true on" {
  expect answers("service:since", 2, [("2024-01-08", 1), ("2024-01-09", 1), ("2001-06-15", 2)])
    == ["2 to 3 years on 2027-01-08", "2 to 3 years on 2027-01-08", "25 years on 2027-01-08"]
}
