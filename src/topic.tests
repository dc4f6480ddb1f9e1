fn date(text: Str) -> time.Date { time.Date.parse(text) else panic("not a date") }

fn years_between(start: Str, day: Str) -> Int { Cell.years_since(date(start)).value_on(date(day)) }

test "a year of service is complete on its anniversary" {
  expect years_between("2019-03-01", "2027-02-28") == 7
  expect years_between("2019-03-01", "2027-03-01") == 8
  expect years_between("2026-12-31", "2027-01-01") == 0
  expect years_between("0000-01-01", "9999-12-31") == 9999
}

test "a year from 29 February is complete on 1 March" {
  expect years_between("2024-02-29", "2025-02-28") == 0
  expect years_between("2024-02-29", "2025-03-01") == 1
  expect years_between("2024-02-29", "2028-02-29") == 4
}

test "someone who hasn't started has no years of service" {
  expect years_between(each("2027-01-09", "2028-01-01", "9999-12-31"), "2027-01-08") == 0
}
