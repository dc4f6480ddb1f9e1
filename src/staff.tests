test "each employee has a value on each topic" {
  staff = parse("""
    id,office,grade:number,service:since
    ann,South/Bath,-2,2019-03-01
    bea,"North/Leeds, Mill St",11,2026-01-08
    """)
  day = time.Date.of(2027, 1, 8) else panic("that's a date")
  ann = staff.employee("ann") else panic("ann is listed")
  bea = staff.employee("bea") else panic("bea is listed")

  expect [0, 1, 2].map(about => ann.value(about, day)) == [1, -2, 7]
  expect [0, 1, 2].map(about => bea.value(about, day)) == [0, 11, 1]
  expect staff.find_topic("grade") == 1
  expect staff.find_topic("id") is none
  expect staff.employee("cal") is none
}

test "an empty cell has no value, in any kind of column" {
  blank = each("", `""`)
  staff = parse("id,office,grade:number,service:since\nann,{blank},{blank},{blank}\n")
  ann = staff.employee("ann") else panic("ann is listed")

  expect ann.value(each(0, 1, 2), time.date(Moment.epoch())) is none
  expect staff.topics[0].read_line("") is none
}

fn complaint(text: Str) -> Text {
  _ = parse(text) catch BadList(e) { return "{e}" }
  "accepted"
}

test "a bad heading is refused" {
  expect complaint("office,id\n") == "line 1: the first column has to be id"
  expect complaint("id,grade,grade:number\n") == "line 1: two columns are called grade"
  expect complaint("id,{each("Office", "job title", ":since", "pay:money")}\n")
    .contains("isn't a heading")
}

test "a cell that can't be verified is refused, with its line" {
  expect complaint("id,grade:number\nann,3\nbea,{each(" ", "unknown", "3.5", "x")}\n")
    == "line 3: \"grade\" isn't a whole number"
  expect complaint("id,service:since\nann,{each(" ", "unknown", "2019-02-29", "2019")}\n")
    == "line 2: \"service\" isn't a date such as 2019-03-01"
  expect complaint("id,office\nann,{each(" ", "/", "North/", "North/ Leeds", "\"a\nb\"")}\n")
    == "line 2: \"office\" isn't a name such as North/Leeds"
}

test "an employee can't be listed twice, and a name can't also be a group" {
  expect complaint("id\nann\nbea\nann\n") == "line 4: a repeated id"
  expect complaint("id,office\nann,North\nbea,North East\n") == "accepted"
  expect complaint("id,office\nann,North\nbea,North East\ncal,North/York\n")
    == "line 2: \"office\" is also a group of other names"
}
