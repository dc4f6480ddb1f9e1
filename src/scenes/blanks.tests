// How a question is answered when some in the crowd have nothing on record.
import server/scenarios
import ./helpers {
  ask, begin_call, demo_staff, end_call, expect_previews, expect_release, ids_in, olis_row, receive,
  send, staff_with_gaps, with_relay,
}

// ## Enough blanks for an answer of their own

test "a blank cell is answered as unknown, which uses up an ASK's topic" with scenarios {
  with_relay(staff_with_gaps(each(olis_row, `oli,North/York,"",2020-01-06`)), () => {
    begin_call("oli")
    expect_release("oli", "ASK grade", 3, "grade unknown")
    expect send("pat", "ASK grade") == "ERROR already-answered\n"
    expect ask("oli", "CHECK grade 4").text == "PREVIEW 3 grade unknown"
    end_call("oli")

    expect_previews([("ann", "ASK grade", "6 grade 3")])
  })
}

test "a check that's answered as unknown doesn't use up its topic" with scenarios {
  with_relay(staff_with_gaps(), () => {
    begin_call("pia")
    expect ask("pia", "CHECK grade 4").text == "PREVIEW 3 grade unknown"
    expect send("pia", "DECLINE grade") == "OK\n" and receive("pat") == "DECLINED grade\n"
    expect_release("pia", "CHECK grade 4", 3, "grade unknown")
    expect ask("pia", "ASK grade").text == "PREVIEW 3 grade unknown"
    end_call("pia")
  })
}

test "a blank is on neither side of a check's boundary, whether that stays or moves"
    with scenarios {
  with_relay(staff_with_gaps(), () => expect_previews([
    ("ann", "CHECK grade 4", "6 grade under 4"),
    ("bea", "CHECK grade 4", "11 grade 4 or more"),
    ("ann", "CHECK grade 9", "14 grade under 7"),
    ("raj", "CHECK grade 9", "3 grade unknown"),
    ("ann", "CHECK grade 20", "17 grade under 20"),
    ("raj", "CHECK grade 20", "3 grade unknown"),
    ("ann", "CHECK office North", `9 office "North"`),
    ("ida", "CHECK office North", `8 office not "North"`),
    ("lee", "CHECK service 5", "5 service under 5 years on 2027-01-09"),
    ("tia", "CHECK service 5", "3 service unknown"),
  ]))
}

test "approving unknown leaves only the blanks in the crowd" with scenarios {
  with_relay(staff_with_gaps(), () => {
    begin_call("sam")
    expect_release("sam", "CHECK office North", 3, "office unknown")
    expect_release("sam", "ASK service", 3, "service unknown")
    expect ask("sam", "ASK grade").text == "PREVIEW 3 grade 3 to 6"
    end_call("sam")
  })
}

test "unknown can't be checked for" with scenarios {
  with_relay(staff_with_gaps(), () => {
    begin_call("tia")
    expect send("pat", "CHECK {each("grade", "office", "service")} unknown") == "ERROR bad-value\n"
    end_call("tia")
  })
}

test "a name that's really unknown is quoted, and a whole column may be blank" with scenarios {
  list = "id,team,band:number\nann,unknown,\nbea,unknown,\ncal,unknown,\ndev,,\neve,,\nfay,,\n"
  with_relay(list, () => {
    for at, id in ids_in(list) {
      team = if at < 3 { `3 team "unknown"` } else { "3 team unknown" }
      expect_previews([
        (id, "ASK team", team),
        (id, "CHECK team unknown", team),
        (id, "ASK band", "6 band unknown"),
        (id, "CHECK band 1", "6 band unknown"),
      ])
    }
  })
}

test "a check that has no safe boundary is withheld from the blanks too" with scenarios {
  list = "{staff_with_gaps()}\nvic,Peru,3,2020-01-06\n"
  with_relay(list, () => {
    expect_previews([(each("ann", "sam", "vic"), "CHECK office Peru", "21 office withheld")])
  })
}

// ## A few blanks, who share an answer

test "a lone blank shares the last answer to an ASK, and changes no other" with scenarios {
  with_relay("{demo_staff}{olis_row}\n", () => {
    expect_previews([
      ("hal", "ASK grade", "4 grade 7 to 9 or unknown"),
      ("ann", "ASK grade", "5 grade 3"),
    ])

    begin_call("oli")
    expect_release("oli", "ASK grade", 4, "grade 7 to 9 or unknown")
    expect send("pat", "ASK grade") == "ERROR already-answered\n"
    end_call("oli")
  })
}

test "a lone blank in a column of names shares the name that sorts last" with scenarios {
  with_relay("{demo_staff}sam,,4,\n", () => expect_previews([
    ("sam", "ASK office", `4 office "South/Kew" or unknown`),
    ("lee", "ASK office", `4 office "South/Kew" or unknown`),
    ("ida", "ASK office", `3 office "South/Bath"`),
  ]))
}

test "a lone blank shares the smaller side of a check" with scenarios {
  with_relay("{demo_staff}{olis_row}\n", () => {
    expect_previews([
      ("oli", "CHECK grade 4", "6 grade under 4, or unknown"),
      ("bea", "CHECK grade 4", "9 grade 4 or more"),
    ])

    begin_call("ann")
    expect_release("ann", "CHECK grade 4", 6, "grade under 4, or unknown")
    expect ask("ann", "ASK grade").text == "PREVIEW 6 grade 3 or unknown"
    end_call("ann")

    begin_call("ida")
    expect_release("ida", "CHECK office North", 6, `office not "North"`)
    expect_release("ida", "CHECK grade 20", 6, "grade under 20")
    end_call("ida")
  })
}

test "a lone blank shares a side when a check moves, or has every value on one side"
    with scenarios {
  with_relay("{demo_staff}{olis_row}\n", () => expect_previews([
    ("hal", "CHECK grade 9", "4 grade 7 or more, or unknown"),
    ("oli", "CHECK grade 9", "4 grade 7 or more, or unknown"),
    ("ann", "CHECK grade 9", "11 grade under 7"),
    ("ann", "CHECK grade 20", "15 grade under 20, or unknown"),
    ("oli", "CHECK grade 20", "15 grade under 20, or unknown"),
    ("oli", "CHECK grade 1", "15 grade 1 or more, or unknown"),
  ]))
}

test "a lone blank shares the smaller side of a check on names or dates" with scenarios {
  with_relay("{demo_staff}sam,,4,\n", () => expect_previews([
    ("sam", "CHECK office North", `7 office not "North", or unknown`),
    ("ida", "CHECK office North", `7 office not "North", or unknown`),
    ("ann", "CHECK office North", `8 office "North"`),
    ("sam", "CHECK service 5", "5 service under 5 years on 2027-01-09, or unknown"),
    ("ann", "CHECK service 5", "10 service 5 or more years on 2027-01-09"),
  ]))
}

test "a lone blank shares the smaller side of a check that moves up to a group" with scenarios {
  with_relay("{demo_staff}sam,,4,\n", () => expect_previews([
    ("sam", "CHECK office North/York", `7 office not "North", or unknown`),
    ("ann", "CHECK office North/York", `8 office "North"`),
  ]))
}

test "a few blanks go under a check on a tie, and don't help to place it" with scenarios {
  (grades, preview) = each(
    (",3,3,3,4,4,4", "4 grade under 4, or unknown"),
    (",3,3,4", "4 grade withheld"),
    (",,,3,3,4", "6 grade withheld"),
  )

  var list = "id,grade:number\n"
  for id, grade in grades.split(',').list() { list.add("{id},{grade}\n") }
  with_relay(list, () => expect_previews([("0", "CHECK grade 4", preview)]))
}

test "blanks are counted in the crowd that remains, and not in the whole list" with scenarios {
  with_relay(staff_with_gaps(), () => {
    begin_call("oli")
    expect_release("oli", "CHECK office North", 9, `office "North"`)
    expect_release("oli", "ASK grade", 4, "grade 6 to 9 or unknown")
    end_call("oli")

    begin_call("oli")
    expect_release("oli", "ASK office", 3, `office "North/York"`)
    expect_release("oli", "ASK grade", 3, "grade withheld")
    end_call("oli")
  })
}

// ## Too few who have a value

test "too few values among many blanks leave one answer for everyone" with scenarios {
  list = "id,office,grade:number,service:since\nann,York,,\nbea,Kew,,\ncal,,,\ndev,,,\neve,,,\n"
  with_relay(list, () => {
    id = each("ann", "cal")
    expect_previews([
      (id, "ASK office", "5 office withheld"),
      (id, "CHECK office York", "5 office withheld"),
    ])
  })
}

// The demo's staff list, with two more columns that are blank for all but these employees.
fn staff_with_rare_facts(cells: [(Str, Str)]) -> Text {
  var list = ""
  for row in demo_staff.lines() {
    id = row.cut(',').0
    added = cells.first_where(((owner, _)) => owner == id).map(((_, text)) => text) else ","
    list.add("{row},{if id == "id" { "warning,bonus:number" } else { added }}\n")
  }

  list
}

test "an ASK is withheld from everyone if too few have a value, and uses up its topic"
    with scenarios {
  with_relay(staff_with_rare_facts([("kim", "final written,25000")]), () => {
    expect_previews([("kim", "ASK bonus", "14 bonus withheld")])
    begin_call("ann")
    expect_release("ann", "ASK bonus", 14, "bonus withheld")
    expect send("pat", "ASK bonus") == "ERROR already-answered\n"
    expect_release("ann", "ASK office", 8, `office "North"`)
    expect ask("ann", "ASK warning").text == "PREVIEW 8 warning unknown"
    end_call("ann")

    begin_call("ida")
    expect_release("ida", "ASK office", 3, `office "South/Bath"`)
    expect ask("ida", "ASK warning").text == "PREVIEW 3 warning withheld"
    end_call("ida")
  })
}

test "an ASK on a rare fact is answered once the promised number have a value" with scenarios {
  list = staff_with_rare_facts([("kim", "final written,25000"), ("ida", ",1000"), ("jon", ",2000")])
  with_relay(list, () => expect_previews([
    ("kim", "ASK bonus", "3 bonus 1000 to 25000"),
    ("ann", "ASK bonus", "11 bonus unknown"),
  ]))
}
