// These tests run the real main on a simulated network and clock.
import server/scenarios { checkpoint, send_sigterm, write_file }
import ./scenes/helpers {
  advisers, ask, begin_call, demo_staff, end_call, expect_no_start, expect_previews, expect_release,
  ids_in, receive, send, sign_in, small_staff, token_file, with_relay,
}

// ## Starting and signing in

test "the relay doesn't start with a promise that it couldn't keep" with scenarios {
  with_relay(small_staff, () => {
    expect_no_start(1, "--promise")
    expect_no_start(9, "only 8 employees")

    write_file("callers", token_file(ids_in(small_staff)[1..]))
    expect_no_start(3, "\"ann\" has no token")

    write_file("callers", token_file(ids_in(small_staff) + ["zed"]))
    expect_no_start(3, "\"zed\" isn't on the staff list")

    write_file("advisers", token_file(["ann"]))
    expect_no_start(3, "also a caller's token")

    write_file("staff.csv", "id\nann\nbea\nann\n")
    expect_no_start(3, "line 4: a repeated id")
  })
}

// ## Talking

test "a shutdown tells those who are waiting, and doesn't wait for them" with scenarios {
  with_relay(small_staff, () => {
    begin_call("ann")
    expect sign_in("bea") == "WAITING\n"
    since = checkpoint()
    send_sigterm()
    expect since.exit_codes() == [0]
    expect checkpoint().at - since.at < 1000
    expect receive("bea") == "ERROR shutting-down\n"
  })
}

// ## Blank cells

const olis_row = "oli,North/York,,2020-01-06"

// The demo's staff list, with three more who have no grade, and three who have only a grade.
fn staff_with_gaps(first_row: Str = olis_row) -> Text {
  demo_staff + """
    {first_row}
    pia,South/Kew,,2024-06-03
    raj,South/Bath,,2019-09-02
    sam,,4,
    tia,,6,
    uma,,3,
    """
}

test "a blank cell is answered as unknown, which uses up an ASK's topic" with scenarios {
  with_relay(staff_with_gaps(each(olis_row, `oli,North/York,"",2020-01-06`)), () => {
    begin_call("oli")
    expect_release("oli", "ASK grade", 3, "grade unknown")
    expect send("pat", "ASK grade") == "ERROR already-answered\n"
    expect ask("oli", "CHECK grade 4").text == "PREVIEW 3 grade unknown"
    end_call("oli")

    expect_previews([("ann", "ASK grade", "6 grade 3")])
  })
}

test "a check that's answered as unknown doesn't use up its topic" with scenarios {
  with_relay(staff_with_gaps(), () => {
    begin_call("pia")
    expect ask("pia", "CHECK grade 4").text == "PREVIEW 3 grade unknown"
    expect send("pia", "DECLINE grade") == "OK\n" and receive("pat") == "DECLINED grade\n"
    expect_release("pia", "CHECK grade 4", 3, "grade unknown")
    expect ask("pia", "ASK grade").text == "PREVIEW 3 grade unknown"
    end_call("pia")
  })
}

test "a blank is on neither side of a check's line, whether that stays or moves" with scenarios {
  with_relay(staff_with_gaps(), () => expect_previews([
    ("ann", "CHECK grade 4", "6 grade under 4"),
    ("bea", "CHECK grade 4", "11 grade 4 or more"),
    ("ann", "CHECK grade 9", "14 grade under 7"),
    ("raj", "CHECK grade 9", "3 grade unknown"),
    ("ann", "CHECK grade 20", "17 grade under 20"),
    ("raj", "CHECK grade 20", "3 grade unknown"),
    ("ann", "CHECK office North", `9 office "North"`),
    ("ida", "CHECK office North", `8 office not "North"`),
    ("lee", "CHECK service 5", "5 service under 5 years on 2027-01-09"),
    ("tia", "CHECK service 5", "3 service unknown"),
  ]))
}

test "approving unknown leaves only the blanks in the crowd" with scenarios {
  with_relay(staff_with_gaps(), () => {
    begin_call("sam")
    expect_release("sam", "CHECK office North", 3, "office unknown")
    expect_release("sam", "ASK service", 3, "service unknown")
    expect ask("sam", "ASK grade").text == "PREVIEW 3 grade 3 to 6"
    end_call("sam")
  })
}

test "unknown can't be checked for" with scenarios {
  with_relay(staff_with_gaps(), () => {
    begin_call("tia")
    expect send("pat", "CHECK {each("grade", "office", "service")} unknown") == "ERROR bad-value\n"
    end_call("tia")
  })
}

test "a name that's really unknown is quoted, and a whole column may be blank" with scenarios {
  list = "id,team,band:number\nann,unknown,\nbea,unknown,\ncal,unknown,\ndev,,\neve,,\nfay,,\n"
  with_relay(list, () => {
    for at, id in ids_in(list) {
      team = if at < 3 { `3 team "unknown"` } else { "3 team unknown" }
      expect_previews([
        (id, "ASK team", team),
        (id, "CHECK team unknown", team),
        (id, "ASK band", "6 band unknown"),
        (id, "CHECK band 1", "6 band unknown"),
      ])
    }
  })
}

test "a blank id, a short row or a malformed cell still stops the relay" with scenarios {
  with_relay(staff_with_gaps(), () => {
    for (row, complaint) in [
      (",North/York,3,2020-01-06", `"" has no token`),
      ("oli,North/York,3", "line 16"),
      ("oli,North/York, ,2020-01-06", "isn't a whole number"),
      ("oli,North/York,unknown,2020-01-06", "isn't a whole number"),
      ("oli,North//York,3,2020-01-06", "isn't a name"),
    ] {
      write_file("staff.csv", staff_with_gaps(row))
      write_file(
        "callers",
        token_file(ids_in(staff_with_gaps(row)).filter(id => not id.is_empty())),
      )
      expect_no_start(3, complaint)
    }
  })
}

test "a lone blank shares the last answer to an ASK, and changes no other" with scenarios {
  with_relay("{demo_staff}{olis_row}\n", () => {
    expect_previews([
      ("hal", "ASK grade", "4 grade 7 to 9 or unknown"),
      ("ann", "ASK grade", "5 grade 3"),
    ])

    begin_call("oli")
    expect_release("oli", "ASK grade", 4, "grade 7 to 9 or unknown")
    expect send("pat", "ASK grade") == "ERROR already-answered\n"
    end_call("oli")
  })
}

test "a lone blank shares the smaller side of a check" with scenarios {
  with_relay("{demo_staff}{olis_row}\n", () => {
    expect_previews([
      ("oli", "CHECK grade 4", "6 grade under 4, or unknown"),
      ("bea", "CHECK grade 4", "9 grade 4 or more"),
    ])

    begin_call("ann")
    expect_release("ann", "CHECK grade 4", 6, "grade under 4, or unknown")
    expect ask("ann", "ASK grade").text == "PREVIEW 6 grade 3 or unknown"
    end_call("ann")

    begin_call("ida")
    expect_release("ida", "CHECK office North", 6, `office not "North"`)
    expect_release("ida", "CHECK grade 20", 6, "grade under 20")
    end_call("ida")
  })
}

test "a lone blank shares a side when a check moves, or has every value on one side"
    with scenarios {
  with_relay("{demo_staff}{olis_row}\n", () => expect_previews([
    ("hal", "CHECK grade 9", "4 grade 7 or more, or unknown"),
    ("oli", "CHECK grade 9", "4 grade 7 or more, or unknown"),
    ("ann", "CHECK grade 9", "11 grade under 7"),
    ("ann", "CHECK grade 20", "15 grade under 20, or unknown"),
    ("oli", "CHECK grade 20", "15 grade under 20, or unknown"),
    ("oli", "CHECK grade 1", "15 grade 1 or more, or unknown"),
  ]))
}

test "a lone blank shares the smaller side of a check on names or dates" with scenarios {
  with_relay("{demo_staff}sam,,4,\n", () => expect_previews([
    ("sam", "CHECK office North", `7 office not "North", or unknown`),
    ("ida", "CHECK office North", `7 office not "North", or unknown`),
    ("ann", "CHECK office North", `8 office "North"`),
    ("sam", "CHECK service 5", "5 service under 5 years on 2027-01-09, or unknown"),
    ("ann", "CHECK service 5", "10 service 5 or more years on 2027-01-09"),
  ]))
}

test "a few blanks go under a check on a tie, and don't help to place it" with scenarios {
  (grades, preview) = each(
    (",3,3,3,4,4,4", "4 grade under 4, or unknown"),
    (",3,3,4", "4 grade withheld"),
    (",,,3,3,4", "6 grade withheld"),
  )

  var list = "id,grade:number\n"
  for id, grade in grades.split(',').list() { list.add("{id},{grade}\n") }
  with_relay(list, () => { expect_previews([("0", "CHECK grade 4", preview)]) })
}

test "a check that has no safe line is withheld from the blanks too" with scenarios {
  list = "{staff_with_gaps()}\nvic,Peru,3,2020-01-06\n"
  with_relay(list, () => {
    expect_previews([(each("ann", "sam", "vic"), "CHECK office Peru", "21 office withheld")])
  })
}

test "blanks are counted in the crowd that remains, and not in the whole list" with scenarios {
  with_relay(staff_with_gaps(), () => {
    begin_call("oli")
    expect_release("oli", "CHECK office North", 9, `office "North"`)
    expect_release("oli", "ASK grade", 4, "grade 6 to 9 or unknown")
    end_call("oli")

    begin_call("oli")
    expect_release("oli", "ASK office", 3, `office "North/York"`)
    expect_release("oli", "ASK grade", 3, "grade withheld")
    end_call("oli")
  })
}

test "too few values among many blanks leave one answer for everyone" with scenarios {
  list = "id,office,grade:number,service:since\nann,York,,\nbea,Kew,,\ncal,,,\ndev,,,\neve,,,\n"
  with_relay(list, () => {
    id = each("ann", "cal")
    expect_previews([
      (id, "ASK office", "5 office withheld"),
      (id, "CHECK office York", "5 office withheld"),
    ])
  })
}

// The demo's staff list, with two more columns that are blank for all but these employees.
fn staff_with_rare_facts(cells: [(Str, Str)]) -> Text {
  var list = ""
  for row in demo_staff.lines() {
    id = row.cut(',').0
    added = cells.first_where(((owner, _)) => owner == id).map(((_, text)) => text) else ","
    list.add("{row},{if id == "id" { "warning,bonus:number" } else { added }}\n")
  }

  list
}

test "an ASK is withheld from everyone if too few have a value, and uses up its topic"
    with scenarios {
  with_relay(staff_with_rare_facts([("kim", "final written,25000")]), () => {
    expect_previews([("kim", "ASK bonus", "14 bonus withheld")])
    begin_call("ann")
    expect_release("ann", "ASK bonus", 14, "bonus withheld")
    expect send("pat", "ASK bonus") == "ERROR already-answered\n"
    expect_release("ann", "ASK office", 8, `office "North"`)
    expect ask("ann", "ASK warning").text == "PREVIEW 8 warning unknown"
    end_call("ann")

    begin_call("ida")
    expect_release("ida", "ASK office", 3, `office "South/Bath"`)
    expect ask("ida", "ASK warning").text == "PREVIEW 3 warning withheld"
    end_call("ida")
  })
}

test "an ASK on a rare fact is answered once the promised number have a value" with scenarios {
  with_relay(
    staff_with_rare_facts([("kim", "final written,25000"), ("ida", ",1000"), ("jon", ",2000")]),
    () => {
      expect_previews([
        ("kim", "ASK bonus", "3 bonus 1000 to 25000"),
        ("ann", "ASK bonus", "11 bonus unknown"),
      ])
    },
  )
}

// ## Names that look blank, or look the same

test "a name that looks blank, or looks like another, stops the relay" with scenarios {
  with_relay(demo_staff, () => {
    for (rows, line) in [
      ("sam,\u{a0},4,", 16),
      ("sam,\u{3000},4,", 16),
      ("sam,\u{200b},4,", 16),
      ("sam,\u{feff},4,", 16),
      ("sam,East/Ely\u{a0},4,", 16),
      ("sam,East/\u{2003}Ely,4,", 16),
      ("sam,North\u{200b}/Hull,4,", 16),
      ("oli,North/New\u{a0}York,3,\npia,North/New York,3,", 17),
      ("oli,Swiss/Zu\u{308}rich,3,\npia,Swiss/Z\u{fc}rich,3,", 17),
    ] {
      list = "{demo_staff}{rows}\n"
      write_file("staff.csv", list)
      write_file("callers", token_file(ids_in(list)))
      expect_no_start(3, "line {line}: ")
    }
  })
}

test "a name that looks like no other is answered and checked as it's written" with scenarios {
  office = "Swiss/Zu\u{308}rich\u{a0}West"
  rows = ["pia", "raj", "sam"].map(id => "{id},{office},3,\n").join("")
  with_relay(demo_staff + rows, () => {
    expect send("pat", "CHECK office Swiss/Z\u{fc}rich West") == "ERROR bad-value\n"
    expect_previews([
      ("pia", "ASK office", "3 office \"{office}\""),
      ("pia", "CHECK office {office}", "3 office \"{office}\""),
    ])
  })
}

test "capitals make a different name" with scenarios {
  with_relay("{demo_staff}oli,north/york,3,\n", () => {
    expect_previews([("oli", "CHECK office North", `7 office not "North"`)])
  })
}
