// Which staff lists the relay accepts, and how it reads them.
import server/scenarios { write_file }
import ./helpers {
  demo_staff, expect_no_start, expect_previews, ids_in, send, staff_with_gaps, token_file,
  with_relay,
}

// ## Lists that are refused

test "a blank id, a short row or a malformed cell still stops the relay" with scenarios {
  with_relay(staff_with_gaps(), () => {
    for (row, complaint) in [
      (",North/York,3,2020-01-06", `"" has no token`),
      ("oli,North/York,3", "line 16"),
      ("oli,North/York, ,2020-01-06", "isn't a whole number"),
      ("oli,North/York,unknown,2020-01-06", "isn't a whole number"),
      ("oli,North//York,3,2020-01-06", "isn't a name"),
    ] {
      write_file("staff.csv", staff_with_gaps(row))
      write_file(
        "callers",
        token_file(ids_in(staff_with_gaps(row)).filter(id => not id.is_empty())),
      )
      expect_no_start(3, complaint)
    }
  })
}

test "a name that looks blank, or looks like another, stops the relay" with scenarios {
  with_relay(demo_staff, () => {
    for (rows, line) in [
      ("sam,\u{a0},4,", 16),
      ("sam,\u{3000},4,", 16),
      ("sam,\u{200b},4,", 16),
      ("sam,\u{feff},4,", 16),
      ("sam,East/Ely\u{a0},4,", 16),
      ("sam,East/\u{2003}Ely,4,", 16),
      ("sam,North\u{200b}/Hull,4,", 16),
      ("oli,North/New\u{a0}York,3,\npia,North/New York,3,", 17),
      ("oli,Swiss/Zu\u{308}rich,3,\npia,Swiss/Z\u{fc}rich,3,", 17),
    ] {
      list = "{demo_staff}{rows}\n"
      write_file("staff.csv", list)
      write_file("callers", token_file(ids_in(list)))
      expect_no_start(3, "line {line}: ")
    }
  })
}

// ## Lists that are accepted

test "a name that looks like no other is answered and checked as it's written" with scenarios {
  office = "Swiss/Zu\u{308}rich\u{a0}West"
  rows = ["pia", "raj", "sam"].map(id => "{id},{office},3,\n").join("")
  with_relay(demo_staff + rows, () => {
    expect send("pat", "CHECK office Swiss/Z\u{fc}rich West") == "ERROR bad-value\n"
    expect_previews([
      ("pia", "ASK office", "3 office \"{office}\""),
      ("pia", "CHECK office {office}", "3 office \"{office}\""),
    ])
  })
}

test "capitals make a different name" with scenarios {
  with_relay("{demo_staff}oli,north/york,3,\n", () => {
    expect_previews([("oli", "CHECK office North", `7 office not "North"`)])
  })
}
