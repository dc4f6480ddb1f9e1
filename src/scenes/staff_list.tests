// Which staff lists the relay accepts, and how it reads them.
import server/scenarios { close, write_file }
import ./helpers {
  demo_staff, expect_no_start, expect_previews, ids_in, read_screen, receive, send, staff_with_gaps,
  token, token_file, welcome, with_relay,
}

// ## Lists that are refused

test "a blank id, a short row or a malformed cell stops the relay" with scenarios {
  with_relay(staff_with_gaps(), () => {
    for (row, complaint) in [
      (",North/York,3,2020-01-06", `"" has no token`),
      ("oli,North/York,3", "line 16"),
      ("oli,North/York, ,2020-01-06", "isn't a whole number"),
      ("oli,North/York,unknown,2020-01-06", "isn't a whole number"),
      ("oli,North//York,3,2020-01-06", "isn't a name"),
    ] {
      write_file("staff.csv", staff_with_gaps(row))
      write_file(
        "callers",
        token_file(ids_in(staff_with_gaps(row)).filter(id => not id.is_empty())),
      )
      expect_no_start(3, complaint)
    }
  })
}

test "a name that looks blank, or looks like another, stops the relay" with scenarios {
  with_relay(demo_staff, () => {
    for (rows, line) in [
      ("sam,\u{a0},4,", 16),
      ("sam,\u{3000},4,", 16),
      ("sam,\u{200b},4,", 16),
      ("sam,\u{feff},4,", 16),
      ("sam,East/Ely\u{a0},4,", 16),
      ("sam,East/\u{2003}Ely,4,", 16),
      ("sam,North\u{200b}/Hull,4,", 16),
      ("oli,North/New\u{a0}York,3,\npia,North/New York,3,", 17),
      ("oli,Swiss/Zu\u{308}rich,3,\npia,Swiss/Z\u{fc}rich,3,", 17),
    ] {
      list = "{demo_staff}{rows}\n"
      write_file("staff.csv", list)
      write_file("callers", token_file(ids_in(list)))
      expect_no_start(3, "line {line}: ")
    }
  })
}

// ## Lists that are accepted

test "a name that looks like no other is answered and checked as it's written" with scenarios {
  office = "Swiss/Zu\u{308}rich\u{a0}West"
  rows = ["pia", "raj", "sam"].map(id => "{id},{office},3,\n").join("")
  with_relay(demo_staff + rows, () => {
    expect send("pat", "CHECK office Swiss/Z\u{fc}rich West") == "ERROR bad-value\n"
    expect_previews([
      ("pia", "ASK office", "3 office \"{office}\""),
      ("pia", "CHECK office {office}", "3 office \"{office}\""),
    ])
  })
}

test "capitals make a different name" with scenarios {
  with_relay("{demo_staff}oli,north/york,3,\n", () => {
    expect_previews([("oli", "CHECK office North", `7 office not "North"`)])
  })
}

test "a slash always makes a group, even in N/A" with scenarios {
  with_relay("{demo_staff}oli,N/A,3,\npia,N/A,3,\nraj,N/K,3,\n", () => {
    expect_previews([("oli", "ASK office", `3 office "N"`)])
  })
}

test "a staff list needn't end in a line break" with scenarios {
  with_relay("id,hours:number\nann,35\nbea,35\ncal,3", () => {
    expect_previews([("ann", "ASK hours", "3 hours 3 to 35")])
  })
}

test "a staff list with only ids has no topics, and its callers can still talk" with scenarios {
  with_relay("id\nann\nbea\ncal\n", () => {
    expect send("ann", "CALL {token("ann")}") == "WELCOME 3\nTOPICS\nWAITING\n"
    expect send("pat", "NEXT") == "OK\nCONNECTED\n" and receive("ann") == "CONNECTED pat\n"
    expect send("pat", "ASK id") == "ERROR no-such-topic\n"
    expect send("ann", "SAY Hello") == "OK\n" and receive("pat") == "SAID Hello\n"
  })
}

test "a staff list may have a byte order mark, and any line may end in CR LF" with scenarios {
  with_relay("\u{feff}{demo_staff.replace("\n", "\r\n")}", () => {
    close("pat")
    expect send("pat", "ADVISE {token("pat")}\r") == welcome
    expect send("ann", "CALL {token("ann")}\r") == "{welcome}WAITING\n"
    expect send("pat", "NEXT\r") == "OK\nCONNECTED\n" and receive("ann") == "CONNECTED pat\n"

    expect send("pat", "ASK office\r") == "OK\n"
    office = read_screen(receive("ann"))
    expect office.text == `PREVIEW 8 office "North"`
    expect send("ann", "APPROVE office {office.code}\r") == "OK\n"
    expect receive("pat") == "FACT office \"North\"\n"
    expect send("ann", "SAY Thanks\r") == "OK\n" and receive("pat") == "SAID Thanks\n"
  })
}
