// What a CHECK is answered with, and when it's refused.
import tasks
import server/scenarios { wait }
import ./helpers {
  approve, ask, begin_call, demo_staff, end_call, expect_previews, expect_release, receive, send,
  set_time, with_relay,
}

// ## Answers

test "a check says only which side of its boundary the caller is on" with scenarios {
  with_relay(demo_staff, () => {
    begin_call("ann")
    expect_release("ann", "CHECK service 5", 10, "service 5 or more years on 2027-01-09")
    expect ask("ann", "CHECK office North").text == `PREVIEW 7 office "North"`
    end_call("ann")

    begin_call("ida")
    expect ask("ida", "CHECK office North").text == `PREVIEW 6 office not "North"`
    expect send("ida", "DECLINE office") == "OK\n" and receive("pat") == "DECLINED office\n"
    expect ask("ida", "CHECK service 5").text == "PREVIEW 4 service under 5 years on 2027-01-09"
    end_call("ida")
  })
}

test "a boundary that would leave too few on one side moves for everyone" with scenarios {
  with_relay(demo_staff, () => expect_previews([
    ("ann", "CHECK grade 9", "11 grade under 7"),
    ("hal", "CHECK grade 9", "3 grade 7 or more"),
    ("lee", "CHECK service 2", "4 service under 5 years on 2027-01-09"),
    ("ann", "CHECK service 2", "10 service 5 or more years on 2027-01-09"),
    ("ann", "CHECK office North/York", `8 office "North"`),
    ("ida", "CHECK office North/York", `6 office not "North"`),
  ]))
}

test "a boundary stays where it was asked if the whole crowd is on one side" with scenarios {
  with_relay(demo_staff, () => {
    begin_call("ann")
    expect_release("ann", "CHECK grade 20", 14, "grade under 20")
    expect_release("ann", "CHECK grade -5", 14, "grade -5 or more")
    expect_release("ann", "CHECK grade 4", 5, "grade under 4")
    expect ask("ann", "CHECK office North").text == "PREVIEW 5 office withheld"
    end_call("ann")
  })
}

test "a withheld answer is previewed and approved like any other" with scenarios {
  with_relay(demo_staff, () => {
    begin_call("cal")
    expect_release("cal", "CHECK office North/York", 8, `office "North"`)
    expect_release("cal", "CHECK office North/Leeds", 8, "office withheld")
    end_call("cal")
  })
}

test "checks that are made at once each narrow only their own call's crowd" with scenarios {
  with_relay(demo_staff, () => {
    calls = [("ann", "pat"), ("bea", "quin"), ("ida", "ros")]
    for (id, adviser) in calls { begin_call(id, adviser) }
    heard = simulate(only: [], () => tasks.map(calls, ((id, adviser)) => {
      [("office", "North"), ("grade", "4")]
        .map(((topic, value)) => {
          screen = ask(id, "CHECK {topic} {value}", adviser)
          "{screen.text.words().list()[1]} {approve(id, topic, screen.code, adviser)}"
        })
        .join("")
    }))

    expect heard == [
      "8 FACT office \"North\"\n3 FACT grade under 4\n",
      "8 FACT office \"North\"\n5 FACT grade 4 or more\n",
      "6 FACT office not \"North\"\n6 FACT grade withheld\n",
    ]
  })
}

// Dev, one of the three, reaches four years on 2027-01-09.
test "a check on years keeps the crowd of its own day once midnight has passed" with scenarios {
  with_relay(demo_staff, () => {
    begin_call("ida")
    set_time("2027-01-08T23:58:00Z")
    expect_release("ida", "CHECK service 4", 3, "service under 4 years on 2027-01-08")
    wait(2m)
    expect_release("ida", "CHECK service 4", 3, "service withheld")
    end_call("ida")
  })
}

// ## Checks among other questions

test "a topic can be checked before and after its ASK" with scenarios {
  with_relay(demo_staff, () => {
    begin_call("bea")
    expect_release("bea", "CHECK grade 4", 9, "grade 4 or more")
    expect_release("bea", "ASK office", 5, `office "North"`)
    expect_release("bea", "ASK grade", 5, "grade 4 to 9")
    expect_release("bea", "CHECK grade 6", 5, "grade withheld")
    expect_release("bea", "CHECK grade 4", 5, "grade 4 or more")
    expect send("pat", "ASK grade") == "ERROR already-answered\n"
    end_call("bea")
  })
}

test "a withheld answer doesn't use up its topic" with scenarios {
  with_relay(demo_staff, () => {
    begin_call("cal")
    expect_release("cal", "CHECK office North", 8, `office "North"`)
    expect_release("cal", "CHECK office North/Leeds", 8, "office withheld")
    expect_release("cal", "ASK office", 8, `office "North"`)
    end_call("cal")
  })
}

test "an open check holds up other questions, and a declined one changes nothing" with scenarios {
  with_relay(demo_staff, () => {
    begin_call("fay")
    expect ask("fay", "CHECK grade 6").text == "PREVIEW 5 grade 6 or more"
    expect send("pat", "ASK office") == "ERROR question-open\n"
    expect send("pat", "CHECK grade 4") == "ERROR question-open\n"
    expect send("pat", "CHECK grade four") == "ERROR bad-value\n"
    expect send("fay", "APPROVE grade") == "ERROR wrong-code\n"
    expect send("fay", "DECLINE grade") == "OK\n" and receive("pat") == "DECLINED grade\n"
    expect ask("fay", "ASK office").text == `PREVIEW 8 office "North"`
    expect send("pat", "CHECK grade 4") == "ERROR question-open\n"
    end_call("fay")
  })
}

// ## Refusals

test "a check's value is judged by the whole staff list, and not by the crowd" with scenarios {
  with_relay(demo_staff, () => {
    begin_call("ann")
    expect send("pat", "CHECK grade") == "ERROR bad-command\n"
    expect send("pat", "CHECK height 4") == "ERROR no-such-topic\n"
    for rest in [
      "grade four",
      "grade 99999999999999999999",
      "service 1.5",
      "office York",
      "office north",
      "office North/",
      `office "North"`,
    ] {
      expect send("pat", "CHECK {rest}") == "ERROR bad-value\n"
    }

    expect receive("ann") == ""
    expect send("ann", "CHECK grade 4") == "ERROR bad-command\n"
    expect send("ann", "CHECK grade four") == "ERROR bad-value\n"

    expect_release("ann", "ASK office", 8, `office "North"`)
    expect ask("ann", "CHECK office South/Kew").text == `PREVIEW 8 office not "South/Kew"`
    end_call("ann")
  })
}

test "bad-value comes before no-call" with scenarios {
  with_relay(demo_staff, () => {
    expect send("pat", "CHECK grade four") == "ERROR bad-value\n"
    expect send("pat", "CHECK grade 4") == "ERROR no-call\n"
  })
}
