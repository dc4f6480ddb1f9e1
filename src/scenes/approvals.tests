// Previewing a fact, and approving or declining it.
import tasks
import server/scenarios { close, wait }
import ./helpers {
  advisers, approve, ask, begin_call, demo_staff, read_screen, receive, send, set_time, sign_in,
  small_staff, with_relay,
}

// ## Approving

test "each fact is previewed with its crowd, and released when it's approved" with scenarios {
  with_relay(small_staff, () => {
    begin_call("ann")
    office = ask("ann", "ASK office")
    expect office.text == "PREVIEW 4 office \"North\""
    expect approve("ann", "office", office.code) == "FACT office \"North\"\n"

    // Four employees are on her grade, but only two of them are in the North.
    grade = ask("ann", "ASK grade")
    expect grade.text == "PREVIEW 4 grade 3 to 5"
    expect approve("ann", "grade", grade.code) == "FACT grade 3 to 5\n"
    expect send("pat", "ASK office") == "ERROR already-answered\n"
  })
}

test "nothing but the caller's approval of the open question releases a fact" with scenarios {
  with_relay(small_staff, () => {
    begin_call("ann")
    begin_call("eve", "quin")
    expect send("ann", "APPROVE office") == "ERROR not-asked\n"
    expect send("ann", "ASK office") == "ERROR bad-command\n"
    expect send("pat", "ASK id") == "ERROR no-such-topic\n"

    code = ask("ann", "ASK office").code
    expect send("pat", "ASK grade") == "ERROR question-open\n"
    expect send("pat", "APPROVE office {code}") == "ERROR bad-command\n"
    expect send("eve", "APPROVE office {code}") == "ERROR not-asked\n"
    expect send("ann", "APPROVE height {code}") == "ERROR no-such-topic\n"
    expect send("ann", "APPROVE grade {code}\nDECLINE grade")
      == "ERROR not-asked\nERROR not-asked\n"

    close("ann")
    expect receive("pat") == "ENDED\n" and receive("quin") == ""
    expect send("pat", "ASK office") == "ERROR no-call\n"
  })
}

test "years of service stay true if midnight passes before they're approved" with scenarios {
  with_relay(small_staff, () => {
    set_time("2027-02-28T23:59:00Z")
    begin_call("ann")
    service = ask("ann", "ASK service")
    expect service.text == "PREVIEW 4 service 7 years on 2027-02-28"
    wait(2m)
    expect approve("ann", "service", service.code) == "FACT service 7 years on 2027-02-28\n"

    begin_call("bea", "quin")
    expect ask("bea", "ASK service", "quin").text == "PREVIEW 4 service 8 years on 2027-03-01"
  })
}

test "an approval that races a hang-up never lands in the adviser's next call" with scenarios {
  with_relay(small_staff, () => {
    begin_call("ann")
    code = ask("ann", "ASK office").code
    expect sign_in("eve") == "WAITING\n"

    (to_ann, to_pat) = simulate(only: [], () => {
      tasks.all(() => send("ann", "APPROVE office {code}"), () => send("pat", "HANGUP\nNEXT"))
    })

    events = (to_pat + receive("pat")).lines().filter(line => line != "OK").join(", ")
    released = if to_ann.starts_with("OK\n") { "FACT office \"North\", " } else { "" }
    expect events == "{released}ENDED, CONNECTED"
  })
}

test "facts that are approved at once each reach their own adviser, once" with scenarios {
  with_relay(small_staff, () => {
    calls = [("ann", "pat", "office"), ("eve", "quin", "office"), ("hal", "ros", "grade")]
    approvals = calls.map(((id, adviser, topic)) => {
      begin_call(id, adviser)
      code = ask(id, "ASK {topic}", adviser).code
      (copy id, "APPROVE {topic} {code}")
    })

    replies = simulate(only: [], () => {
      tasks.map(approvals, ((id, line)) => send(id, "{line}\n{line}"))
    })

    expect replies.all(reply => reply == "OK\nERROR not-asked\n")
    expect advisers.map(name => receive(name))
      == ["FACT office \"North\"\n", "FACT office \"South/Bath\"\n", "FACT grade 4 to 7\n"]
  })
}

// ## Declining

test "a declined fact isn't released, and costs the caller no cover" with scenarios {
  with_relay(small_staff, () => {
    begin_call("ann")
    office = ask("ann", "ASK office")
    expect office.text == "PREVIEW 4 office \"North\""
    expect send("ann", "DECLINE office\nAPPROVE office {office.code}") == "OK\nERROR not-asked\n"
    expect receive("pat") == "DECLINED office\n"
    expect ask("ann", "ASK grade").text == "PREVIEW 4 grade 3"
  })
}

test "a waiting caller's DECLINE is refused as her APPROVE is" with scenarios {
  with_relay(demo_staff, () => {
    expect sign_in("ann") == "WAITING\n"
    expect send("ann", "DECLINE office") == "ERROR no-call\n"
    expect send("ann", "DECLINE height") == "ERROR no-such-topic\n"

    expect send("pat", "NEXT") == "OK\nCONNECTED\n" and receive("ann") == "CONNECTED pat\n"
    expect send("ann", "DECLINE office") == "ERROR not-asked\n"
  })
}

// ## Codes

test "an approval that's sent without reading the preview releases nothing" with scenarios {
  with_relay(demo_staff, () => {
    begin_call("ann")
    expect send("pat", "ASK office") == "OK\n"
    unread = send("ann", "APPROVE office")
    expect receive("pat") == ""
    expect unread.lines()[1..] == ["ERROR wrong-code"]
  })
}

test "a caller approves a preview by repeating its code" with scenarios {
  with_relay(demo_staff, () => {
    begin_call("ann")
    office = ask("ann", "ASK office")
    expect office.text == "PREVIEW 8 office \"North\""
    expect approve("ann", "office", office.code) == "FACT office \"North\"\n"
    expect ask("ann", "ASK grade").text == "PREVIEW 5 grade 3 to 4"
  })
}

test "a wrong code leaves the question open, with the same code" with scenarios {
  with_relay(demo_staff, () => {
    begin_call("ann")
    code = ask("ann", "ASK office").code
    another = if code == "111111" { "222222" } else { "111111" }
    for ending in ["", " 12345", " {another}", " {code} please"] {
      expect send("ann", "APPROVE office{ending}") == "ERROR wrong-code\n"
      expect receive("pat") == ""
    }

    expect send("pat", "ASK grade") == "ERROR question-open\n"
    expect approve("ann", "office", code) == "FACT office \"North\"\n"
  })
}

test "a question that's asked again has a new code" with scenarios {
  with_relay(demo_staff, () => {
    begin_call("ann")
    first = ask("ann", "ASK grade")
    expect send("ann", "DECLINE grade") == "OK\n" and receive("pat") == "DECLINED grade\n"
    expect send("ann", "APPROVE grade {first.code}") == "ERROR not-asked\n"

    second = ask("ann", "ASK grade")
    expect first.text == "PREVIEW 5 grade 3" and second.text == first.text
    expect send("ann", "APPROVE grade {first.code}") == "ERROR wrong-code\n"
    expect approve("ann", "grade", second.code) == "FACT grade 3\n"
  })
}

test "an APPROVE's other refusals come before wrong-code" with scenarios {
  with_relay(demo_staff, () => {
    expect sign_in("ann") == "WAITING\n"
    expect send("ann", "APPROVE height 123456") == "ERROR no-such-topic\n"
    expect send("ann", each("APPROVE office 123456", "APPROVE office")) == "ERROR no-call\n"

    expect send("pat", "NEXT") == "OK\nCONNECTED\n" and receive("ann") == "CONNECTED pat\n"
    screen = ask("ann", "ASK office")
    code = each(screen.code, "wrong")
    expect send("ann", "APPROVE grade {code}") == "ERROR not-asked\n"
    expect send("ann", "APPROVE height {code}") == "ERROR no-such-topic\n"
    expect receive("pat") == ""
  })
}

// What a caller might put after the topic in an APPROVE.
type Attempt =
  | no_code
  | latest_code
  | earlier_code(u8)
  | other_calls_code
  | one_digit_off(u8)
  | first_digits(u8)
  | last_digits(u8)
  | padded(before: Padding, after: Padding)

table Padding | chars: Str {
  empty       | ""
  space       | " "
  zero        | "0"
  plus        | "+"
}

// `codes` are those that she has been shown in this call.
fn Attempt.words(self, codes: [Text], other_calls_code: Str) -> Text {
  code = copy codes.last() else "123456"
  match self {
    :no_code => ""
    :latest_code => " {code}"
    :earlier_code(at) => " {codes.get(Int(at) % (codes.size + 1)) else code}"
    :other_calls_code => " {other_calls_code}"
    :one_digit_off(place) => {
      at = Int(place) % code.size
      " {code[..at]}{if code[at] == '0' { 1 } else { 0 }}{code[at + 1..]}"
    }
    :first_digits(count) => " {code.first_bytes(count % 6)}"
    :last_digits(count) => " {code.last_bytes(count % 6)}"
    :padded(before, after) => " {before.chars}{code}{after.chars}"
  }
}

type Asked = office | grade | service
type Round { topic: Asked, attempts: List<(Asked, Attempt)> where it.size <= 6, is_declined: Bool }
type Rounds = List<Round> where it.size <= 8

test "only the code that came with the open preview releases its fact" (rounds: Rounds)
    with scenarios {
  with_relay(demo_staff, () => {
    // Ann has a second call going on, with its own open question.
    begin_call("ann-again", "quin")
    other_calls_code = ask("ann-again", "ASK office", "quin").code

    begin_call("ann")
    var codes = List<Text>(), open: Asked? = none
    for Round { topic, attempts, is_declined } in rounds {
      if send("pat", "ASK {topic.name}") == "OK\n" {
        codes.push(read_screen(receive("ann")).code)
        open = topic
      }

      for (named, attempt) in attempts {
        words = attempt.words(codes, other_calls_code)
        reply = send("ann", "APPROVE {named.name}{words}")
        told = receive("pat")
        if open == named and words == " {codes[codes.size - 1]}" {
          expect reply == "OK\n" and told.starts_with("FACT {named.name} ")
          open = none
        } else {
          expect told == ""
          expect reply == if open == named { "ERROR wrong-code\n" } else { "ERROR not-asked\n" }
        }
      }

      if is_declined and open.take() is some(declined) {
        expect send("ann", "DECLINE {declined.name}") == "OK\n"
        expect receive("pat") == "DECLINED {declined.name}\n"
      }
    }

    expect receive("quin") == ""
  })
}
