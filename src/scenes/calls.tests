// Signing in, waiting for a call, and ending one.
import tasks
import server/scenarios { close, send_sigterm, start, wait, write_bytes, write_file }
import ./helpers {
  advisers, ask, begin_call, demo_staff, expect_release, ids_in, receive, send, sign_in,
  small_staff, token, token_file, welcome, with_relay,
}

// ## Signing in

test "callers and advisers are told the promise and the topics as they sign in" with scenarios {
  with_relay(small_staff, () => {
    expect send("ann", "CALL {token("ann")}") == "{welcome}WAITING\n"
    expect send("pat-again", "ADVISE {token("pat")}") == welcome
  })
}

fn expect_turned_away(line: Str, error: Str) {
  reply = write_bytes("stranger", "{line}\n", 1s)
  expect reply.bytes().utf8_lossy() == "ERROR {error}\n"
  expect reply.is_closed()
  close("stranger")
}

test "a first line that doesn't sign in closes the connection" with scenarios {
  with_relay(small_staff, () => {
    expect_turned_away("CALL ann", "bad-token")
    expect_turned_away("CALL demo-token-for-pat", "bad-token")
    expect_turned_away("ADVISE demo-token-for-ann", "bad-token")
    expect_turned_away("CALL", "sign-in-first")
    expect_turned_away("NEXT", "sign-in-first")
  })
}

test "a first line may have 4,096 bytes, and no more" with scenarios {
  with_relay(demo_staff, () => {
    expect_turned_away("CALL {"x".repeat(4091)}", "bad-token")
    expect_turned_away("CALL {"x".repeat(4092)}", "too-long")
  })
}

test "a token that's kept as a hash signs in, and the hash doesn't" with scenarios {
  hash = "sha256:8f1fa47a6fe45eaa4cad30e2f75d511a783d9a656d138e3b66652a7693454a6c"
  with_relay(demo_staff, () => {
    send_sigterm()
    write_file("callers", "ann 0 {hash}\n{token_file(ids_in(demo_staff)[1..])}")
    start([])

    expect send("ann", "CALL demo-token-for-ann") == "{welcome}WAITING\n"
    expect_turned_away("CALL {hash}", "bad-token")
  })
}

// ## Beginning and ending a call

test "a caller and an adviser talk, however long they pause, until one hangs up" with scenarios {
  with_relay(small_staff, () => {
    begin_call("ann")
    expect send("ann", "SAY I have a question.") == "OK\n"
    expect receive("pat") == "SAID I have a question.\n"

    wait(2h)
    expect send("pat", "SAY Go on.") == "OK\n"
    expect send("pat", "HANGUP") == "OK\nENDED\n"
    last = write_bytes("ann", "", 1s)
    expect last.bytes() == "SAID Go on.\nENDED\n" and last.is_closed()
    expect send("pat", "SAY Hello?") == "ERROR no-call\n"
  })
}

test "callers are served in order, and those who have left are skipped" with scenarios {
  with_relay(small_staff, () => {
    for id in ["ann", "bea", "cal", "dev"] { expect sign_in(id) == "WAITING\n" }
    expect send("ann", "SAY Hello?") == "ERROR no-call\n"
    expect send("ann", "HANGUP") == "OK\nENDED\n"
    close("bea")

    expect send("pat", "NEXT") == "OK\nCONNECTED\n"
    expect receive("cal") == "CONNECTED pat\n" and receive("dev") == ""
    expect send("pat", "NEXT") == "ERROR busy\n"

    close("cal")
    expect receive("pat") == "ENDED\n"
    expect send("pat", "NEXT") == "OK\nCONNECTED\n"
    close("pat")
    expect receive("dev") == "CONNECTED pat\nENDED\n"
  })
}

test "an adviser who hangs up while she's waiting isn't given the next caller" with scenarios {
  with_relay(demo_staff, () => {
    expect send("pat", "HANGUP") == "ERROR no-call\n"
    expect send("pat", "NEXT") == "OK\nWAITING\n"
    expect send("pat", "HANGUP") == "OK\nENDED\n"

    expect sign_in("ann") == "WAITING\n" and receive("pat") == ""
    expect send("pat", "NEXT") == "OK\nCONNECTED\n"
  })
}

test "people who arrive and speak at once are paired one to one" with scenarios {
  with_relay(small_staff, () => {
    people = ids_in(small_staff)[..3] + advisers
    for name in advisers { close(name) }
    heard = simulate(only: [], () => {
      greetings = tasks.map(people, name => if advisers.has(name) {
        send(name, "ADVISE {token(name)}\nNEXT")
      } else {
        sign_in(name)
      })

      replies = tasks.map(people, name => send(name, "SAY {name}"))
      tasks.map_index(6, i => greetings[i] + replies[i] + receive(people[i]))
    })

    speakers =
      heard.map(text => text.lines().filter_map(line => line.strip_prefix("SAID ")).join("+"))
    expect speakers[..3].sorted() == advisers
    for caller in 0..3 {
      adviser = people.find(speakers[caller]) else panic("she heard one adviser")
      expect speakers[adviser] == people[caller]
      expect heard[caller].contains("CONNECTED {people[adviser]}\n")
    }
  })
}

test "the call in README.md goes as it's shown" with scenarios {
  with_relay(demo_staff, () => {
    expect sign_in("ann") == "WAITING\n"
    expect send("pat", "NEXT") == "OK\nCONNECTED\n" and receive("ann") == "CONNECTED pat\n"
    expect send("ann", "SAY How much leave do I get?") == "OK\n"
    expect receive("pat") == "SAID How much leave do I get?\n"

    expect_release("ann", "CHECK grade 6", 9, "grade under 6")
    expect_release("ann", "ASK office", 5, `office "North"`)
    expect ask("ann", "ASK grade").text == "PREVIEW 5 grade 3 to 4"
    expect send("ann", "DECLINE grade") == "OK\n" and receive("pat") == "DECLINED grade\n"
    expect send("ann", "HANGUP") == "OK\nENDED\n" and receive("pat") == "ENDED\n"
  })
}
