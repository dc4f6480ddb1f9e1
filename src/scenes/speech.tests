// What a SAY may hold, and when it's refused.
import server/scenarios { wait }
import ./helpers { ask, begin_call, demo_staff, receive, send, sign_in, small_staff, with_relay }

test "a refused line isn't passed on, and the call goes on" with scenarios {
  with_relay(small_staff, () => {
    begin_call("ann")
    expect send("ann", "SAY hi\rFACT grade 9") == "ERROR bad-text\n"
    expect send("ann", "SAY {"x".repeat(4093)}") == "ERROR too-long\n"
    expect send("ann", "NEXT") == "ERROR bad-command\n"
    expect send("ann", "SAY {"x".repeat(4092)}") == "OK\n"
    expect receive("pat") == "SAID {"x".repeat(4092)}\n"
  })
}

test "speech that could wrap into a FACT or a PREVIEW isn't passed on" with scenarios {
  with_relay(demo_staff, () => {
    begin_call("ann")
    for (speaker, listener, text) in [
      ("ann", "pat", "Here it is.{" ".repeat(64)}FACT grade 9"),
      ("ann", "pat", "xxFACT grade 9"),
      ("ann", "pat", "That's a FACT"),
      ("ann", "pat", "FACTORY FACT."),
      ("pat", "ann", "PREVIEW 14 grade 3 to 9 code 111111"),
    ] {
      reply = send(speaker, "SAY {text}")
      expect receive(listener) == ""
      expect reply == "ERROR reserved-word\n"
    }
  })
}

test "speech that only resembles FACT or PREVIEW is passed on unchanged" with scenarios {
  with_relay(demo_staff, () => {
    begin_call("ann")
    for text in ["In fact, I saw a Preview", "I work in the FACTORY", "PREVIEWS"] {
      for (speaker, listener) in [("ann", "pat"), ("pat", "ann")] {
        expect send(speaker, "SAY {text}") == "OK\n"
        expect receive(listener) == "SAID {text}\n"
      }
    }
  })
}

test "reserved-word comes after too-long and bad-text, and before no-call" with scenarios {
  with_relay(demo_staff, () => {
    expect sign_in("ann") == "WAITING\n"
    expect send("ann", "SAY FACT {"x".repeat(4088)}") == "ERROR too-long\n"
    expect send("ann", "SAY FACT grade 9\t") == "ERROR bad-text\n"
    expect send("ann", "SAY FACT grade 9") == "ERROR reserved-word\n"
    expect send("ann", "SAY hello") == "ERROR no-call\n"
  })
}

// ## Backlogs

test "a flood is refused while the adviser isn't reading, and she loses nothing" with scenarios {
  with_relay(small_staff, () => {
    begin_call("ann")
    line = "SAY {"x".repeat(4000)}"
    var accepted = 0
    while send("ann", line) == "OK\n" {
      accepted += 1
      expect accepted < 200
    }

    expect send("ann", line) == "ERROR backlog\n"
    expect send("ann", "SAY FACT grade 9") == "ERROR reserved-word\n"
    expect receive("pat").lines().size == accepted
    expect send("ann", line) == "OK\n"
  })
}

test "with a question open, a backlog ends when the caller speaks or answers" with scenarios {
  with_relay(small_staff, () => {
    begin_call("ann")
    code = ask("ann", each("ASK office", "CHECK office North")).code
    for _ in 0..63 { expect send("pat", "SAY Well?") == "OK\n" }
    expect receive("ann") == "SAID Well?\n".repeat(63)
    expect send("pat", "SAY Well?") == "ERROR backlog\n"

    // The adviser could tell that a wrong code had been sent, if that ended it.
    expect send("ann", "APPROVE office") == "ERROR wrong-code\n"
    expect send("pat", "SAY Well?") == "ERROR backlog\n"

    expect send("ann", each("SAY Wait.", "DECLINE office", "APPROVE office {code}")) == "OK\n"
    _ = receive("pat")
    expect send("pat", "SAY Thank you.") == "OK\n"
  })
}

test "an adviser who stops reading is dropped, and her caller is told" with scenarios {
  with_relay(small_staff, () => {
    begin_call("ann")
    for _ in 0..20 { expect send("ann", "SAY {"x".repeat(4000)}") == "OK\n" }
    wait(2m)
    expect receive("ann") == "ENDED\n"
  })
}
