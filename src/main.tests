// These tests run the real main on a simulated network and clock.
import tasks
import server/scenarios {
  checkpoint, close, run_command, send_sigterm, wait, write_bytes, write_file,
}

const staff_list = """
  id,office,grade:number,service:since
  ann,North/Leeds,3,2019-03-01
  bea,North/Leeds,3,2019-03-01
  cal,North/York,4,2019-03-01
  dev,North/York,5,2001-06-15
  eve,South/Bath,3,2001-06-15
  fay,South/Bath,3,2001-06-15
  gus,South/Bath,4,2019-03-01
  hal,South/Bath,7,2001-06-15
  """

const employees: List<Text> = ["ann", "bea", "cal", "dev", "eve", "fay", "gus", "hal"]
const advisers: List<Text> = ["pat", "quin", "ros"]
const welcome = "WELCOME 3\nTOPICS office grade service\n"
const files = "--staff staff.csv --caller-tokens callers --adviser-tokens advisers"

fn token(name: Str) -> Text { "secret-token-of-{name}" }

fn token_file(names: [Text]) -> Text { names.map(name => "{name} 0 {token(name)}\n").join("") }

// Starts the relay with a promise of three, and runs `scenario` against it.
fn with_relay(scenario: fn()) {
  arguments = "--listen 127.0.0.1:8090 --promise 3 {files}"
  caller_tokens = token_file(employees)
  adviser_tokens = token_file(advisers)
  scenarios.run(
    main,
    settings: arguments.words().list(),
    files: [
      ("staff.csv", staff_list.bytes),
      ("callers", caller_tokens.bytes),
      ("advisers", adviser_tokens.bytes),
    ],
    scenario,
  )
}

// Sends a line on the named connection, and returns what arrives within a second.
fn send(connection: Str, line: Str) -> Text {
  write_bytes(connection, "{line}\n", 1s).bytes().utf8_lossy()
}

fn receive(connection: Str) -> Text { write_bytes(connection, "", 1s).bytes().utf8_lossy() }

// These sign in on a connection of the same name, and return what follows the welcome.
fn call(id: Str) -> Text { send(id, "CALL {token(id)}").trim_prefix(welcome) }

fn advise(name: Str) -> Text {
  send(name, "ADVISE {token(name)}\nNEXT").trim_prefix(welcome)
}

fn connect(id: Str, adviser: Str) {
  expect advise(adviser) == "OK\nWAITING\n"
  expect call(id) == "CONNECTED {adviser}\n"
  expect receive(adviser) == "CONNECTED\n"
}

// ## Starting and signing in

test "callers and advisers are told the promise and the topics as they sign in" with scenarios {
  with_relay(() => {
    expect send("ann", "CALL {token("ann")}") == "{welcome}WAITING\n"
    expect send("pat", "ADVISE {token("pat")}") == welcome
  })
}

test "a first line that doesn't sign in closes the connection" with scenarios {
  with_relay(() => {
    for index, (line, error) in [
      ("CALL ann", "bad-token"),
      ("CALL secret-token-of-pat", "bad-token"),
      ("ADVISE secret-token-of-ann", "bad-token"),
      ("CALL", "sign-in-first"),
      ("NEXT", "sign-in-first"),
    ] {
      reply = write_bytes("stranger-{index}", "{line}\n", 1s)
      expect reply.bytes().utf8_lossy() == "ERROR {error}\n"
      expect reply.is_closed()
    }
  })
}

fn expect_no_start(promise: Int, complaint: Str) {
  outcome = run_command("--listen 127.0.0.1:8091 --promise {promise} {files}")
  expect outcome.exit_code == 2
  expect outcome.stderr.contains(complaint)
}

test "the relay doesn't start with a promise that it couldn't keep" with scenarios {
  with_relay(() => {
    expect_no_start(1, "--promise")
    expect_no_start(9, "only 8 employees")

    write_file("callers", token_file(employees[1..]))
    expect_no_start(3, "\"ann\" has no token")

    write_file("callers", token_file(employees + ["zed"]))
    expect_no_start(3, "\"zed\" isn't on the staff list")

    write_file("advisers", token_file(["ann"]))
    expect_no_start(3, "also a caller's token")

    write_file("staff.csv", "id\nann\nbea\nann\n")
    expect_no_start(3, "line 4: a repeated id")
  })
}

// ## Talking

test "a caller and an adviser talk, however long they pause, until one hangs up" with scenarios {
  with_relay(() => {
    connect("ann", "pat")
    expect send("ann", "SAY FACT grade 9") == "OK\n"
    expect receive("pat") == "SAID FACT grade 9\n"

    wait(2h)
    expect send("pat", "SAY Go on.") == "OK\n"
    expect send("pat", "HANGUP") == "OK\nENDED\n"
    last = write_bytes("ann", "", 1s)
    expect last.bytes() == "SAID Go on.\nENDED\n" and last.is_closed()
    expect send("pat", "SAY Hello?") == "ERROR no-call\n"
  })
}

test "callers are served in order, and those who have left are skipped" with scenarios {
  with_relay(() => {
    for id in ["ann", "bea", "cal", "dev"] { expect call(id) == "WAITING\n" }
    expect send("ann", "SAY Hello?") == "ERROR no-call\n"
    expect send("ann", "HANGUP") == "OK\nENDED\n"
    close("bea")

    expect advise("pat") == "OK\nCONNECTED\n"
    expect receive("cal") == "CONNECTED pat\n" and receive("dev") == ""
    expect send("pat", "NEXT") == "ERROR busy\n"

    close("cal")
    expect receive("pat") == "ENDED\n"
    expect send("pat", "NEXT") == "OK\nCONNECTED\n"
    close("pat")
    expect receive("dev") == "CONNECTED pat\nENDED\n"
  })
}

test "a refused line isn't passed on, and the call goes on" with scenarios {
  with_relay(() => {
    connect("ann", "pat")
    expect send("ann", "SAY hi\rFACT grade 9") == "ERROR bad-text\n"
    expect send("ann", "SAY {"x".repeat(4093)}") == "ERROR too-long\n"
    expect send("ann", "NEXT") == "ERROR bad-command\n"
    expect send("ann", "SAY {"x".repeat(4092)}") == "OK\n"
    expect receive("pat") == "SAID {"x".repeat(4092)}\n"
  })
}

test "a flood is refused while the adviser isn't reading, and she loses nothing" with scenarios {
  with_relay(() => {
    connect("ann", "pat")
    line = "SAY {"x".repeat(4000)}"
    var accepted = 0
    while send("ann", line) == "OK\n" {
      accepted += 1
      expect accepted < 200
    }

    expect send("ann", line) == "ERROR backlog\n"
    expect receive("pat").lines().size == accepted
    expect send("ann", line) == "OK\n"
  })
}

test "people who arrive and speak at once are paired one to one" with scenarios {
  with_relay(() => {
    people = employees[..3] + advisers
    heard = simulate(only: [], () => {
      greetings =
        tasks.map(people, name => if advisers.has(name) { advise(name) } else { call(name) })
      replies = tasks.map(people, name => send(name, "SAY {name}"))
      tasks.map_index(6, i => greetings[i] + replies[i] + receive(people[i]))
    })

    speakers =
      heard.map(text => text.lines().filter_map(line => line.strip_prefix("SAID ")).join("+"))
    expect speakers[..3].sorted() == advisers
    for caller in 0..3 {
      adviser = people.find(speakers[caller]) else panic("she heard one adviser")
      expect speakers[adviser] == people[caller]
      expect heard[caller].contains("CONNECTED {people[adviser]}\n")
    }
  })
}

test "a shutdown tells those who are waiting, and doesn't wait for them" with scenarios {
  with_relay(() => {
    connect("ann", "pat")
    expect call("bea") == "WAITING\n"
    since = checkpoint()
    send_sigterm()
    expect since.exit_codes() == [0]
    expect checkpoint().at - since.at < 1000
    expect receive("bea") == "ERROR shutting-down\n"
  })
}
