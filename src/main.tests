// These tests run the real main on a simulated network and clock.
import server/scenarios { run_command, write_bytes, write_file }

const staff_list = """
  id,office,grade:number,service:since
  ann,North/Leeds,3,2019-03-01
  bea,North/Leeds,3,2019-03-01
  cal,North/York,4,2019-03-01
  dev,North/York,5,2001-06-15
  eve,South/Bath,3,2001-06-15
  fay,South/Bath,3,2001-06-15
  gus,South/Bath,4,2019-03-01
  hal,South/Bath,7,2001-06-15
  """

const employees: List<Text> = ["ann", "bea", "cal", "dev", "eve", "fay", "gus", "hal"]
const advisers: List<Text> = ["pat", "quin", "ros"]
const welcome = "WELCOME 3\nTOPICS office grade service\n"
const files = "--staff staff.csv --caller-tokens callers --adviser-tokens advisers"

fn token(name: Str) -> Text { "secret-token-of-{name}" }

fn token_file(names: [Text]) -> Text { names.map(name => "{name} 0 {token(name)}\n").join("") }

// Starts the relay with a promise of three, and runs `scenario` against it.
fn with_relay(scenario: fn()) {
  arguments = "--listen 127.0.0.1:8090 --promise 3 {files}"
  caller_tokens = token_file(employees)
  adviser_tokens = token_file(advisers)
  scenarios.run(
    main,
    settings: arguments.words().list(),
    files: [
      ("staff.csv", staff_list.bytes),
      ("callers", caller_tokens.bytes),
      ("advisers", adviser_tokens.bytes),
    ],
    scenario,
  )
}

// Sends a line on the named connection, and returns what arrives within a second.
fn send(connection: Str, line: Str) -> Text {
  write_bytes(connection, "{line}\n", 1s).bytes().utf8_lossy()
}

// ## Starting and signing in

test "callers and advisers are told the promise and the topics as they sign in" with scenarios {
  with_relay(() => {
    expect send("ann", "CALL {token("ann")}") == welcome
    expect send("pat", "ADVISE {token("pat")}") == welcome
  })
}

test "a first line that doesn't sign in closes the connection" with scenarios {
  with_relay(() => {
    for index, (line, error) in [
      ("CALL ann", "bad-token"),
      ("CALL secret-token-of-pat", "bad-token"),
      ("ADVISE secret-token-of-ann", "bad-token"),
      ("CALL", "sign-in-first"),
      ("NEXT", "sign-in-first"),
    ] {
      reply = write_bytes("stranger-{index}", "{line}\n", 1s)
      expect reply.bytes().utf8_lossy() == "ERROR {error}\n"
      expect reply.is_closed()
    }
  })
}

fn expect_no_start(promise: Int, complaint: Str) {
  outcome = run_command("--listen 127.0.0.1:8091 --promise {promise} {files}")
  expect outcome.exit_code == 2
  expect outcome.stderr.contains(complaint)
}

test "the relay doesn't start with a promise that it couldn't keep" with scenarios {
  with_relay(() => {
    expect_no_start(1, "--promise")
    expect_no_start(9, "only 8 employees")

    write_file("callers", token_file(employees[1..]))
    expect_no_start(3, "\"ann\" has no token")

    write_file("callers", token_file(employees + ["zed"]))
    expect_no_start(3, "\"zed\" isn't on the staff list")

    write_file("advisers", token_file(["ann"]))
    expect_no_start(3, "also a caller's token")

    write_file("staff.csv", "id\nann\nbea\nann\n")
    expect_no_start(3, "line 4: a repeated id")
  })
}
