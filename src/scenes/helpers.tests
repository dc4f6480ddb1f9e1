// What the scenes share. A scene runs the real main on a simulated network and clock.
//
// Each connection is named after the person who uses it, and "ann-again" is another of Ann's.
import time
import server/scenarios { checkpoint, close, move_clock, run_command, write_bytes }
import ../main

// ## Staff lists and tokens

pub const demo_staff: Str = embed "../../demo/staff.csv"

pub const small_staff = """
  id,office,grade:number,service:since
  ann,North/Leeds,3,2019-03-01
  bea,North/Leeds,3,2019-03-01
  cal,North/York,4,2019-03-01
  dev,North/York,5,2001-06-15
  eve,South/Bath,3,2001-06-15
  fay,South/Bath,3,2001-06-15
  gus,South/Bath,4,2019-03-01
  hal,South/Bath,7,2001-06-15
  """

// Both of those lists have these topics.
pub const welcome = "WELCOME 3\nTOPICS office grade service\n"

pub const olis_row = "oli,North/York,,2020-01-06"

// The demo's staff list, with three more who have no grade, and three who have only a grade.
pub fn staff_with_gaps(first_row: Str = olis_row) -> Text {
  demo_staff + """
    {first_row}
    pia,South/Kew,,2024-06-03
    raj,South/Bath,,2019-09-02
    sam,,4,
    tia,,6,
    uma,,3,
    """
}

pub const advisers: List<Text> = ["pat", "quin", "ros"]

pub fn ids_in(list: Str) -> List<Text> { list.lines()[1..].map(row => copy row.cut(',').0) }

pub fn token(connection: Str) -> Text { "demo-token-for-{connection.trim_suffix("-again")}" }

pub fn token_file(names: [Text]) -> Text { names.map(name => "{name} 0 {token(name)}\n").join("") }

// ## Starting the relay

const files = "--staff staff.csv --caller-tokens callers --adviser-tokens advisers"

// Starts the relay on this staff list, with a promise of three and a token for each row. `scene`
// begins at noon on 2027-01-09, when the advisers have signed in but aren't yet waiting for a call.
pub fn with_relay(list: Str, scene: fn()) {
  arguments = "PLAINTEXT=1 --listen 127.0.0.1:8090 --promise 3 {files}"
  caller_tokens = token_file(ids_in(list))
  adviser_tokens = token_file(advisers)
  scenarios.run(
    main.main,
    settings: arguments.words().list(),
    files: [
      ("staff.csv", list.bytes),
      ("callers", caller_tokens.bytes),
      ("advisers", adviser_tokens.bytes),
    ],
    () => {
      set_time("2027-01-09T12:00:00Z")
      for name in advisers { expect sign_in(name) == "" }
      scene()
    },
  )
}

// Tries to start a second relay, on the files as they now are.
pub fn expect_no_start(promise: Int, complaint: Str) {
  outcome = run_command("--listen 127.0.0.1:8091 --promise {promise} {files}")
  expect outcome.exit_code == 2
  expect outcome.stderr.contains(complaint)
}

pub fn set_time(text: Str) {
  moment = time.parse(text) else panic("not a time")
  move_clock(Duration.from_ms(moment.ms() - checkpoint().at))
}

// ## Holding a call

// Sends a line, and returns what arrives within a second.
pub fn send(connection: Str, line: Str) -> Text {
  write_bytes(connection, "{line}\n", 1s).bytes().utf8_lossy()
}

pub fn receive(connection: Str) -> Text { write_bytes(connection, "", 1s).bytes().utf8_lossy() }

// Signs in an adviser or a caller, and returns what follows the promise and the topics.
pub fn sign_in(connection: Str) -> Text {
  word = if advisers.has(connection.trim_suffix("-again")) { "ADVISE" } else { "CALL" }
  reply = send(connection, "{word} {token(connection)}")
  topics = reply.strip_prefix("WELCOME 3\nTOPICS") else panic("she wasn't welcomed")
  topics.cut('\n').1 else panic("the topics don't end")
}

// The adviser waits for a call, and this employee makes one.
pub fn begin_call(caller: Str, adviser: Str = "pat") {
  expect send(adviser, "NEXT") == "OK\nWAITING\n"
  expect sign_in(caller) == "CONNECTED {adviser}\n"
  expect receive(adviser) == "CONNECTED\n"
}

// Pat hangs up, and neither of them has anything else left to read.
pub fn end_call(caller: Str) {
  expect send("pat", "HANGUP") == "OK\nENDED\n" and receive(caller) == "ENDED\n"
  close(caller)
}

// ## Questions and answers

// What a caller is shown, up to the word "code", and the digits after it.
pub data Screen { text: Text, code: Text }

pub fn read_screen(received: Str) -> Screen {
  (text, some(ending)) = received.cut_text(" code ") else panic("there's no code")
  code = ending.strip_suffix("\n") else panic("the line doesn't end")
  expect code.size == 6 and code.bytes.all(byte => byte.is_digit())
  Screen { text, code }
}

// The adviser sends an ASK or a CHECK, and is only told OK. Returns what the caller is shown.
pub fn ask(caller: Str, question: Str, adviser: Str = "pat") -> Screen {
  expect send(adviser, question) == "OK\n"
  screen = read_screen(receive(caller))
  expect receive(adviser) == ""
  screen
}

// The caller approves, and this returns what the adviser is told.
pub fn approve(caller: Str, topic: Str, code: Str, adviser: Str = "pat") -> Text {
  expect send(caller, "APPROVE {topic} {code}") == "OK\n"
  receive(adviser)
}

// The caller is shown this crowd and fact, and approves. Pat is then told just the fact.
pub fn expect_release(caller: Str, question: Str, crowd: Int, fact: Str) {
  screen = ask(caller, question)
  expect screen.text == "PREVIEW {crowd} {fact}"
  expect approve(caller, fact.cut(' ').0, screen.code) == "FACT {fact}\n"
}

// Each case is a caller, the first question of a new call, and her preview.
pub fn expect_previews(cases: [(Str, Str, Str)]) {
  for (caller, question, preview) in cases {
    begin_call(caller)
    expect ask(caller, question).text == "PREVIEW {preview}"
    end_call(caller)
  }
}
