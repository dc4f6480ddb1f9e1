// Tries the built relay at full size on real sockets: a staff list of 100,000, and a queue of 500
// callers. It runs in an empty folder, with the program's path in PROGRAM and a free port in PORT.
import exec
import io
import net
import settings

const employee_count = 100_000
const caller_count = 500
const promised = 5

// Everyone's pay is different, and there are 20,000 teams, so those topics have the most cuts.
const topics = ["pay", "team", "office", "grade", "service"]

fn write_files() {
  var staff = "id,pay:number,team,office,grade:number,service:since\n", tokens = ""
  for n in 0..employee_count {
    office = n * 31 % 997
    staff.add("e{n},{n},team {n % 20_000},region {office % 20}/office {office},")
    staff.add("{n % 13},{1985 + n % 41}-06-01\n")
    tokens.add("e{n} 0 secret-token-of-e{n}\n")
  }

  io.save("staff.csv", staff)
  io.save("callers", tokens)
  io.save("advisers", "pat 0 secret-token-of-pat\n")
}

unique type Client { socket: net.Conn, unread: Text = "" }

fn Client.send(self, line: Str) { @socket.add("{line}\n".bytes) }

// Skips to the next line that begins with this word, and returns the rest of it.
fn Client.wait_for(edit self, word: Str) -> Text {
  loop {
    end = @unread.find('\n') else {
      @unread.add((@socket.next() else panic("the relay hung up")).utf8_lossy())
      continue
    }

    line = copy @unread[..end]
    @unread = copy @unread[end + 1..]
    if line.starts_with("ERROR") { panic("the relay refused a command") }
    if line.strip_prefix(word) is some(rest) { return copy rest.trim_start() }
  }
}

fn sign_in(port: net.Port, line: Str) -> Client {
  var client = Client { socket: net.connect("127.0.0.1", port) }
  client.send(line)
  _ = client.wait_for("TOPICS")
  client
}

// The first leaves 50,000 different values in the crowd. Of the rest, some stay and some move.
const checks: List<Text> = [
  "CHECK pay 50000",
  "CHECK office region 7",
  "CHECK team team 19999",
  "CHECK service 10",
  "CHECK pay 99999",
  "CHECK grade 5",
]

// Asks about every topic, beginning with the one at `first`.
fn every_ask(first: Int) -> List<Text> {
  (topics[first..] + topics[..first]).map(topic => "ASK {topic}")
}

// Sends each question, and approves its answer.
fn release_everything(edit adviser: Client, edit caller: Client, questions: [Text]) {
  var last_crowd = employee_count
  for question in questions {
    topic = question.words().list()[1]
    adviser.send(question)
    line = caller.wait_for("PREVIEW")
    (preview, some(code)) = line.cut_text(" code ") else panic("a preview has no code")
    (count, words) = preview.cut(' ')
    crowd = count.to_int() else panic("a preview has no crowd")
    if not (promised <= crowd <= last_crowd) { panic("a crowd is the wrong size") }
    last_crowd = crowd

    caller.send("APPROVE {topic} {code}")
    if adviser.wait_for("FACT") != words { panic("a fact differs from its preview") }
  }

  if last_crowd >= 4 * promised { panic("the answers are wider than they need to be") }
}

fn main() {
  program = Env.get("PROGRAM") else panic("PROGRAM isn't set")
  port = settings.port("PORT") else panic("PORT isn't set")
  write_files()

  command = exec.any_program(program, [
    "--listen=127.0.0.1:{port}",
    "--promise={promised}",
    "--staff=staff.csv",
    "--caller-tokens=callers",
    "--adviser-tokens=advisers",
  ])
  plain_text = exec.EnvVar { name: "PLAINTEXT", value: "1" }
  start = exec.Start { output: :pipe, error: :inherit, settings: [plain_text] }
  :started(relay) = exec.start(command, start) else panic("the relay didn't start")
  if Exec.stream(relay, :output)?.next() is none { panic("the relay didn't start") }

  var callers = List<Client>()
  for n in 0..caller_count {
    callers.push(sign_in(port, "CALL secret-token-of-e{n * 199}"))
  }

  var adviser = sign_in(port, "ADVISE secret-token-of-pat")
  for n, edit caller in callers {
    adviser.send("NEXT")
    _ = caller.wait_for("CONNECTED")
    if n % 26 == 0 {
      release_everything(edit adviser, edit caller, every_ask(n % topics.size))
    } else if n % 52 == 1 {
      release_everything(edit adviser, edit caller, copy checks + every_ask(n % topics.size))
    }

    caller.send("SAY {n}\nHANGUP")
    if adviser.wait_for("SAID") != "{n}" { panic("a caller was served out of turn") }
    _ = adviser.wait_for("ENDED")
  }

  if exec.stop(relay, :term, 10s) is not :exited(0) { panic("the relay didn't stop cleanly") }
}
