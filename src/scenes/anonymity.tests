// An adviser learns nothing about a caller but the facts that she approves.
import random
import server/scenarios { checkpoint, close, wait }
import ../plain_model { Person }
import ./helpers {
  approve, ask, begin_call, read_screen, receive, send, set_time, sign_in, small_staff, token,
  welcome, with_relay,
}

// ## One call and the next

// Holds a whole call, and returns every byte of it that reached the adviser.
fn advisers_record(id: Str) -> Text {
  expect sign_in(id) == "WAITING\n"
  var record = send("pat", "NEXT")
  for topic in ["office", "grade"] { record.add(approve(id, topic, ask(id, "ASK {topic}").code)) }

  _ = send(id, "SAY Thank you.\nHANGUP")
  close(id)
  record + receive("pat")
}

test "an adviser can't tell a second call from a colleague's, and none is logged" with scenarios {
  with_relay(small_staff, () => {
    since = checkpoint()
    first = advisers_record("ann")
    expect first
      == "OK\nCONNECTED\nFACT office \"North\"\nFACT grade 3 to 5\nSAID Thank you.\nENDED\n"
    for id in ["ann", "bea", "cal", "dev"] { expect advisers_record(id) == first }
    expect since.log_lines().is_empty() and since.output() == ""
  })
}

test "a caller's earlier and concurrent calls leave no trace in her next" with scenarios {
  with_relay(small_staff, () => {
    begin_call("ann")
    _ = approve("ann", "office", ask("ann", "ASK office").code)

    expect send("ann-again", "CALL {token("ann")}") == "{welcome}WAITING\n"
    expect send("quin", "NEXT") == "OK\nCONNECTED\n"
    expect ask("ann-again", "ASK grade", "quin").text == "CONNECTED quin\nPREVIEW 4 grade 3"
  })
}

// ## The same call, made by each employee in turn

type Subject = office | grade | service | id

type Move =
  | question(Subject, is_approved: Bool)
  | check(Subject, choice: u8, is_approved: Bool)
  | from_adviser(Utterance)
  | from_caller(Utterance)

type Utterance =
  | say
  | ask(Subject)
  | check(Subject, choice: u8)
  | approve(Subject)
  | guess(Subject)
  | decline(Subject)
  | next
  | nonsense

type Ending = caller_hangs_up | caller_is_cut_off | adviser_hangs_up

fn line_of(utterance: Utterance, code: Str, people: [Person]) -> Text {
  match utterance {
    :say => "SAY Hello."
    :ask(subject) => "ASK {subject.name}"
    :check(subject, choice) =>
      "CHECK {subject.name} {plain_model.value_to_check(people, subject.name, choice)}"
    :approve(subject) => "APPROVE {subject.name} {code}"
    :guess(subject) => "APPROVE {subject.name} {code}0"
    :decline(subject) => "DECLINE {subject.name}"
    :next => "NEXT"
    :nonsense => "WHO"
  }
}

// For each line of a call, what the caller sent, if it was hers, and what each side then received.
data Transcript { sent: List<Text> = [], caller: List<Text> = [], adviser: List<Text> = [] }

fn Transcript.send(edit self, id: Str, sender: Str, line: Str) {
  reply = send(sender, line)
  @sent.push(if sender == id { line } else { "" })
  @caller.push(if sender == id { reply } else { receive(id) })
  @adviser.push(if sender == id { receive("pat") } else { reply })
}

fn Transcript.utter(edit self, people: [Person], id: Str, sender: Str, utterance: Utterance) {
  latest = @caller.last_where(heard => heard.starts_with("PREVIEW "))
  code = latest.map(preview => read_screen(preview).code) else "123456"
  @send(id, sender, line_of(utterance, code, people))
}

fn Transcript.facts(self) -> List<Text> {
  @adviser.join("").lines().filter_map(line => copy try line.strip_prefix("FACT "))
}

fn verdict(subject: Subject, is_approved: Bool) -> Utterance {
  if is_approved { :approve(subject) } else { :decline(subject) }
}

fn hold_call(people: [Person], id: Str, moves: [Move], ending: Ending) -> Transcript {
  var transcript = Transcript {}
  transcript.send(id, id, "CALL {token(id)}")
  transcript.send(id, "pat", "NEXT")
  for move in moves {
    match move {
      :question(subject, is_approved) => {
        transcript.utter(people, id, "pat", :ask(subject))
        transcript.utter(people, id, id, verdict(subject, is_approved))
      }
      :check(subject, choice, is_approved) => {
        transcript.utter(people, id, "pat", :check(subject, choice))
        transcript.utter(people, id, id, verdict(subject, is_approved))
      }
      :from_adviser(utterance) => transcript.utter(people, id, "pat", utterance)
      :from_caller(utterance) => transcript.utter(people, id, id, utterance)
    }
  }

  match ending {
    :caller_hangs_up => transcript.send(id, id, "HANGUP")
    :adviser_hangs_up => transcript.send(id, "pat", "HANGUP")
    :caller_is_cut_off => {}
  }

  close(id)
  transcript.adviser.push(receive("pat"))
  transcript
}

// Each preview is true of the token's owner, and counts her crowd. The adviser is sent its words
// once, when she approves it.
fn check_previews(people: [Person], id: Int, transcript: Transcript) {
  var released = List<Text>(), offered: Text? = none, code = ""
  for at, heard in transcript.caller {
    if heard.strip_prefix("PREVIEW ") is some(preview) {
      screen = read_screen(preview)
      (crowd, some(words)) = screen.text.cut(' ') else panic("it has no words")
      expect plain_model.is_true_of(people[id], words)
      expect crowd.to_int() == plain_model.count_fitting(people, released + [words])
      offered = words
      code = screen.code
    }

    topic = offered?.cut(' ').0 else "nothing"
    if transcript.sent[at] == "APPROVE {topic} {code}" {
      words = offered.take() else panic("it's on offer")
      expect heard == "OK\n" and transcript.adviser[at] == "FACT {words}\n"
      released.push(words)
    } else if transcript.sent[at] == "DECLINE {topic}" {
      expect heard == "OK\n" and transcript.adviser[at] == "DECLINED {topic}\n"
      offered = none
    }
  }

  expect transcript.facts() == released
}

type Moves = List<Move> where it.size <= 12

test "an adviser gets the same bytes from everyone who fits the approved facts" (
  seed: u64,
  moves: Moves,
  ending: Ending,
) with scenarios {
  var rng = random.new(seed)
  check_every_transcript(plain_model.awkward_firm(edit rng, 6 + rng.below(8)), moves, ending)
}

test "an adviser gets the same bytes from all who fit the facts, when cells are blank" (
  seed: u64,
  moves: Moves,
  ending: Ending,
) with scenarios {
  var rng = random.new(seed)
  var people = plain_model.awkward_firm(edit rng, 6 + rng.below(8))
  plain_model.leave_gaps(edit rng, edit people)
  check_every_transcript(people, moves, ending)
}

fn check_every_transcript(people: [Person], moves: [Move], ending: Ending) {
  with_relay(plain_model.staff_file(people), () => {
    set_time("2027-03-01T09:00:00Z")  // Many in an awkward firm have an anniversary about now.
    since = checkpoint()
    transcripts = List.filled_by(people.size, id => hold_call(people, "{id}", moves, ending))
    for id, hers in transcripts {
      check_previews(people, id, hers)
      facts = hers.facts()
      expect plain_model.count_fitting(people, facts) >= 3
      for other, theirs in transcripts {
        if facts.all(words => plain_model.is_true_of(people[other], words)) {
          expect theirs.adviser == hers.adviser
        }
      }
    }

    expect since.log_lines().is_empty() and since.output() == ""
  })
}

// ## A caller who isn't reading

// Three people work in an office with a short name, and three in one with a long name.
fn two_offices(long_size: Size = 9000) -> List<Person> {
  start = plain_model.date("2019-03-01")
  List.filled_by(6, id => Person {
    office: if id < 3 { "A" } else { "B".repeat(long_size) },
    grade: 1,
    start,
  })
}

// Pat asks a question, sends long lines to a caller who reads nothing, waits, and hangs up. Returns
// what she receives.
fn flood_after_question(id: Str, question: Str, line_count: Int) -> Text {
  _ = sign_in(id)
  var record = send("pat", "NEXT\n{question}")
  for _ in 0..line_count { record.add(send("pat", "SAY {"x".repeat(4000)}")) }
  wait(5m)
  record + send("pat", "HANGUP")
}

// With 15 lines, only the longer answer to the ASK fills the caller's socket. With 100, both do.
test "an adviser can't measure a preview by filling the caller's connection" with scenarios {
  question = each("ASK office", "CHECK office A")
  line_count = each(15, 100)
  accepted = min(line_count, 63)
  replies = "OK\n".repeat(accepted) + "ERROR backlog\n".repeat(line_count - accepted)
  with_relay(plain_model.staff_file(two_offices()), () => {
    for id in ["0", "3"] {
      expect flood_after_question(id, question, line_count)
        == "OK\nCONNECTED\nOK\n{replies}OK\nENDED\n"
    }
  })
}

test "a preview that's too long for the connection waits until the caller reads it" with scenarios {
  with_relay(plain_model.staff_file(two_offices(200_000)), () => {
    begin_call("3")
    expect send("pat", "ASK office") == "OK\n"
    wait(5m)
    expect send("pat", "SAY Well?") == "OK\n"
    (preview, rest) = receive("3").cut_text("SAID ")
    expect read_screen(preview).text == "PREVIEW 3 office \"{"B".repeat(200_000)}\""
    expect rest == "Well?\n"
  })
}
