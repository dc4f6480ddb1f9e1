// The commands that a client may send once it has signed in, and the reasons to refuse one.
import ./staff { Staff, TopicId }
import ./topic { Boundary }

pub const max_line_size = 4096

// What one person says to the other. The switchboard carries no other kind of text between them.
pub type Speech { pub readonly text: Text }
  claim is_plain(@text)
  claim is_never_alone("FACT", @text) and is_never_alone("PREVIEW", @text)

pub fn Speech.new(text: Str) -> Speech fails Refusal {
  claim if not is_plain(text) {
    fails Refusal.bad_text
  } else if is_never_alone("FACT", text) and is_never_alone("PREVIEW", text) {
    succeeds and result.text == text
  } else {
    fails Refusal.reserved_word
  }

  if not is_plain(text) { fail Refusal.bad_text }
  if has_word(text, "FACT") or has_word(text, "PREVIEW") { fail Refusal.reserved_word }
  Speech { text }
}

// A screen may wrap a line anywhere, so it makes no difference what comes before the word.
fn has_word(text: [u8], word: [u8]) -> Bool {
  for at in 0..=text.size {
    after = text[at..].strip_prefix(word) else continue
    if after.first() is not some('A'..='Z') { return true }
  }

  false
}

pub type QuestionKind = ask | check(Boundary)
pub data Question { about: TopicId, kind: QuestionKind }

pub type Command =
  | say(Speech)
  | hang_up
  | next
  | question(Question)
  // The code is whatever follows the topic, exactly as it was sent.
  | approve(TopicId, code: Text?)
  | decline(TopicId)

pub table Refusal  | word: Str {
  bad_command      | "bad-command"
  bad_text         | "bad-text"
  too_long         | "too-long"
  reserved_word    | "reserved-word"
  no_call          | "no-call"
  busy             | "busy"
  backlog          | "backlog"
  no_such_topic    | "no-such-topic"
  bad_value        | "bad-value"
  question_open    | "question-open"
  already_answered | "already-answered"
  not_asked        | "not-asked"
  wrong_code       | "wrong-code"
}

pub fn parse(line: [u8], list: Staff) -> Command fails Refusal {
  claim if succeeds and result is :approve(about, some(code)) {
    line == "APPROVE " + list.topics[about].name + " " + code
  }

  text = line.utf8() else fail Refusal.bad_text
  match text.cut(' ') {
    ("SAY", some(message)) => :say(Speech.new(message))
    ("HANGUP", none) => :hang_up
    ("NEXT", none) => :next
    ("ASK", some(name)) => :question(Question { about: parse_topic(name, list), kind: :ask })
    ("CHECK", some(rest)) => :question(parse_check(rest, list))
    ("APPROVE", some(rest)) => {
      (name, code) = rest.cut(' ')
      :approve(parse_topic(name, list), code)
    }
    ("DECLINE", some(name)) => :decline(parse_topic(name, list))
    else => fail Refusal.bad_command
  }
}

fn parse_check(text: Str, list: Staff) -> Question {
  (name, some(value)) = text.cut(' ') else fail Refusal.bad_command
  if value.is_empty() { fail Refusal.bad_command }
  about = parse_topic(name, list)
  boundary = list.topics[about].parse_boundary(value) else fail Refusal.bad_value
  Question { about, kind: :check(boundary) }
}

fn parse_topic(name: Str, list: Staff) -> TopicId {
  list.find_topic(name) else fail Refusal.no_such_topic
}

// With a carriage return or an escape sequence, a message could pass for a verified fact.
pub fn is_plain(text: Str) -> Bool { not text.char_list().any(char => char.is_unsafe_to_print()) }

// ## The terms of the claims

// Wherever the word is in the text, a capital follows directly.
spec fn is_never_alone(word: [u8], text: [u8]) -> Bool {
  every end in word.size..=text.size {
    if text[end - word.size..end] == word { end < text.size and 'A' <= text[end] <= 'Z' }
  }
}
