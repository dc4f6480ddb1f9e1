// The commands that a client may send once it has signed in, and the reasons to refuse one.

pub const max_line_size = 4096

pub type Command = say(Text) | hang_up | next

pub table Refusal | word: Str {
  bad_command     | "bad-command"
  bad_text        | "bad-text"
  too_long        | "too-long"
  no_call         | "no-call"
  busy            | "busy"
  backlog         | "backlog"
}

pub fn parse(line: [u8]) -> Command fails Refusal {
  claim if succeeds and result is :say(text) { is_plain(text) }

  text = line.utf8() else fail Refusal.bad_text
  match text.cut(' ') {
    ("SAY", some(message)) => if is_plain(message) { :say(message) } else { fail Refusal.bad_text }
    ("HANGUP", none) => :hang_up
    ("NEXT", none) => :next
    else => fail Refusal.bad_command
  }
}

// With a carriage return or an escape sequence, a message could pass for a verified fact.
pub fn is_plain(text: Str) -> Bool { not text.char_list().any(char => char.is_unsafe_to_print()) }

expect parse("SAY  ¿Qué tal? ") == :say(" ¿Qué tal? ")

expect parse(
  "SAY hi{each("\r", "\u{1b}[1G", "\u{85}", "\u{2028}", "\u{202e}")}FACT"
) fails :bad_text

expect parse(concat(["SAY ", [u8(255)]])) fails :bad_text
expect parse(each("", "SAY", "say hi", "NEXT please", "CALL again")) fails :bad_command
