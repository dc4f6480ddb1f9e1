fn read(line: [u8]) -> Command { parse(line, staff.parse("id,office,grade:number\n")) }

expect read("SAY  ¿Qué tal? ") is :say(speech) and speech.text == " ¿Qué tal? "

expect read(
  "SAY hi{each("\r", "\u{1b}[1G", "\u{85}", "\u{2028}", "\u{202e}")}FACT"
) fails Refusal.bad_text

expect read(
  "SAY {each("", "x", "É", "FACT")}{each("FACT", "PREVIEW")}{each("", "s", "9", "@", "[", "É")}"
) fails Refusal.reserved_word

expect read("SAY {each("FACTA", "PREVIEWZ", "FACTFACTS", "FAC T", "REVIEW", "")}") is :say(_)

// The rule is for speech, and not for the names in the staff list.
expect staff.parse("id,office\nann,FACT/PREVIEW\n").size() == 1

expect read(concat(["SAY ", [u8(255)]])) fails Refusal.bad_text

expect read(
  each("", "SAY", "say hi", "NEXT please", "CALL again", "APPROVE")
) fails Refusal.bad_command

expect read("ASK grade") == :question(Question { about: 1, kind: :ask })
expect read("CHECK grade -5") == :question(Question { about: 1, kind: :check(:from(-5)) })
expect read("APPROVE office 048213") == :approve(0, "048213")
expect read("APPROVE office grade") == :approve(0, "grade")
expect read("APPROVE office") == :approve(0, none)
expect read("DECLINE office") == :decline(0)

expect read(each("CHECK", "CHECK grade", "CHECK grade ", "CHECK id")) fails Refusal.bad_command
expect read(each("CHECK grade  4", "CHECK grade 4 5", "CHECK office Kew")) fails Refusal.bad_value

expect read(
  each("CHECK id 4", "ASK id", "ASK ", "APPROVE id 048213", "DECLINE office 048213")
) fails Refusal.no_such_topic
