// How a name in the staff list may look. An adviser checks for a name as she sees it, so one that
// looks blank, or looks the same as another, would make a verified fact false.
part of topic

import unicode
import ./protocol

// Each part between slashes shows something, and has no space at either end.
fn is_path(text: Str) -> Bool {
  appearance(text).split('/').all(part => not part.is_empty() and part == part.trim())
    and protocol.is_plain(text)
}

// This is the same for texts that differ only in invisible characters, kinds of space, or how a
// letter is encoded. An invisible character can stop accents from being put in order, so it goes
// first.
fn appearance(text: Str) -> Text {
  if text.bytes.is_ascii() { return text }

  var visible = ""
  for char in text.chars {
    if unicode.is_default_ignorable(char) { continue }
    visible.push_char(if char.is_space() { ' ' } else { char })
  }

  unicode.nfd(visible)
}

// Returns the positions of two of this topic's cells whose names or groups look the same but
// aren't. A check for one of them would give a false answer for the other.
pub fn Topic.find_lookalikes(self, texts: [Str]) -> (Size, Size)? {
  if @paths.all(path => path.bytes.is_ascii()) { return none }

  var written = Set<Str>(), first_seen = Map<Text, Size>()
  for at, text in texts {
    for name in reverse groups_above(text) + [text] {
      if not written.add(name) { break }  // The groups above it have been seen too.
      first = first_seen.get_or_insert(appearance(name), at)
      if first != at { return (first, at) }
    }
  }

  none
}
