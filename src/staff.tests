import random

test "each employee has a value on each topic" {
  staff = parse("""
    id,office,grade:number,service:since
    ann,South/Bath,-2,2019-03-01
    bea,"North/Leeds, Mill St",11,2026-01-08
    """)
  day = time.Date.of(2027, 1, 8) else panic("that's a date")
  ann = staff.employee("ann") else panic("ann is listed")
  bea = staff.employee("bea") else panic("bea is listed")

  expect [0, 1, 2].map(about => ann.value(about, day)) == [1, -2, 7]
  expect [0, 1, 2].map(about => bea.value(about, day)) == [0, 11, 1]
  expect staff.find_topic("grade") == 1
  expect staff.find_topic("id") is none
  expect staff.employee("cal") is none
}

test "an empty cell has no value, in any kind of column" {
  blank = each("", `""`)
  staff = parse("id,office,grade:number,service:since\nann,{blank},{blank},{blank}\n")
  ann = staff.employee("ann") else panic("ann is listed")

  expect ann.value(each(0, 1, 2), time.date(Moment.epoch())) is none
  expect staff.topics[0].parse_boundary("") is none
}

fn complaint(text: Str) -> Text {
  _ = parse(text) catch BadList(e) { return "{e}" }
  "accepted"
}

test "a bad heading is refused" {
  expect complaint("office,id\n") == "line 1: the first column has to be id"
  expect complaint("id,grade,grade:number\n") == "line 1: two columns are called grade"
  expect complaint("id,{each("Office", "job title", ":since", "pay:money")}\n")
    .contains("isn't a heading")
}

test "a cell that can't be verified is refused, with its line" {
  expect complaint("id,grade:number\nann,3\nbea,{each(" ", "unknown", "3.5", "x")}\n")
    == "line 3: \"grade\" isn't a whole number"
  expect complaint("id,service:since\nann,{each(" ", "unknown", "2019-02-29", "2019")}\n")
    == "line 2: \"service\" isn't a date such as 2019-03-01"
  expect complaint("id,office\nann,{each(" ", "/", "North/", "North/ Leeds", "\"a\nb\"")}\n")
    == "line 2: \"office\" isn't a name such as North/Leeds"
}

test "an employee can't be listed twice, and a name can't also be a group" {
  expect complaint("id\nann\nbea\nann\n") == "line 4: a repeated id"
  expect complaint("id,office\nann,North\nbea,North East\n") == "accepted"
  expect complaint("id,office\nann,North\nbea,North East\ncal,North/York\n")
    == "line 2: \"office\" is also a group of other names"
}

// ## Names as a person sees them

// What can be seen of a name, and ways to write it. Some only resemble each other.
table Glyph  | spellings: List<Text> {
  nothing    | ["\u{200b}", "\u{feff}", "\u{ad}", "\u{fe0f}", "\u{3164}", "\u{e0041}"]
  space      | [" ", "\u{a0}", "\u{2000}", "\u{2002}", "\u{202f}", "\u{3000}", "\u{2060} "]
  a          | ["a", "a\u{200d}"]
  capital_a  | ["A", "\u{200c}A"]
  cyrillic_a | ["\u{430}"]
  wide_a     | ["\u{ff41}"]
  a_umlaut   | ["\u{e4}", "a\u{308}", "a\u{200b}\u{308}"]
  angstrom   | ["\u{c5}", "\u{212b}", "A\u{30a}"]
  two_dots   | ["q\u{323}\u{307}", "q\u{307}\u{323}", "q\u{307}\u{34f}\u{323}"]
  hangul     | ["\u{d55c}", "\u{1112}\u{1161}\u{11ab}", "\u{d558}\u{11ab}"]
}

// The text of one part of a name, between slashes, and what's seen of it.
data Part { text: Text, seen: List<Glyph> }

fn write_part(edit rng: random.Rng, glyphs: [Glyph]) -> Part {
  var text = ""
  for glyph in glyphs {
    text.add(glyph.spellings[if rng.below(4) == 0 { rng.below(glyph.spellings.size) } else { 0 }])
  }

  Part { text, seen: glyphs.filter(glyph => glyph is not :nothing) }
}

// The names are made from so few parts that they often look the same.
fn draw_names(edit rng: random.Rng) -> List<List<Part>> {
  looks = List.filled_by(2, _ => {
    List.filled_by(1 + rng.below(3), _ => Glyph.all[rng.below(Glyph.all.size)])
  })

  List.filled_by(1 + rng.below(3), _ => {
    List.filled_by(1 + rng.below(3), _ => write_part(edit rng, looks[rng.below(2)]))
  })
}

fn is_misleading(name: [Part], names: [List<Part>]) -> Bool {
  for at, part in name {
    if part.seen.is_empty() or part.seen.first() == :space or part.seen.last() == :space {
      return true
    }

    for other in names.filter(each => each.size > at) {
      looks_same = name[..at + 1].map(each => each.seen) == other[..at + 1].map(each => each.seen)
      is_also_group = at + 1 == name.size and other.size > name.size
      if looks_same and (name[..at + 1] != other[..at + 1] or is_also_group) { return true }
    }
  }

  false
}

test "a list is refused just when a name would mislead someone who reads it" (seed: u64) {
  var rng = random.new(seed)
  for _ in 0..20 {
    names = draw_names(edit rng)
    var list = "id,office\n", faults = List<Text>()
    for id, name in names {
      list.add("{id},{name.map(part => part.text).join("/")}\n")
      if is_misleading(name, names) { faults.push("line {id + 2}") }
    }

    verdict = complaint(list)
    expect if faults.is_empty() { verdict == "accepted" } else { faults.has(verdict.cut(':').0) }
  }
}

fn chars_in(ranges: [(u32, u32)]) -> List<Char> {
  var chars = List<Char>()
  for (first, last) in ranges {
    for code in first..=last { chars.push(Char.of(code) else panic("that's a character")) }
  }

  chars
}

// These are Unicode's White_Space, apart from controls and line breaks, which no name may have.
test "no kind of space can pad a name, or tell two apart" {
  for space in chars_in([
    (0xa0, 0xa0),
    (0x1680, 0x1680),
    (0x2000, 0x200a),
    (0x202f, 0x202f),
    (0x205f, 0x205f),
    (0x3000, 0x3000),
  ]) {
    for name in ["{space}", "{space}A/B", "A{space}/B", "A/{space}B", "A/B{space}"] {
      expect complaint("id,office\nann,{name}\n").starts_with("line 2: ")
    }

    expect complaint("id,office\nann,A{space}B\nbea,A{space}{space}B\ncal,AB\n") == "accepted"
    expect complaint("id,office\nann,A{space}B\nbea,A B\n").starts_with("line 3: ")
  }
}

// These are Unicode's Default_Ignorable_Code_Point.
test "no invisible character can be a name, or tell two apart" {
  for char in chars_in([
    (0xad, 0xad),
    (0x34f, 0x34f),
    (0x61c, 0x61c),
    (0x115f, 0x1160),
    (0x17b4, 0x17b5),
    (0x180b, 0x180f),
    (0x200b, 0x200f),
    (0x202a, 0x202e),
    (0x2060, 0x206f),
    (0x3164, 0x3164),
    (0xfe00, 0xfe0f),
    (0xfeff, 0xfeff),
    (0xffa0, 0xffa0),
    (0xfff0, 0xfff8),
    (0x1bca0, 0x1bca3),
    (0x1d173, 0x1d17a),
    (0xe0000, 0xe0fff),
  ]) {
    expect complaint("id,office\nann,A/{char}\n").starts_with("line 2: ")
    expect complaint("id,office\nann,A {char}\n").starts_with("line 2: ")
    expect complaint("id,office\nann,AB\nbea,A{char}B\n").starts_with("line 3: ")
  }
}

test "both lines are given when names or groups look the same" {
  expect complaint("id,office\nann,Z\u{fc}rich/West\nbea,Bern\ncal,Zu\u{308}rich\n")
    == "line 4: \"office\" has a name or group that only looks the same as one on line 2"
}

test "names in different columns may look the same" {
  expect complaint("id,office,home\nann,Z\u{fc}rich,Zu\u{308}rich\n") == "accepted"
}
