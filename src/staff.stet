// The staff list, which is a CSV file with a row for each employee.
import csv

pub type Staff { ids: Set<Text> }

pub data BadList { line: Int, problem: LogLine }

pub BadList is Shown {
  fn text(self) -> LogLine { "line {@line}: {@problem}" }
}

pub fn parse(text: Str) -> Staff {
  var reader = csv.named_reader(text, ',')
  ["id", ..] = reader.names else fail BadList { line: 1, problem: "the first column has to be id" }

  var ids = Set<Text>()
  while reader.next() {
    // An employee who was listed twice would count twice in a crowd.
    if not ids.add(reader.row[0]) { fail BadList { line: reader.line, problem: "a repeated id" } }
  }

  Staff { ids }
}

pub fn Staff.size(self) -> Size { @ids.size }

pub fn Staff.has(self, id: Str) -> Bool { @ids.has(id) }

pub fn Staff.ids(self) -> List<Text> { @ids.keys() }
