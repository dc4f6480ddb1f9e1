// The staff list, which is a CSV file with an id and a cell on each topic for every employee.
import csv
import time
import ./topic { Cell, Topic }

// A topic's position in `Staff.topics`.
pub type TopicId = Size

pub type Employee { pub readonly cells: List<Cell> }

pub fn Employee.value(self, about: TopicId, day: time.Date) -> Int? { @cells[about].value_on(day) }

pub type Staff {
  pub readonly topics: List<Topic>,
  pub readonly employees: List<Employee>,
  positions: Map<Text, Size>,  // where each id's employee is in `employees`
}
  claim every _, position in @positions { position < @employees.size }

pub fn Staff.size(self) -> Size { @employees.size }

pub fn Staff.ids(self) -> List<Text> { @positions.keys() }

pub fn Staff.employee(self, id: Str) -> Employee? { @employees[try @positions.get(id)] }

pub fn Staff.find_topic(self, name: Str) -> TopicId? {
  @topics.find_where(each => each.name == name)
}

// ## Reading the file

pub data BadList { line: Int, problem: LogLine }

pub BadList is Shown {
  fn text(self) -> LogLine { "line {@line}: {@problem}" }
}

data Row { line: Int, id: Text, texts: List<Text> }

pub fn parse(text: Str) -> Staff {
  var reader = csv.named_reader(text, ','), rows = List<Row>()
  ["id", ..] = reader.names else fail BadList { line: 1, problem: "the first column has to be id" }
  while reader.next() {
    rows.push(Row { line: reader.line, id: reader.row[0], texts: copy reader.row[1..] })
  }

  staff = staff_of_rows(read_topics(reader.names[1..], rows), rows)
  check_for_lookalikes(staff.topics, rows)
  staff
}

fn check_for_lookalikes(topics: [Topic], rows: [Row]) {
  for column, each in topics {
    (earlier, later) = each.find_lookalikes(rows.map(row => row.texts[column][..])) else continue
    first = rows[earlier].line
    fail BadList {
      line: rows[later].line,
      problem: "{each.name} has a name or group that only looks the same as one on line {first}",
    }
  }
}

fn staff_of_rows(take topics: List<Topic>, rows: [Row]) -> Staff {
  // Each row is one employee, and her id finds her. No id is counted twice.
  claim if succeeds {
    result.employees.size == rows.size and every at, row in rows {
      result.employees[at] == read_employee(row, old topics)
        and result.employee(row.id) == result.employees[at]
        and rows[..at].all(earlier => earlier.id != row.id)
    }
  }

  var staff = Staff { topics, employees: [], positions: Map() }
  for done, row in rows {
    invariant staff.topics == old topics and staff.employees.size == done
    invariant every at in 0..done {
      staff.positions.get(rows[at].id) == at
        and staff.employees[at] == read_employee(rows[at], old topics)
    }

    // An employee who was listed twice would count twice in a crowd.
    if staff.positions.has(row.id) { fail BadList { line: row.line, problem: "a repeated id" } }
    staff.positions[row.id] = staff.employees.size
    staff.employees.push(read_employee(row, staff.topics))
  }

  staff
}

fn read_topics(headings: [Text], rows: [Row]) -> List<Topic> {
  var topics = List<Topic>()
  for column, heading in headings {
    next = Topic.of_column(heading, rows.map(row => row.texts[column][..])) else fail BadList {
      line: 1,
      problem: "{heading} isn't a heading such as office, grade:number or service:since",
    }

    if topics.any(each => each.name == next.name) {
      fail BadList { line: 1, problem: "two columns are called {next.name}" }
    }

    topics.push(next)
  }

  topics
}

fn read_employee(row: Row, topics: [Topic]) -> Employee {
  var cells = List<Cell>()
  for column, each in topics {
    cell = each.read_cell(row.texts[column]) catch e {
      fail BadList { line: row.line, problem: "{each.name} {e.problem}" }
    }

    cells.push(cell)
  }

  Employee { cells }
}
