// What a caller's connection and an adviser's do once they have signed in. Each sends the events
// that are waiting for it, and then answers a command. Only its own task writes to its socket.
import server/listener { Connection }
import ./protocol { Refusal }
import ./switchboard { Handset }

// A caller's connection carries one call, so nothing can pass from it to her next.
pub fn serve_caller(edit connection: Connection) {
  handset = Handset.for_caller()
  handset.wait_for_call() catch _ { panic("a new line isn't busy") }
  loop {
    for event in handset.take_events() {
      match event {
        :waiting => connection.send("WAITING\n")
        :connected(adviser) => connection.send("CONNECTED {adviser}\n")
        :said(text) => connection.send("SAID {text}\n")
        :ended => return connection.send("ENDED\n")
      }
    }

    answer_command(edit connection, handset, line => obey_caller(line, handset))
  }
}

fn obey_caller(line: [u8], handset: Handset) {
  match protocol.parse(line) {
    :say(text) => handset.say(text)
    :hang_up => handset.hang_up()
    :next => fail Refusal.bad_command
  }
}

pub fn serve_adviser(edit connection: Connection, name: Str) {
  handset = Handset.for_adviser(name)
  loop {
    for event in handset.take_events() {
      match event {
        :waiting => connection.send("WAITING\n")
        :connected(_) => connection.send("CONNECTED\n")
        :said(text) => connection.send("SAID {text}\n")
        :ended => connection.send("ENDED\n")
      }
    }

    answer_command(edit connection, handset, line => obey_adviser(line, handset))
  }
}

fn obey_adviser(line: [u8], handset: Handset) {
  match protocol.parse(line) {
    :say(text) => handset.say(text)
    :hang_up => handset.hang_up()
    :next => handset.wait_for_call()
  }
}

// Reads a command and replies to it, unless an event arrives first.
fn answer_command(edit connection: Connection, handset: Handset, obey: fn([u8]) fails Refusal) {
  connection.mark_idle()
  {
    obey(read_line(edit connection, handset) else return)
    connection.send("OK\n")
  } catch Refusal(refusal) {
    connection.send("ERROR {refusal.word}\n")
  }
}

fn read_line(edit connection: Connection, handset: Handset) -> List<u8>? {
  connection.read_line_or(
    protocol.max_line_size,
    handset.bell(),
    () => handset.has_events(),
  ) catch :too_long {
    connection.skip_line()
    fail Refusal.too_long
  }
}
