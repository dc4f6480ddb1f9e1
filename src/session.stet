// What a caller's connection and an adviser's do once they have signed in. Each sends the events
// that are waiting for it, and then answers a command. Only its own task writes to its socket.
import net
import time
import server/listener { Connection }
import ./cover { Approved, Cover, Offer }
import ./protocol { Command, Question, Refusal, Speech }
import ./staff { Staff, TopicId }
import ./switchboard { Handset, Switchboard }
import ./timing

// A caller's connection carries one call, so nothing can pass from it to her next.
pub fn serve_caller(edit connection: Connection, take caller: Cover, list: Staff) {
  claim never uses Cover.new
  claim Handset.wait_for_call.calls.size <= 1

  // Apart from her commands, it only joins the switchboard, reads her events and leaves.
  claim never uses Switchboard except [
    obey_caller,
    Handset.for_caller,
    Handset.wait_for_call,
    Handset.take_events,
    Handset.has_events,
    switchboard.close,
  ]

  // If she were dropped once her socket had filled, an adviser could fill it to measure a preview.
  connection.write_timeout = forever

  handset = Handset.for_caller()
  handset.wait_for_call() catch _ { panic("a new party isn't busy") }
  loop {
    for event in handset.take_events() {
      match event {
        :waiting => connection.send("WAITING\n")
        :connected(adviser) => connection.send("CONNECTED {adviser}\n")
        :said(speech) => connection.send("SAID {speech.text}\n")
        :asked(question) => send_preview(edit connection, edit caller, question)
        :released(_) | :declined(_) => panic("only an adviser is sent answers")
        :ended => return connection.send("ENDED\n")
      }
    }

    answer_command(
      edit connection,
      handset,
      list,
      command => obey_caller(command, edit caller, handset),
    )
  }
}

fn send_preview(edit connection: Connection, edit caller: Cover, question: Question) {
  // What's put on offer is sent to the caller, with its crowd and its code.
  claim if succeeds {
    any Cover.offer(_, _, _) returned offered {
      offered is some(offer)
        and (Connection.send(_, preview_line(offer).bytes) returned _
          or Net.write(_, preview_line(offer).bytes) returned :sent)
    }
  }

  // Nothing in a preview is logged, or ends the call where the adviser would notice.
  claim never uses Log except [Connection.send]
  claim if fails {
    Cover.offer returned none
      or Connection.send failed _
      or Connection.flush failed _
      or any Net.write(_, _) returned outcome { outcome is not :sent }
  }

  offer = caller.offer(question, time.date(Clock.now())) else fail listener.EndReason.aborted
  timing.send_line(edit connection, offer.hold, () => preview_line(offer))
}

fn preview_line(offer: Offer) -> Text {
  "PREVIEW {offer.preview.crowd} {offer.preview.words} code {offer.code}\n"
}

fn obey_caller(command: Command, edit caller: Cover, handset: Handset) {
  // A fact goes to the adviser only if her cover accepts the topic and the code that she sent.
  claim before Handset.release(_, approved) {
    any Cover.approve(_, about, code) returned answer {
      command == :approve(about, code) and answer == approved
    }
  }

  // The switchboard is told the command's signal, once, and nothing else.
  claim never uses Switchboard except [pass_on, Handset.is_in_call]
  claim before pass_on(signal, _) {
    not pass_on called
      and any signal_for(given, _, _) returned made { given == command and made == signal }
  }

  claim signal_for called
  claim after signal_for(_, _, _) returned _ { pass_on called }

  pass_on(signal_for(command, handset.is_in_call(), edit caller), handset)
}

// All that a caller can tell the switchboard. privacy.stet proves that it doesn't give her away.
pub type Signal = say(Speech) | hang_up | release(Approved) | decline(TopicId)

pub fn signal_for(command: Command, is_in_call: Bool, edit caller: Cover) -> Signal fails Refusal {
  match command {
    :say(speech) => :say(speech)
    :hang_up => :hang_up
    :approve(_, _) | :decline(_) if not is_in_call => fail Refusal.no_call
    :approve(about, code) => :release(caller.approve(about, code))
    :decline(about) => if caller.decline(about) { :decline(about) } else { fail Refusal.not_asked }
    :next | :question(_) => fail Refusal.bad_command
  }
}

fn pass_on(signal: Signal, handset: Handset) {
  match signal {
    :say(speech) => handset.say(speech)
    :hang_up => handset.hang_up()
    :release(approved) => handset.release(approved)
    :decline(about) => handset.decline(about)
  }
}

pub fn serve_adviser(edit connection: Connection, name: Str, list: Staff) {
  handset = Handset.for_adviser(name)
  loop {
    for event in handset.take_events() {
      match event {
        :waiting => connection.send("WAITING\n")
        :connected(_) => connection.send("CONNECTED\n")
        :said(speech) => connection.send("SAID {speech.text}\n")
        :released(approved) => connection.send("FACT {approved.fact.words(list)}\n")
        :declined(about) => connection.send("DECLINED {list.topics[about].name}\n")
        :asked(_) => panic("only a caller is asked")
        :ended => connection.send("ENDED\n")
      }
    }

    answer_command(edit connection, handset, list, command => obey_adviser(command, handset))
  }
}

fn obey_adviser(command: Command, handset: Handset) {
  match command {
    :say(speech) => handset.say(speech)
    :hang_up => handset.hang_up()
    :next => handset.wait_for_call()
    :question(question) => handset.ask(question)
    :approve(_, _) | :decline(_) => fail Refusal.bad_command
  }
}

// Reads a command and replies to it, unless an event arrives first.
fn answer_command(
  edit connection: Connection,
  handset: Handset,
  list: Staff,
  obey: fn(Command) fails Refusal,
) {
  connection.mark_idle()
  {
    line = read_line(edit connection, handset) else return
    obey(protocol.parse(line, list))
    connection.send("OK\n")
  } catch Refusal(refusal) {
    connection.send("ERROR {refusal.word}\n")
  }
}

fn read_line(edit connection: Connection, handset: Handset) -> List<u8>? {
  connection.read_line_or(
    protocol.max_line_size,
    handset.bell(),
    () => handset.has_events(),
  ) catch :too_long {
    connection.skip_line()
    fail Refusal.too_long
  }
}
