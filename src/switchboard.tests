import random
import time

// Clients 0 to 2 are callers, and 3 and 4 are advisers.
type Client = Int where 0 <= it <= 4
type Caller = Int where 0 <= it <= 2
type Adviser = Int where 3 <= it <= 4
type Subject = Int where 0 <= it <= 2

type Step =
  | wait_for_call(Client)
  | say(Client)
  | flood(Client)
  | ask(Adviser, Subject)
  | check(Adviser, Subject)
  | approve(Caller)
  | decline(Caller)
  | hang_up(Client)
  | reconnect(Client)
  | read(Client)

fn role_of(client: Client) -> Role {
  if client < 3 { :caller } else { :adviser("{client}") }
}

fn speech_of(client: Client) -> Speech { Speech.new("{client}") }

fn question_of(about: TopicId, is_check: Bool) -> Question {
  Question { about, kind: if is_check { :check(:from(1)) } else { :ask } }
}

// No two callers have the same answer to an ASK, so one that reaches the wrong adviser is noticed.
fn fact_of(caller: Int, question: Question) -> Approved {
  rows = List.filled_by(6, id => "{id},{id % 3},{id % 3},{id % 3}\n").join("")
  list = staff.parse("id,a,b,c\n{rows}") catch _ { panic("that's a staff list") }
  var hers = cover.Cover.new(Frozen.of(list), "{caller}", 2) else panic("she's listed")
  code = hers.offer(question, time.date(Moment.epoch()))?.code
  hers.approve(question.about, code) catch _ { panic("it's on offer") }
}

// ## A plain version of the switchboard, with one queue for everybody

data Call {
  caller: Int,
  adviser: Int,
  question: Question? = none,
  answered: List<Question> = [],
  callers_backlog: Int = 0,  // this is only used while a question is open
}

data Model {
  queue: List<Client> = [],
  calls: List<Call> = [],
  unread: List<List<Event>> = [[], [], [], [], []],
}

fn Call.has(self, client: Client) -> Bool { client == @caller or client == @adviser }

fn Model.find_call(self, client: Client) -> Int {
  @calls.find_where(call => call.has(client)) else fail Refusal.no_call
}

fn Model.wait_for_call(edit self, client: Client) {
  if @queue.has(client) or @calls.any(call => call.has(client)) { fail Refusal.busy }
  at = @queue.find_where(other => (other < 3) != (client < 3)) else {
    @queue.push(client)
    return @unread[client].push(:waiting)
  }

  other = @queue.remove(at)
  @calls.push(Call { caller: min(client, other), adviser: max(client, other) })
  for each in [client, other] { @unread[each].push(:connected("{max(client, other)}")) }
}

fn Model.say(edit self, client: Client) {
  at = @find_call(client)
  edit call = @calls[at]
  listener = if client == call.caller { call.adviser } else { call.caller }
  is_counted = listener == call.caller and call.question is not none
  backlog = if is_counted { call.callers_backlog } else { @unread[listener].size }
  if backlog >= 64 { fail Refusal.backlog }
  @unread[listener].push(:said(speech_of(client)))
  call.callers_backlog = if is_counted { backlog + 1 } else { @unread[call.caller].size }
}

fn Model.ask(edit self, adviser: Client, question: Question) {
  at = @find_call(adviser)
  edit call = @calls[at]
  if call.question is not none { fail Refusal.question_open }
  if call.answered.has(question) { fail Refusal.already_answered }
  call.question = question
  @unread[call.caller].push(:asked(question))
  call.callers_backlog = @unread[call.caller].size
}

fn Model.answer(edit self, caller: Client, question: Question, is_approved: Bool) {
  at = @find_call(caller)
  edit call = @calls[at]
  call.question = none
  if is_approved and question.kind is :ask { call.answered.push(question) }
  @unread[call.adviser].push(
    if is_approved { :released(fact_of(caller, question)) } else { :declined(question.about) }
  )
}

// Her cover only lets a caller answer the open question, though her call may just have ended.
fn Model.answerable(self, caller: Client) -> Question? {
  call = @calls.first_where(each => each.has(caller)) else return Question { about: 0, kind: :ask }
  call.question
}

fn Model.hang_up(edit self, client: Client) {
  if @queue.find(client) is some(at) {
    @queue.remove(at)
    return @unread[client].push(:ended)
  }

  call = @calls.remove(@find_call(client))
  for each in [call.caller, call.adviser] { @unread[each].push(:ended) }
}

// ## The two, side by side

fn refusal_of(action: fn() fails Refusal) -> Refusal? {
  action() catch refusal { return refusal }
  none
}

fn check_against_model(steps: [Step]) {
  var board = Board {}, tx = Tx.for_test(), model = Model {}
  var ids = [0, 1, 2, 3, 4].map(client => board.open(role_of(client)))
  for step in steps {
    match step {
      :wait_for_call(client) => expect refusal_of(() => board.wait_for_call(edit tx, ids[client]))
        == refusal_of(() => model.wait_for_call(client))
      :say(client) | :flood(client) => for _ in 0..(if step is :flood(_) { 40 } else { 1 }) {
        expect refusal_of(() => board.say(edit tx, ids[client], speech_of(client)))
          == refusal_of(() => model.say(client))
      }
      :ask(adviser, about) | :check(adviser, about) => {
        question = question_of(about, is_check: step is :check(_, _))
        expect refusal_of(() => board.ask(edit tx, ids[adviser], question))
          == refusal_of(() => model.ask(adviser, question))
      }
      :approve(caller) => if model.answerable(caller) is some(open) {
        expect refusal_of(() => board.release(edit tx, ids[caller], fact_of(caller, open)))
          == refusal_of(() => model.answer(caller, open, is_approved: true))
      }
      :decline(caller) => if model.answerable(caller) is some(open) {
        expect refusal_of(() => board.close_question(edit tx, ids[caller], :declined(open.about)))
          == refusal_of(() => model.answer(caller, open, is_approved: false))
      }
      :hang_up(client) => expect refusal_of(() => board.hang_up(edit tx, ids[client]))
        == refusal_of(() => model.hang_up(client))
      :reconnect(client) => {
        board.close(edit tx, ids[client])
        ids[client] = board.open(role_of(client))
        model.hang_up(client) catch :no_call {}
        model.unread[client].clear()
      }
      :read(client) =>
        expect board.take_events(ids[client]) == replace(edit model.unread[client], [])
    }

    for client, id in ids { expect board.parties.at(id).inbox == model.unread[client] }
  }

  // Nothing of a call is kept once its connections have gone.
  for id in ids { board.close(edit tx, id) }
  expect board.parties.is_empty()
  expect board.waiting_callers.is_empty() and board.waiting_advisers.is_empty()
}

test "the switchboard tells and refuses everyone just what a plain model does" (steps: List<Step>) {
  check_against_model(steps)
}

// Generated lists are mostly too short for a call to reach its second question.
test "the switchboard agrees with a plain model over a long day of long calls" (seed: u64) {
  var rng = random.new(seed)
  check_against_model(List.filled_by(300, _ => match rng.below(23) {
    0..=2 => Step.wait_for_call(rng.below(5))
    3..=4 => :say(rng.below(5))
    5..=6 => :flood(rng.below(5))
    7..=10 => :ask(3 + rng.below(2), rng.below(3))
    11..=12 => :approve(rng.below(3))
    13..=14 => :decline(rng.below(3))
    15 => :hang_up(rng.below(5))
    16 => :reconnect(rng.below(5))
    17..=19 => :check(3 + rng.below(2), rng.below(3))
    else => :read(rng.below(5))
  }))
}
