// Joins callers to advisers, in the order that they came, and carries what passes between them.
// It's all that the connections share, and it's never told who a caller is.
import shared_state { KeyQueue, SharedState, Table, Tx, Visitor }
import tasks
import ./cover { Approved }
import ./protocol { Question, Refusal, Speech }
import ./staff { TopicId }

// Beyond this, the speaker is refused. Dropping the listener would let a caller cut off an adviser.
const max_unread_events = 64
const event_added = tasks.Notify.new()

pub type Event =
  | waiting
  | connected(adviser: Text)
  | said(Speech)
  | asked(Question)
  | released(Approved)
  | declined(TopicId)
  | ended

// Each connection has a new one, which never leaves this module.
type PartyId = distinct Int

type Role = caller | adviser(name: Text)

// One connection, as the switchboard sees it.
data Party {
  role: Role,
  partner: PartyId? = none,
  inbox: List<Event> = [],
  // The rest is for a caller, and lasts as long as her call.
  open_question: Question? = none,
  answered: List<TopicId> = [],   // the topics whose ASK she has approved
  taken_unacknowledged: Int = 0,  // events taken with a question open, since she last spoke
}

// Once a caller is asked, how soon her events are taken depends on how long her preview is, and on
// how long it takes to work out. The adviser mustn't be able to measure that by being refused, so
// taking them doesn't shorten the backlog until the caller speaks or answers.
fn Party.backlog(self) -> Int { @inbox.size + @taken_unacknowledged }

fn Party.take_events(edit self) -> List<Event> {
  claim result == old @inbox and @inbox.is_empty() and @open_question == old @open_question
  claim if @open_question is not none { @backlog() == (old self).backlog() }

  if @open_question is not none { @taken_unacknowledged += @inbox.size }
  replace(edit @inbox, [])
}

pub type Board {
  parties: Table<PartyId, Party> = Table(),
  waiting_callers: KeyQueue<PartyId> = KeyQueue(),
  waiting_advisers: KeyQueue<PartyId> = KeyQueue(),
  parties_seen: Int = 0,
}

fn Board.visit_tables(edit self, edit visitor: Visitor) {
  @parties.visit(edit visitor)
  @waiting_callers.visit(edit visitor)
  @waiting_advisers.visit(edit visitor)
}

fn Board.open(edit self, take role: Role) -> PartyId {
  id = PartyId(@parties_seen)
  @parties_seen += 1
  @parties.put(id, Party { role })
  id
}

fn Board.close(edit self, edit tx: Tx, id: PartyId) {
  @end_call(edit tx, id)
  @parties.remove(id)
}

fn Board.is_busy(self, id: PartyId) -> Bool {
  @parties.at(id).partner is not none or @waiting_callers.has(id) or @waiting_advisers.has(id)
}

fn Board.partner_of(self, id: PartyId) -> PartyId {
  @parties.at(id).partner else fail Refusal.no_call
}

fn Board.tell(edit self, edit tx: Tx, id: PartyId, take event: Event) {
  @parties.at_to_edit(id).inbox.push(event)
  tx.wake_all(event_added.derive(Int(id)))
}

fn Board.wait_for_call(edit self, edit tx: Tx, id: PartyId) {
  if @is_busy(id) { fail Refusal.busy }
  if @parties.at(id).role is :caller {
    if @waiting_advisers.pop_front() is some(adviser) { return @connect(edit tx, id, adviser) }
    @waiting_callers.push_back(id)
  } else {
    if @waiting_callers.pop_front() is some(caller) { return @connect(edit tx, caller, id) }
    @waiting_advisers.push_back(id)
  }

  @tell(edit tx, id, :waiting)
}

fn Board.connect(edit self, edit tx: Tx, caller: PartyId, adviser: PartyId) {
  :adviser(name) = copy @parties.at(adviser).role else panic("only advisers are in their queue")
  for (id, partner) in [(caller, adviser), (adviser, caller)] {
    @parties.at_to_edit(id).partner = partner
    @tell(edit tx, id, :connected(name))
  }
}

fn Board.say(edit self, edit tx: Tx, id: PartyId, speech: Speech) {
  partner = @partner_of(id)
  if @parties.at(partner).backlog() >= max_unread_events { fail Refusal.backlog }
  @parties.at_to_edit(id).taken_unacknowledged = 0
  @tell(edit tx, partner, :said(speech))
}

// One question is open at a time, since each answer depends on those before it.
fn Board.ask(edit self, edit tx: Tx, adviser: PartyId, question: Question) {
  caller = @partner_of(adviser)
  edit party = @parties.at_to_edit(caller)
  if party.open_question is not none { fail Refusal.question_open }
  if question.kind is :ask and party.answered.has(question.about) { fail Refusal.already_answered }

  party.open_question = question
  @tell(edit tx, caller, :asked(question))
}

// An approved ASK uses up its topic, whatever the answer.
fn Board.release(edit self, edit tx: Tx, caller: PartyId, approved: Approved) {
  was_ask = @parties.at(caller).open_question is some(question) and question.kind is :ask
  @close_question(edit tx, caller, :released(approved))
  if was_ask {
    @parties.at_to_edit(caller).answered.push(approved.fact.about)
  }
}

fn Board.close_question(edit self, edit tx: Tx, caller: PartyId, take outcome: Event) {
  @tell(edit tx, @partner_of(caller), outcome)
  edit party = @parties.at_to_edit(caller)
  party.open_question = none
  party.taken_unacknowledged = 0
}

// Ends this party's call, or its wait for one.
fn Board.hang_up(edit self, edit tx: Tx, id: PartyId) {
  if not @is_busy(id) { fail Refusal.no_call }
  @end_call(edit tx, id)
}

fn Board.end_call(edit self, edit tx: Tx, id: PartyId) {
  if @parties.at(id).partner is some(partner) { @disconnect(edit tx, partner) }
  @disconnect(edit tx, id)
}

fn Board.disconnect(edit self, edit tx: Tx, id: PartyId) {
  @waiting_callers.remove(id)
  @waiting_advisers.remove(id)
  edit party = @parties.at_to_edit(id)
  party = Party { role: party.role, inbox: party.inbox }
  @tell(edit tx, id, :ended)
}

fn Board.take_events(edit self, id: PartyId) -> List<Event> {
  @parties.at_to_edit(id).take_events()
}

// ## A connection's hold on the switchboard

pub shared port Switchboard = SharedState<Board>

pub fn new() -> SharedState<Board> { shared_state.new(Board {}, Board.visit_tables) }

// However a connection ends, even in a panic, its Handset is dropped, and that removes its party.
pub unique type Handset { id: PartyId } cleanup close(id)

fn close(id: PartyId) {
  shared_state.change(Switchboard, (board, tx) => board.close(edit tx, id))
}

pub fn Handset.for_caller() -> Handset {
  Handset { id: shared_state.change(Switchboard, (board, _) => board.open(:caller)) }
}

pub fn Handset.for_adviser(name: Str) -> Handset {
  Handset { id: shared_state.change(Switchboard, (board, _) => board.open(:adviser(name))) }
}

pub fn Handset.wait_for_call(self) {
  shared_state.change(Switchboard, (board, tx) => board.wait_for_call(edit tx, @id))
}

pub fn Handset.say(self, speech: Speech) {
  shared_state.change(Switchboard, (board, tx) => board.say(edit tx, @id, speech))
}

pub fn Handset.ask(self, question: Question) {
  shared_state.change(Switchboard, (board, tx) => board.ask(edit tx, @id, question))
}

pub fn Handset.release(self, approved: Approved) {
  shared_state.change(Switchboard, (board, tx) => board.release(edit tx, @id, approved))
}

pub fn Handset.decline(self, about: TopicId) {
  shared_state.change(
    Switchboard,
    (board, tx) => board.close_question(edit tx, @id, :declined(about)),
  )
}

pub fn Handset.hang_up(self) {
  shared_state.change(Switchboard, (board, tx) => board.hang_up(edit tx, @id))
}

pub fn Handset.take_events(self) -> List<Event> {
  shared_state.change(Switchboard, (board, _) => board.take_events(@id))
}

pub fn Handset.has_events(self) -> Bool {
  shared_state.read(Switchboard, board => not board.parties.at(@id).inbox.is_empty())
}

pub fn Handset.is_in_call(self) -> Bool {
  shared_state.read(Switchboard, board => board.parties.at(@id).partner is not none)
}

// This is woken at each new event.
pub fn Handset.bell(self) -> tasks.Notify { event_added.derive(Int(@id)) }
