// Clients 0 to 2 are callers, and 3 and 4 are advisers.
type Client = Int where 0 <= it <= 4
type Step = wait_for_call(Client) | say(Client) | hang_up(Client) | reconnect(Client)

fn role_of(client: Client) -> Role {
  if client < 3 { :caller } else { :adviser("{client}") }
}

// A plain version of the switchboard, with one queue for everybody.
data Model {
  queue: List<Client> = [],
  calls: List<(Client, Client)> = [],
  heard: List<List<Event>> = [[], [], [], [], []],
}

fn Model.partner(self, client: Client) -> Client? {
  for (a, b) in @calls {
    if a == client { return b }
    if b == client { return a }
  }

  none
}

fn Model.wait_for_call(edit self, client: Client) {
  if @queue.has(client) or @partner(client) is not none { return }
  at = @queue.find_where(other => (other < 3) != (client < 3)) else {
    @queue.push(client)
    return @heard[client].push(:waiting)
  }

  other = @queue.remove(at)
  @calls.push((client, other))
  for each in [client, other] { @heard[each].push(:connected("{max(client, other)}")) }
}

fn Model.hang_up(edit self, client: Client) {
  if @queue.has(client) { @heard[client].push(:ended) }
  if @partner(client) is some(other) {
    for each in [client, other] { @heard[each].push(:ended) }
  }

  @queue.retain(each => each != client)
  @calls.retain(((a, b)) => a != client and b != client)
}

test "everyone hears just what a plain model says" (steps: List<Step>) {
  var board = Board {}, tx = Tx.for_test(), model = Model {}
  var ids = [0, 1, 2, 3, 4].map(client => board.open(role_of(client)))

  // A refusal is ignored, since the events show whether a step took effect.
  for step in steps {
    match step {
      :wait_for_call(client) => {
        board.wait_for_call(edit tx, ids[client]) catch _ {}
        model.wait_for_call(client)
      }
      :say(client) => {
        board.say(edit tx, ids[client], "{client}") catch _ {}
        if model.partner(client) is some(other) { model.heard[other].push(:said("{client}")) }
      }
      :hang_up(client) => {
        board.hang_up(edit tx, ids[client]) catch _ {}
        model.hang_up(client)
      }
      :reconnect(client) => {
        board.close(edit tx, ids[client])
        ids[client] = board.open(role_of(client))
        model.hang_up(client)
        model.heard[client].clear()
      }
    }

    for client, id in ids {
      expect board.take_events(id) == replace(edit model.heard[client], [])
    }
  }

  // Nothing of a call is kept once its connections have gone.
  for id in ids { board.close(edit tx, id) }
  expect board.lines.is_empty()
  expect board.waiting_callers.is_empty() and board.waiting_advisers.is_empty()
}
