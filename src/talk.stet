// Handles a new connection: its first line signs it in as a caller or as an adviser.
import net
import tls { Tls }
import server/auth_throttle
import server/config
import server/listener
import ./cover { Cover }
import ./protocol
import ./session
import ./setup { Setup }

pub const options: listener.Options = listener.Options {
  shutdown_timeout: 4s,
  files_per_connection: 0,
  memory_per_connection: 64 << 10,  // mostly the buffers of TLS
}

pub fn handle_connection(edit connection: listener.Connection, relay: Setup) {
  // A call's cover is made for the owner of the token that was sent, with the promise she was told.
  claim before Cover.new(list, id, promised) {
    has_signed_in("CALL", id, relay.callers)
      and was_promised(promised)
      and promised == relay.promised
      and identical(list, relay.staff)
  }

  // The call is held under that cover, and its facts are worded from the same staff list.
  claim before session.serve_caller(_, caller, list) {
    identical(list, relay.staff)
      and any Cover.new(_, _, _) returned made { made is some(hers) and identical(hers, caller) }
  }

  claim before session.serve_adviser(_, name, list) {
    has_signed_in("ADVISE", name, relay.advisers) and identical(list, relay.staff)
  }

  // Without TLS, whoever runs the office network could read a caller's token.
  if relay.identity is some(identity) {
    connection.start_tls(socket => Tls.accept(socket, identity, [], none) is :secured)
  }

  connection.mark_idle()
  line = connection.read_line(protocol.max_line_size).utf8_lossy()
  match line.words().list() {
    ["CALL", token] => {
      id = sign_in(edit connection, token, relay.callers, relay) else return
      caller = Cover.new(relay.staff, id, relay.promised)
        else panic("the tokens and the promise were checked against the staff list")
      session.serve_caller(edit connection, caller, relay.staff)
    }
    ["ADVISE", token] => {
      name = sign_in(edit connection, token, relay.advisers, relay) else return
      session.serve_adviser(edit connection, name, relay.staff)
    }
    else => connection.send("ERROR sign-in-first\n")
  }
}

// Tells the client whether its token is accepted, and if so, returns the name of its owner.
fn sign_in(
  edit connection: listener.Connection,
  token: Str,
  tokens: config.Tokens,
  relay: Setup,
) -> Text? {
  match auth_throttle.verify_token_text(connection.socket, token, tokens) {
    :valid(name) => {
      topics = relay.staff.topics.map(each => " {each.name}").join("")
      connection.send("WELCOME {relay.promised}\nTOPICS{topics}\n")
      connection.idle_timeout = forever  // People wait and think. TCP keepalive drops a dead peer.
      return name
    }
    :invalid => connection.send("ERROR bad-token\n")
    :try_later => connection.send("ERROR try-later\n")
  }

  none
}

// The listener calls this whenever a connection ends, unless handle_connection returned normally.
pub fn send_goodbye(socket: net.Conn, reason: listener.EndReason) {
  match reason {
    :full => _ = Net.write(socket, "ERROR full\n")
    :draining => _ = Net.write(socket, "ERROR shutting-down\n")
    :too_long => _ = Net.write(socket, "ERROR too-long\n")
    :idle | :stopped(_) | :closed | :aborted => {}
  }
}

// ## The terms of the claims

// The client sent this word and a token, and that token is this person's.
spec fn has_signed_in(word: Str, person: Str, tokens: config.Tokens) -> Bool {
  any auth_throttle.verify_token_text(_, token, among) returned :valid(owner) {
    owner == person
      and identical(among, tokens)
      and any listener.Connection.read_line(_, _) returned line {
        line.utf8_lossy().words().list() is [first, second] and first == word and second == token
      }
  }
}

spec fn was_promised(promised: Int) -> Bool {
  any listener.Connection.send(_, bytes) returned _ { bytes.starts_with("WELCOME {promised}\n") }
}
