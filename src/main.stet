// An anonymous line to human resources. README.md describes the files and the protocol.
import cli
import net
import tasks
import server/listener
import ./cover { Cover }
import ./session
import ./setup { Promise }
import ./switchboard { Handset, Switchboard }
import ./talk

// There's no way around the claims in session.stet, by which a fact is previewed and then approved.
claim never uses Cover.offer except [session.send_preview]
claim never uses Cover.approve except [session.signal_for]
claim never uses Handset.release except [session.pass_on]
claim never uses session.signal_for except [session.obey_caller]
claim never uses session.pass_on except [session.obey_caller]

// Nor around those in talk.stet, by which a cover is made for whoever signed in.
claim never uses Cover.new except [talk.handle_connection]

// Every connection gets the promise that the operator chose.
claim before talk.handle_connection(_, relay) {
  any cli.read<Options>(_, _, _, _, _) returned options { relay.promised == options.promise }
}

data Options is cli.Cli {
  listen: net.Address,       // where callers and advisers connect
  staff: cli.File,           // the staff list, as CSV
  caller_tokens: cli.File,   // a token for each employee on the staff list
  adviser_tokens: cli.File,  // a token for each adviser
  promise: Promise,          // the fewest employees that a call's facts may fit
}

// The exit code is 2 for a bad option or file, and 1 for any other failure.
fn main() {
  options = cli.read<Options>("relay")
  relay = setup.load(
    options.staff.path(),
    options.caller_tokens.path(),
    options.adviser_tokens.path(),
    options.promise,
  )

  address = options.listen
  with Switchboard = switchboard.new() {
    has_listened = listener.serve(
      address.host,
      address.port,
      talk.options,
      port => Console.line("listening on {address.line_with_port(port)}"),
      connection => talk.handle_connection(edit connection, relay),
      talk.send_goodbye,
    )
    if not has_listened { tasks.quit(1) }
  }
}
