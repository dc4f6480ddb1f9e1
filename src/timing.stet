// Keeps an adviser from learning a caller's answer by timing a question that isn't yet approved.
//
// All the connections share one core, so an adviser who keeps sending junk lines can tell how long
// it's busy with a preview, and one answer can be far longer than another. So no step may take a
// time that depends on which answer is the caller's:
//
// 1. `crowd.every_preview` works out and words every answer, and isn't told who she is.
// 2. `cover.own_preview` looks at all of those, even once it has found hers.
// 3. A `cover.Offer` keeps hers frozen, so that passing it around never copies it.
// 4. Her line can't be built and written in a fixed time, so `send_line` hides that inside a hold,
//    which blocks the core for a time that's the same for the whole crowd.
//
// None of this is proved. Work takes no time in a simulation, so only the scripts test/time_*.py
// can measure it. README.md gives the differences that remain.
import net
import tasks
import server/listener { Connection }
import ./crowd { Preview }
import ./protocol { Question }

// Previews whose words are no longer than this fit in one packet, and take about as long to send.
const short_words_size = 1000

// A hold has to outlast the slowest write, so these make it five to ten times as long as a typical
// one. Over loopback with TLS, a write was measured at 40 us for 1 KB, 75 us for 31 KB and 250 us
// for 217 KB, whose holds are 210 us, 510 us and 2.4 ms. A longer hold would be as safe, but every
// connection waits for it.
const base_hold = 200us
const bytes_per_microsecond = 100

// A client that shares this CPU can't begin its wait until the relay has paused. The pause only has
// to let that client run, so this is just a short time, and not a measured one.
const pause_before_hold = 50us

// Returns how long to hold the core while any one of a crowd's previews is sent, or none if they
// need no hold.
pub fn hold_for(question: Question, previews: [Preview]) -> Duration? {
  // A check's answer has one name at most, and a hold would show whether it was withheld.
  if question.kind is :check(_) { return none }

  var longest = 0
  for preview in previews { longest = max(longest, preview.words.size) }
  if longest <= short_words_size { return none }
  base_hold + longest / bytes_per_microsecond * 1us
}

// Sends a preview. Its line is built inside the hold, since a longer one takes longer to build.
pub fn send_line(
  edit connection: Connection,
  hold: Duration?,
  build_line: concurrent fn() -> Text,
) {
  duration = hold else return connection.send(build_line())
  connection.flush()
  socket = connection.socket
  outcome = hold_core_around(duration, () => {
    tasks.idle_write_timeout(forever, () => Net.write(socket, build_line()))
  })

  if outcome is not :sent { fail listener.EndReason.aborted }
}

// Runs `write` until it ends or has to wait for the caller, and blocks the core for the rest of the
// hold.
fn hold_core_around(hold: Duration, write: concurrent fn() -> Net.write) -> Net.write {
  Timer.block_core(pause_before_hold)
  until = Clock.monotonic() + hold

  // Don't swap these. `tasks.all` starts its last function first, and the other as soon as that
  // ends or waits. The other way round, the write would come after the hold, where it can be timed.
  // No claim would notice, and test/time_open_questions.py only does in some runs, so timing.tests
  // checks the order.
  (_, outcome) = tasks.all(() => Timer.block_core(until - Clock.monotonic()), write)
  outcome
}
