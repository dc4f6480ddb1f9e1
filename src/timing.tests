import time
import ./staff

// Returns the hold for a crowd of four, of whom two have a name of one byte, and two this many.
fn hold_with_name_of(size: Size, command: Str) -> Duration? {
  name = "B".repeat(size)
  list = staff.parse("id,office\nann,A\nbea,A\ncal,{name}\ndev,{name}\n")
  :question(question) =
    protocol.parse(command.replace("NAME", name), list) else panic("that's a question")
  hold_for(question, crowd.every_preview(list, [], question, time.date(Moment.epoch()), 2))
}

// The words are nine bytes longer than the name, as in `office "B"`.
test "an ASK is held for a time that's set by the crowd's longest answer, unless that's short" {
  expect hold_with_name_of(991, "ASK office") is none
  expect hold_with_name_of(992, "ASK office") == 210us
  expect hold_with_name_of(217_000, "ASK office") == 2370us
}

test "a check is never held, however long its answer" {
  expect hold_with_name_of(4000, "CHECK office NAME") is none
}

// The simulated clock counts whole milliseconds, so the pause before the hold takes one.
test "the write comes at the start of a hold, which lasts as long whatever the write takes" {
  write_time = each(0ms, 3ms, 9ms)
  start = Clock.monotonic()
  outcome = hold_core_around(10ms, () => {
    expect Clock.monotonic() - start == 1ms
    Timer.block_core(write_time)
    :sent
  })

  expect outcome is :sent
  expect Clock.monotonic() - start == 11ms
}
