// Starting and stopping the relay. The other tests of the whole relay are in scenes/, by subject.
import server/scenarios { checkpoint, send_sigterm, write_file }
import ./scenes/helpers {
  begin_call, expect_no_start, ids_in, receive, sign_in, small_staff, token_file, with_relay,
}

test "the relay doesn't start with a promise that it couldn't keep" with scenarios {
  with_relay(small_staff, () => {
    expect_no_start(1, "--promise")
    expect_no_start(9, "only 8 employees")

    write_file("callers", token_file(ids_in(small_staff)[1..]))
    expect_no_start(3, "\"ann\" has no token")

    write_file("callers", token_file(ids_in(small_staff) + ["zed"]))
    expect_no_start(3, "\"zed\" isn't on the staff list")

    write_file("advisers", token_file(["ann"]))
    expect_no_start(3, "also a caller's token")

    write_file("staff.csv", "id\nann\nbea\nann\n")
    expect_no_start(3, "line 4: a repeated id")
  })
}

test "a shutdown tells those who are waiting, and doesn't wait for them" with scenarios {
  with_relay(small_staff, () => {
    begin_call("ann")
    expect sign_in("bea") == "WAITING\n"
    since = checkpoint()
    send_sigterm()
    expect since.exit_codes() == [0]
    expect checkpoint().at - since.at < 1000
    expect receive("bea") == "ERROR shutting-down\n"
  })
}
