#!/usr/bin/env python3
"""Plays an adviser who asks a question that's never answered, and times the replies to junk lines.

Work takes no time in a simulation, so this needs the built relay.
"""
import os
import pathlib
import random
import socket
import subprocess
import time

SIZE = 100_000
HQ_SIZE = 90_000
port = int(os.environ["PORT"])
cpus = sorted(os.sched_getaffinity(0))
rng = random.Random(1)


def office(n):
    return "HQ" if n < HQ_SIZE else f"Region {n % 7}/County {n % 49}/Town {n % 343}/Site {n}"


def write_files():
    rows = (f"e{n},{office(n)},{n % 2 + 1}\n" for n in range(SIZE))
    pathlib.Path("staff.csv").write_text("id,office,grade:number\n" + "".join(rows))
    pathlib.Path("callers").write_text("".join(f"e{n} 0 secret-token-of-e{n}\n" for n in range(SIZE)))
    pathlib.Path("advisers").write_text("pat 0 secret-token-of-pat\n")


def tell(client, line):
    client.write(line.encode() + b"\n")
    client.flush()


def wait_for(client, word):
    while not (line := client.readline().decode()).startswith(word):
        assert line and not line.startswith("ERROR"), line
    return line


def sign_in(line):
    peer = socket.create_connection(("127.0.0.1", port), timeout=60)
    peer.setsockopt(socket.IPPROTO_TCP, socket.TCP_NODELAY, 1)
    client = peer.makefile("rwb")
    tell(client, line)
    wait_for(client, "TOPICS")
    return client


def quieten(relay):
    """Waking an idle CPU can take longer than what's being timed, so one is kept busy with the replies."""
    os.sched_setaffinity(0, cpus[-1:])
    for thread in map(int, os.listdir(f"/proc/{relay.pid}/task")):
        try:
            os.sched_setaffinity(thread, cpus[-1:] if thread == relay.pid else cpus[:-1] or cpus)
        except ProcessLookupError:
            pass  # A helper thread has just ended.


def longest_wait(adviser):
    start = last = time.perf_counter()
    longest = 0
    while last < start + 0.03:
        tell(adviser, "x")
        assert adviser.readline() == b"ERROR bad-command\n"
        now = time.perf_counter()
        longest, last = max(longest, now - last), now
    return longest


def hold_call(relay, adviser, employee):
    with sign_in(f"CALL secret-token-of-e{employee}") as caller:
        tell(adviser, "NEXT")
        wait_for(adviser, "CONNECTED")
        tell(adviser, "CHECK grade 2")
        tell(caller, f"APPROVE grade {wait_for(caller, 'PREVIEW').split()[-1]}")
        wait_for(adviser, "FACT grade 2 or more")

        quieten(relay)
        tell(adviser, "ASK office")
        wait_for(adviser, "OK")
        wait = longest_wait(adviser)

        preview = wait_for(caller, "PREVIEW")
        assert preview.startswith('PREVIEW 45000 office "HQ" code') == (employee < HQ_SIZE), preview
        tell(adviser, "HANGUP")
        wait_for(adviser, "ENDED")
        return wait


def count_right(calls, threshold, is_hq_under):
    return sum(((wait <= threshold) == is_hq_under) == is_hq for is_hq, wait in calls)


write_files()
relay = subprocess.Popen(
    [os.environ["PROGRAM"], f"--listen=127.0.0.1:{port}", "--promise=500", "--staff=staff.csv"]
    + ["--caller-tokens=callers", "--adviser-tokens=advisers"],
    env={**os.environ, "PLAINTEXT": "1"},
    stdout=subprocess.PIPE,
)
try:
    assert relay.stdout.readline().startswith(b"listening"), "the relay didn't start"
    adviser = sign_in("ADVISE secret-token-of-pat")
    calls = []
    for is_hq in rng.sample([True, False] * 150, 300):
        employee = rng.randrange(1, HQ_SIZE, 2) if is_hq else rng.randrange(HQ_SIZE + 1, SIZE, 2)
        calls.append((is_hq, hold_call(relay, adviser, employee)))

    rules = [(wait, is_hq_under) for _, wait in calls[:100] for is_hq_under in (True, False)]
    best = max(rules, key=lambda rule: count_right(calls[:100], *rule))

    # By luck alone, she'd be right more often than this in one run of a million.
    right = count_right(calls[100:], *best)
    assert right <= 133, f"the adviser told who was at HQ in {right} of 200 calls"
finally:
    relay.kill()
