#!/usr/bin/env python3
"""Plays an adviser who asks a question that's never answered, and times the replies to junk lines.

Work takes no time in a simulation, so this needs the built relay.
"""
import math
import os
import pathlib
import random
import socket
import subprocess
import time

SIZE = 100_000
HQ_SIZE = 90_000
port = int(os.environ["PORT"])
cpus = sorted(os.sched_getaffinity(0))
rng = random.Random(1)


def write_files(hq):
    def office(n):
        return hq if n < HQ_SIZE else f"Region {n % 7}/County {n % 49}/Town {n % 343}/Site {n}"

    rows = (f"e{n},{office(n)},{n % 2 + 1}\n" for n in range(SIZE))
    pathlib.Path("staff.csv").write_text("id,office,grade:number\n" + "".join(rows))
    pathlib.Path("callers").write_text("".join(f"e{n} 0 secret-token-of-e{n}\n" for n in range(SIZE)))
    pathlib.Path("advisers").write_text("pat 0 secret-token-of-pat\n")


def tell(client, line):
    client.write(line.encode() + b"\n")
    client.flush()


def wait_for(client, word):
    while not (line := client.readline().decode()).startswith(word):
        assert line and not line.startswith("ERROR"), line
    return line


def sign_in(line, is_narrow=False):
    """A narrow connection has a real network's packets, and a long preview doesn't fit in it."""
    peer = socket.socket()
    peer.settimeout(60)
    peer.setsockopt(socket.IPPROTO_TCP, socket.TCP_NODELAY, 1)
    if is_narrow:
        peer.setsockopt(socket.IPPROTO_TCP, socket.TCP_MAXSEG, 1400)
        peer.setsockopt(socket.SOL_SOCKET, socket.SO_RCVBUF, 16_000)
    peer.connect(("127.0.0.1", port))
    client = peer.makefile("rwb")
    tell(client, line)
    wait_for(client, "TOPICS")
    return client


def quieten(relay):
    """Waking an idle CPU can take longer than what's being timed, so one is kept busy with the replies."""
    os.sched_setaffinity(0, cpus[-1:])
    for thread in map(int, os.listdir(f"/proc/{relay.pid}/task")):
        try:
            os.sched_setaffinity(thread, cpus[-1:] if thread == relay.pid else cpus[:-1] or cpus)
        except ProcessLookupError:
            pass  # A helper thread has just ended.


def gather_clues(adviser):
    times = [time.perf_counter()]
    while times[-1] < times[0] + 0.03:
        tell(adviser, "x")
        assert adviser.readline() == b"ERROR bad-command\n"
        times.append(time.perf_counter())
    longest, began = max((end - start, start - times[0]) for start, end in zip(times, times[1:]))
    return {"her longest wait": longest, "when that wait began": began, "how many replies came": len(times)}


def hold_call(relay, adviser, employee, is_narrow):
    """Returns the adviser's clues, and whether the caller's answer was the short one."""
    with sign_in(f"CALL secret-token-of-e{employee}", is_narrow) as caller:
        tell(adviser, "NEXT")
        wait_for(adviser, "CONNECTED")
        tell(adviser, "CHECK grade 2")
        tell(caller, f"APPROVE grade {wait_for(caller, 'PREVIEW').split()[-1]}")
        wait_for(adviser, "FACT grade 2 or more")

        quieten(relay)
        tell(adviser, "ASK office")
        wait_for(adviser, "OK")
        clues = gather_clues(adviser)

        is_short = wait_for(caller, "PREVIEW").startswith("PREVIEW 45000 ")
        assert is_short == (employee < HQ_SIZE)
        tell(adviser, "HANGUP")
        wait_for(adviser, "ENDED")
        return clues, is_short


def hold_calls(count, promise, hq, is_narrow):
    write_files(hq)
    os.sched_setaffinity(0, cpus)
    relay = subprocess.Popen(
        [os.environ["PROGRAM"], f"--listen=127.0.0.1:{port}", f"--promise={promise}", "--staff=staff.csv"]
        + ["--caller-tokens=callers", "--adviser-tokens=advisers"],
        env={**os.environ, "PLAINTEXT": "1"},
        stdout=subprocess.PIPE,
    )
    try:
        assert relay.stdout.readline().startswith(b"listening"), "the relay didn't start"
        adviser = sign_in("ADVISE secret-token-of-pat")
        places = rng.sample([range(1, HQ_SIZE, 2), range(HQ_SIZE + 1, SIZE, 2)] * (count // 2), count)
        return [hold_call(relay, adviser, rng.choice(place), is_narrow) for place in places]
    finally:
        relay.kill()
        relay.wait()


def count_right(calls, clue, threshold, is_short_under):
    return sum(((clues[clue] <= threshold) == is_short_under) == is_short for clues, is_short in calls)


def find_leaks(count, promise, hq="HQ", is_narrow=False):
    """For each clue, she takes the best threshold from a third of the calls, and tries it on the rest."""
    calls = hold_calls(count, promise, hq, is_narrow)
    known, rest = calls[: count // 3], calls[count // 3 :]

    # By luck alone, she'd be right more often than this in about one try of a million.
    luck = len(rest) / 2 + 2.36 * math.sqrt(len(rest))
    for clue in calls[0][0]:
        rules = [(clues[clue], is_short_under) for clues, _ in known for is_short_under in (True, False)]
        right = count_right(rest, clue, *max(rules, key=lambda rule: count_right(known, clue, *rule)))
        if right > luck:
            yield f"{promise=} {hq=} {is_narrow=}: {clue} told her the answer in {right} of {len(rest)} calls"


# With the larger promise, an answer takes milliseconds to put into words, and is 217 KB to send.
leaks = [
    *find_leaks(300, promise=500),
    *find_leaks(90, promise=5000),
    *find_leaks(90, promise=5000, is_narrow=True),
    *find_leaks(90, promise=5000, hq=""),
]
assert not leaks, "\n".join(leaks)
