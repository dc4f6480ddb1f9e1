#!/usr/bin/env python3
"""Plays an adviser who times how long it takes each caller's client to decline a question.

Work takes no time in a simulation, so this needs the built relay.
"""
import collections
import os
import pathlib
import random
import socket
import statistics
import subprocess
import time

SIZE = 100_000
port = int(os.environ["PORT"])
rng = random.Random(1)

teams = [n for n in range(SIZE // 5) for _ in range(rng.randint(5, 9))]

# A column of each kind and shape, as its heading and the cell of employee n.
columns = {
    "team": lambda n: f"team {teams[n]}",
    "unit": lambda n: f"division {teams[n] % 9}/department {teams[n] % 1800}/team {teams[n]}",
    "office": lambda n: "HQ" if n < SIZE * 0.9 else f"region {n % 20}/office {n % 997}",
    "pay:number": lambda n: n,
    "service:since": lambda n: f"{1985 + n * 41 // SIZE}-06-01",
    # The first caller's cell is blank in both. In one she has company, and in the other she hasn't.
    "bonus:number": lambda n: "" if n < SIZE * 0.1 else n,
    "desk:number": lambda n: "" if n == 0 else n,
}

# Each of these lines has far more people on one side, and some callers on each.
checks = ["team team 0", "unit division 0", "office HQ", "pay 1", "service 3", "bonus 1", "desk 1"]
questions = [f"ASK {heading.split(':')[0]}" for heading in columns] + [f"CHECK {each}" for each in checks]


def write_files():
    rows = [["id", *columns]] + [[f"e{n}", *(cell(n) for cell in columns.values())] for n in range(SIZE)]
    pathlib.Path("staff.csv").write_text("".join(",".join(map(str, row)) + "\n" for row in rows))
    pathlib.Path("callers").write_text("".join(f"e{n} 0 secret-token-of-e{n}\n" for n in range(SIZE)))
    pathlib.Path("advisers").write_text("pat 0 secret-token-of-pat\n")


def tell(client, line):
    client.write(line.encode() + b"\n")
    client.flush()


def wait_for(client, word):
    while not (line := client.readline().decode()).startswith(word):
        assert line and not line.startswith("ERROR"), line


def sign_in(line):
    peer = socket.create_connection(("127.0.0.1", port), timeout=60)
    peer.setsockopt(socket.IPPROTO_TCP, socket.TCP_NODELAY, 1)
    client = peer.makefile("rwb")
    tell(client, line)
    wait_for(client, "TOPICS")
    return client


def start_call(employee):
    adviser, caller = sign_in("ADVISE secret-token-of-pat"), sign_in(f"CALL secret-token-of-e{employee}")
    tell(adviser, "NEXT")
    wait_for(adviser, "CONNECTED")
    return adviser, caller


def time_to_decline(call, question):
    adviser, caller = call
    start = time.perf_counter()
    tell(adviser, question)
    wait_for(caller, "PREVIEW")
    tell(caller, f"DECLINE {question.split()[1]}")
    wait_for(adviser, "DECLINED")
    return time.perf_counter() - start


def find_leak(calls, question):
    """The machine's speed wanders, so each time is compared with the others in the same turn."""
    ratios = [[] for _ in calls]
    for turn in range(1, 101):
        order = rng.sample(range(len(calls)), len(calls))
        times = {at: time_to_decline(calls[at], question) for at in order}
        for at in order:
            ratios[at].append(times[at] / statistics.median(times.values()))
        usual = [statistics.median(hers) for hers in ratios]
        if turn >= 7 and max(usual) <= 1.15 * min(usual):
            return None
    return f"{question} takes {max(usual) / min(usual):.2f} times as long for one caller as for another"


write_files()
relay = subprocess.Popen(
    [os.environ["PROGRAM"], f"--listen=127.0.0.1:{port}", "--promise=5", "--staff=staff.csv"]
    + ["--caller-tokens=callers", "--adviser-tokens=advisers"],
    env={**os.environ, "PLAINTEXT": "1"},
    stdout=subprocess.PIPE,
)
try:
    assert relay.stdout.readline().startswith(b"listening"), "the relay didn't start"

    # The callers are from each end of the list, from teams of nine and five, and drawn at random.
    team_sizes = collections.Counter(teams)
    by_team = [next(n for n in range(SIZE) if team_sizes[teams[n]] == size) for size in (9, 5)]
    calls = [start_call(n) for n in [0, SIZE - 1] + by_team + rng.sample(range(SIZE), 2)]
    leaks = [leak for question in questions if (leak := find_leak(calls, question))]
    assert not leaks, leaks
finally:
    relay.kill()
