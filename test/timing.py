#!/usr/bin/env python3
"""Plays an adviser who times how long it takes each caller's client to decline a question.

Work takes no time in a simulation, so this needs the built relay.
"""
import os
import pathlib
import random
import socket
import subprocess
import time

SIZE = 100_000
port = int(os.environ["PORT"])
rng = random.Random(1)

# Teams have five to nine people, and the larger ones are parted from the crowd first.
teams = [[f"team {n}"] * rng.randint(5, 9) for n in range(SIZE // 5)]
team_of = [name for team in teams for name in team][:SIZE]


def write_files():
    rows = "".join(f"e{n},{team_of[n]}\n" for n in range(SIZE))
    pathlib.Path("staff.csv").write_text("id,team\n" + rows)
    pathlib.Path("callers").write_text("".join(f"e{n} 0 secret-token-of-e{n}\n" for n in range(SIZE)))
    pathlib.Path("advisers").write_text("pat 0 secret-token-of-pat\n")


def tell(client, line):
    client.write(line.encode() + b"\n")
    client.flush()


def wait_for(client, word):
    while not (line := client.readline().decode()).startswith(word):
        assert line and not line.startswith("ERROR"), line


def sign_in(line):
    peer = socket.create_connection(("127.0.0.1", port), timeout=60)
    peer.setsockopt(socket.IPPROTO_TCP, socket.TCP_NODELAY, 1)
    client = peer.makefile("rwb")
    tell(client, line)
    wait_for(client, "TOPICS")
    return client


def start_call(employee):
    adviser, caller = sign_in("ADVISE secret-token-of-pat"), sign_in(f"CALL secret-token-of-e{employee}")
    tell(adviser, "NEXT")
    wait_for(adviser, "CONNECTED")
    return adviser, caller


def time_to_decline(call, topic):
    adviser, caller = call
    start = time.perf_counter()
    tell(adviser, f"ASK {topic}")
    wait_for(caller, "PREVIEW")
    tell(caller, f"DECLINE {topic}")
    wait_for(adviser, "DECLINED")
    return time.perf_counter() - start


def expect_same_time(topic, employees):
    """A busy machine only adds time, so this takes turns until each call's best has settled."""
    calls = [start_call(employee) for employee in employees]
    best = [float("inf")] * len(calls)
    for turn in range(1, 61):
        for at in rng.sample(range(len(calls)), len(calls)):
            best[at] = min(best[at], time_to_decline(calls[at], topic))
        if turn >= 8 and max(best) <= 1.15 * min(best):
            return
    raise AssertionError(f"{topic} takes {1000 * min(best):.1f} to {1000 * max(best):.1f} ms, by who calls")


write_files()
relay = subprocess.Popen(
    [os.environ["PROGRAM"], f"--listen=127.0.0.1:{port}", "--promise=5", "--staff=staff.csv"]
    + ["--caller-tokens=callers", "--adviser-tokens=advisers"],
    env={**os.environ, "PLAINTEXT": "1"},
    stdout=subprocess.PIPE,
)
try:
    assert relay.stdout.readline().startswith(b"listening"), "the relay didn't start"

    # One is in a team of nine, and one in a team of five.
    first_teams = [next(team for team in teams if len(team) == size) for size in (9, 5)]
    expect_same_time("team", [team_of.index(team[0]) for team in first_teams])
finally:
    relay.kill()
