#!/usr/bin/env python3
"""Plays an adviser who times how long it takes each caller's client to decline a question.

Work takes no time in a simulation, so this needs the built relay.
"""
import collections
import random
import statistics
import time

from relay import running_relay, sign_in, tell, wait_for, write_files

SIZE = 100_000
rng = random.Random(1)

teams = [n for n in range(SIZE // 5) for _ in range(rng.randint(5, 9))]

# A column of each kind and shape, as its heading and the cell of employee n.
columns = {
    "team": lambda n: f"team {teams[n]}",
    "unit": lambda n: f"division {teams[n] % 9}/department {teams[n] % 1800}/team {teams[n]}",
    "office": lambda n: "HQ" if n < SIZE * 0.9 else f"region {n % 20}/office {n % 997}",
    "pay:number": lambda n: n,
    "service:since": lambda n: f"{1985 + n * 41 // SIZE}-06-01",
    # The first caller's cell is blank in both. In one she has company, and in the other she hasn't.
    "bonus:number": lambda n: "" if n < SIZE * 0.1 else n,
    "desk:number": lambda n: "" if n == 0 else n,
}

# Each of these lines has far more people on one side, and some callers on each.
checks = ["team team 0", "unit division 0", "office HQ", "pay 1", "service 3", "bonus 1", "desk 1"]
questions = [f"ASK {heading.split(':')[0]}" for heading in columns] + [f"CHECK {each}" for each in checks]


def start_call(employee):
    adviser, caller = sign_in("ADVISE", "pat"), sign_in("CALL", f"e{employee}")
    tell(adviser, "NEXT")
    wait_for(adviser, "CONNECTED")
    return adviser, caller


def time_to_decline(call, question):
    adviser, caller = call
    start = time.perf_counter()
    tell(adviser, question)
    wait_for(caller, "PREVIEW")
    tell(caller, f"DECLINE {question.split()[1]}")
    wait_for(adviser, "DECLINED")
    return time.perf_counter() - start


def find_leak(calls, question):
    """The machine's speed wanders, so each time is compared with the others in the same turn."""
    ratios = [[] for _ in calls]
    for turn in range(1, 101):
        order = rng.sample(range(len(calls)), len(calls))
        times = {at: time_to_decline(calls[at], question) for at in order}
        for at in order:
            ratios[at].append(times[at] / statistics.median(times.values()))
        usual = [statistics.median(hers) for hers in ratios]
        if turn >= 7 and max(usual) <= 1.15 * min(usual):
            return None
    return f"{question} takes {max(usual) / min(usual):.2f} times as long for one caller as for another"


write_files(columns, [[f"e{n}", *(cell(n) for cell in columns.values())] for n in range(SIZE)])
with running_relay(promise=5, PLAINTEXT="1"):
    # The callers are from each end of the list, from teams of nine and five, and drawn at random.
    team_sizes = collections.Counter(teams)
    by_team = [next(n for n in range(SIZE) if team_sizes[teams[n]] == size) for size in (9, 5)]
    calls = [start_call(n) for n in [0, SIZE - 1] + by_team + rng.sample(range(SIZE), 2)]
    leaks = [leak for question in questions if (leak := find_leak(calls, question))]
    assert not leaks, leaks
