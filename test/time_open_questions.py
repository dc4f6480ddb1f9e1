#!/usr/bin/env python3
"""Plays an adviser who asks a question that's never answered, and times the replies to junk lines.

Work takes no time in a simulation, so this needs the built relay.
"""
import math
import os
import random
import time

from relay import running_relay, sign_in, tell, wait_for, write_files

SIZE = 100_000
HQ_SIZE = 90_000
cpus = sorted(os.sched_getaffinity(0))
rng = random.Random(1)


def office(n, hq):
    return hq if n < HQ_SIZE else f"Region {n % 7}/County {n % 49}/Town {n % 343}/Site {n}"


def quieten(relay):
    """Waking an idle CPU can take longer than what's being timed, so one is kept busy with the replies."""
    os.sched_setaffinity(0, cpus[-1:])
    for thread in map(int, os.listdir(f"/proc/{relay.pid}/task")):
        try:
            os.sched_setaffinity(thread, cpus[-1:] if thread == relay.pid else cpus[:-1] or cpus)
        except ProcessLookupError:
            pass  # A helper thread has just ended.


def gather_clues(adviser):
    times = [time.perf_counter()]
    while times[-1] < times[0] + 0.03:
        tell(adviser, "x")
        assert adviser.readline() == b"ERROR bad-command\n"
        times.append(time.perf_counter())
    longest, began = max((end - start, start - times[0]) for start, end in zip(times, times[1:]))
    return {"her longest wait": longest, "when that wait began": began, "how many replies came": len(times)}


def hold_call(relay, adviser, employee, is_narrow):
    """Returns the adviser's clues, and whether the caller's answer was the short one."""
    with sign_in("CALL", f"e{employee}", is_narrow) as caller:
        tell(adviser, "NEXT")
        wait_for(adviser, "CONNECTED")
        tell(adviser, "CHECK grade 2")
        tell(caller, f"APPROVE grade {wait_for(caller, 'PREVIEW').split()[-1]}")
        wait_for(adviser, "FACT grade 2 or more")

        quieten(relay)
        tell(adviser, "ASK office")
        wait_for(adviser, "OK")
        clues = gather_clues(adviser)

        is_short = wait_for(caller, "PREVIEW").startswith("PREVIEW 45000 ")
        assert is_short == (employee < HQ_SIZE)
        tell(adviser, "HANGUP")
        wait_for(adviser, "ENDED")
        return clues, is_short


def hold_calls(count, promise, hq, is_narrow):
    write_files(["office", "grade:number"], [[f"e{n}", office(n, hq), n % 2 + 1] for n in range(SIZE)])
    os.sched_setaffinity(0, cpus)
    with running_relay(promise, PLAINTEXT="1") as relay:
        adviser = sign_in("ADVISE", "pat")
        places = rng.sample([range(1, HQ_SIZE, 2), range(HQ_SIZE + 1, SIZE, 2)] * (count // 2), count)
        return [hold_call(relay, adviser, rng.choice(place), is_narrow) for place in places]


def count_right(calls, clue, threshold, is_short_under):
    return sum(((clues[clue] <= threshold) == is_short_under) == is_short for clues, is_short in calls)


def find_leaks(count, promise, hq="HQ", is_narrow=False):
    """For each clue, she takes the best threshold from a third of the calls, and tries it on the rest."""
    calls = hold_calls(count, promise, hq, is_narrow)
    known, rest = calls[: count // 3], calls[count // 3 :]

    # By luck alone, she'd be right more often than this in about one try of a million.
    luck = len(rest) / 2 + 2.36 * math.sqrt(len(rest))
    for clue in calls[0][0]:
        rules = [(clues[clue], is_short_under) for clues, _ in known for is_short_under in (True, False)]
        right = count_right(rest, clue, *max(rules, key=lambda rule: count_right(known, clue, *rule)))
        if right > luck:
            yield f"{promise=} {hq=} {is_narrow=}: {clue} told her the answer in {right} of {len(rest)} calls"


# With the larger promise, an answer takes milliseconds to put into words, and is 217 KB to send.
leaks = [
    *find_leaks(300, promise=500),
    *find_leaks(90, promise=5000),
    *find_leaks(90, promise=5000, is_narrow=True),
    *find_leaks(90, promise=5000, hq=""),
]
assert not leaks, "\n".join(leaks)
