"""What the Python scripts share: the relay's files, its start, and a client's side of the protocol.

This has no #! line, so it isn't run as a script itself.
"""
import contextlib
import os
import pathlib
import socket
import subprocess

ADDRESS = ("127.0.0.1", int(os.environ["PORT"]))


def token(name):
    return f"secret-token-of-{name}"


def write_files(headings, rows):
    """Each row is an id and then its cells. Everyone has a token, and Pat is the adviser."""
    lines = (",".join(map(str, row)) + "\n" for row in [["id", *headings], *rows])
    pathlib.Path("staff.csv").write_text("".join(lines))
    for path, names in [("callers", [row[0] for row in rows]), ("advisers", ["pat"])]:
        pathlib.Path(path).write_text("".join(f"{name} 0 {token(name)}\n" for name in names))


def relay_command(promise):
    return [
        os.environ["PROGRAM"],
        f"--listen={ADDRESS[0]}:{ADDRESS[1]}",
        f"--promise={promise}",
        "--staff=staff.csv",
        "--caller-tokens=callers",
        "--adviser-tokens=advisers",
    ]


@contextlib.contextmanager
def running_relay(promise, **environment):
    """Gives the process once it's listening. The rest of its output and its log are in `stdout`."""
    with subprocess.Popen(
        relay_command(promise),
        env={**os.environ, **environment},
        stdout=subprocess.PIPE,
        stderr=subprocess.STDOUT,
        text=True,
    ) as relay:
        try:
            log = ""
            while not (line := relay.stdout.readline()).startswith("listening"):
                assert line, f"the relay didn't start: {log}"
                log += line
            yield relay
        finally:
            relay.kill()
            print(relay.stdout.read(), end="")  # This shows a panic, if that's why a script failed.


def connect(is_narrow=False):
    """A narrow connection has a real network's packets, and a long preview doesn't fit in it."""
    peer = socket.socket()
    peer.settimeout(60)
    peer.setsockopt(socket.IPPROTO_TCP, socket.TCP_NODELAY, 1)
    if is_narrow:
        peer.setsockopt(socket.IPPROTO_TCP, socket.TCP_MAXSEG, 1400)
        peer.setsockopt(socket.SOL_SOCKET, socket.SO_RCVBUF, 16_000)
    peer.connect(ADDRESS)
    return peer


def tell(client, line):
    client.write(line.encode() + b"\n")
    client.flush()


def wait_for(client, word):
    """Skips to the next line that begins with this word, and returns it."""
    while not (line := client.readline().decode()).startswith(word):
        assert line and not line.startswith("ERROR"), line
    return line


def sign_in(word, name, is_narrow=False):
    """The word is CALL or ADVISE."""
    client = connect(is_narrow).makefile("rwb")
    tell(client, f"{word} {token(name)}")
    wait_for(client, "TOPICS")
    return client
