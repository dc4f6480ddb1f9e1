#!/usr/bin/env python3
"""Holds calls over TLS with the built relay, and checks that the log and the wire don't mark her."""
import os
import pathlib
import re
import socket
import ssl
import subprocess

port = int(os.environ["PORT"])
pathlib.Path("staff.csv").write_text("id,office\nannika,North/York\nbeatrix,North/Leeds\n")
pathlib.Path("callers").write_text("annika 0 secret-token-of-annika\nbeatrix 0 secret-token-of-beatrix\n")
pathlib.Path("advisers").write_text("pat 0 secret-token-of-pat\n")
subprocess.run(
    "openssl req -x509 -newkey ec -pkeyopt ec_paramgen_curve:P-256 -nodes -keyout key.pem"
    " -out cert.pem -subj /CN=localhost -addext subjectAltName=DNS:localhost".split(),
    check=True,
    capture_output=True,
)
command = [
    os.environ["PROGRAM"],
    f"--listen=127.0.0.1:{port}",
    "--promise=2",
    "--staff=staff.csv",
    "--caller-tokens=callers",
    "--adviser-tokens=advisers",
]


def connect():
    return socket.create_connection(("127.0.0.1", port), timeout=20)


def connect_securely():
    context = ssl.create_default_context(cafile="cert.pem")
    return context.wrap_socket(connect(), server_hostname="localhost").makefile("rw")


def exchange(client, line, *replies):
    if line:
        print(line, file=client, flush=True)
    for reply in replies:
        heard = client.readline()
        assert heard == reply + "\n", (heard, reply)


def overhear(context, name, session=None):
    """Makes a short call. Returns its TLS session, and each run of 24 bytes that crossed the wire."""
    incoming, outgoing = ssl.MemoryBIO(), ssl.MemoryBIO()
    client = context.wrap_bio(incoming, outgoing, server_hostname="localhost", session=session)
    wire = bytearray()

    def carry(step):
        while True:
            try:
                return step()
            except ssl.SSLWantReadError:
                sent = outgoing.read()
                peer.sendall(sent)
                received = peer.recv(65536)
                assert received, "the relay hung up"
                incoming.write(received)
                wire.extend(sent + received)

    with connect() as peer:
        carry(client.do_handshake)
        client.write(f"CALL secret-token-of-{name}\nHANGUP\n".encode())
        heard = b""
        while not heard.endswith(b"ENDED\n"):
            heard += carry(client.read)
    return client.session, {bytes(wire[at : at + 24]) for at in range(len(wire) - 23)}


def runs_in_both_calls(context, name):
    """Her client offers to resume the first call's session in the second, as many do unasked."""
    session, first = overhear(context, name)
    return first & overhear(context, name, session)[1]


def can_link_calls(newest_version):
    """Whether both of one caller's calls show something that her colleague's calls don't."""
    context = ssl.create_default_context(cafile="cert.pem")
    context.maximum_version = newest_version
    hers = runs_in_both_calls(context, "annika") - runs_in_both_calls(context, "beatrix")

    # A few runs can match by chance, where a fixed field is next to a random byte.
    return len(hers) >= 8


# It never falls back to plain text unless it's told to.
assert subprocess.run(command, capture_output=True, timeout=20).returncode == 2

settings = {**os.environ, "TLS_CERT": "cert.pem", "TLS_KEY": "key.pem"}
relay = subprocess.Popen(
    command, env=settings, stdout=subprocess.PIPE, stderr=subprocess.STDOUT, text=True
)
try:
    while not relay.stdout.readline().startswith("listening"):
        assert relay.poll() is None, "the relay didn't start"

    plain = connect()
    plain.sendall(b"CALL secret-token-of-annika\n")
    try:
        assert b"WELCOME" not in plain.recv(100)
    except ConnectionResetError:
        pass

    exchange(connect_securely(), "CALL annika", "ERROR bad-token")
    ann, pat = connect_securely(), connect_securely()
    exchange(ann, "CALL secret-token-of-annika", "WELCOME 2", "TOPICS office", "WAITING")
    exchange(pat, "ADVISE secret-token-of-pat", "WELCOME 2", "TOPICS office")
    exchange(pat, "NEXT", "OK", "CONNECTED")
    exchange(pat, "ASK office", "OK")
    exchange(ann, None, "CONNECTED pat")
    code = re.fullmatch(r'PREVIEW 2 office "North" code ([0-9]{6})\n', ann.readline())[1]
    exchange(ann, f"APPROVE office {code}", "OK")
    ann.close()
    exchange(pat, None, 'FACT office "North"', "ENDED")

    assert not can_link_calls(ssl.TLSVersion.TLSv1_3), "two calls can be linked"
    try:
        is_linked = can_link_calls(ssl.TLSVersion.TLSv1_2)
        raise AssertionError(f"TLS 1.2 was accepted (calls linked: {is_linked})")
    except ssl.SSLError as refusal:
        assert refusal.reason == "TLSV1_ALERT_PROTOCOL_VERSION", refusal

    relay.terminate()
    log = relay.stdout.read()
    assert relay.wait(timeout=20) == 0
    for private in ["annika", "North", "127.0.0.1", code]:
        assert private not in log, log
finally:
    relay.kill()
