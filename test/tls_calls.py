#!/usr/bin/env python3
"""Holds calls over TLS with the built relay, and checks that the log and the wire don't mark her."""
import re
import ssl
import subprocess

from relay import connect, relay_command, running_relay, tell, token, write_files

write_files(["office"], [["annika", "North/York"], ["beatrix", "North/Leeds"]])
subprocess.run(
    "openssl req -x509 -newkey ec -pkeyopt ec_paramgen_curve:P-256 -nodes -keyout key.pem"
    " -out cert.pem -subj /CN=localhost -addext subjectAltName=DNS:localhost".split(),
    check=True,
    capture_output=True,
)


def connect_securely():
    context = ssl.create_default_context(cafile="cert.pem")
    return context.wrap_socket(connect(), server_hostname="localhost").makefile("rwb")


def exchange(client, line, *replies):
    if line:
        tell(client, line)
    for reply in replies:
        heard = client.readline().decode()
        assert heard == reply + "\n", (heard, reply)


def overhear(context, name, session=None):
    """Makes a short call. Returns its TLS session, and each run of 24 bytes that crossed the wire."""
    incoming, outgoing = ssl.MemoryBIO(), ssl.MemoryBIO()
    client = context.wrap_bio(incoming, outgoing, server_hostname="localhost", session=session)
    wire = bytearray()

    def carry(step):
        while True:
            try:
                return step()
            except ssl.SSLWantReadError:
                sent = outgoing.read()
                peer.sendall(sent)
                received = peer.recv(65536)
                assert received, "the relay hung up"
                incoming.write(received)
                wire.extend(sent + received)

    with connect() as peer:
        carry(client.do_handshake)
        client.write(f"CALL {token(name)}\nHANGUP\n".encode())
        heard = b""
        while not heard.endswith(b"ENDED\n"):
            heard += carry(client.read)
    return client.session, {bytes(wire[at : at + 24]) for at in range(len(wire) - 23)}


def runs_in_both_calls(context, name):
    """Her client offers to resume the first call's session in the second, as many do unasked."""
    session, first = overhear(context, name)
    return first & overhear(context, name, session)[1]


def can_link_calls(newest_version):
    """Whether both of one caller's calls show something that her colleague's calls don't."""
    context = ssl.create_default_context(cafile="cert.pem")
    context.maximum_version = newest_version
    hers = runs_in_both_calls(context, "annika") - runs_in_both_calls(context, "beatrix")

    # A few runs can match by chance, where a fixed field is next to a random byte.
    return len(hers) >= 8


# It never falls back to plain text unless it's told to.
assert subprocess.run(relay_command(promise=2), capture_output=True, timeout=20).returncode == 2

with running_relay(promise=2, TLS_CERT="cert.pem", TLS_KEY="key.pem") as relay:
    plain = connect()
    plain.sendall(f"CALL {token('annika')}\n".encode())
    try:
        assert b"WELCOME" not in plain.recv(100)
    except ConnectionResetError:
        pass

    exchange(connect_securely(), "CALL annika", "ERROR bad-token")
    ann, pat = connect_securely(), connect_securely()
    exchange(ann, f"CALL {token('annika')}", "WELCOME 2", "TOPICS office", "WAITING")
    exchange(pat, f"ADVISE {token('pat')}", "WELCOME 2", "TOPICS office")
    exchange(pat, "NEXT", "OK", "CONNECTED")
    exchange(pat, "ASK office", "OK")
    exchange(ann, None, "CONNECTED pat")
    code = re.fullmatch(r'PREVIEW 2 office "North" code ([0-9]{6})\n', ann.readline().decode())[1]
    exchange(ann, f"APPROVE office {code}", "OK")
    ann.close()
    exchange(pat, None, 'FACT office "North"', "ENDED")

    assert not can_link_calls(ssl.TLSVersion.TLSv1_3), "two calls can be linked"
    try:
        is_linked = can_link_calls(ssl.TLSVersion.TLSv1_2)
        raise AssertionError(f"TLS 1.2 was accepted (calls linked: {is_linked})")
    except ssl.SSLError as refusal:
        assert refusal.reason == "TLSV1_ALERT_PROTOCOL_VERSION", refusal

    relay.terminate()
    log = relay.stdout.read()
    assert relay.wait(timeout=20) == 0
    for private in ["annika", "North", "127.0.0.1", code]:
        assert private not in log, log
