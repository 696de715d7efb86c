#!/usr/bin/env python3
"""Runs the built program, $PROGRAM, against an SMTP relay on the loopback address."""
import base64
import email
import email.policy
import fcntl
import json
import os
import socket
import ssl
import subprocess
import threading
import time
from typing import NamedTuple


def start(*arguments, **environment):
    return subprocess.Popen(
        [os.environ["PROGRAM"], *arguments], env={**os.environ, **environment},
        stdout=subprocess.PIPE, stderr=subprocess.PIPE, text=True)


def finish(process):
    """Waits for the program, and returns its exit code, its output and its errors."""
    output, errors = process.communicate()
    return process.returncode, output, errors


def run(*arguments):
    return finish(start(*arguments))


class Trouble(NamedTuple):
    words: bytes
    hangs_up: bool


UNKNOWN_ADDRESS = Trouble(b"550 who\r\n", hangs_up=False)


class Relay:
    """Takes one connection at a time. `on_mail` is called before it confirms a mail, and may
    return another reply. `troubles` maps a command and an address to the Trouble that takes the
    place of its usual reply."""

    def __init__(self, tls="off", context=None, audience=("--to", "announce@example.com")):
        self.tls, self.context, self.audience = tls, context, audience
        self.mails, self.logins, self.on_mail = [], [], lambda: None
        self.recipients, self.troubles, self.pipelines = [], {}, False
        self.listener = socket.create_server(("127.0.0.1", 0))
        threading.Thread(target=self.serve, daemon=True).start()

    def serve(self):
        while True:
            with self.listener.accept()[0] as connection:
                connection.settimeout(30)
                try:
                    self.greet(connection)
                except OSError:
                    pass  # The program was killed, or refused the certificate.

    def greet(self, connection):
        if self.tls == "implicit":
            connection = self.context.wrap_socket(connection, server_side=True)
        connection.sendall(b"220 ready\r\n")
        self.converse(connection)

    def converse(self, connection):
        lines = connection.makefile("rb")
        recipient = None
        for line in lines:
            reply = b"250 ok"
            if line.startswith(b"RCPT"):
                recipient = line.decode().strip().removeprefix("RCPT TO:<").removesuffix(">")
            if trouble := self.troubles.get((line[:4], recipient)):
                connection.sendall(trouble.words)
                if trouble.hangs_up:
                    return
                recipient = None
                continue
            if line.startswith(b"EHLO"):
                offer = b"AUTH PLAIN" if isinstance(connection, ssl.SSLSocket) else b"STARTTLS"
                reply = b"250-hello\r\n" + b"250-PIPELINING\r\n" * self.pipelines + b"250 " + offer
            elif line.startswith(b"STARTTLS"):
                connection.sendall(b"220 go on\r\n")
                return self.converse(self.context.wrap_socket(connection, server_side=True))
            elif line.startswith(b"AUTH PLAIN"):
                login = base64.b64decode(line.split()[2])
                self.logins.append(login)
                reply = b"235 ok" if login == b"\0ops\0right" else b"535 not " + login[5:]
            elif line.startswith(b"DATA") and recipient is None:
                reply = b"554 no valid recipients"
            elif line.startswith(b"DATA"):
                self.recipients.append(recipient)
                connection.sendall(b"354 go on\r\n")
                body = iter(lambda: next(lines), b".\r\n")
                self.mails.append(b"".join(part.removeprefix(b".") for part in body))
                reply = self.on_mail() or reply
            elif line.startswith(b"QUIT"):
                return
            connection.sendall(reply + b"\r\n")

    def start_send(self, outbox, *options, **environment):
        return start("send", "windows.json", "--outbox", outbox, "--tls", self.tls,
                     "--relay", f"127.0.0.1:{self.listener.getsockname()[1]}",
                     "--from", "ops@example.com", *self.audience, *options, **environment)

    def send(self, *arguments, **environment):
        code, _, errors = finish(self.start_send(*arguments, **environment))
        return code, errors

    def parsed(self):
        return [email.message_from_bytes(mail, policy=email.policy.default) for mail in self.mails]

    def ids(self):
        return [mail["Message-ID"].strip() for mail in self.parsed()]


def init(outbox):
    code, _, errors = run("init", "--outbox", outbox)
    assert code == 0, errors


def publish(revisions, **fields):
    entries = [{"window": window, "revision": number, "title": "Upgrade", "services": ["api"],
                "start": "2027-03-06T22:00:00Z", "end": "2027-03-07T02:00:00Z", **fields}
               for window, number in revisions]
    with open("windows.json", "w") as file:
        json.dump(entries, file)


def identity(window, number):
    return f"<{number}.{window.encode().hex()}@window-notices.invalid>"


def test_kill_before_the_relay_confirms():
    init("killed")
    publish([("db", 1), ("db", 2), ("db", 3)])
    relay, has_started = Relay(), threading.Event()

    def kill_at_second_mail():
        if len(relay.mails) == 2:
            has_started.wait()
            process.kill()
            process.wait()

    relay.on_mail = kill_at_second_mail
    process = relay.start_send("killed")
    has_started.set()
    assert process.wait() == -9
    assert relay.send("killed") == (0, "")
    assert relay.send("killed") == (0, "")
    assert relay.ids() == [identity("db", number) for number in (1, 2, 2, 3)], relay.ids()
    assert relay.mails[1] == relay.mails[2]


def test_a_refusal_holds_up_only_its_window():
    init("refused")
    publish([("db", 1), ("db", 2), ("dns", 1)])
    relay = Relay()
    relay.on_mail = lambda: b"554 spam" if len(relay.mails) == 1 else None
    assert relay.send("refused") == (
        1, "window-notices: db revision 1 wasn't accepted, and stays queued:"
           " the relay answered 554 spam\n")
    assert relay.send("refused") == (0, "")
    sent = [("db", 1), ("dns", 1), ("db", 1), ("db", 2)]
    assert relay.ids() == [identity(*revision) for revision in sent], relay.ids()


def relay_for(addresses):
    with open("subscribers.json", "w") as file:
        json.dump([{"address": address} for address in addresses], file)
    return Relay(audience=("--subscribers", "subscribers.json"))


def test_a_refused_address_holds_up_only_itself():
    init("unknown")
    publish([("db", 1), ("db", 2)])
    ann, bob = "Ann@example.com", "bob@example.com"
    relay = relay_for([ann, bob])
    relay.troubles = {(b"RCPT", ann): UNKNOWN_ADDRESS}
    for pipelines in (False, True):
        relay.pipelines = pipelines
        assert relay.send("unknown") == (
            1, "window-notices: db revision 1 for ann@example.com wasn't accepted,"
               " and stays queued: the relay answered 550 who\n")
    relay.troubles = {}
    assert relay.send("unknown") == (0, "")
    assert relay.recipients == [mail["To"] for mail in relay.parsed()] == [bob, bob, ann, ann]
    assert relay.ids() == [identity("db", number) for number in (1, 2, 1, 2)], relay.ids()


def test_other_trouble_with_an_address_holds_up_only_itself():
    publish([("db", 1), ("db", 2), ("dns", 1)])
    ann, bob = "ann@example.com", "bob@example.com"
    troubles = [(b"DATA", b"554 no\r\n", "the relay answered 554 no"),
                (b"RCPT", b"421 bye\r\n", "the relay answered 421 bye"),
                (b"RCPT", b"", "the relay closed the connection")]
    for index, (command, words, reason) in enumerate(troubles):
        for pipelines in (False, True):
            outbox = f"trouble-{index}-{pipelines}"
            init(outbox)
            relay = relay_for([ann, bob])
            relay.pipelines = pipelines
            relay.troubles = {(command, ann): Trouble(words, hangs_up=True)}
            code, errors = relay.send(outbox)
            assert relay.recipients == [bob] * 3, errors
            assert code == 1 and errors.splitlines() == [
                f"window-notices: {window} revision 1 for {ann} wasn't accepted,"
                f" and stays queued: {reason}" for window in ("db", "dns")], errors
            relay.troubles = {}
            assert relay.send(outbox) == (0, "")
            assert relay.recipients == [bob] * 3 + [ann] * 3
            assert relay.ids() == [identity("db", 1), identity("db", 2), identity("dns", 1)] * 2


def test_tls_and_login():
    subprocess.run(
        "openssl req -x509 -newkey rsa:2048 -nodes -days 2 -subj /CN=relay -keyout key.pem"
        " -out cert.pem -addext subjectAltName=IP:127.0.0.1 -addext basicConstraints=CA:FALSE",
        shell=True, check=True, capture_output=True)
    context = ssl.SSLContext(ssl.PROTOCOL_TLS_SERVER)
    context.load_cert_chain("cert.pem", "key.pem")
    publish([("db", 1)])
    for tls in ("starttls", "implicit"):
        init(tls)
        relay, login = Relay(tls, context), (tls, "--user", "ops")
        code, errors = relay.send(*login, SMTP_PASSWORD="right")
        assert code == 1 and "TLS failed" in errors and not relay.logins, errors
        code, errors = relay.send(*login, SMTP_PASSWORD="wrong", SSL_CERT_FILE="cert.pem")
        assert code == 1 and "535" in errors and "wrong" not in errors, errors
        assert relay.send(*login, SMTP_PASSWORD="right", SSL_CERT_FILE="cert.pem") == (0, "")
        assert relay.ids() == [identity("db", 1)]


def test_another_reader_gets_the_same_text():
    init("text")
    window, title, note = "é" * 50, "Mise à jour =?x?= " * 20 + "!", "Ünïcode\n.\n" * 100_000
    publish([(window, 2**63 - 1)], title=title, note=note)
    relay = Relay()
    assert relay.send("text") == (0, "")
    [mail] = relay.parsed()
    assert relay.ids() == [identity(window, 2**63 - 1)]
    assert mail["Subject"] == f"Maintenance: {title} (revision {2**63 - 1})"
    assert note in mail.get_content().replace("\r\n", "\n")


def test_a_large_file():
    init("large")
    revisions = [("long", number) for number in range(300)]
    revisions += [(f"window-{index}", number) for index in range(300) for number in (1, 2)]
    publish(revisions[::-1])
    relay = Relay()
    assert relay.send("large") == (0, "")
    assert relay.send("large") == (0, "")
    ids = relay.ids()
    assert sorted(ids) == sorted(identity(*revision) for revision in revisions)
    assert ids[:300] == [identity(*revision) for revision in revisions[:300]]


def test_thousands_of_subscribers():
    init("thousands")
    publish([("db", 1), ("db", 2)])
    addresses = [f"User-{index:04}@example.com" for index in range(3000)]
    relay = relay_for(addresses[::-1])
    relay.troubles = {(b"RCPT", addresses.pop(1000)): UNKNOWN_ADDRESS}
    for _ in range(2):
        code, errors = relay.send("thousands")
        assert code == 1 and errors.count("\n") == 1, errors
    assert relay.recipients == addresses * 2
    assert relay.ids() == [identity("db", number) for number in (1, 2) for _ in addresses]


def test_every_spelling_of_an_outbox_waits_for_the_folders_lock():
    init("spelled/.")
    os.symlink("spelled", "link")
    publish([("db", 1)])
    relay, folder = Relay(), os.open("spelled", os.O_RDONLY)
    fcntl.flock(folder, fcntl.LOCK_EX)  # Earlier releases take this lock too.
    paths = ["spelled", "spelled/.", "./spelled/./.", "link", "link/.", f"{os.getcwd()}/spelled/."]
    runs = [relay.start_send(path) for path in paths]
    time.sleep(1)
    assert [process.poll() for process in runs] == [None] * len(runs) and not relay.mails
    os.close(folder)
    assert [process.wait() for process in runs] == [0] * len(runs)
    assert relay.ids() == [identity("db", 1)], relay.ids()


def test_thousands_of_copies_are_put_back():
    init("unskipped")
    addresses = [f"user-{index:05}@example.com" for index in range(20_000)]
    for number, listed in ((1, addresses[::-1]), (2, addresses[1::2])):
        publish([("db", number)])
        down = relay_for(listed)
        down.converse = lambda connection: None  # It hangs up after its greeting.
        assert down.send("unskipped")[0] == 1
    assert run("skip", "db", "1", "--outbox", "unskipped")[0] == 0

    code, put_back, refused = run("unskip", "db", "1", "--outbox", "unskipped")
    assert code == 1
    assert put_back.splitlines() == [
        f"unskipped db revision 1 for {address}" for address in addresses[::2]]
    assert [line.split()[5] for line in refused.splitlines()] == addresses[1::2]

    relay = relay_for(addresses[:2])
    assert relay.send("unskipped") == (0, "")
    assert relay.recipients == [addresses[0], *addresses[:2]]
    assert relay.ids() == [identity("db", number) for number in (1, 2, 2)], relay.ids()


for name, test in list(globals().items()):
    if name.startswith("test_"):
        print(name, flush=True)
        test()
