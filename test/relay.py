#!/usr/bin/env python3
"""Runs the built program, $PROGRAM, on a large log, against a small SMTP server on loopback."""
import datetime
import email
import email.policy
import os
import re
import socketserver
import subprocess
import threading

CALLS = 100_000
ABANDON_EVERY = 500
EXTENSIONS = 7
NUMBERS = 3_000  # Each number calls again after this many seconds.

mails = []
refuses = {"owner3@example.com"}


class Relay(socketserver.StreamRequestHandler):
    def reply(self, line):
        self.wfile.write(line.encode() + b"\r\n")

    def handle(self):
        self.reply("220 relay.test")
        for line in self.rfile:
            if line.startswith(b"RCPT"):
                recipient = line.decode().split("<")[1].split(">")[0]
            if line.startswith(b"DATA"):
                self.reply("354 go on")
                self.take_mail(recipient)
            elif line.startswith(b"QUIT"):
                return
            else:
                self.reply("250 ok")

    def take_mail(self, recipient):
        lines = []
        for line in self.rfile:
            if line != b".\r\n":
                lines.append(line)
            elif recipient in refuses:
                return self.reply("451 try later")
            else:
                mail = email.message_from_bytes(b"".join(lines), policy=email.policy.default)
                name, last_line = mail["to"].addresses[0].display_name, mail.get_content().splitlines()[-1]
                mails.append((recipient, name, mail["subject"], last_line))
                return self.reply("250 queued")


def write_inputs():
    """Writes the two files, and returns the mails that they call for."""
    with open("extensions.csv", "w", encoding="utf-8") as file:
        file.write("extension,owner,email,timeout\n")
        for n in range(EXTENSIONS):
            file.write(f'{n},"Müller, {n}",owner{n}@example.com,45\n')

    expected = []
    start = datetime.datetime(2027, 1, 5, tzinfo=datetime.timezone.utc)
    with open("events.csv", "w") as file:
        file.write("time,event,call,extension,caller\n")
        for call in range(CALLS):
            n = call % EXTENSIONS
            is_abandoned = call % ABANDON_EVERY == 0
            for second, event in [(0, "park"), (45, "recall"), (60, "hangup" if is_abandoned else "pickup")]:
                at = start + datetime.timedelta(seconds=call + second)
                file.write(f"{at.isoformat()},{event},c{call},{n},555-{call % NUMBERS}\n")
            if is_abandoned:
                subject = f"Missed parked call from 555-{call % NUMBERS}"
                last_line = f"Call id:    c{call}"
                if (earlier := call - NUMBERS) >= 0:
                    lost = start + datetime.timedelta(seconds=earlier + 60)
                    last_line = f"Also lost:  {lost:%Y-%m-%dT%H:%M:%SZ}, parked by {earlier % EXTENSIONS}"
                expected.append((f"owner{n}@example.com", f"Müller, {n}", subject, last_line))
    return expected


def run(port, exit_code, *flags, sent="sent"):
    result = subprocess.run(
        [os.environ["PROGRAM"], "events.csv", "--extensions", "extensions.csv", "--orbits", "701-799",
         "--from", "pbx@example.com", "--relay", f"127.0.0.1:{port}", "--sent", sent, *flags],
        capture_output=True, text=True, timeout=120)
    assert result.returncode == exit_code, (result.returncode, result.stderr)
    return result


def paragraphs(report):
    """Each call's lines in the report, by its id."""
    return dict(re.findall(r"^Call (\S+) .*\n((?:  .*\n)+)", report, re.MULTILINE))


expected = write_inputs()
with socketserver.ThreadingTCPServer(("127.0.0.1", 0), Relay) as server:
    threading.Thread(target=server.serve_forever, daemon=True).start()
    port = server.server_address[1]

    # This relay has no TLS, so it gets nothing without --no-tls.
    result = run(port, 1)
    assert "TLS" in result.stderr and mails == [], result.stderr

    # A call comes each second and stays for sixty, so sixty orbits are enough.
    assert "in orbit 760," in result.stdout and "in orbit 761," not in result.stdout

    # One owner's mail is refused after its last line, and goes out in the next run.
    run(port, 1, "--no-tls")
    assert mails == [mail for mail in expected if mail[0] not in refuses]
    refuses.clear()
    run(port, 0, "--no-tls")
    assert sorted(mails) == sorted(expected)

    # The same rows in the opposite order give the same report, and nobody is mailed again.
    report = run(port, 0, "--no-tls").stdout
    with open("events.csv") as file:
        header, *rows = file
    with open("events.csv", "w") as file:
        file.writelines([header, *reversed(rows)])
    assert run(port, 0, "--no-tls", "--newest-first").stdout == report
    assert sorted(mails) == sorted(expected)

    # Cut into exports that overlap, and given with --carry, they give the same calls and mails.
    rows.sort(key=lambda row: row.split(",")[0])
    mails.clear()
    calls, sizes = {}, []
    step = len(rows) // 7 + 1
    for start in range(0, len(rows), step):
        with open("events.csv", "w") as file:
            file.writelines([header, *rows[max(start - 100, 0):start + step]])
        calls.update(paragraphs(run(port, 0, "--no-tls", "--carry", "carry", sent="sent2").stdout))
        sizes.append(os.path.getsize("carry"))
    assert len(calls) == CALLS and calls == paragraphs(report)
    assert mails == expected
    assert max(sizes) < 20_000, sizes
    server.shutdown()
