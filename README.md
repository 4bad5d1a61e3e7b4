# Call Park Recall

Replays an exchange's call log to show which orbit each parked call held, when it was picked up or
rang back, and why the lost ones were lost. For each call that rang back and was then abandoned, it
mails the parking extension's owner the caller's number and the times.

## Running it

Build it with `stet release -o out/call-park-recall`, and keep the files in out/ together.

A dry run prints the report and the notices, and sends nothing:

    out/call-park-recall example/events.csv --extensions example/extensions.csv \
      --orbits 701-720 --from pbx@example.com --dry-run

To send them, name your relay, and a file in which to record what has been mailed:

    out/call-park-recall example/events.csv --extensions example/extensions.csv \
      --orbits 701-720 --from pbx@example.com --relay localhost:25 --no-tls --sent sent.log

Without `--no-tls`, the relay has to offer TLS with a certificate that this machine trusts. The
command doesn't sign in.

Use the same `--sent` file every time. A later run, even on an export that overlaps, then mails only
what hasn't gone out, and a dry run shows only that. If the connection or the machine fails just as
the relay takes a notice, there's no telling whether it went. Runs report it as unconfirmed until you
add `--resend-unconfirmed`, which mails it again with the same Message-ID.

| Exit code | Meaning |
|-|-|
| 0 | The relay has accepted every notice, or this was a dry run |
| 1 | A notice wasn't sent, or is unconfirmed |
| 2 | An option or a file is wrong, and nothing was sent |
| 3 | The output or the `--sent` file couldn't be written |

## The files

Both are UTF-8 CSV with a header. Columns may come in any order, and others are ignored.

    extension,owner,email,timeout
    201,Ann Lee,ann@example.com,45

`timeout` is how many seconds a call parked by that extension should wait before it rings back.

    time,event,call,extension,caller
    2027-01-05T09:00:00+01:00,park,c1,201,555-0101
    2027-01-05T09:00:45+01:00,recall,c1,201,
    2027-01-05T09:01:00+01:00,hangup,c1,,

`time` is RFC 3339, with `Z` or an offset. `event` is `park`, `pickup`, `recall` or `hangup`, and
answering a recall is a `pickup`. `call` is the exchange's id for the call. A park needs the
`extension` that parked it, and has the `caller`'s number unless that was withheld.

## How sure it is

Proved, for every input:
- No call is given an orbit until the replay has found every earlier call in it to have left.
- Each park gets the lowest free orbit, and gets none only when all are busy.
- Each call that the replay found to have rung back and then hung up has exactly one notice, and no
  other call has one. Its mail is addressed to the parker's owner alone.
- The replay and the choice of notices use no clock, file or random number, so the same inputs give
  the same ones.
- A dry run uses no network and writes no file.
- A notice whose status is sent is never handed to the relay again, and an unconfirmed one only with
  `--resend-unconfirmed`. Saving that status and reading it back are only tested.

Only tested:
- Reading the files, and the wording of the report and the notices.
- That the replay finds each park, its ring and its end from the right events, so that a ringing call
  keeps its orbit. Generated logs are compared with a plain model.
- Sending: a notice goes out only after its recall is in the log and in the printed report, and goes
  out once or is reported, through simulated crashes, disk and relay failures, and runs at the same
  time. TLS is tested only in simulation.

Checked at run time: that the events reach the replay in time order, and that each parker is a known
extension.
