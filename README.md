# Call Park Recall

This command tells a telephone exchange's administrator why parked calls were lost. It replays an export
of the exchange's call log, and reports which orbit each parked call held and what became of it. If a
call rang back and its caller hung up unanswered, it mails a notice to the owner of the extension that
parked it.

## Try it

Build it with `stet release -o out/call-park-recall`, and keep the files in out/ together. A dry run
prints the report and the notices, and sends nothing:

    out/call-park-recall example/events.csv --extensions example/extensions.csv \
      --orbits 701-720 --from pbx@example.com --dry-run

It prints this:

    Call c1 from 555-0101
      2027-01-05T09:00:00+01:00  parked by 201 in orbit 701, recall timeout 45s
      2027-01-05T09:00:45+01:00  rang back after 45s
      2027-01-05T09:01:00+01:00  hung up after 1m0s
      => lost: rang back, and nobody answered

    Call c2 from 555-0102
      2027-01-05T09:00:10+01:00  parked by 202 in orbit 702, recall timeout 1m0s
      2027-01-05T09:00:20+01:00  picked up by 201 after 10s
      => picked up

    Call c3 from 555-0103
      2027-01-05T09:00:50+01:00  parked by 202 in orbit 702, recall timeout 1m0s
      2027-01-05T09:01:15+01:00  hung up after 25s
      => lost: hung up before the recall was due

    3 parked calls
      1 picked up
      1 lost: rang back, and nobody answered
      1 lost: hung up before the recall was due

    From: Call park <pbx@example.com>
    To: Ann Lee <ann@example.com>
    Subject: Missed parked call from 555-0101

    A call parked from extension 201 rang back, and the caller
    hung up before anyone answered.

    Caller:     555-0101
    Parked:     2027-01-05T09:00:00+01:00 in orbit 701
    Rang back:  2027-01-05T09:00:45+01:00
    Hung up:    2027-01-05T09:01:00+01:00 after waiting 1m0s
    Call id:    c1

    Dry run: 1 of 1 notice would be sent.

## Send the notices

To send them, name your own relay, and a file in which to record what has been mailed:

    out/call-park-recall example/events.csv --extensions example/extensions.csv \
      --orbits 701-720 --from pbx@example.com --relay localhost:25 --no-tls --sent sent.log

Without `--no-tls`, the relay has to offer TLS with a certificate that this machine trusts. The command
doesn't sign in, so the relay has to accept its mail without a login.

**Use the same `--sent` file every time.** A later run then mails only what hasn't gone out, even if the
exports overlap or you change the orbits or an address, and a dry run shows only that.

If the relay refuses a notice, the others are still tried. The next run tries that one again, if it has
`--carry` or its log has the whole call. A relay that can't be used stops the run.

If the connection or the machine fails just as the relay takes a notice, there's no telling whether it
went. Real runs report it as unconfirmed until you add `--resend-unconfirmed`, which mails it again with
the same Message-ID.

| Exit code | Meaning |
|-|-|
| 0 | The relay has accepted every notice, or this was a dry run |
| 1 | A notice wasn't sent, or is unconfirmed |
| 2 | An option or a file is wrong, and nothing was sent |
| 3 | The output, the `--sent` file or the `--carry` file couldn't be written |

## The two input files

Both are UTF-8 CSV with a header. Columns may come in any order, and others are ignored.

    extension,owner,email,timeout
    201,Ann Lee,ann@example.com,45

`timeout` is how many seconds a call parked by that extension should wait before it rings back.

    time,event,call,extension,caller
    2027-01-05T09:00:00+01:00,park,c1,201,555-0101
    2027-01-05T09:00:45+01:00,recall,c1,201,
    2027-01-05T09:01:00+01:00,hangup,c1,,

`time` is RFC 3339, with `Z` or an offset. `event` is `park`, `pickup`, `recall` or `hangup`, and
answering a recall is a `pickup`. `call` is the exchange's id for the call. A park needs the `extension`
that parked it, and has the `caller`'s number unless that was withheld.

Rows are replayed in time order, and those with the same time from the top down. If the exchange exports
its newest row first, add `--newest-first`, since the command never guesses. The rows are then read from
the bottom up, though messages still give the file's own line numbers.

Without `--carry`, a call gets its notice only from a log that has its park, its recall and its hangup,
so start each export a little before the last one ended. You may join exports into one log, even if they
overlap. Keep one header, and put the oldest on top, or the newest with `--newest-first`.

## Run it on each export

To follow calls from one export into the next, give the exports in order, each with the same `--sent`
file and the same `--carry` file. They may overlap, and each may run either way. These two call for no
notice, so they run without a relay:

    for export in example/export-1.csv example/export-2.csv; do
      out/call-park-recall $export --extensions example/extensions.csv \
        --orbits 701-720 --from pbx@example.com --relay localhost:25 --no-tls \
        --sent sent.log --carry carry.dat
    done

The first export leaves call c4 ringing, and the second run prints this:

    Continuing from 2027-01-05T10:01:00+01:00, with 0 earlier rows left out.

    Call c4 from 555-0104 (carried over)
      2027-01-05T10:00:00+01:00  parked by 202 in orbit 701, recall timeout 1m0s
      2027-01-05T10:01:00+01:00  rang back after 1m0s
      2027-01-05T10:01:10+01:00  picked up by 201 after 1m10s
      => picked up

    1 parked call
      1 picked up

    0 of 0 notices sent.

Remove sent.log and carry.dat before you start on your own exports. From then on:
- After exit code 0 or 1, go on to the next export. Unsent notices are carried, and each later run tries
  them first, in their old order.
- After exit code 2 or 3, or if the run was killed, mend the cause and **give the same export again**.

The first run makes the carry file. It holds the latest time that has been replayed, the calls that are
still waiting, the unsent notices, and the numbers that were lost in the last hour. Removing it forgets
all of that. Real runs that share it take turns. A dry run only reads it, and needs `--sent` too. Owners
and timeouts always come from this run's extensions file.

## When a caller is lost a second time

If a notice's caller had a parked call that was lost in the hour before this park, the notice ends with
one more line. Ring that caller back first.

    Also lost:  2027-01-05T09:00:20Z, parked by 202

The line gives that call's hangup, and the extension that parked it. Any call that the report shows as
`lost:` counts, whatever its id, whoever parked it, and whether or not it had a notice. Exactly one hour
counts, and a hangup at the very time of the park doesn't. If several calls fit, the line has the last
hangup to be replayed, whatever was picked up in between.

Numbers are matched as text, so 5550101 isn't 555-0101. A caller with no digit from 0 to 9, such as
`anonymous`, matches nothing, but a stand-in such as 0000000000 counts as a number.

With `--carry`, the lost call may be in an earlier export, and a carried call or notice keeps its line.
Without it, the lost call's park and hangup have to be in the same log, so overlap exports by well over
an hour.

## Limits

### In the log
- A log whose last row has no line ending is refused as `cut short`. If it's whole, add the ending. A
  header alone, and the extensions file, need none. **A cut at the end of a row isn't noticed,** so give
  only finished exports.
- A log is refused if it runs against the direction that you asked for, and two of its rows have the
  same time. That means that its time falls at least once, and never rises. **A wrong order isn't
  noticed in a log that's mixed, as joined ones usually are, or all at one time.** It can then lose a
  notice or make a false one.
- Within one log, a call whose hangup is missing holds its orbit. If its call id is reused, that can
  make a false notice.
- An overlap can be missed among five or more rows of one call at one time, as in park, and then recall,
  park, recall, hangup twice. The repeats then count as real, which can make a false notice.
- A quoted cell may span lines, and hides any rows in it.

### In sending
- **A `--sent` file that's misnamed or cut short mails people again.**
- A 530, which asks for a login, refuses just one notice if it answers the recipient, as a 550 does. At
  any other step it stops the run.
- A relay that stalls after its hello costs 20 seconds for each notice.

### With `--carry`
The orbits and notices are those of one joined log, within these limits:
- **A row that arrives late is left out,** since any row before the latest time that has been replayed
  is taken to be overlap. An export that has only such rows is refused as older.
- **A gap between exports isn't noticed,** so start each one no later than the last one ended. If you
  skipped an export, run it without `--carry` and with the same `--sent`. That makes up the calls that
  are wholly in it.
- An export is refused as `too far ahead` if a new row is more than 90 days after the one replayed just
  before it. After a real gap that long, start a new carry file. First send the old one's unsent
  notices, by giving it a log that's only a header.
- **A jump of 90 days or less, or a wrong date on the very first row, isn't noticed.** Later exports'
  rows before that date are then left out.
- **A carried call is given up** if it has no new row, and its last ring, or its park if it hasn't rung,
  was more than four hours before the first new row. Its orbit is free, and it gets no notice and
  doesn't count as lost, even if a later export has its hangup.
- A notice that's refused for good is carried until its extension has a working address. An unconfirmed
  one is carried until it's resent.
- A run is refused if the carry file is damaged, a carried call's or notice's parker isn't in the
  extensions file, or a carried call's orbit is outside `--orbits`.
- Nothing that has been replayed is undone. This only shows if one call has the same row twice at one
  time, and an export ends at that time or two overlap there. Calls may then get other orbits, and that
  call's notices may come in another order or differ about a repeat. An `Also lost:` line may name a
  repeat too.
- A carry file from an earlier release still opens, but that release may refuse one that this one has
  saved. If the file has only a call's first ring, the four hours count from that until it rings again.
  If it's from before `Also lost:`, what it holds gets no such line, and its lost calls aren't named.
  A line that it holds for a caller with no digit is left out.

## What is proved, and what is only tested

These are proved for one run on any log, once its files have been read:
- A log whose rows can be read is refused for its order just if it runs backwards and has a tie.
- The rows are replayed in time order. None is made up, and only repeats are dropped.
- Each park gets the lowest free orbit, and gets none only when all are busy. A ringing call keeps its
  orbit, and two calls are never in one.
- The same inputs give the same report and notices.
- Each park that rang back and was abandoned has exactly one notice, with its caller and times, and no
  other has one. Nothing else is mailed, and each mail goes to the parker's owner alone.
- No other call can change the id by which the `--sent` file knows a notice.
- The call that's chosen for `Also lost:` is that number's last to be lost in the hour before the park.
- Each notice that's due is offered to the relay once, unless a relay that can't be used or a failed
  write stops the run. One that the `--sent` file shows as sent is never offered, and an unconfirmed one
  only on request.
- A notice is recorded as unconfirmed before its mail is completed, and as sent only when the relay has
  accepted it. If the relay certainly didn't take it, it goes back to what it was, unless that write
  fails.
- After a real run, exit code 0 means that the relay has accepted every notice, now or earlier. With
  exit code 2, nothing was offered and the carry didn't move on. A dry run uses no network and writes no
  file.

With `--carry`, those cover the new rows and the calls that are still carried, but for what the list
below says about cuts. It's also proved which exports the replay refuses and which calls it gives up,
and that the others keep their orbits. Carried notices that are still unsent come first. The carry moves
on only after the report and the sending, and then has each waiting call and each unsent notice.

These are only tested:
- The command line and the files are read correctly, rows with the same time keep their order, a log
  that's cut short is refused, and `--newest-first` gives what the opposite order does.
- The report, the messages and the mails show correctly what was worked out.
- Different parks get different ids, and a park keeps its id from one export to the next.
- Across runs, a notice goes out once or is reported, through crashes, failing disks and relays, and
  runs at the same time. So **it isn't proved that two runs never mail the same notice.** TLS is tested
  only in simulation.
- A refused address holds up nobody else's notice, which rests on the mail library's wording.
- Exports that are cut anywhere give the joined log's orbits and notices with `--carry`. That includes
  which rows at the time of a cut are new, which notices are repeats, that no park gets two, their order
  and ids, and an `Also lost:` call from an earlier export.
- The carry file is saved, locked and read back correctly, doesn't grow, isn't made by a refused run,
  and loses nothing in a crash. Older files open, and damaged ones are refused.

The proofs trust the mail library to report the relay's answer truly, and the disk to keep what's
synced. A mail that the relay accepts may still not be delivered. They don't rule out a panic or running
out of memory, and a few rules, such as that carried calls share no orbit, are checked as it runs.
