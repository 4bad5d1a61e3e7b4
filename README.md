# Call Park Recall

Replays an exchange's call log to show which orbit each parked call held, when it was picked up or
rang back, and why the lost ones were lost. For each call that rang back and was then abandoned, it
mails the parking extension's owner the caller's number and the times.

## Running it

Build it with `stet release -o out/call-park-recall`, and keep the files in out/ together.

A dry run prints the report and the notices, and sends nothing:

    out/call-park-recall example/events.csv --extensions example/extensions.csv \
      --orbits 701-720 --from pbx@example.com --dry-run

To send them, name your relay, and a file in which to record what has been mailed:

    out/call-park-recall example/events.csv --extensions example/extensions.csv \
      --orbits 701-720 --from pbx@example.com --relay localhost:25 --no-tls --sent sent.log

Without `--no-tls`, the relay has to offer TLS with a certificate that this machine trusts. The
command doesn't sign in, so the relay has to accept its mail without a login. If the relay answers 530,
the message says so. A 530 in answer to a recipient refuses just that notice, as a 550 does: the message
names it and its address, it stays as it was, and the others are tried. A 530 at any other step stops
the run.

Use the same `--sent` file every time. A later run, even on an export that overlaps, then mails only
what hasn't gone out, and a dry run shows only that. If the connection or the machine fails just as
the relay takes a notice, there's no telling whether it went. Real runs report it as unconfirmed until
you add `--resend-unconfirmed`, which mails it again with the same Message-ID.

| Exit code | Meaning |
|-|-|
| 0 | The relay has accepted every notice, or this was a dry run |
| 1 | A notice wasn't sent, or is unconfirmed |
| 2 | An option or a file is wrong, and nothing was sent |
| 3 | The output, the `--sent` file or the `--carry` file couldn't be written |

## When a caller is lost a second time

If a notice's caller had a parked call that was lost in the hour before this park, the notice ends with
one more line, in the mail and in a dry run. Ring that caller back first.

    Call id:    c2
    Also lost:  2027-01-05T09:00:20Z, parked by 202

- The time is that call's hangup, with the offset that the log gave it, and 202 is the extension that
  parked it.
- Any of the report's four `lost:` outcomes counts, whoever parked the call, and whether or not it had a
  notice.
- The hangup has to be before this park, by one hour at most. Exactly one hour counts, and a hangup at
  the very time of the park doesn't.
- If several calls fit, it's the one that hung up last, or of those at one time, the last to be
  replayed. A call that was picked up in between changes nothing.
- Numbers are matched as text, so 5550101 isn't 555-0101. A caller with no digit from 0 to 9, such as an
  empty one or `anonymous`, matches nothing. **A stand-in with digits, such as 0000000000, counts as a
  number.**

Without `--carry`, the lost call's park and hangup have to be in the same log as the notice's call, so
overlap exports by well over an hour. With `--carry`, they may be in an earlier export.

## Running it on each export

To follow calls from one export into the next, give the exports in order, each with the same `--sent`
file and the same `--carry` file:

    out/call-park-recall export-0905.csv --extensions example/extensions.csv \
      --orbits 701-720 --from pbx@example.com --relay localhost:25 --no-tls \
      --sent sent.log --carry carry.dat

- After exit code 0 or 1, go on to the next export. A notice that wasn't sent is carried, and each
  later run tries it first. An unconfirmed one still takes `--resend-unconfirmed`.
- After exit code 2 or 3, or if the run was killed, mend the cause and **give the same export again**.
  The last export can always be given again, but one whose rows are all before the latest time that
  has been replayed is refused as older.
- An export is refused as `too far ahead`, with exit code 2, if a new row is more than 90 days after the
  row replayed just before it, by this run or an earlier one. Exactly 90 days is allowed. The message
  gives the first such row's line and both times, and the carry file isn't changed or made.

The first run makes the file. It holds the latest time that has been replayed, the calls that are still
parked or ringing, the unsent notices, and the numbers that were lost in the last hour. A dry run reads
it and leaves it as it is, and needs `--sent` too. Real runs that share it take turns. A damaged file is
refused. Removing it starts afresh, and forgets all of that.

A file from an earlier release still opens. It holds only a waiting call's first ring, so the four hours
below count from that until the call rings again. If that release had no `Also lost:`, the calls and
notices in the file get no such line, and calls that were lost before it was saved aren't named. Once
this release has saved the file, an earlier one may refuse it as damaged.

Exports may overlap, and each may run either way. The report begins with the time that it continues
from, and then has the carried calls. Owners and timeouts come from this run's extensions file. The run
is refused if a carried call's or notice's parker isn't in it, or if a carried call's orbit is outside
`--orbits`.

The orbits and notices are those of one joined log, within these limits:
- **A row that arrives late is left out.** Any row before the latest time that has been replayed is
  taken to be overlap.
- **A jump of 90 days or less, or a wrong date on the very first row, isn't noticed.** Later exports'
  rows before that date are then left out. After a real gap of over 90 days, start a new carry file. If
  the old one has unsent notices, send them first, by giving it a log that's only a header.
- **A gap between exports can't be noticed.** Start each export no later than the last one ended.
- **A given-up call is forgotten.** A carried call is given up if it has no new row, and its last ring,
  or its park if it hasn't rung, was more than four hours before the first new row. Its orbit is free,
  and it gets no notice and doesn't count as lost, even if a later export has its hangup.
- Nothing that has been replayed is undone. This only shows if one call has the same row twice at one
  time, and an export ends at that time or two overlap there. Calls may then get other orbits than in
  the joined log, that call's notices may come in another order, and they may differ in those that are
  about a repeat. An `Also lost:` line may name a repeat that the report showed as lost.

## The files

Both are UTF-8 CSV with a header. Columns may come in any order, and others are ignored.

    extension,owner,email,timeout
    201,Ann Lee,ann@example.com,45

`timeout` is how many seconds a call parked by that extension should wait before it rings back.

    time,event,call,extension,caller
    2027-01-05T09:00:00+01:00,park,c1,201,555-0101
    2027-01-05T09:00:45+01:00,recall,c1,201,
    2027-01-05T09:01:00+01:00,hangup,c1,,

`time` is RFC 3339, with `Z` or an offset. `event` is `park`, `pickup`, `recall` or `hangup`, and
answering a recall is a `pickup`. `call` is the exchange's id for the call. A park needs the
`extension` that parked it, and has the `caller`'s number unless that was withheld.

A log whose last row has no line ending is refused as `cut short`, with exit code 2, before any report
or mail. If the export is whole, add the ending. A header alone, and the extensions file, need none. **A
cut at the end of a row isn't noticed,** so give only finished exports.

Rows with the same time are replayed from the top down. If the exchange exports its newest row first,
add `--newest-first`, and everything is as if the rows under the header were in the opposite order.
Warnings and errors still give the file's own line numbers.

A log runs backwards if, in the direction that you asked for, its time never rises from one row to the
next, and falls at least once. If two of its rows also have the same time, the run stops with exit code
2 before any report or mail, and says to add `--newest-first` or to leave it out. **A wrong order can't
be noticed in a log that's mixed, or all at one time.** Such a log is replayed as you asked, so a wrong
order can lose a notice or make a false one. Joining exports that overlap usually makes a mixed log.

Exports may be joined into one log, even if they overlap. Keep one header, and put the oldest on top,
or the newest with `--newest-first`. Without `--carry`, a call gets its notice only from a log that has
its park, its recall and its hangup, so start each export a little before the last one ended.

Joining has one limit: **an overlap can be missed among five or more rows of one call at one time.** The
repeated rows then count as real, which can make a false notice.

## How sure it is

### Proved

These hold for one run on any log, once its files have been read. They're about what the command works
out and whom it mails. **That the report and a mail's text show it correctly is only tested.**
src/parks.stet defines a call's ring, its end, its being abandoned and its caller's last loss.

The replay:
- A log that isn't cut short, and whose rows can be read, is refused just if it runs backwards and has
  two rows at one time.
- The events are put in time order. None is made up, and a row is dropped only if an equal one, for
  the same call and time, is kept.
- Among one call's rows at one time, no stretch is kept twice running. If there's no such stretch, none
  of them is dropped as a repeat. The rest of this section is about the rows that are kept.
- Each park is replayed once, with the first ring and the pickup, hangup or new park that the log has
  for it.
- Each park gets the lowest free orbit in `--orbits`, and gets none only when all are busy. An orbit
  is busy until the log has its call's pickup, hangup or new park, so a ringing call keeps it.
- Two calls are never in one orbit at the same time.
- The replay, the report and the notices' text use no clock, file or random number, so the same inputs
  give the same ones.

The notices:
- Each park that the log shows to have rung back and then hung up has exactly one notice, and no other
  has one. It holds that park's caller and times, and the owner of the extension that parked it.
- The `--sent` file knows a notice by an id, which no other call can change. It goes only by the park's
  time, call, extension and caller, and by how many earlier notices are alike in all four.
- The call chosen for `Also lost:` is the last one from that number to be lost in the hour before the
  park. If there's no such call, or the caller has no digit, none is chosen. So it's never another
  number's call, or one that wasn't lost.
- Nothing else is mailed, and each mail is addressed to that owner alone.

With `--carry`, the rules above cover the new rows and the carried calls that aren't given up, with
these changes:
- Rows after the latest time already replayed are kept as above, and no row before it is replayed.
  Which rows at that very time are new is only tested.
- The replay is refused just if the export is older, a new row is more than 90 days after the one before
  it, a carried call or unsent notice has an unlisted parker, or a carried call's orbit is outside
  `--orbits`. A first run checks the dates once more before it makes the file, which is only tested.
- A carried call is given up just if it has no new row, and its last ring, or its park if it hasn't rung,
  was more than four hours before the first new row. Each other carried call keeps its orbit, or its
  lack of one.
- A carried call or notice keeps its `Also lost:` call. Choosing the right one from an earlier export is
  only tested, and so is leaving out a line that an earlier release gave a caller with no digit.
- Each carried notice that the `--sent` file doesn't show as sent comes before the new ones, for
  whoever owns the extension now. That they keep their order is only tested.
- Each abandoned park gets a new notice, with two exceptions for repeats: a carried notice already has
  an id of that park, or its park and hangup share one time, which an earlier run had reached. It's only
  tested that these really are repeats, that no park gets two notices, and that the ids are the joined
  log's.
- A real run saves the carry after the report and the sending, unless it's refused or a write fails. A
  run with exit code 2 never does.
- The carry that it saves has each call that's still waiting, with the last ring that was replayed for
  it, and each notice that the relay hasn't accepted. That it has the right latest time and rows is only
  tested.

Sending:
- Each notice has one turn, in order, unless the run stops because the relay can't be used or because
  the output or the `--sent` file can't be written. In its turn it's offered to the relay once if it's
  unsent, or if it's unconfirmed and you gave `--resend-unconfirmed`. Otherwise it isn't offered.
- A notice is recorded as sent only when the relay has accepted it.
- Before a mail is completed, its notice is recorded on the disk as unconfirmed.
- If the relay certainly didn't take the mail, the notice goes back to what it was before, unless that
  write fails. Nothing else makes it unsent again.
- Apart from `--help` and a dry run, exit code 0 means that the relay accepted every notice in this
  run, or that the `--sent` file already had it as sent. With exit code 2, nothing was offered.
- A dry run uses no network and writes no file.

### Where the proofs stop

- They take the events, the owners, the carry and the `--sent` file's statuses as they were read.
  Reading is only tested. So is that sorting keeps all the rows at one time in their order, and which
  copy of a repeated row stays.
- Sending knows a notice by its id, which is a hash of its park. That different parks get different
  ids is only tested, and so is that a park keeps its id all the way from another export's file, in
  either order. An export that's read in the wrong order unnoticed may blame another park of that call,
  which has another id.
- They say when the carry is saved and what's in it. Making, locking and writing its file is only
  tested.
- That the next run sees what this one recorded, even after a power cut, is only tested. So it isn't
  proved that two runs never mail the same notice.
- They trust the libraries: that the mail library sends what it's given, asks before it completes a
  mail and reports the relay's answer truly, and that a sync reaches the disk. A mail that the relay has
  accepted may still not be delivered.
- The mail library judges whether a relay can't be used, and only its message tells a 530 for one
  address from any other. So it's only tested that a refused address holds up nobody else's notice.
- They don't rule out a panic, or running out of memory.

### Only tested

- Reading the command line and the files, and the order of events with the same time.
- That a log that's cut anywhere inside its last row is refused.
- That a log gives the same report and notices as its opposite gives with `--newest-first`.
- The wording of the report, the warnings, the relay's refusals and the notices, including their
  `Also lost:` line, why the report says that a call was lost, and which notices a dry run prints.
- Generated exports that overlap, from the file to the mailbox, and that dropping their repeats never
  changes who was left parked or what became of them.
- That exports which are cut anywhere and given with `--carry` give the joined log's orbits and
  notices, and that runs with and without it don't mail a notice twice.
- That `--carry` files from the last two releases open.
- That a damaged `--carry` file is refused, that a refusal doesn't make one, that it doesn't grow, that
  runs which share it take turns, and that giving an export again after a crash or a failed write loses
  nothing. How carried and given-up calls are shown in the report.
- That a notice goes out only after its recall is in the printed report.
- That across runs a notice goes out once or is reported, through simulated crashes, disk and relay
  failures, and runs at the same time. TLS is tested only in simulation.

### Checked at run time

That a notice's id is 32 hex digits, that each cell that's read is in its file's header and its row,
and that the carried calls haven't ended, and share no id or orbit.
