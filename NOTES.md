# Notes

## Open questions
None.

## Rules that must always hold
1. No orbit is given to a call while another call waits in it, or is still ringing back from it.
2. A parked call gets the lowest free orbit, and gets none only when every orbit is busy.
3. Each call that rang back and was then abandoned has exactly one notice, and no other call has one. It
   goes to the owner of the extension that parked the call, and to nobody else.
4. Replaying the same log gives the same orbits and the same notices. Its rows in the opposite order
   give the same report and notices with `--newest-first`, or both are refused.
5. A dry run sends nothing and changes nothing.
6. Nobody is mailed twice about one call unless the administrator asks for it, whatever other calls an
   export holds, whichever way it runs, and even if some runs use `--carry` and some don't. A notice
   that didn't go out is never passed off as sent.
7. A relay's refusal of one owner's address never holds up another owner's notice.
8. Within the limits that README.md gives, exports that are given in order with `--carry` give the
   same orbits and notices as one joined log, wherever they're cut.
9. If a run with `--carry` is killed or a write fails, giving the same export again loses no call and
   no notice.
10. A refusal leaves the `--carry` file untouched, and the file doesn't grow with the number of exports.
11. No call is given up within four hours of its last ring.
12. A notice's `Also lost:` line never points to another number's call, or to a call that wasn't lost.
    It has no bearing on which calls get a notice, or whom it goes to.

## Other rules

### Reading the files
- A malformed row, a needed column that's named twice, a control character in a cell that's used, an
  extension that's listed twice or a park by an unlisted one stops the run before anything is sent.
- Of several rows that have a mistake, the first is named, or the last with `--newest-first`. Broken
  quoting is named where it's found from the top, since the rows below it can't be told apart. A log
  that's `cut short` is refused as that, at the file's last line, whatever mistakes its rows have.
- Of several files that are wrong, a real run names the first of the extensions, the log, `--sent` and
  `--carry`. A dry run names `--sent` before the others. No report comes before such a mistake, except
  that a real run without `--carry` prints its report before it opens `--sent`.
- A line ending is LF or CR LF.
- An extension is matched as text, so 0201 isn't 201. An orbit is a number, so 071 prints as 71.
- Among one call's rows at one time, a stretch that comes twice running counts once. So park, pickup,
  park, pickup is one park, even if the call really did that, and park, pickup, park is two.

### The replay
- The orbits are all free when the log begins, but for those of carried calls.
- A call is recalled only if the log has a ring for it. One that hangs up with no ring is reported as
  lost, and gets no notice. The report says whether its recall was due, and a hangup exactly at the
  timeout counts as before that.
- A recall is dated by its first ring, and counts even if it rang before the timeout or at another
  extension. It finishes only with a pickup, a hangup or a new park of that call, or when a carried call
  is given up.
- A call that's parked while it's already parked starts afresh, under its new parker.
- A call that finds every orbit busy is still followed, and gets a notice if it rings back and is
  abandoned. It doesn't get an orbit later, even if it's carried.
- A pickup or a recall of a call that isn't parked, or has been given up, is ignored with a warning, and
  a hangup of one silently.
- Times are shown with the offset that the log gave them.

### Sending
- A notice is known by its park's time, call, extension and caller. Abandoned parks that are alike in
  all four go by their order.
- A refusal's message has the relay's code and the step that it refused, where the mail library gives
  them. If a pipelining relay answers a recipient with 550 and hangs up, it only says `the mail was
  refused (at data)`. No message has advice about settings that this command doesn't have.
- An unconfirmed notice stays unconfirmed if the relay refuses its resend.
- A last line of the `--sent` file that a crash tore is dropped. Any other damage that can be seen, or a
  file that can't be opened, stops the run with exit code 2.
- A run waits for any other that's sending with the same `--sent` file.

### With `--carry`
- The report's `Continuing from TIME, with N earlier rows left out.` comes only if an earlier run
  replayed a row. TIME is the latest time replayed, with its last new row's offset. N counts the export's
  rows before that time, repeats included, and has commas as the count of parked calls does.
- Rows at that very time count as in the joined log, and none of them is new if they're just the ones
  that the last export had. After park, pickup, park, one more pickup ends the second park, which the
  joined log would have dropped along with it. It gets no notice that the joined log doesn't have.
- The row that's named as `too far ahead` is the earliest such one in time. A day is 24 hours. Rows that
  are left out as earlier aren't checked for it.
- Carried calls are reported in the order that they were parked, with all their lines, and count in the
  totals. A given-up call's last line is `=> given up, with no end in the log`, which comes last in the
  totals.
- An unlisted parker or an orbit outside `--orbits` is refused even for a call that this run would give
  up. A lost call counts for `Also lost:` even if its parker is no longer listed.
- Carried notices count in the last line and the exit code. Once the `--sent` file shows one as sent,
  it's no longer counted or checked.
- An empty file is damaged, and so is refused. One that can't be made or opened for writing stops a real
  run with exit code 3 before the report.
- A first run that's killed may leave a file that says that nothing has been replayed.
