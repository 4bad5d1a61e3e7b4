# Notes

## Open questions
None.

## Rules that must always hold
1. No orbit is given to a call while another call waits in it, or is still ringing back from it.
2. A parked call gets the lowest free orbit, and gets none only when every orbit is busy.
3. Each call that rang back and was then abandoned has exactly one notice, and no other call has one.
4. A notice goes to the owner of the extension that parked the call, and to nobody else.
5. Replaying the same log gives the same orbits and the same notices.
6. A dry run sends nothing and changes nothing.
7. Nobody is mailed twice about one call unless the administrator asks for it, whatever other calls an
   export holds, whichever way it runs, and even if some runs use `--carry` and some don't. A notice
   that didn't go out is never passed off as sent.
8. A log gives the same report and notices as its rows in the opposite order give with
   `--newest-first`, or both are refused.
9. Within the limits that README.md gives, exports that are given in order with `--carry` give the
   same orbits and notices as one joined log, wherever they're cut.
10. If a run with `--carry` is killed or a write fails, giving the same export again loses no call and
    no notice.
11. A dry run or a refusal leaves the `--carry` file untouched, and the file doesn't grow with the
    number of exports.
12. A notice's `Also lost:` line never points to another number's call, or to a call that wasn't lost.
    It has no bearing on which calls get a notice, or whom it goes to.
13. A relay's refusal of one owner's address never holds up another owner's notice.
14. No call is given up within four hours of its last ring.

## Other rules
- Events are replayed in time order, and those with the same time in the file's order, or in its
  opposite with `--newest-first`. The command never guesses the direction.
- Of several rows that have a mistake, the first is named, or the last with `--newest-first`. Broken
  quoting is named where it's found from the top, since the rows below it can't be told apart.
- A log that's `cut short` is refused as that, whatever mistakes its rows have. The line given is the
  file's last. A line ending is LF or CR LF.
- Among one call's rows at one time, a stretch that comes twice running counts once, so that exports
  which overlap can be joined. So park, pickup, park, pickup is one park, even if the call really did
  that, and park, pickup, park is two. Among five or more such rows an overlap can be missed, as in
  park, and then recall, park, recall, hangup twice.
- A call is recalled only if the log has a ring for it. One whose timeout ran out with no ring is
  reported as lost with no recall, and gets no notice.
- A call that hangs up before its recall isn't abandoned. It's reported as lost, and gets no notice.
- A recall finishes only with a pickup, a hangup or a new park of that call, or when a carried call is
  given up. It's dated by its first ring, and counts even if it rang before the timeout or at another
  extension.
- A call that's parked while it's already parked starts afresh, under its new parker.
- A call that finds every orbit busy gets none, but is still followed, and gets a notice if it rings
  back and is abandoned.
- Without `--carry`, a run saves no open calls. A call that's still parked or ringing when the log ends
  has no notice until a later log has its park, its recall and its hangup, so exports have to overlap.
- The orbits are all free when the log begins, but for those of carried calls.
- A pickup or a recall of a call that isn't parked is ignored with a warning, and a hangup of one
  silently.
- With no ring logged, a hangup exactly at the timeout counts as before the recall was due.
- A malformed row, a needed column that's named twice, a control character in a cell that's used, an
  extension that's listed twice or a park by an unlisted one stops the run before anything is sent.
- An extension is matched as text, so 0201 isn't 201. An orbit is a number, so 071 prints as 71.
- Times are shown with the offset that the log gave them.
- A notice ends with `Also lost:` if a parked call from the same number was lost, in any of the four
  ways, before its park and by one hour at most. It gives the last such hangup to be replayed. Numbers
  are matched as text, and a caller with no digit from 0 to 9 matches nothing. The call's id plays no
  part.
- Each replay works out the same notices, and the `--sent` file keeps any from being mailed twice.
- A notice is known by its park's time, call, extension and caller, so changing the orbit range or an
  owner's address doesn't mail it again. Abandoned parks that are alike in all four go by their order.
- A notice that the relay refuses doesn't hold up the others. The next run tries it again, with
  `--carry` or if its log has the whole call. A relay that can't be used stops the run.
- A refusal's message has the relay's code and the step that it refused, and no advice about settings
  that this command doesn't have.
- An unconfirmed notice stays unconfirmed if the relay refuses its resend, so mailing it still takes
  `--resend-unconfirmed`.
- A last line of the `--sent` file that a crash tore is dropped. A file that's cut short looks the same,
  so the notices that it has lost count as unsent. Any other damage, or a file that can't be opened, stops
  the run with exit code 2.
- A run waits for any other that's sending with the same `--sent` file.

With `--carry`:
- If an earlier run replayed any row, the report begins `Continuing from TIME, with N earlier rows left
  out.` TIME is the latest time replayed, with its last new row's offset. N counts the export's rows
  before that time, repeats included, and has commas as the count of parked calls does.
- A row that's `too far ahead` is the first such one to be replayed, so the earliest in time. A day is 24
  hours. Rows that are left out as earlier aren't checked for it.
- Rows at that very time count as in the joined log, but nothing that was replayed is undone. So after
  park, pickup, park, one more pickup ends the second park, which the joined log would have dropped
  along with it. Either way the call has left, and it gets no notice that the joined log doesn't have.
- If an export's rows at that time are just the ones that the last export had, none of them is new.
- Carried calls come first in the report, in the order that they were parked, with all their lines and
  ` (carried over)` after the heading. They count in the totals.
- A given-up call's last line is `=> given up, with no end in the log`, which comes last in the totals.
  A later pickup or recall of it is that of a call that isn't parked.
- An unlisted parker or an orbit outside `--orbits` is refused even for a call that this run would give
  up. A carried call that has no orbit doesn't get one later.
- Carried notices come first, in their old order, and count in the last line and the exit code. Once
  the `--sent` file shows one as sent, it's no longer counted or checked.
- `Also lost:` counts the calls that earlier runs saw lost, even if their parker is no longer listed. A
  carried call or notice keeps the line that it had, however long it waits, unless an earlier release
  gave it to a caller with no digit. A given-up call isn't lost.
- A file from before there was an `Also lost:` line still opens. The calls and notices in it get no such
  line, and calls that were lost before it was saved aren't named.
- A file from before last rings were kept has each waiting call's first ring, which counts as its last
  until it rings again.
- An empty file is damaged, and so is refused.
- The file moves on last, after the report and the mail. A first run that's killed may leave a file that
  says that nothing has been replayed.
- A file that can't be made or opened for writing stops a real run with exit code 3 before the report.
