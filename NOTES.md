# Notes

## Open questions
1. **Is a call "recalled" if its timeout ran out but the log has no ring for it?** Taken as no: the
   log says what rang, and the timeout says what should have. The report shows such a call as lost
   with no recall, which points at the exchange, and nobody is mailed about a ring that may never
   have happened.
2. **Is a call "abandoned" if its caller hangs up before the recall?** Taken as no, since the spec
   mails for calls that were "recalled and then abandoned". The report still shows it as lost.
3. **Should a second run mail the same notices again?** The spec wants the same notices from each
   replay, and also exactly one for each call. Taken as: each replay works out the same notices, and
   a file that records what was sent keeps any from being mailed twice.
4. **Does anyone join overlapping exports into one log?** The spec doesn't say. Taken as yes, oldest
   first and under one header, so rows that repeat what their call has just done, at the same time,
   count once. If a call really is parked and picked up twice within one tick of the log's clock, the
   report then shows it once. If nobody joins exports, every row could count.
5. **Should a call be followed from one export into the next?** Taken as no, since the spec replays one
   log. So exports have to overlap. A call that rings back in one and hangs up in the next has no
   notice, and the only sign is "still ringing back when the log ends". The alternative is to save the
   open calls between runs.
6. **Does the exchange export oldest first?** Taken as yes, so events with the same time are replayed in
   the file's order. In an export that's newest first, a call that hangs up in the second that it rings
   back gets a warning and no notice. The alternative is an option that reverses the rows.

## Rules that must always hold
1. No orbit is given to a call while another call waits in it, or is still ringing back from it.
2. A parked call gets the lowest free orbit, and gets none only when every orbit is busy.
3. Each call that rang back and was then abandoned has exactly one notice, and no other call has one.
4. A notice goes to the owner of the extension that parked the call, and to nobody else.
5. Replaying the same log gives the same orbits and the same notices.
6. A dry run sends nothing and changes nothing.
7. Nobody is mailed twice about one call unless the administrator asks for it, and a notice that
   didn't go out is never passed off as sent.

## Other rules
- Events are replayed in time order, and those with the same time in the file's order.
- Among one call's rows at one time, a stretch that comes twice running counts once. So park, pickup,
  park, pickup is one park, and park, pickup, park is two.
- A recall finishes only with a pickup, a hangup or a new park of that call. It's dated by its first
  ring, and counts even if it rang before the timeout or at another extension.
- A call that's parked while it's already parked starts afresh, under its new parker.
- A call that finds every orbit busy gets none, but is still followed, and gets a notice if it rings
  back and is abandoned.
- A call that's still parked or ringing when the log ends has no notice until a later log ends it.
  That log has to include its park too.
- The orbits are all free when the log begins.
- A pickup or a recall of a call that isn't parked is ignored with a warning, and a hangup of one
  silently.
- With no ring logged, a hangup exactly at the timeout counts as before the recall was due.
- A malformed row, a needed column that's named twice, a control character in a cell that's used, an
  extension that's listed twice or a park by an unlisted one stops the run before anything is sent.
- An extension is matched as text, so 0201 isn't 201. An orbit is a number, so 071 prints as 71.
- Times are shown with the offset that the log gave them.
- A notice is known by its park's time, call, extension and caller, so changing the orbit range or an
  owner's address doesn't mail it again. Abandoned parks that are alike in all four go by their order.
- A notice that the relay refuses doesn't hold up the others, and the next run tries it again. A relay
  that can't be used stops the run.
- An unconfirmed notice stays unconfirmed if the relay refuses its resend, so mailing it still takes
  `--resend-unconfirmed`.
- A last line of the `--sent` file that a crash tore is dropped. Any other damage, or a file that
  can't be opened, stops the run with exit code 2.
- A run waits for any other that's sending with the same `--sent` file.
