# Notes

## Open questions
1. **Is a call "recalled" if its timeout ran out but the log has no ring for it?** Taken as no: the
   log says what rang, and the timeout says what should have. The report shows such a call as lost
   with no recall, which points at the exchange, and nobody is mailed about a ring that may never
   have happened.
2. **Is a call "abandoned" if its caller hangs up before the recall?** Taken as no, since the spec
   mails for calls that were "recalled and then abandoned". The report still shows it as lost.
3. **Should a second run mail the same notices again?** The spec wants the same notices from each
   replay, and also exactly one for each call. Taken as: each replay works out the same notices, and
   a file that records what was sent keeps any from being mailed twice.

## Rules that must always hold
1. No orbit is given to a call while another call waits in it, or is still ringing back from it.
2. A parked call gets the lowest free orbit, and gets none only when every orbit is busy.
3. Each call that rang back and was then abandoned has exactly one notice, and no other call has one.
4. A notice goes to the owner of the extension that parked the call, and to nobody else.
5. Replaying the same log gives the same orbits and the same notices.
6. A dry run sends nothing and changes nothing.
7. Nobody is mailed twice about one call unless the administrator asks for it, and a notice that
   didn't go out is never passed off as sent.
