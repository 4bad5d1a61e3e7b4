# Reviews

The owner has decided all the cases below. Items 1, 2, 3 and 7 of the first review, and item 6 of the
second, are mended, within the limits that README.md gives. The rest stay as the program has them.

## 2027-01-07, at 4da6f07

**No bug found.** The cases for the owner below were all seen in the built program. Each is a limit
that README.md names, or something that an owner could fairly have wanted.

### What was tried
- 2,000 generated logs against an independent model, from the file to the mailbox, with ties, reused
  call ids, full orbits, mixed offsets and the edges of the `Also lost:` hour. Each was also cut into
  overlapping exports for `--carry`, in either direction, given again, and sent to a relay that refused
  some owners. In 1,000 more, with repeated rows at one time, the cut log mailed the same parks as the
  whole one. Nothing differed, and a later run without `--carry` mailed nobody again.
- A relay that refuses, drops the line, talks nonsense or stalls at each step. Real STARTTLS, with a
  trusted, an untrusted and a misnamed certificate.
- 60 rounds of six runs at once, with and without `--carry`, with signals sent to four of them. No mail
  came twice, and none went missing unreported.
- A carry file cut at every byte, links, pipes, one file given for two options, a full output, the
  report given as a log, and a log given twice over.
- Odd and very long names and numbers, BOM, CRLF, far dates, a leap second and the widest orbit range.
- 600,000 rows take about a second, even all at one time. 200,000 calls that never end take 6 s.

### For the owner to decide, worst first
1. **A 530 for one address holds up everyone's notices.** The relay answers 530 to Ann's address alone,
   as one that wants a login only for outside addresses may, and would take Bo's. With `--carry`, Ann's
   notice comes first in every run, so three exports gave `0 of 2`, `0 of 3` and `0 of 4 notices sent`,
   each with exit code 1. The message doesn't say whose address it was. All four went out once her
   address was changed. Should a 530 for a recipient skip just that notice, as a 550 does?
2. **An export that's cut short isn't noticed if what's left is valid CSV.** It hurts most with
   `--newest-first`, where the oldest rows are the ones lost. Take c1's hangup, recall and
   `…,park,c1,201,555-0101`. Every run here has exit code 0.
   - Cut to `555-01`, with no newline, it mails Ann about a call from 555-01. The whole export then mails
     her again, from 555-0101. With `--carry` she never gets the right number.
   - Cut before the park's row, with `--carry`, it warns of a stray recall. The whole export then gives
     `2 earlier rows left out`, and Ann gets no notice. Any row that arrives late is lost in this way.

   Should a last row with no newline get a warning?
3. **One row that's dated far ahead stops all notices with `--carry`.** After a hangup dated 2072, later
   exports are refused as older. If they still have that row, they aren't refused: the new calls count
   as `earlier rows left out`, nobody is mailed, and the exit code is 0. Removing the carry file is the
   way out, and that forgets its unsent notices.
4. **A relay that stalls after its hello is waited for once per notice.** Silence at the sender, the
   recipient or the data step costs 20 s each time: 80 s for four notices, so 50 minutes for 149. Silence
   after a mail's last line costs 10 minutes, and leaves that notice unconfirmed. Should a few stalls
   running stop the run? And a working relay that takes 25 s to greet gets no mail at all.
5. **A dry run shows an unconfirmed notice just as it does a sent one:** `0 of 1 notice would be sent`,
   with no warning. Only a real run reports it, though README.md says that "runs" do.
6. **A notice that's refused for good is carried for good.** With a 550 for Ann, 50 exports took the
   carry file from 298 to 7,272 bytes, each with exit code 1. Taking her extension off the list then gets
   every run refused. The way out is to give the extension a working address.
7. **`anonymous` in the caller's column counts as a number.** If the exchange writes that for a withheld
   number, `Also lost:` links two strangers. Only an empty cell counts as withheld.
8. **A missing hangup and a reused call id can make a false notice.** Call 7 is parked and rings back,
   with no end logged. If the next export, three days on, has another call 7's hangup, the first isn't
   given up, and Ann is told that its caller hung up `after waiting 72h0m0s`.
9. Three other limits in README.md behave as it says, with exit code 0. A call that's given up gets no
   notice when its hangup comes. A hangup that's listed above its recall, in the same second, loses the
   notice. Park, and then recall, park, recall, hangup twice, all at one time, mails Ann twice.

## 2027-01-07, at 3e19647

**No bug found.** The code is the same as in the review above, and this one looked where that didn't.
Its nine items still stand. The cases below are further ones, all seen in the built program.

### What was tried
- Every sequence of up to five rows of one call at one time, with two parkers, cut into two exports at
  every place and with every overlap: 305,660 cases. `--carry` always gave the joined log's notices. The
  joined log gave the uncut log's, but for README.md's own example of a missed overlap, in five rows.
- Files written by real builds of earlier commits: a `--sent` file from f450ab0, and a carry file from
  d5d11ad with waiting calls and unsent notices. Nothing was lost or mailed again.
- The `--sent` file replaced, removed, emptied or rotated in mid-run, or reaching a size limit. Each run
  stopped with exit code 3. The carry file or the log changed in mid-run, which did no harm.
- Closed output streams, the output sent into the program's own files, odd file names, a log from a
  pipe, and a reader that pauses for 75 s while a second run waits.
- 21 reply codes for one owner at each of three steps, a relay without EHLO, replies that aren't UTF-8,
  and a limit on connections. Names and numbers that look like mail headers or encoded words.
- With 64 open files allowed, 3,000 mails take 6 s, and 500 over STARTTLS 3 s. Carrying 400,000 unsent
  notices takes 2 s, and a `--sent` file of a million notices under 1 s. One call with 100,000 rows at
  one time takes 19 s, but no exchange would log that.

### For the owner to decide, worst first
1. **With `--carry`, an export that's skipped can't be made up.** Export 2 has an abandoned call, and is
   refused for a park by a new extension. A scheduled job goes on to export 3, which has exit code 0 and
   no word of the gap. Once the extension is listed, export 2 is refused as older. An export of all three
   gives `10 earlier rows left out`, exit code 0 and no notice. Running that one without `--carry`, with
   the same `--sent`, mails just the missing notice. Should README.md, or the refusal, give that way out?
2. **Joining newest-first exports gets round the check of their order.** c1 rings back, and its pickup
   and hangup are in one second. Its export, newest first and without the flag, is refused. With the
   next export joined below it, it's accepted, and Ann is told that nobody answered. The exit code is 0,
   and the only sign is a warning of a stray pickup. Should a log that mostly falls get a warning?
3. **Without `--carry`, a notice that failed is forgotten at the next export.** The relay is down for
   c1's export, with exit code 1. The next export overlaps only at c1's hangup, and gives `1 of 1 notice
   sent` and exit code 0, so Ann is never told. NOTES.md's "the next run tries it again" holds only if
   that run's log has the whole call.
4. **A `--sent` file that's cut short or misnamed mails people again, with no warning.** A file of two
   notices was cut at every byte. No cut was refused, and 82 of the 158 mailed again with exit code 0.
   Such a cut looks just like a torn last line, though NOTES.md says that any other damage stops the run.
   A mistyped `--sent`, beside a carry file that's in use, mails the unconfirmed notices without
   `--resend-unconfirmed`. Should a run say when it starts a new `--sent` file?
5. **Missing hangups make the report blame the orbits.** With `--orbits 701-702`, two parks never end in
   the log. Three days later, in the same log, a caller who hangs up after 5 s is `lost: every orbit was
   busy`. Only a carried call is ever given up. Should a call that has held an orbit for hours get a
   warning?
6. **A call is given up by the age of its park, even if it has just rung.** It's parked at 09:00:00 and
   rings at 13:00:00, as an export ends. The next has only another call's park, at 13:00:01, which gets
   the ringing call's orbit. The hangup at 13:00:10, in a third export, gives no notice. README.md has
   this limit, but SPEC.md says that a ringing call keeps its orbit. Should a ring restart the four hours?
7. **Two stray quotes hide the rows between them.** In a column that's ignored, one row has `"Bob` and a
   later one `Bob"`. That's valid CSV for one cell, so the abandoned call between them is in neither the
   report nor the mail, and the exit code is 0. Should a cell that spans lines get a warning?
8. **With `--carry`, an unconfirmed notice can't be marked as received.** Every later run has exit code
   1 until `--resend-unconfirmed` mails it again, even if its owner has it already.
