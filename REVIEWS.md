# Reviews

## 2027-01-07, at 4da6f07

**No bug found.** The cases for the owner below were all seen in the built program. Each is a limit
that README.md names, or something that an owner could fairly have wanted.

### What was tried
- 2,000 generated logs against an independent model, from the file to the mailbox, with ties, reused
  call ids, full orbits, mixed offsets and the edges of the `Also lost:` hour. Each was also cut into
  overlapping exports for `--carry`, in either direction, given again, and sent to a relay that refused
  some owners. In 1,000 more, with repeated rows at one time, the cut log mailed the same parks as the
  whole one. Nothing differed, and a later run without `--carry` mailed nobody again.
- A relay that refuses, drops the line, talks nonsense or stalls at each step. Real STARTTLS, with a
  trusted, an untrusted and a misnamed certificate.
- 60 rounds of six runs at once, with and without `--carry`, with signals sent to four of them. No mail
  came twice, and none went missing unreported.
- A carry file cut at every byte, links, pipes, one file given for two options, a full output, the
  report given as a log, and a log given twice over.
- Odd and very long names and numbers, BOM, CRLF, far dates, a leap second and the widest orbit range.
- 600,000 rows take about a second, even all at one time. 200,000 calls that never end take 6 s.

### For the owner to decide, worst first
1. **A 530 for one address holds up everyone's notices.** The relay answers 530 to Ann's address alone,
   as one that wants a login only for outside addresses may, and would take Bo's. With `--carry`, Ann's
   notice comes first in every run, so three exports gave `0 of 2`, `0 of 3` and `0 of 4 notices sent`,
   each with exit code 1. The message doesn't say whose address it was. All four went out once her
   address was changed. Should a 530 for a recipient skip just that notice, as a 550 does?
2. **An export that's cut short isn't noticed if what's left is valid CSV.** It hurts most with
   `--newest-first`, where the oldest rows are the ones lost. Take c1's hangup, recall and
   `…,park,c1,201,555-0101`. Every run here has exit code 0.
   - Cut to `555-01`, with no newline, it mails Ann about a call from 555-01. The whole export then mails
     her again, from 555-0101. With `--carry` she never gets the right number.
   - Cut before the park's row, with `--carry`, it warns of a stray recall. The whole export then gives
     `2 earlier rows left out`, and Ann gets no notice. Any row that arrives late is lost in this way.

   Should a last row with no newline get a warning?
3. **One row that's dated far ahead stops all notices with `--carry`.** After a hangup dated 2072, later
   exports are refused as older. If they still have that row, they aren't refused: the new calls count
   as `earlier rows left out`, nobody is mailed, and the exit code is 0. Removing the carry file is the
   way out, and that forgets its unsent notices.
4. **A relay that stalls after its hello is waited for once per notice.** Silence at the sender, the
   recipient or the data step costs 20 s each time: 80 s for four notices, so 50 minutes for 149. Silence
   after a mail's last line costs 10 minutes, and leaves that notice unconfirmed. Should a few stalls
   running stop the run? And a working relay that takes 25 s to greet gets no mail at all.
5. **A dry run shows an unconfirmed notice just as it does a sent one:** `0 of 1 notice would be sent`,
   with no warning. Only a real run reports it, though README.md says that "runs" do.
6. **A notice that's refused for good is carried for good.** With a 550 for Ann, 50 exports took the
   carry file from 298 to 7,272 bytes, each with exit code 1. Taking her extension off the list then gets
   every run refused. The way out is to give the extension a working address.
7. **`anonymous` in the caller's column counts as a number.** If the exchange writes that for a withheld
   number, `Also lost:` links two strangers. Only an empty cell counts as withheld.
8. **A missing hangup and a reused call id can make a false notice.** Call 7 is parked and rings back,
   with no end logged. If the next export, three days on, has another call 7's hangup, the first isn't
   given up, and Ann is told that its caller hung up `after waiting 72h0m0s`.
9. Three other limits in README.md behave as it says, with exit code 0. A call that's given up gets no
   notice when its hangup comes. A hangup that's listed above its recall, in the same second, loses the
   notice. Park, and then recall, park, recall, hangup twice, all at one time, mails Ann twice.
