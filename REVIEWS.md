# Reviews
Each describes the program as it was then. Since then, items 3, 11 and 13 have been mended, and so has 12, apart from `second` in milliseconds. Item 5 is settled: only coaches are shown a copy under another rider.

## 2027-01-07, at 386aec1
**No bug was found.** No request got a 5xx, and nothing panicked.

### What was tried
All of it was on the built server and Postgres.
- **Answers.** 3,000 random uploads, entries, replacements, corrections, deletions and threshold changes for three riders, against a separate model. Every score, `copies`, page, ledger and export that was compared agreed with it.
- **Odd input.** Rides of 29 and 30 samples and of 48 hours, and files that are cut short, doubled, oddly encoded or look like the form's boundary. Forms that are cut short or repeat a field. The edges of days, numbers, notes and paging, and addresses outside ASCII.
- **Strangers and accounts.** A teammate and a stranger on a rider's routes. Invitations sent again, used and replaced codes, sessions after a reset, and a removed coach on a second server and after a restart.
- **Callers at once.** Up to 50 writers, one file or replacement sent 20 times, a rider removed during uploads, and races for the last of the 20,000 rides and 1,000 thresholds.
- **Restarts.** A kill during 300 replacements lost no answered upload, and left one ride of each pair. The upgrade that adds the indexes worked with two servers starting at once, and after being killed partway.
- **Size.** Files of nearly 20 MB took under 0.4 s, and 100 at once under `STET_MEMORY=1G` peaked under 400 MB. The ledger of 20,000 of the hardest rides and 1,000 thresholds, from 1980 on, took 0.3 s. Among 380,000 rides, half of them one file, a page took 8 to 15 ms.

Mail was only tried with the log and a relay that was down.

### For the owner to decide
These follow README.md or NOTES.md, but could hurt a user. The likeliest harm is first. The rider's threshold is 250, and "the ride" is two hours at 200 W, whose stress is 128.00.

1. **A gap in a file changes its stress, with no warning.** The ride with an hour's stop in the middle gets 156.47. With one stray row, `86399,`, at its end it gets 442.77. From a meter that writes every other second it gets 32.00. The spec says that dropouts are zero watts, but no reply says how much of a ride was dropouts. Should one?
2. **A file that's cut short counts as another ride.** The ride cut off after `3600,2` is accepted, at 64.02. With the whole file on the same day, the ledger has 192.02, and neither is the other's copy.
3. **A rider can get rid of a coach's correction.** The coach corrects an hour at 200 W to 0, and the rider deletes it and uploads it again. It's back at 64.00, and nothing shows that it was corrected. Should only a coach delete a corrected ride?
4. **A file that's sent without `replaces` counts as well as its entered ride.** The reply gives no hint that the day already has an entered ride of the same length.
5. **A rider who uploads a teammate's file gets no hint.** Their `copies` is empty, and the coach's isn't. This is the open question in NOTES.md.
6. **A second session with the same samples on one day is refused,** with 409 `duplicate_ride`. A trainer that holds a steady power can produce that. The rider has to enter it by hand.
7. **Anyone can get in the way of a password reset.** Once a junior's code is ten minutes old, a stranger's `/forgot` ends it and mails another. After 60 requests from one IP address, even for an unknown rider, everyone who shares it gets 429.
8. **The coach can't tell that an invitation wasn't sent.** With the relay down, adding a rider gets 201, and the roster shows only `has_joined: false`. The failures are in the log.
9. **A removal can't be undone.** One request deletes all of a rider's training. That's also the only way to change their address.
10. **Going back to an old build gives wrong ledgers.** The build at e8f0791 serves today's database, and only logs that it lacks some migrations. It showed a day's stress of 74.00 as 64.00, leaving out an entered ride.

## 2027-01-07, a second look, at 2fd6bd8
**No bug was found.** The code is the same as above. Nothing panicked, and the only 5xx was 503, when the database was cut off or a session ended in mid-request.

### What was tried
All of it was on the built server and Postgres, where the first review hadn't looked.
- **Mail, through a local relay with STARTTLS.** A login to it, and 62 invitations from two servers while it bounced, deferred, dawdled or hung up. A rider invited again or removed while their mail was on its way. A kill with 30 mails queued or in flight lost none, though 16 came twice. No code reached the log.
- **A failing database.** Its connection was cut 1,499 times during 900 replacements, 21 times at a commit's reply. Each pair left one ride, no answered upload was lost, and every ledger that was shown was right. The server also came through a database that was down, silent or slow, and a dump that was restored.
- **Accounts.** A login with the old password racing a reset, an invitation racing a join, and one address added eight times at once. A logout on either of two servers while a write's body was held back, which saved nothing. Odd passwords, addresses in the export's file name, a roster of 3,000, bad settings, and a forged `X-Forwarded-For` behind a proxy.
- **Uploads.** Bodies that took up to 100 s, chunked or not, forms as other clients write them, odd file names, and odd spellings of JSON numbers.
- **Lists.** Paging across two servers and a restart while rides came and went. Among 285,000 rides of two files, a page took at most 12 ms, whether Postgres's statistics were fresh or stale.

Midnight passing on a running server, a pooler and a hosted relay weren't tried.

### For the owner to decide
These are new since the list above, and the likeliest harm is first. The rider's threshold is 250, and "the hour" is at 200 W, whose stress is 64.00.

11. **A misplaced `replaces` is ignored, so both rides count.** Sent as the field `replace`, or as `?replaces=` in the address, it gets 201 and the entered ride stays. Should an upload refuse a field that it doesn't know?
12. **A file with no usable power counts as next to nothing, with no warning.** An hour whose `watts` are all empty, as from a flat battery, gets 0.00. So does a file with the header `second,Watts,watts` whose power is in the last column. With `second` in milliseconds, 100 samples become a ride of 99,001 seconds.
13. **Stray quotes in an ignored column swallow the rows between them.** The hour with a note of `"a` at second 100 and `b"` at second 3,000 is valid CSV with one long cell. It's accepted at 27.37, since those rows become dropouts.
14. **Restoring a backup lets a removed coach back in,** with their old token, and a code that was used since works again. The log warns of it, and README.md says nothing about backups. The step in `stet doc SQL-OPERATIONS.backups` ends the token but not their password, so they have to be removed again.
15. **`/forgot` ends the old code even if the new one isn't delivered.** With the relay deferring mail, a stranger's request left a junior's invitation at 403 `bad_code`, and no other in their inbox. This adds to item 7.
16. **`/healthz` says `ok` while the database is down** and logins, uploads and ledgers get 503. A monitor that watches it won't notice.
17. **A coach can be added with an address that can't be mailed.** `COACH_EMAIL=c3@example-.com` is accepted, though a rider's would get 400. That coach can never reset their password.
18. **Two limits on logins aren't in NOTES.md.** It says that a session lasts 30 days, but an account's 21st login ends its oldest. And after 31 wrong guesses, a junior's first login with their newly reset password waited 21 s.
19. **A read that began before a coach's removal can finish after it.** By holding back a GET's body, a removed coach saw a ride that was uploaded after the 204. That only works for about 3 s, and then gets 503. Rule 8 covers just what they ask afterward.
