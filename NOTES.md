# Notes

## Rules that must always hold
1. Every second of my ride counts once. Each line of my file that has a reading is counted, a dropout is zero watts, and the sample count is the duration.
2. My normalized power comes from averages of exactly the 30 samples ending at each second, and a ride shorter than 30 samples has none.
3. An uploaded ride is scored against the threshold that I had on its day, so a later threshold never rewrites my past. No threshold changes a stress that was entered or corrected by hand.
4. Each of my rides is in the ledger once, on its own day, however late or often I upload it. When my file replaces an entered ride, every ledger that's read has exactly one of the two.
5. A day with no rides decays both of my loads and adds nothing.
6. An upload that's accepted has had no field or parameter ignored.
7. A correction changes only its own ride's stress, and undoing it gives me the ledger that I'd have had without it.
8. While my ride is corrected, I can't delete it, even if I ask just as it's being corrected.
9. When a coach lists a rider's rides, a ride's `copies` is empty only if it has none. Pointing out a copy changes no ride's stress, and no ledger.
10. Only I and the coaches see my training. No reply to anyone else depends on it, even a refusal. Once a coach's removal has been answered, nothing that they ask afterward shows or changes anyone's training.
11. Only someone who can read my mail can choose my password, and a code works once.
12. The team always keeps at least one coach. Removing one changes no other account, and no rider's training, even what they entered or corrected.

## Other rules

### Uploads
- An upload is at most 20 MB, and a form of over 1,000 parts gets 413.
- An upload gets 400 if `day` or `replaces` is sent as a file, or `file` as text. A file input that's left empty counts as a field, and a `?` with nothing after it isn't a parameter.
- A form with several faults is told of the first of these: a parameter or a part that an upload doesn't take, a bad `day`, more than one file, no file, a file input that's left empty, a repeated `replaces`, and a bad file.
- An upload with `replaces` is saved under a new id and its own `day`. Its refusals come in this order, and change nothing: 400 for the form or the file, 404 if `replaces` isn't one of that rider's rides, 409 `not_entered`, and 409 `duplicate_ride`. A `replaces` that's empty or isn't an id gets that 404, and so does one of two uploads that replace a ride at once.
- Neither the file nor its samples are kept, only the ride's duration, its normalized power and a hash.

### Ride files
- A ride lasts at most 48 hours, and `second` may start anywhere. A dropout at either end only counts if the file has a row for it.
- Case and surrounding spaces don't matter in the names `second` and `watts`. Any number of a header's names may be empty.
- In a quoted cell, a CR alone is a line break too.
- A file with a bad row is refused whole. That includes a repeated second and a reading over 5,000 W.
- A file with several faults is told of one. Bytes that aren't UTF-8 come first, then the first bad row, and then a lack of power, which is given no line. In a row, a bad quote or line ending, the number of cells and an exactly repeated name come before a line break, and that before a bad `second` or `watts`. A misplaced quote is given its own line, which may be later than its row's first.

### Scores and the ledger
- A ride under 30 samples is kept, with null for its normalized power, intensity and stress, and adds nothing to the ledger. A correction gives it a stress, and its `computed_stress` stays null.
- Wherever a number is rounded to be shown, a half is rounded up.
- Both loads start at zero before the first ride. They're carried in millionths, rounded down, and are shown as of each day's end.
- A ride belongs wholly to the `day` that's sent with it. A ride's or a threshold's day can be from 1980 through tomorrow in UTC, since a rider may be ahead of it.
- A threshold is 20 to 1,000 W. Setting, correcting or deleting one scores the rides that it covers again, including those already uploaded. An entered ride only shows the new `threshold`.
- A rider can have 20,000 rides, uploaded or entered, and 1,000 threshold changes, and one more gets 409. At that limit even a duplicate gets `too_many_rides`, but a file can still replace an entered ride.

### Entered rides and corrections
- More than three decimals in an entered intensity, or two in a corrected stress, get 400, unless they're only trailing zeros. So does a number in quotes.
- A note has 1 to 200 code points, and no control character (U+0000 to U+001F, or U+007F to U+009F). It's kept as sent, so two notes that differ in case, spaces or how an accent is encoded are different notes.
- A ride that's corrected to zero stays in the list, and can be the ledger's first. A corrected ride that's sent again is a duplicate, and keeps its correction.
- If a ride is corrected just as its rider deletes it, either the correction stands and the delete gets 409, or the ride goes and the correction gets 404.

### Lists
- A page has up to 100 rides, and a `limit` that isn't 1 to 100 gets 400. A page's `next` works even after its last ride is deleted.
- A rider's `copies` are the first five of their own, however many a teammate has, so a coach may get a different five for the same ride. Ids are compared as their text is.

### Who may do what
- Every coach sees every rider. A rider who asks for another's data gets 404, as if it didn't exist.
- A coach has no rides, and can't upload one. They can delete an entered ride, whoever entered it and even if it's corrected, but get 403 for an uploaded one and 404 for an unknown one. A rider gets 403 for making or undoing a correction, whatever the id.
- A coach who tries to remove themselves gets 409 `own_account`, and an id that isn't a coach's gets 404. If two coaches remove each other at once, one gets 204 and stays, and the other gets 401. That can take a second.
- `/login` and `/forgot` treat a removed coach's address as one that was never on the team. An invitation that they sent still works.
- A read that began before a coach's removal can finish just after it. If they hold its body back, that's up to about three seconds later.
- A write whose session ends while its body is still arriving saves nothing. It gets 401, or 503 if the body took more than a few seconds.

### Accounts and mail
- A rider's address that mail can't be sent to, such as `ann@example-.com`, gets 400 `bad_name`. The coach isn't told if the relay later refuses a mail.
- A coach can enter rides for a rider who hasn't joined yet. Adding that rider again mails a new code, ends the old one and replaces the starting threshold, and they keep their id and their rides. Once they've joined, it gets 409.
- `/forgot` answers 202 for any address, and sends nothing while an unused code is under ten minutes old. After that anyone's request mails a new code, which ends the old one even if the new one isn't delivered. A rider who hasn't joined gets another week's invitation, or nothing if theirs has expired. Past 60 requests an hour, a client's IP address gets 429.
- A password needs 8 characters and can't be a well-known one. Wrong guesses delay an account's next login.
- A session lasts 30 days, but an account's 21st login ends its oldest.

### Requests
- A path that can't be read, such as one with `%00` or `%2F` in an id, gets 400 on every route, whoever asks.
- The `idempotency-key` header is ignored. So is a parameter that a route doesn't know, unless that's the upload.
