# Cycling training load ledger

This is an HTTP service that lets a cycling coach follow how hard a team is training. Riders upload the files from their bikes' power meters. The service scores each ride, and keeps a daily ledger of each rider's training load, which the coach exports as CSV. A ride that has no file can be entered by hand, and a coach can correct any ride's score. It serves one team, and keeps its data in Postgres.

## What the numbers mean
- A rider's **threshold** is the power, in watts, that they can hold for an hour. The coach sets it, and can change it from any day on.
- A ride's **normalized power** is an average of its power that gives more weight to hard efforts. The service takes the 30-second rolling average, raises it to the fourth power, averages that, and takes the fourth root. A steady ride at 200 W has a normalized power of 200 W.
- A ride's **intensity** is its normalized power ÷ the threshold.
- A ride's **stress** is its hours × intensity² × 100, so an hour at the threshold is 100.
- **Chronic load** stands for fitness, and **acute load** for fatigue. Each day, chronic load moves 1/42 of the way to that day's stress, and acute load moves 1/7. Some tools use 1 − e^(−1/42) and 1 − e^(−1/7), so their loads differ a little.

## Trying it
You need Stet, Postgres 14 or later, curl and Python 3. Run these commands in one shell, from the project's top folder. The first ones build the server and start it on a new development database, with its mail going to its log.

    stet build
    scratch=$(mktemp -d) api=http://127.0.0.1:8080
    export COACH_EMAIL=coach@example.com COACH_PASSWORD='a whistle and a stopwatch'
    DATA=$scratch SMTP=log MAIL_FROM=ledger@example.com kit/bin/with-database tmp/main > $scratch/log 2>&1 &
    curl -s --retry 60 --retry-delay 1 --retry-connrefused -o /dev/null $api/healthz

The coach logs in and adds Ann, whose threshold is 250 W. She is mailed a code, chooses a password with it, and logs in.

    field() { python3 -c "import json, sys; print(json.load(sys.stdin)['$1'])"; }
    coach=$(curl -s $api/login --json '{"email": "coach@example.com", "password": "a whistle and a stopwatch"}' | field token)
    id=$(curl -s $api/riders --oauth2-bearer $coach --json '{"email": "ann@example.com", "starting_threshold": 250}' | field id)
    until grep -q 'Code: ' $scratch/log; do sleep 1; done
    code=$(sed -n 's/.*Code: \([A-Za-z0-9_-]*\).*/\1/p' $scratch/log)
    curl -s $api/reset --json '{"code": "'$code'", "password": "ann rides up hills"}'
    ann=$(curl -s $api/login --json '{"email": "ann@example.com", "password": "ann rides up hills"}' | field token)

Ann uploads an hour at 200 W, and the coach exports her ledger. The last command stops the server.

    { echo second,watts; seq -f %g,200 0 3599; } > $scratch/ride.csv
    curl -s -w '\n' $api/rides --oauth2-bearer $ann -F day=$(date -u +%F) -F file=@$scratch/ride.csv
    curl -s $api/riders/$id/ledger.csv --oauth2-bearer $coach
    kill $!

That prints her scored ride and then her ledger, though with another id and today's date:

```
{"id":"0b9c1f52-7d3e-4a86-9f41-5c2e8a7d6b10","day":"2027-01-07","seconds":3600,"normalized_power":200.00,"threshold":250,"intensity":0.800,"stress":64.00,"source":"file","note":null,"computed_stress":64.00,"correction_note":null,"copies":[]}
day,stress,chronic_load,acute_load,stress_by_hand
2027-01-07,64.00,1.52,9.14,0.00
```

## Settings
The server reads these from its environment. Several instances of it can share one database.

| Setting | What it is |
|-|-|
| `DATABASE_URL` | The Postgres database, for running the program without `with-database` |
| `COACH_EMAIL`, `COACH_PASSWORD` | A coach to add at startup. Start with another address to add another coach |
| `SMTP`, `MAIL_FROM` | The mail relay's HOST:PORT, and the sender's address. The relay has to offer TLS |
| `SMTP_LOGIN` | user:password@HOST, if the relay needs a login |
| `HOST`, `PORT`, `HOSTS` | Where it listens (127.0.0.1:8080 by default), and the names that it answers to |
| `STET_BEHIND_PROXY` | `https` behind a proxy that handles TLS. Without it, all callers share the proxy's limits on `/forgot` and `/login` |
| `STET_MEMORY` | The most memory that it may use, such as `1G`. Without it, that's the container's limit or the whole machine's memory |

Many large files at once take a lot of memory: 100 uploads of 20 MB took 3.4 GB. So set `STET_MEMORY` on a machine that runs anything else. Uploads then wait their turn.

## Routes
Bodies are JSON, apart from the upload. Send a login's `token` as a bearer token.

| Route | Who | What it does |
|-|-|-|
| `POST /login` | Anyone | Takes `email` and `password`, and returns `id`, `email`, `role` and `token` |
| `POST /logout` | Anyone logged in | Ends the session |
| `POST /forgot` | Anyone | Takes `email`, and mails a code that lasts an hour |
| `POST /reset` | Anyone | Takes a mailed `code` and a new `password`, and ends the account's sessions |
| `GET /coaches` | Coach | Lists each coach's `id` and `email`, in the order that they were added |
| `DELETE /coaches/:id` | Coach | Removes another coach, and ends their sessions and codes. Riders and their training stay |
| `POST /riders` | Coach | Takes `email` and `starting_threshold`, and mails a code that lasts a week |
| `GET /riders` | Coach | Lists the riders |
| `DELETE /riders/:id` | Coach | Removes a rider, and all of their training |
| `PUT /riders/:id/thresholds/:day` | Coach | Takes `watts`, the threshold from that day on. `DELETE` undoes it |
| `PUT /riders/:id/starting-threshold` | Coach | Takes `watts`, and corrects the threshold before any dated change |
| `GET /riders/:id/thresholds` | Coach, that rider | Shows the starting threshold and its changes |
| `POST /rides` | Rider | Takes a multipart form with `day` and `file`, and returns the scored ride. With `replaces`, the id of one of their entered rides, it takes that ride's place |
| `POST /riders/:id/rides` | Coach, that rider | Enters a ride that has no file. Takes `day`, `seconds` (60 to 172,800), `intensity` (0.1 to 2) and `note`, and returns the scored ride |
| `PUT /rides/:id/correction` | Coach | Takes `stress` (0 to 5,000) and `note`, and returns the ride, which now has that stress. `DELETE` undoes it |
| `DELETE /rides/:id` | Its rider, or a coach if it was entered | Deletes a ride, and its correction. While it's corrected, its rider gets 409 `corrected_ride` |
| `GET /riders/:id/rides` | Coach, that rider | Lists rides, latest day first. Pass a page's `next` as `?after=` |
| `GET /riders/:id/ledger`, `…/ledger.csv` | Coach, that rider | Has `day`, `stress`, `chronic_load`, `acute_load` and `stress_by_hand` for each day from the first ride through today |
| `GET /healthz` | Anyone | Says that the server is up |

A ride file is CSV with a header. It has the columns `second` and `watts`, both whole numbers, and any others are ignored. Seconds have to rise. A skipped second or an empty `watts` is a dropout, which counts as zero watts.

A ride's `source` is `file` or `entered`. An entered ride has a `note` and no normalized power, and its stress comes from the intensity that was entered, whatever the threshold. A corrected ride has the coach's `stress` and a `correction_note`, and `computed_stress` is what it would have without them. A day's `stress_by_hand` is the part of its stress that comes from rides that were entered, corrected or both.

A ride's `copies` points out other uploaded rides with exactly the same samples, each as its `id`, `rider_id` and `day`. It has the first five, by day and then by id. A coach is shown copies under any rider, and a rider only their own, since riders can't see each other's training. An entered ride has no copies, and is never one. A copy still counts in the ledger until it's deleted or corrected.

## Limits
NOTES.md has the finer rules, and the limits on sizes.

### Files and forms
- A ride file has to be CSV in UTF-8, with LF or CR LF line endings. So convert a FIT or TCX file first. A spreadsheet's Latin-1 `°C` is refused even in a column that's ignored.
- A refused file gets 400 `bad_ride_file`, which says what to mend, and the line if a row is at fault. Each row needs as many cells as the header, which may have up to 1,000. A quote has to enclose a whole cell, and one inside it is doubled.
- A header can't repeat a name. For `second` and `watts` that's whatever the case and surrounding spaces, so `second,Watts,watts` is refused, though `hr,HR` is allowed.
- No cell may hold a line break, even in quotes, in the header or in a column that's ignored. A note of several lines can't be told from two stray quotes, which would lose the rows between them. The refusal has the line on which that row begins.
- A file needs a sample above 0 W, however short it is. One that has none, as from a flat battery, gets 400 `bad_ride_file`, so enter that ride by hand.
- A gap in a file is a dropout, however long it is. So a café stop counts as zero watts, and adds to the duration.
- An upload's form takes only `day`, `file` and `replaces`, each once and in that spelling, and its address takes no parameter. Anything else gets 400, even if it's empty.

### Rides
- Two uploads are the same ride when they have the same rider, samples and `day`. The second gets 409 `duplicate_ride`, even if it's really another session. The same file under another day counts again, and shows in `copies`, so delete a ride that was misdated.
- Two entered rides are the same when they have the same rider, day, seconds, intensity and note, so give a second one another note. An entered ride never duplicates a file, so a file that's uploaded without `replaces` counts as well as its entered ride.
- A rider can't delete a ride while it's corrected, and a coach can't delete an uploaded one. So to get rid of a corrected upload, a coach undoes the correction and then its rider deletes it. But a rider can shed an entered ride's correction by replacing the ride with any file, since the correction goes with it. The owner has accepted that.

### Riders and coaches
- Removing a rider deletes their training for good, and an address can't be changed. So a rider who loses both their password and their mailbox can only be added afresh, with no history.
- Any coach can remove any other, and it can't be undone. Starting the server with `COACH_EMAIL` set to a removed coach's address doesn't bring them back: it logs a warning and serves as usual. So a coach who returns needs another address. The old one can still be added as a rider.
- `COACH_EMAIL` may be an address that can't be mailed, and that coach then can't reset their password.

### Running the server
- Restoring a backup lets a coach who was removed since then back in, so remove them again.
- `/healthz` says `ok` even while the database is down.
- A build from before rides could be entered still starts on the database, but it counts entered rides as rest and ignores corrections.

## What's proved, and what's tested
The proofs cover how the numbers are worked out, from a file's bytes or from the rides and thresholds that were read from the database. They don't cover saving or reading the right ones, or who may see them, and they don't rule out a good request being refused. All of that is only tested, on the real server and Postgres. If a number overflows, its request fails.

`stet prove` checks the proofs. `stet test --scripts` runs the tests in src/, whose files are named for their topics, and the scripts in test/, which try races and the largest inputs on the built server.

### A file is read whole, or refused
It's proved that the reader accepts every valid ride file, and no other. A ride has one sample for each second from its first row through its last. Each reading is on its own second, and every other second is zero watts. In an accepted file, at least one sample is above 0 W, no cell holds a line break, and the header names `second` and `watts` once each. These proofs rely on the CSV library's claims.

It's only tested that every line of an accepted file is a row of its own or blank, and that a refused file is given the right line and reason. It's also only tested that an upload is refused if it has a field or a parameter that wouldn't be used, and which refusal a form with several faults gets.

### Each ride is scored by the formulas
It's proved that an upload's duration, normalized power and hash come from its file's samples, and that it has normalized power exactly when it has 30 samples or more. That power is the exact value to the nearest hundredth of a watt, from windows of exactly 30 samples, and is never above the ride's highest sample or below its lowest.

It's proved that an uploaded ride is scored against the latest threshold that's dated on or before its day, or else the starting one. Its intensity and stress follow their formulas, correctly rounded, from its duration and the rounded normalized power that's shown. An entered ride shows the intensity that was saved for it, and its stress follows the same formula. The proofs cover each ride in the list, and the replies to an upload, an entry and a correction.

It's only tested that the day, file and other values that were sent are the ones that are saved, and that the right rider's rides and thresholds are all read back. So are the limits on what's entered, the order and paging of the list, and that rides in an older database keep their numbers. The tests compare the server with a plain model of two riders, and send it generated requests.

### The ledger counts each ride once
It's proved that the ledger runs from the first ride's day through today in UTC, or through the last ride's day if that's later, and skips none. Each ride that was read adds its stress once, on its own day, and a dated threshold never changes the ledger before its own day. The export gives the CSV writer each of those days once, in order.

It's proved that `chronic_load` is the 42-day load and `acute_load` the 7-day one. However long the ledger is, each is within 0.000042 of the exact load before it's rounded to hundredths to be shown. A day with no rides has no stress and lowers both loads until they're zero, though the fall may be too small to show.

It's proved that an upload with `replaces` is refused unless the ride that's found for that id is an entered one. It's only tested that this ride is then deleted, and no other, and that a refusal changes nothing. So is the rule that every ledger has exactly one of the two rides, even when requests race or something fails.

It's only tested that a ride counts once if it's sent again, sent twice at once or interrupted by a crash. So are the way that numbers are written as JSON and CSV, and the largest ride and history. On every write, the database checks that a ride isn't stored twice for a day, that it's either uploaded or entered, and that it has normalized power exactly when it was uploaded and lasts 30 seconds or more. It also checks that a rider has at most one threshold change for a day.

### A correction holds, and changes nothing else
It's proved that a corrected ride has the stress that was saved as its correction, in the list and the ledger. Nothing else that's shown of the ride depends on the correction, apart from `correction_note`. In the ledger, a correction adds or drops no day, and moves only its own day's stress, by just as much as the ride's. The loads follow from the new stress.

It's proved that no threshold changes a stress that was entered or corrected. A day's `stress_by_hand` counts each of its entered or corrected rides once, and no other ride, and is never more than the day's stress.

It's proved that a rider's delete is refused if the ride that's found for that id is corrected. It's only tested that no correction can slip in between finding the ride and deleting it. It's also only tested that a correction is saved on its own ride alone, that it stays within its limits, and that undoing it clears it. On every write, the database checks that a correction has a note.

### Copies are pointed out
It's proved that, of the rides that the database finds for it, a ride's `copies` are the first five others that have the same hash of their samples. So it's only empty if no copy was found. Copies change nothing else that's shown of the ride.

Finding them, earliest first, is only tested. So is the rule that a coach is shown copies under every rider and a rider only their own, and that they change no ledger. The tests also cover rides in an older database, and the speed of a list whose rides have 30,000 copies.

### Only a rider and the coaches see that rider's training
Who may see and change what is only tested. Every route is run with and without a rider's rides, thresholds and account, and another rider and a stranger have to be sent the same bytes, refusals included. That leaves out how long a reply takes, and logging in with the rider's real password.

Invitations, password resets and removing a rider during an upload are only tested too. Mail is tested with a fake relay and the log, and not with a real relay.

### A removed coach is shut out
It's proved that the accounts library is only told to remove the account that was asked for, and never the caller's own or a rider's.

It's only tested that a removed coach is shut out of every route and stays out after a restart, and that other accounts and all training stay as they were. So are the list of coaches, and the rule that one is left when two or three remove each other at once.
