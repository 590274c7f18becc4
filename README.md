# Cycling training load ledger

An HTTP service on Postgres for one cycling team. Riders upload power files, and it works out each ride's normalized power, intensity and training stress, and each rider's daily chronic and acute load. The coach adds riders by email address, and exports their ledgers as CSV.

## Running it
Build it with `stet build`, which writes tmp/main. It needs Postgres 14 or later. This runs it on a development database, and prints mail to the log in place of sending it:

    export COACH_EMAIL=coach@example.com COACH_PASSWORD='a whistle and a stopwatch'
    SMTP=log MAIL_FROM=ledger@example.com kit/bin/with-database tmp/main

| Setting | What it is |
|-|-|
| `DATABASE_URL` | The Postgres database, for running the program without `with-database` |
| `COACH_EMAIL`, `COACH_PASSWORD` | A coach to add at startup. Start with another address to add another coach |
| `SMTP`, `MAIL_FROM` | The mail relay's HOST:PORT, and the sender's address |
| `SMTP_LOGIN` | user:password@HOST, if the relay needs a login |
| `HOST`, `PORT`, `HOSTS` | Where it listens (127.0.0.1:8080 by default), and the names that it answers to |

In another shell, the coach adds a rider:

    api=http://127.0.0.1:8080
    field() { python3 -c "import json, sys; print(json.load(sys.stdin)['$1'])"; }
    coach=$(curl -s $api/login --json '{"email": "coach@example.com", "password": "a whistle and a stopwatch"}' | field token)
    id=$(curl -s $api/riders --oauth2-bearer $coach --json '{"email": "ann@example.com", "starting_threshold": 250}' | field id)

Set `code` to the one in her mail. She chooses a password and uploads an hour at 200 W, and the coach exports her ledger:

    curl $api/reset --json '{"code": "'$code'", "password": "ann rides up hills"}'
    ann=$(curl -s $api/login --json '{"email": "ann@example.com", "password": "ann rides up hills"}' | field token)
    { echo second,watts; seq -f %g,200 0 3599; } > ride.csv
    curl $api/rides --oauth2-bearer $ann -F day=$(date +%F) -F file=@ride.csv
    curl $api/riders/$id/ledger.csv --oauth2-bearer $coach

## Routes
Bodies are JSON, apart from the upload. Send a login's `token` as a bearer token.

| Route | Who | What it does |
|-|-|-|
| `POST /login` | Anyone | Takes `email` and `password`, and returns `id`, `email`, `role` and `token` |
| `POST /logout` | Anyone logged in | Ends the session |
| `POST /forgot` | Anyone | Takes `email`, and mails a code that lasts an hour |
| `POST /reset` | Anyone | Takes a mailed `code` and a new `password`, and ends the account's sessions |
| `POST /riders` | Coach | Takes `email` and `starting_threshold`, and mails a code that lasts a week |
| `GET /riders` | Coach | Lists the riders |
| `DELETE /riders/:id` | Coach | Removes a rider, and all of their training |
| `PUT /riders/:id/thresholds/:day` | Coach | Takes `watts`, the threshold from that day on. `DELETE` undoes it |
| `PUT /riders/:id/starting-threshold` | Coach | Takes `watts`, and corrects the threshold before any dated change |
| `GET /riders/:id/thresholds` | Coach, that rider | Shows the starting threshold and its changes |
| `POST /rides` | Rider | Takes a multipart form with `day` and `file`, and returns the scored ride |
| `DELETE /rides/:id` | Its rider | Deletes a ride |
| `GET /riders/:id/rides` | Coach, that rider | Lists rides, latest day first. Pass a page's `next` as `?after=` |
| `GET /riders/:id/ledger`, `…/ledger.csv` | Coach, that rider | Has `day`, `stress`, `chronic_load` and `acute_load` for each day from the first ride through today |
| `GET /healthz` | Anyone | Says that the server is up |

A ride file is CSV with a header. It has the columns `second` and `watts`, both whole numbers, and any others are ignored. Seconds have to rise. A skipped second or an empty `watts` is a dropout.

Intensity is normalized power ÷ threshold, and stress is hours × intensity² × 100. Each day, chronic load moves 1/42 of the way to that day's stress, and acute load 1/7. NOTES.md has the finer rules and the limits.

## What's proved, and what's tested
These are proved for every input on which the code returns:
- Each reading lands on its own second, every dropout is zero watts, and the sample count is the duration. Reading the CSV into those readings is only tested.
- A ride has normalized power exactly when it has 30 samples or more. It's the exact value to the nearest hundredth of a watt, from windows of exactly 30 samples. It's never above the ride's highest sample or below its lowest.
- The threshold for a day is the latest that was set by that day. Intensity and stress follow their formulas, correctly rounded, and an hour at the threshold is 100. Giving those formulas the right ride and threshold is only tested.
- The ledger skips no day, has every ride's day, and gives each day the stress of just its own rides, in whatever order they come. Each day's loads follow from the day before, and a day with no stress lowers both until they're zero. Fetching the rides, where the ledger starts and ends, and rounding it for display are only tested.

The rest is tested, on the real server and Postgres: who may see and change what, invitations and password resets, repeated and simultaneous uploads, crashes during an upload, and the largest ride and history. That a ride isn't stored twice for a day is checked by the database on every write. Overflow is checked as the program runs.
