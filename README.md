# Cycling training load ledger

An HTTP service on Postgres that turns riders' power files into a daily ledger of training load.
