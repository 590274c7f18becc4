# Notes

## Open questions
- **Which decay does the coach expect?** The spec gives 42 and 7 days, and no formula. Each day a load moves 1/42 or 1/7 of the way to that day's stress, which is the usual training-software rule. Some tools use 1 − e^(−1/42) and 1 − e^(−1/7), and their acute load reacts about 7% more slowly.
- **What do the team's power meters write?** The spec names no format. A ride file is CSV with the columns `second` and `watts`, so a FIT or TCX file has to be converted first.
- **Should a long stop count?** A file can't tell a café stop from a dropout, so both count as zero watts and add to the duration.

## Rules that must always hold
1. Every second of my ride counts once: a dropout is zero watts, and the sample count is the duration.
2. My normalized power comes from averages of exactly the 30 samples ending at each second, and a ride shorter than 30 samples has none.
3. A ride is scored against the threshold that I had on its day, so a later threshold never rewrites my past.
4. Each of my rides is in the ledger once, on its own day, however late or often I upload it.
5. A day with no rides decays both of my loads and adds nothing.
6. Only I and the coaches see my training.
7. Only someone who can read my mail can choose my password, and a code works once.
