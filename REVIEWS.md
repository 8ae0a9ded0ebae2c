# Reviews

## 2027-01-06, of 017a8cd
Two bugs, both in what the audit reports under `--dropped-saves`. I found none with honest disks.

### What I tried
- 20,000 generated scripts with ties, early decisions, repeated cancels, overlapping outages and
  `--no-clerk`, under faults up to total loss, 2-hour delays and 500 crashes. The records and the
  counts of changes always matched a model of my own.
- 30,000 more with lying disks. None panicked, and each run that passed the audit matched the model.
- Odd scripts: empty, with a byte order mark, CR LF, Latin-1, Unicode blanks, a 10 MB address,
  malformed cancels, and the largest numbers and times. I also read one through a link and a pipe.
- Thousands of drawn runs at extreme settings, and the README's large runs: a million changes, two
  million lines, 100,000 cancels and a three-day outage. None took twice what it says.

### Bugs
**1. The audit fails a run that has recovered, and blames a change that was sent on time.**

    tmp/main --seed 267 --subscribers 1 --changes 2 --duration 1s --mistakes 50 --clerk-time 0s \
      --crashes 0 --loss 0 --repeats 50 --delays 30 --max-delay 5m --dropped-saves 20 --trace

- Right answer: six `ok` lines, and exit code 0. NOTES.md says that a dropped save breaks a rule
  only if it does harm. The house forgets one rejection, and makes it again at 178.290. It then
  applies the corrected #1, once. Change #2 is sent at 200.177, the instant that its turn comes,
  long after the faults have ended.
- The program exits with 1, and prints `BROKEN  everyone else's changes keep flowing` and
  `change #2 went unsent for 144.234s`. In those seconds #2 was waiting behind #1.
- Six of seeds 1 to 3,000 end with that message. So did two of my scripts.

**2. After a dropped cancel or withdrawal, a second one gets a false report.** Run each script with
`--loss 0 --repeats 0 --delays 0 --crashes 0 --dropped-saves 20 --trace`. With `--seed 8`:

    0s 1 move
    1s 1 suspend
    2s 1 cancel #2
    3s 1 cancel #2

- Right answer: a report that the cancelled change came back, since the disk dropped the first
  cancel. NOTES.md puts that under the rule about the house's records, and so does the program
  without line 4.
- The program prints `BROKEN  a rejected change holds up its subscriber until a clerk acts` and
  `change #2 was cancelled, but wasn't behind a held change`. Its own trace shows #1 held from 0.095
  to the end.

With `--seed 10`:

    0s 1 move
    2s clerk 1 #1 withdraw
    3s clerk 1 #1 withdraw

- Right answer: a report that #1 stayed in the outbox after its withdrawal, as without line 3.
- The program prints `a clerk touched a change that wasn't rejected`. The run's only change was
  rejected at 0.008, and is still held.

### For the owner to decide
- **Should a cancel lose to a decision that hasn't been carried out yet?** This is the open question
  in NOTES.md. Here the subscriber reaches a working publisher 22 hours before the clerk acts. Yet
  the cancel is unused, and they end up `suspended at "2 Elm St"`.

      0s 1 start 1 Oak St
      50s down house 1d
      1m 1 move
      2m 1 suspend
      1h clerk 1 #2 correct move 2 Elm St
      2h 1 cancel #3

- **Is a long outage of the house fast enough?** The README says that every resend is simulated.
  `0s down house 3d` took 24 s with 1,000 subscribers waiting. With 10,000 I stopped it after 4
  minutes, and it had printed nothing.
- **Should a lost change be reported as lost, if a cancel names it?** Take bug 2's first script,
  make line 4 `3s clerk 1 #1 correct start 1 Oak St`, and use `--seed 10`. The disk drops change #2,
  and the clerk never acts. The report says only that the cancel was passed over, under the rule
  about the house's records. Without the cancel, it names `no change is lost`.
- **Should a script whose lines end with a lone CR be refused?** It's read as one line, with no
  warning. If that begins with a comment, nothing is run and the exit code is 0. If it begins with
  a start, the rest of the file becomes the address.
- **Should the message for an unknown word mention `cancel`?** `2s 1 cancle #2` gets
  `expected start, suspend or move`.
