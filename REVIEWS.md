# Reviews

## 2027-01-06, of 017a8cd
Two bugs, both in what the audit reports under `--dropped-saves`. I found none with honest disks.

### What I tried
- 20,000 generated scripts with ties, early decisions, repeated cancels, overlapping outages and
  `--no-clerk`, under faults up to total loss, 2-hour delays and 500 crashes. The records and the
  counts of changes always matched a model of my own.
- 30,000 more with lying disks. None panicked, and each run that passed the audit matched the model.
- Odd scripts: empty, with a byte order mark, CR LF, Latin-1, Unicode blanks, a 10 MB address,
  malformed cancels, and the largest numbers and times. I also read one through a link and a pipe.
- Thousands of drawn runs at extreme settings, and the README's large runs: a million changes, two
  million lines, 100,000 cancels and a three-day outage. None took twice what it says.

### Bugs
**1. The audit fails a run that has recovered, and blames a change that was sent on time.**

    tmp/main --seed 267 --subscribers 1 --changes 2 --duration 1s --mistakes 50 --clerk-time 0s \
      --crashes 0 --loss 0 --repeats 50 --delays 30 --max-delay 5m --dropped-saves 20 --trace

- Right answer: six `ok` lines, and exit code 0. NOTES.md says that a dropped save breaks a rule
  only if it does harm. The house forgets one rejection, and makes it again at 178.290. It then
  applies the corrected #1, once. Change #2 is sent at 200.177, the instant that its turn comes,
  long after the faults have ended.
- The program exits with 1, and prints `BROKEN  everyone else's changes keep flowing` and
  `change #2 went unsent for 144.234s`. In those seconds #2 was waiting behind #1.
- Six of seeds 1 to 3,000 end with that message. So did two of my scripts.

**2. After a dropped cancel or withdrawal, a second one gets a false report.** Run each script with
`--loss 0 --repeats 0 --delays 0 --crashes 0 --dropped-saves 20 --trace`. With `--seed 8`:

    0s 1 move
    1s 1 suspend
    2s 1 cancel #2
    3s 1 cancel #2

- Right answer: a report that the cancelled change came back, since the disk dropped the first
  cancel. NOTES.md puts that under the rule about the house's records, and so does the program
  without line 4.
- The program prints `BROKEN  a rejected change holds up its subscriber until a clerk acts` and
  `change #2 was cancelled, but wasn't behind a held change`. Its own trace shows #1 held from 0.095
  to the end.

With `--seed 10`:

    0s 1 move
    2s clerk 1 #1 withdraw
    3s clerk 1 #1 withdraw

- Right answer: a report that #1 stayed in the outbox after its withdrawal, as without line 3.
- The program prints `a clerk touched a change that wasn't rejected`. The run's only change was
  rejected at 0.008, and is still held.

### For the owner to decide
- **Should a cancel lose to a decision that hasn't been carried out yet?** This is the open question
  in NOTES.md. Here the subscriber reaches a working publisher 22 hours before the clerk acts. Yet
  the cancel is unused, and they end up `suspended at "2 Elm St"`.

      0s 1 start 1 Oak St
      50s down house 1d
      1m 1 move
      2m 1 suspend
      1h clerk 1 #2 correct move 2 Elm St
      2h 1 cancel #3

- **Is a long outage of the house fast enough?** The README says that every resend is simulated.
  `0s down house 3d` took 24 s with 1,000 subscribers waiting. With 10,000 I stopped it after 4
  minutes, and it had printed nothing.
- **Should a lost change be reported as lost, if a cancel names it?** Take bug 2's first script,
  make line 4 `3s clerk 1 #1 correct start 1 Oak St`, and use `--seed 10`. The disk drops change #2,
  and the clerk never acts. The report says only that the cancel was passed over, under the rule
  about the house's records. Without the cancel, it names `no change is lost`.
- **Should a script whose lines end with a lone CR be refused?** It's read as one line, with no
  warning. If that begins with a comment, nothing is run and the exit code is 0. If it begins with
  a start, the rest of the file becomes the address.
- **Should the message for an unknown word mention `cancel`?** `2s 1 cancle #2` gets
  `expected start, suspend or move`.

## 2027-01-06, second review, of c38a71e
One bug, which is the last review's bug 2 reached by two more routes. I found none with honest disks.
The code hasn't changed since that review, so its bugs and questions still stand.

### What I tried
The last review compared where runs end. I looked at when things happen, and at what's printed.

- 10,000 generated runs, scripted and drawn, whose traces I checked with a program of my own. Each
  scripted change, decision and cancel was carried out as soon as it could be, and never early.
  Outages, restarts and resends kept their times, and no node acted while it was down. The report's
  counts and `--follow` agreed with the trace. For a fifth of them I checked the sums of `--runs`.
- The same runs through older builds. Those with no cancel print what they did before cancels
  (b78f43d), byte for byte. Drawn ones also print what they did before scripts (ad06b65).
- 3,000 drawn runs, whose `--records` matched their traces.
- 80,000 runs of one subscriber with lying disks. I grouped the failures by which save was dropped
  and what the audit said.
- Misspelt, repeated and empty options, `--script -`, 30 ways to write a time, and a full disk for
  the output. Also addresses that look like commands, two scripts joined, a script cut short or
  replaced during a run, and the program's own output as a script.
- Large runs of other shapes: 50,000 outages after a rush of 300,000 subscribers, 200,000
  corrections of one change, 300,000 cancels of one change, and 100,000 publishers. Each took under
  10 seconds.

### Bugs
**1. After a dropped correction, a proper cancel or decision is blamed for breaking a hold.** No
line has to be repeated. Run each script with
`--loss 0 --repeats 0 --delays 0 --crashes 0 --dropped-saves 20 --trace`. With `--seed 8`:

    0s 1 move
    1s 1 suspend
    2s clerk 1 #1 correct move
    3s 1 cancel #2

- Right answer: a report about #1, whose correction the disk dropped at 2.000. Without line 4, the
  program gives one: `no change is lost` and `change #1 never took effect`. The cancel is proper,
  since #1 is still held. Honest disks carry it out too.
- The program prints `BROKEN  a rejected change holds up its subscriber until a clerk acts` and
  `change #2 was cancelled, but wasn't behind a held change`. Nothing got past the hold.

With `--seed 10`:

    0s 1 move
    2s clerk 1 #1 correct move
    3s clerk 1 #1 correct start 1 Oak St

- Right answer: a report of the lost correction, as without line 3.
- The program prints `a clerk touched a change that wasn't rejected`, under the rule about holds.
  The run's only change was rejected at 0.008, and is still held when the clerk comes back.

A first cancel after a dropped withdrawal also gets `wasn't behind a held change`. Exit code 1 is
right in all of these.

### For the owner to decide
- **When the house's disk loses a change, should the report name that change?** Run this with the
  options above and `--seed 1`. The house drops its save of #1, so the subscription never starts.
  The report counts `1 applied`, and says under `no change is lost` that `change #2 never took
  effect`. That's true, but #2 is invalid and is still in the outbox. Only the trace shows that #1
  was the one lost.

      0s 1 start 1 Oak St
      1s 1 move

- **Should a byte that isn't UTF-8 be named by its line?** Other bad lines are. Here the whole
  message is `outbox: "t.txt": it isn't UTF-8 text`, so one bad byte in a long script is hard to
  find.
- **Should an address be allowed control characters?** If a damaged file ends in NUL bytes after
  `0s 1 start A`, the house accepts them as part of the address, and the exit code is 0. `--records`
  prints those, and a terminal's escape codes, as they are.
